// Says what a word is, and when two words count as the same.
import unicode

const hamza_above = '\u{654}'
const tatweel = '\u{640}'

// Returns the byte offset of each word. A word is a run of anything but whitespace.
pub fn starts(sentence: Str) -> List<Size> {
  var found = List<Size>(), follows_space = true
  for (at, char) in unicode.char_indices(sentence) {
    is_space = char.is_space()
    if follows_space and not is_space { found.push(at) }
    follows_space = is_space
  }

  found
}

// Returns what a word is searched and counted by. It ignores the punctuation around the word, and
// the ways in which one spelling gets typed. Only the empty word has an empty key.
pub fn key(word: Str) -> Text {
  folded = fold(trim_punctuation(word))
  if folded.is_empty() { word } else { folded }
}

// Drops the quotes and brackets at both ends, and a comma or the like at the end. If nothing else
// is there, it's all kept.
fn trim_punctuation(text: Str) -> Str {
  (_, rest) = unicode.split_prefix_where(text, char => encloses(char) or is_invisible(char))
  (core, _) = unicode.split_suffix_where(rest, char => encloses(char) or ends_clause(char))
  if core.is_empty() { text } else { core }
}

fn encloses(char: Char) -> Bool {
  char is '"' | '\''
    or unicode.category(char) is :open_punctuation | :close_punctuation | :initial_punctuation
      | :final_punctuation
}

fn ends_clause(char: Char) -> Bool {
  char is '.' | ',' | ';' | ':' | '!' | '?' | '…' | '،' | '؛' | '؟' or is_invisible(char)
}

// Text that mixes directions is full of marks that can't be seen.
fn is_invisible(char: Char) -> Bool { unicode.is_default_ignorable(char) }

// ى and ي stay apart, since على is "on" and علي is "Ali". So do ة and ه.
fn fold(word: Str) -> Text {
  if word.is_ascii() { return word.lower_ascii() }

  var folded = ""
  for char in unicode.fold_full(unicode.nfkd(word)).chars {
    if unicode.category(char) is :nonspacing_mark {
      // Typists often leave the hamza off an alef, but ؤ and ئ are letters of their own.
      is_letter = char == hamza_above and (folded.ends_with("و") or folded.ends_with("ي"))
      if is_letter { folded.push_char(char) }
    } else if unicode.digit_value(char) is some(digit) {
      folded.add_int(digit)
    } else if char != tatweel and not is_invisible(char) {
      folded.push_char(plain_form(char))
    }
  }

  folded
}

table plain_form(char: Char) -> Char {
  'ٱ'        => 'ا'
  '‘' or '’' => '\''
  '\u{2010}' => '-'
  else       => char
}
