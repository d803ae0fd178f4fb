// Says what a word is, and when two words count as the same.
import unicode
import ./characters
import ./span { Span }

// A sentence cut at the start of each word. `indent` is the whitespace before the first, and each
// form is a word with the whitespace after it.
pub data Sentence { indent: Str, forms: List<Str> }

// Takes each run of anything but whitespace to be a word.
pub fn split(text: Str) -> Sentence {
  var starts = List<Size>(), follows_space = true
  for (at, char) in unicode.char_indices(text) {
    is_space = char.is_space()
    if follows_space and not is_space { starts.push(at) }
    follows_space = is_space
  }

  cut(text, starts)
}

// Takes the words from `spaced`, which has to be the text with more whitespace or with other
// whitespace, and with no two of its words joined. Otherwise it returns none.
pub fn split_as(text: Str, spaced: Str) -> Sentence? {
  from text

  var starts = List<Size>(), rest = skip_space(text)
  for word in unicode.words(spaced) {
    starts.push(text.size - rest.size)
    rest = skip_space(try rest.strip_prefix(word))
  }

  if rest.is_empty() { cut(text, starts) } else { none }
}

fn skip_space(text: Str) -> Str { unicode.split_prefix_where(text, char => char.is_space()).1 }

fn cut(text: Str, take starts: List<Size>) -> Sentence {
  starts.push(text.size)
  Sentence {
    indent: text[..starts[0]],
    forms: List.filled_by(starts.size - 1, i => text[starts[i]..starts[i + 1]]),
  }
}

// Returns what a word is searched and counted by. It ignores the punctuation around the word, and
// the ways in which one spelling gets typed. Only the empty word has an empty key.
pub fn key(word: Str) -> List<u8> {
  var bytes = List<u8>()
  write_key(word, edit bytes)
  bytes
}

// Appends key(word) to `out`.
pub fn write_key(word: Str, edit out: List<u8>) {
  start = out.size
  bare = core(word)
  characters.write_folded(word[bare.start..bare.end], edit out)
  if out.size == start { out.extend(word) }
}

// Returns the part of a stretch of text that's shown as its wording, which leaves out the
// punctuation that belongs to the sentence around it. The stretch starts and ends with these words.
pub fn wording(stretch: Str, first_word: Str, last_word: Str) -> Span {
  last_start = stretch.size - last_word.size
  last = core(last_word)
  start = core(first_word).start
  end = last_start + last.end

  // Trimming "United Nations (UN)," as usual would leave its bracket open.
  if stretch[start..end].chars.any(
    char => characters.role(char).encloses and not is_apostrophe(char)
  ) {
    (kept, _) = unicode.split_suffix_where(stretch[end..], characters.ends_clause)
    return Span { start: 0, end: end + kept.size }
  }

  has_own_stop = is_initials(last_word[last.start..last.end]) and stretch[end..].starts_with(".")
  Span { start, end: end + Int(has_own_stop) }
}

// Returns the part of a word that's inside any quotes and brackets, and before a comma or the like.
// If the word has nothing else, that's all of it.
fn core(word: Str) -> Span {
  (opening, rest) = unicode.split_prefix_where(word, char => characters.role(char).can_lead)
  (inner, _) = unicode.split_suffix_where(rest, char => characters.role(char).can_trail)
  if inner.is_empty() { return Span { start: 0, end: word.size } }
  Span { start: opening.size, end: opening.size + inner.size }
}

// Whether this is something like "U.S" or "p.m".
fn is_initials(word: Str) -> Bool {
  word.has('.') and word.split('.').all(part => part.size == 1 and part[0].is_letter())
}

fn is_apostrophe(char: Char) -> Bool { char is '\'' | '’' }
