// Says what each character does in a word. Unicode's tables are slow to consult, so the answers for
// the usual characters are worked out when the package is built.
import text_search
import unicode
import ./char_scan

const hamza_above = '\u{654}'
const iota_below = '\u{345}'
const tatweel = '\u{640}'

// The tables reach past Latin and Arabic, to the end of the curly quotes and direction marks.
const table_size = 0x2070
const roles = List.filled_by(table_size, code => Role.of(char_at(code)))
const folds = List.filled_by(table_size, code => fold_alone(char_at(code)))

fn char_at(code: Int) -> Char {
  Char.of(u32(code)) else panic("surrogates are past the tables")
}

// Punctuation is quotes and brackets, which `enclose`, and dashes, stops and invisible marks. It
// leaves out symbols such as % and $.
pub data Role { is_punctuation: Bool, encloses: Bool, is_dash: Bool }
  where is_punctuation or not (encloses or is_dash)

pub inline fn role(char: Char) -> Role { roles.get(Int(char)) else Role.of(char) }

pub inline fn is_punctuation(char: Char) -> Bool { role(char).is_punctuation }

// This has brackets too, but not dashes or invisible marks.
pub inline fn is_quote_or_stop(char: Char) -> Bool { role(char).encloses or is_stop(char) }

fn Role.of(char: Char) -> Role {
  encloses = char is '"' | '\''
    or unicode.category(char) is :open_punctuation | :close_punctuation | :initial_punctuation
      | :final_punctuation

  is_dash = unicode.category(char) is :dash_punctuation
  Role {
    is_punctuation: encloses or is_dash or is_stop(char) or is_invisible(char),
    encloses,
    is_dash,
  }
}

// Whether a text has only ASCII and the usual Arabic letters, and no punctuation.
// It goes by bytes, so it's false for a few other texts too.
pub inline fn is_unpunctuated(text: [u8]) -> Bool {
  claim result == has_plain_bytes(text, text.size)

  var is_plain = true, at: Size = 0
  while at + 8 <= text.size {
    invariant at <= text.size, is_plain == has_plain_bytes(text, at)

    for byte in text[at..at + 8] { is_plain &= plain_bytes[byte] }
    at += 8
  }

  for byte in text.last_items(8) { is_plain &= plain_bytes[byte] }
  is_plain
}

// U+0600 to U+067F are 0xd8 or 0xd9, and then a byte from 0x80 to 0xbf.
const plain_bytes = List.filled_by(256, byte => match byte {
  0x20..=0x7f => not Role.of(char_at(byte)).is_punctuation
  0x80..=0xbf => [0x600, 0x640].all(row => not Role.of(char_at(row + byte - 0x80)).is_punctuation)
  else => byte == 0xd8 or byte == 0xd9
})

pub spec fn has_plain_bytes(text: [u8], end: Int) -> Bool {
  end <= text.size and every at in 0..end { plain_bytes.get(text[at]) == true }
}

// Whether a character is neither punctuation nor any whitespace but a space.
pub fn is_plain(char: Char) -> Bool {
  not is_punctuation(char) and (char == ' ' or not char.is_space())
}

// Going by bytes never lets through a character that isn't plain.
pub proof fn plain_bytes_are_enough(text: Str, end: Int) {
  require has_plain_bytes(text, end), text.is_boundary(end)

  claim char_scan.all_between(text, 0, end, is_plain), every at in 0..end { text[at] != '.' }
  claim [',', '.', '،'].all(char => is_punctuation(char) and not role(char).is_dash)

  prove is_table_sound
  prove every at in 0..end {
    if text.decode_char(at) is some((char, _)) { is_plain(char) }
  } by {
    if text.decode_char(at) is some((char, _)) { prove Int(char) == utf8_point(text, at) }
  }
}

// The build works this out, so that a proof can use it.
const is_table_sound: Bool = check_plain_bytes()

fn check_plain_bytes() -> Bool {
  claim if result {
    plain_bytes.get('.') != true
      and (every byte in 0xc0..0x100 {
        plain_bytes.get(byte) != true or byte == 0xd8 or byte == 0xd9
      })
      and every char: Char {
        code = Int(char)
        if code < 0x80 and plain_bytes.get(code) == true
            or 0x600 <= code < 0x680 and plain_bytes.get(0x80 + code % 64) == true {
          is_plain(char)
        }
      }
  }

  not plain_bytes['.']
    and (every byte in 0xc0..0x100 { not plain_bytes[byte] or byte == 0xd8 or byte == 0xd9 })
    and (every char in '\0'..'\u{80}' { not plain_bytes[Int(char)] or is_plain(char) })
    and every char in '\u{600}'..'\u{680}' {
      not plain_bytes[0x80 + Int(char) % 64] or is_plain(char)
    }
}

pub inline fn is_plain_letter(char: Char) -> Bool {
  char is 'a'..='z' | 'A'..='Z' | '0'..='9' | 'ء'..='غ' | 'ف'..='ي'
}

pub proof fn plain_letters_arent_punctuation() {
  claim every char: Char { not is_plain_letter(char) or not is_punctuation(char) }

  prove are_letters_kept
}

const are_letters_kept: Bool = check_plain_letters()

fn check_plain_letters() -> Bool {
  every char in '\0'..'\u{680}' { not is_plain_letter(char) or not is_punctuation(char) }
}

fn is_stop(char: Char) -> Bool {
  char is '.' | ',' | ';' | ':' | '!' | '?' | '…' | '¡' | '¿' | '،' | '؛' | '؟' | '۔'
}

// Whether it's an Arabic letter, a tatweel or a vowel mark, in any of their forms.
pub fn is_arabic(char: Char) -> Bool {
  char is 'ء'..='\u{65f}' | '\u{66e}'..='\u{6d3}' | '\u{fb50}'..='\u{fdfb}'
    | '\u{fe70}'..='\u{fefc}'
}

// Text that mixes directions is full of marks that can't be seen.
pub fn is_invisible(char: Char) -> Bool { unicode.is_default_ignorable(char) }

// Appends fold(word) to `out`.
pub inline fn write_folded(word: Str, edit out: List<u8>) {
  start = out.size
  for char in word.chars {
    bytes = folds.get(Int(char)) else not_in_table
    if bytes == not_in_table {
      out.truncate(start)
      return out.extend(fold(word))
    }

    out.put_le32(bytes)
    out.truncate(out.size - bytes.leading_zeros() / 8)
  }
}

// These bytes aren't UTF-8.
const not_in_table = u32.max_value()

// Returns the bytes that a character folds to, padded with zeros. It isn't in the table if they
// don't fit, or if its neighbors matter, as they do to a mark that's kept and may be reordered.
fn fold_alone(char: Char) -> u32 {
  parts = unicode.nfkd("{char}")
  folded = fold("{char}")
  needs_neighbors = char == hamza_above
    or parts.chars.any(part => part == iota_below or unicode.category(part) is :spacing_mark)

  if needs_neighbors or folded.size > 4 or folded.has('\0') { return not_in_table }
  u32(folded.bytes.load_le64_padded())
}

// ى and ي stay apart, since على is "on" and علي is "Ali". So do ة and ه.
pub fn fold(word: Str) -> Text {
  if word.is_ascii() { return word.lower_ascii() }

  var unmarked = "", folded = ""
  for char in word.chars {
    if not is_spaced_mark(char) { unmarked.push_char(char) }
  }

  for char in unicode.fold_full(unicode.nfkd(unmarked)).chars {
    if unicode.category(char) is :nonspacing_mark {
      // Typists often leave the hamza off an alef, but ؤ and ئ are letters of their own.
      is_letter = char == hamza_above and (folded.ends_with("و") or folded.ends_with("ي"))
      if is_letter { folded.push_char(char) }
    } else if unicode.digit_value(char) is some(digit) {
      folded.add_int(digit)
    } else if unicode.script(char) is :latin {
      // Unicode doesn't take apart letters such as ł, ø and the Turkish ı.
      folded.add(text_search.fold("{char}"))
    } else if char != tatweel and not is_invisible(char) {
      folded.push_char(plain_form(char))
    }
  }

  folded
}

// These presentation forms of vowel marks would each decompose into a space and the mark.
fn is_spaced_mark(char: Char) -> Bool { char is '\u{fc5e}'..='\u{fc63}' | '\u{fe70}'..='\u{fe7f}' }

table plain_form(char: Char) -> Char {
  'ٱ' or '\u{672}' or '\u{673}' => 'ا'
  '‘' or '’'                    => '\''
  '\u{2010}'                    => '-'
  else                          => char
}
