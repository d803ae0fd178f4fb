// Says what each character does in a word. Unicode's tables are slow to consult, so the answers for
// the usual characters are worked out when the package is built.
import unicode

const hamza_above = '\u{654}'
const iota_below = '\u{345}'
const tatweel = '\u{640}'

// The tables reach past Latin and Arabic, to the end of the curly quotes and direction marks.
const table_size = 0x2070
const roles = List.filled_by(table_size, code => Role.of(char_at(code)))
const folds = List.filled_by(table_size, code => fold_alone(char_at(code)))

fn char_at(code: Int) -> Char {
  Char.of(u32(code)) else panic("surrogates are past the tables")
}

// A quote or a bracket `encloses`. A word's core is what's left of it without the characters that
// can lead at its start, and those that can trail at its end.
pub data Role { encloses: Bool, can_lead: Bool, can_trail: Bool }

pub inline fn role(char: Char) -> Role { roles.get(Int(char)) else Role.of(char) }

fn Role.of(char: Char) -> Role {
  encloses = char is '"' | '\''
    or unicode.category(char) is :open_punctuation | :close_punctuation | :initial_punctuation
      | :final_punctuation

  Role {
    encloses,
    can_lead: encloses or is_invisible(char),
    can_trail: encloses or ends_clause(char),
  }
}

// Whether a text has only ASCII and the usual Arabic letters, and nothing that can lead or trail.
// It goes by bytes, so it's false for a few other texts too.
pub inline fn is_unpunctuated(text: [u8]) -> Bool {
  var is_plain = true, at: Size = 0
  while at + 8 <= text.size {
    for byte in text[at..at + 8] { is_plain &= plain_bytes[byte] }
    at += 8
  }

  for byte in text.last_items(8) { is_plain &= plain_bytes[byte] }
  is_plain
}

// U+0600 to U+067F are 0xd8 or 0xd9, and then a byte from 0x80 to 0xbf.
const plain_bytes = List.filled_by(256, byte => match byte {
  0x20..=0x7f => not Role.of(char_at(byte)).can_trail
  0x80..=0xbf => [0x600, 0x640].all(row => not Role.of(char_at(row + byte - 0x80)).can_trail)
  else => byte == 0xd8 or byte == 0xd9
})

pub fn ends_clause(char: Char) -> Bool {
  char is '.' | ',' | ';' | ':' | '!' | '?' | '…' | '،' | '؛' | '؟' or is_invisible(char)
}

// Text that mixes directions is full of marks that can't be seen.
fn is_invisible(char: Char) -> Bool { unicode.is_default_ignorable(char) }

// Appends fold(word) to `out`.
pub inline fn write_folded(word: Str, edit out: List<u8>) {
  start = out.size
  for char in word.chars {
    bytes = folds.get(Int(char)) else not_in_table
    if bytes == not_in_table {
      out.truncate(start)
      return out.extend(fold(word))
    }

    out.put_le32(bytes)
    out.truncate(out.size - bytes.leading_zeros() / 8)
  }
}

// These bytes aren't UTF-8.
const not_in_table = u32.max_value()

// Returns the bytes that a character folds to, padded with zeros. It isn't in the table if they
// don't fit, or if its neighbors matter, as they do to a mark that's kept and may be reordered.
fn fold_alone(char: Char) -> u32 {
  parts = unicode.nfkd("{char}")
  folded = fold("{char}")
  needs_neighbors = char == hamza_above
    or parts.chars.any(part => part == iota_below or unicode.category(part) is :spacing_mark)

  if needs_neighbors or folded.size > 4 or folded.has('\0') { return not_in_table }
  u32(folded.bytes.load_le64_padded())
}

// ى and ي stay apart, since على is "on" and علي is "Ali". So do ة and ه.
pub fn fold(word: Str) -> Text {
  if word.is_ascii() { return word.lower_ascii() }

  var folded = ""
  for char in unicode.fold_full(unicode.nfkd(word)).chars {
    if unicode.category(char) is :nonspacing_mark {
      // Typists often leave the hamza off an alef, but ؤ and ئ are letters of their own.
      is_letter = char == hamza_above and (folded.ends_with("و") or folded.ends_with("ي"))
      if is_letter { folded.push_char(char) }
    } else if unicode.digit_value(char) is some(digit) {
      folded.add_int(digit)
    } else if char != tatweel and not is_invisible(char) {
      folded.push_char(plain_form(char))
    }
  }

  folded
}

table plain_form(char: Char) -> Char {
  'ٱ'        => 'ا'
  '‘' or '’' => '\''
  '\u{2010}' => '-'
  else       => char
}
