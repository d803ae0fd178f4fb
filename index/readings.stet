// Says when two texts are the same to an editor, which is when they have the same *reading*.
import unicode
import ./characters

// Returns a text without its invisible characters, with one space between its words, and with its
// letters and marks encoded in one way.
pub fn reading(text: Str) -> Text {
  if is_own_reading(text) { text } else { long_reading(text) }
}

fn long_reading(text: Str) -> Text {
  // These go first, since one may stand between two marks, or be a word by itself.
  var visible = ""
  for char in text.chars {
    if not characters.is_invisible(char) { visible.push_char(char) }
  }

  unicode.nfc(unicode.words(visible).join(" "))
}

// Most texts are their own reading, which this can tell without Unicode's tables. It's false for a
// few such texts too.
pub fn is_own_reading(text: Str) -> Bool {
  var previous = ' '
  for char in text.chars {
    is_kept = match char {
      '!'..='~' | 'À'..='ſ' | 'ء'..='ي' | '«' | '»' | '،' | '‘'..='”' => true
      ' ' => previous != ' '
      // Vowel marks join no letter, but two in a row may be out of order.
      '\u{64b}'..='\u{652}' => previous is not '\u{64b}'..='\u{652}'
      else => false
    }

    if not is_kept { return false }
    previous = char
  }

  previous != ' '
}

// Calls `reading` for proofs, which need an answer for any bytes, even those that it can't take.
pub spec fn reading_by_code(text: [u8]) -> [u8] {
  opaque

  if is_utf8(text) and text.size <= 1 << 48 and reading(text) returns _ {
    reading(text)
  } else {
    text
  }
}

pub spec fn are_same(first: [u8], second: [u8]) -> Bool {
  reading_by_code(first) == reading_by_code(second)
}
