// Finds where a text's first or last characters of some kind stop.

// Whether `holds` is true of each character that starts in start..end.
pub spec fn all_between(text: [u8], start: Int, end: Int, holds: fn(Char) -> Bool) -> Bool {
  every at in start..end {
    if text.decode_char(at) is some((char, _)) { holds(char) }
  }
}

// Returns the size of the longest start of the text whose characters are all skipped.
pub inline fn after_first(text: Str, is_skipped: fn(Char) -> Bool) -> Size {
  claim text.is_boundary(result), all_between(text, 0, result, is_skipped)
  claim if text.decode_char(result) is some((char, _)) { not is_skipped(char) }

  var at: Size = 0
  while text.decode_char(at) is some((char, size)) and is_skipped(char) {
    proof is_whole(text, at)
    at += size
  }

  at
}

// Returns the size of the text without the longest end whose characters are all skipped.
pub inline fn before_last(text: Str, is_skipped: fn(Char) -> Bool) -> Size {
  claim text.is_boundary(result), all_between(text, result, text.size, is_skipped)
  claim result == 0 or any at in 0..result {
    text.decode_char(at) is some((char, size)) and at + size == result and not is_skipped(char)
  }

  var end: Size = text.size
  while end > 0 {
    // Only whole characters have been skipped.
    invariant text.is_boundary(end), all_between(text, end, text.size, is_skipped)

    (char, size) = char_before(text, end)
    if not is_skipped(char) { break }
    end -= size
  }

  end
}

pub inline fn has_any(text: Str, holds: fn(Char) -> Bool) -> Bool {
  claim result == any at in 0..text.size { text.decode_char(at) is some((char, _)) and holds(char) }

  first = after_first(text, char => not holds(char))
  proof is_whole(text, first)
  first < text.size
}

// Returns the character that ends at this offset, and its size.
pub inline fn char_before(text: Str, end: Size) -> (Char, Size) {
  require end > 0, text.is_boundary(end)

  claim text.decode_char(end - result.1) == result

  var start = end - 1
  while not text.is_boundary(start) {
    invariant 0 <= start < end, every inside in start + 1..end { not text.is_boundary(inside) }

    start -= 1
  }

  proof is_whole(text, start)
  text.decode_char(start) else panic("a character starts at each boundary")
}

// A character starts and ends at boundaries, and has none inside it.
pub proof fn is_whole(text: Str, at: Int) {
  claim (text.decode_char(at) is not none) == (at < text.size and text.is_boundary(at))
  claim if text.decode_char(at) is some((_, size)) {
    text.is_boundary(at + size)
      and every inside in at + 1..at + size { not text.is_boundary(inside) }
  }

  if at < text.size and text.is_boundary(at) {
    utf8_chars_cut(text, at)
    utf8_rest(text[at..])
  }
}

// A part of a text has the characters that the text has there.
pub proof fn same_in_part(text: Str, start: Int, end: Int) {
  require start <= end, text.is_boundary(start), text.is_boundary(end)

  claim every at in start..end {
    text[start..end].decode_char(at - start) == text.decode_char(at)
  }

  claim every at in 0..end - start {
    text[start..end].decode_char(at) == text.decode_char(start + at)
  }
}

// Where the character that has this byte starts.
pub spec fn start_of(text: Str, at: Int) -> Int {
  require 0 <= at < text.size
  decreases at

  claim 0 <= result <= at, text.is_boundary(result)
  claim every inside in result + 1..at + 1 { not text.is_boundary(inside) }

  if at == 0 or text.is_boundary(at) { at } else { start_of(text, at - 1) }
}

pub proof fn has_char_before(text: Str, end: Int) {
  require end > 0, text.is_boundary(end)

  claim text.decode_char(start_of(text, end - 1)) is some((char, size))
    and start_of(text, end - 1) + size == end
    and (char == ' ') == (text[end - 1] == ' ')

  is_whole(text, start_of(text, end - 1))
}
