// Says when two words count as the same, and which punctuation around them is left out.
import unicode
import ./characters
import ./span { Span }

// Returns what a word is searched and counted by. It ignores the punctuation around the word, and
// the ways in which one spelling gets typed. Only the empty word has an empty key.
pub fn key(word: Str) -> List<u8> {
  var bytes = List<u8>()
  bytes.reserve(word.size + 4)  // Folding writes four bytes at a time.
  write_key(word, edit bytes)
  bytes
}

// Appends key(word) to `out`.
pub fn write_key(word: Str, edit out: List<u8>) {
  start = out.size
  bare = core(word)
  characters.write_folded(word[bare.start..bare.end], edit out)
  if out.size == start { out.extend(word) }
}

// A word that has one of these keeps its key when it loses the punctuation around it. One that's
// all tatweel or marks doesn't.
pub inline fn has_plain_letter(word: Str) -> Bool {
  word.chars.any(char => char is 'a'..='z' | 'A'..='Z' | '0'..='9' | 'ء'..='غ' | 'ف'..='ي')
}

// Returns the part of a stretch of text that's shown as its wording, which leaves out the
// punctuation that belongs to the sentence around it. The stretch has no whitespace at its ends.
pub fn wording(stretch: Str) -> Span {
  (first_word, _) = unicode.split_prefix_where(stretch, char => not char.is_space())
  (_, last_word) = unicode.split_suffix_where(stretch, char => not char.is_space())
  last_start = stretch.size - last_word.size
  last = core(last_word)
  start = core(first_word).start
  end = last_start + last.end

  // Trimming "United Nations (UN)," as usual would leave its bracket open.
  if stretch[start..end].chars.any(
    char => characters.role(char).encloses and not is_apostrophe(char)
  ) {
    (kept, _) = unicode.split_suffix_where(stretch[end..], characters.ends_clause)
    return Span { start: 0, end: end + kept.size }
  }

  has_own_stop = is_initials(last_word[last.start..last.end]) and stretch[end..].starts_with(".")
  Span { start, end: end + Int(has_own_stop) }
}

// Most stretches have no punctuation but a comma or a stop at the end. This returns the size of
// such a one's wording, and may be given the spaces after it too.
pub inline fn plain_wording_size(stretch: [u8]) -> Size? {
  var bare = stretch
  while bare.last() == ' ' { bare = bare[..bare.size - 1] }
  if bare.last() is some(',' | '.') {
    bare = bare[..bare.size - 1]
  } else {
    bare = bare.strip_suffix("،") else bare
  }

  if (try bare.last()) != ' ' and characters.is_unpunctuated(bare) { bare.size } else { none }
}

// Returns the part of a word that's inside any quotes and brackets, and before a comma or the like.
// If the word has nothing else, that's all of it.
fn core(word: Str) -> Span {
  (opening, rest) = unicode.split_prefix_where(word, char => characters.role(char).can_lead)
  (inner, _) = unicode.split_suffix_where(rest, char => characters.role(char).can_trail)
  if inner.is_empty() { return Span { start: 0, end: word.size } }
  Span { start: opening.size, end: opening.size + inner.size }
}

// Whether this is something like "U.S" or "p.m".
fn is_initials(word: Str) -> Bool {
  word.has('.') and word.split('.').all(part => part.size == 1 and part[0].is_letter())
}

fn is_apostrophe(char: Char) -> Bool { char is '\'' | '’' }
