// Says when two words count as the same, and which punctuation around them is left out.
part proofs/words

import unicode
import ./char_scan
import ./characters
import ./span { Span }

// Returns what a word is searched and counted by. It ignores the punctuation around the word, and
// the ways in which one spelling gets typed. Only the empty word has an empty key.
pub fn key(word: Str) -> List<u8> {
  claim result.is_empty() == word.is_empty()

  var bytes = List<u8>()
  bytes.reserve(word.size + 4)  // Folding writes four bytes at a time.
  write_key(word, edit bytes)
  bytes
}

// Appends key(word) to `out`.
pub fn write_key(word: Str, edit out: List<u8>) {
  start = out.size
  bare = core(word)
  characters.write_folded(word[bare.start..bare.end], edit out)
  if out.size == start {
    if has_plain_letter(word) { panic("folding never drops a plain letter") }
    return out.extend(word)
  }

  // A tatweel or a vowel mark may have stood outside more punctuation, as in «حماس»ـ.
  kept = core(out[start..].utf8() else panic("folding gives text"))
  out.truncate(start + kept.end)
  out.remove_range(start, start + kept.start)
}

// A word that has one of these keeps its key when it loses the punctuation around it. One that's
// all tatweel or marks doesn't.
pub inline fn has_plain_letter(word: Str) -> Bool {
  char_scan.has_any(word, characters.is_plain_letter)
}

// That shortcut is safe, however much of its punctuation the word loses.
pub proof fn plain_letter_keeps_key(word: Str, kept: Span) {
  require has_plain_letter(word), kept.covers(core(word))
  require word.is_boundary(kept.start), word.is_boundary(kept.end)

  claim key(word[kept.start..kept.end]) == key(word)

  trimming_keeps_core(word, kept, core(word), core(word[kept.start..kept.end]))
}

// Whether a word's token has whitespace after the word.
pub inline fn is_spaced(token: Str) -> Bool {
  token.ends_with(" ") or unicode.trim(token).size < token.size
}

// Returns the part of a stretch of text that's shown as its *spelling*, which leaves out the
// punctuation that belongs to the sentence around it, and the whitespace after it.
pub inline fn spelled_part(text: Str) -> Span {
  claim same as long_spelled_part

  if plain_spelling_size(text) is some(size) { return Span { start: 0, end: size } }
  long_spelled_part(text)
}

// Calls `spelled_part` for proofs, which need an answer for any bytes, even those that it can't
// take.
pub spec fn spelled_part_by_code(text: [u8]) -> Span? {
  opaque

  if is_utf8(text) and text.size <= 1 << 48 and spelled_part(text) returns _ {
    spelled_part(text)
  } else {
    none
  }
}

// What a report shows of a stretch that was published as this text.
pub spec fn spelling_of(text: [u8]) -> [u8] {
  if spelled_part_by_code(text) is some(part) and part.start <= part.end <= text.size {
    text[part.start..part.end]
  } else {
    []
  }
}

fn long_spelled_part(text: Str) -> Span {
  // No letter, digit or symbol is ever left out.
  claim char_scan.all_between(text, 0, result.start, characters.is_punctuation)
  claim char_scan.all_between(
    text,
    result.end,
    text.size,
    char => char.is_space() or characters.is_punctuation(char),
  )

  // The shortcut agrees with this.
  claim every size in 0..text.size + 1 {
    if is_plain_up_to(text, size) { result.start == 0 and result.end == size }
  }

  stretch = text[..char_scan.before_last(text, char => char.is_space())]
  first_word = stretch[..char_scan.after_first(stretch, char => not char.is_space())]
  last_start = char_scan.before_last(stretch, char => not char.is_space())
  last_word = stretch[last_start..]
  last = core(last_word)
  start = core(first_word).start
  end = last_start + last.end
  prove every size in 0..text.size + 1 {
    if is_plain_up_to(text, size) { start == 0 and end == size and is_plain_text(stretch, size) }
  } by {
    plain_text_ends(text, size, stretch.size)
    plain_words_are_bare(stretch, size, first_word.size, last_start, core(first_word), last)
  }

  proof char_scan.same_in_part(text, 0, stretch.size)
  proof char_scan.same_in_part(stretch, 0, first_word.size)
  proof char_scan.same_in_part(stretch, last_start, stretch.size)
  prove char_scan.all_between(text, 0, start, characters.is_punctuation)
  prove char_scan.all_between(text, end, stretch.size, characters.is_punctuation)
  has_own_stop =
    ends_in_initials(last_word[last.start..last.end]) and stretch[end..].starts_with(".")
  own_end = end + Int(has_own_stop)
  if not has_enclosure(stretch, start, end) { return Span { start, end: own_end } }

  // Trimming "United Nations (UN)," as usual would leave its bracket open.
  Span {
    start: char_scan.after_first(stretch[..start], char => not characters.role(char).encloses),
    end: own_end
      + char_scan.before_last(stretch[own_end..], char => not characters.role(char).encloses),
  }
}

// Whether there's a quote or a bracket between `start` and `end`. A ' or ’ there may belong to its
// word, as in "Workers’ Party", so it only counts if there's a single quote outside to pair it
// with.
inline fn has_enclosure(text: Str, start: Size, end: Size) -> Bool {
  claim if char_scan.all_between(text, start, end, characters.is_plain) { not result }

  part = text[start..end]
  if not char_scan.has_any(part, char => characters.role(char).encloses) { return false }
  char_scan.has_any(part, char => characters.role(char).encloses and not is_apostrophe(char))
    or (has_single_quote(text[..start]) or has_single_quote(text[end..])) and has_single_quote(part)
}

// One that's between two Latin letters is an apostrophe.
fn has_single_quote(text: Str) -> Bool {
  chars = text.char_list()
  is_latin = chars.map(char => unicode.script(char) is :latin)
  any i, char in chars {
    (char == '‘' or is_apostrophe(char))
      and not (is_latin.get(i - 1) == true and is_latin.get(i + 1) == true)
  }
}

// Most stretches have no punctuation but a comma or a stop at the end. This returns the size of
// such a one's spelling, and may be given the spaces after it too.
inline fn plain_spelling_size(stretch: [u8]) -> Size? {
  claim if result is some(size) { is_plain_up_to(stretch, size) }

  var bare = stretch
  while bare.last() == ' ' {
    invariant bare.is_prefix_of(stretch), are_spaces_from(stretch, bare.size)

    bare = bare[..bare.size - 1]
  }

  if bare.last() is some(',' | '.') {
    bare = bare[..bare.size - 1]
  } else {
    bare = bare.strip_suffix("،") else bare
  }

  if (try bare.last()) != ' ' and characters.is_unpunctuated(bare) { bare.size } else { none }
}

// Returns a word without the punctuation around it, apart from any that may be its sign. If the
// word has nothing else, that's all of it.
fn core(word: Str) -> Span {
  claim is_core_of(word, result)

  (first, last) = edges_of(word)
  start = char_scan.after_first(word, char => can_lead(char, first))
  size = char_scan.before_last(word[start..], char => can_trail(char, last))
  proof char_scan.is_whole(word, start)
  proof char_scan.same_in_part(word, start, word.size)
  if size == 0 { return Span { start: 0, end: word.size } }
  Span { start, end: start + size }
}

// What a word starts or ends with, inside all of its punctuation.
type Edge = arabic | digit | other | nothing

fn Edge.of(char: Char) -> Edge {
  if characters.is_arabic(char) {
    :arabic
  } else if unicode.is_digit(char) {
    :digit
  } else {
    :other
  }
}

inline fn edges_of(word: Str) -> (Edge, Edge) {
  claim char_scan.all_between(word, 0, word.size, characters.is_punctuation)
    or are_edges_of(word, result.0, result.1)

  end = char_scan.before_last(word, characters.is_punctuation)
  if end == 0 { return (:nothing, :nothing) }
  start = char_scan.after_first(word, characters.is_punctuation)
  (first, _) = word.decode_char(start) else panic("it isn't all punctuation")
  (last, _) = char_scan.char_before(word, end)
  (Edge.of(first), Edge.of(last))
}

// A hyphen or an en dash may be a sign, as in -5 and BBB-, and a dash that stands alone is a word.
fn can_trail(char: Char, edge: Edge) -> Bool {
  role = characters.role(char)
  if not role.is_dash { return role.is_punctuation }
  match edge {
    :arabic => true
    :digit | :other => char is '—' | '―'
    :nothing => false
  }
}

// A stop before a number may be its decimal point.
fn can_lead(char: Char, edge: Edge) -> Bool {
  can_trail(char, edge) and not (char == '.' and edge == :digit)
}

// Whether this is something like "U.S", "anti-U.S" or "10a.m".
fn ends_in_initials(word: Str) -> Bool {
  if not word.has('.') { return false }
  tail = word[char_scan.before_last(word, char => char is 'a'..='z' | 'A'..='Z' | '.')..]
  tail.has('.') and tail.split('.').all(part => part.size == 1)
}

fn is_apostrophe(char: Char) -> Bool { char is '\'' | '’' }
