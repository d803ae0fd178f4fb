// Finds where the words of a sentence start.
import masks
import unicode

// A word is a run of anything but whitespace, except that one also starts at each offset in `cuts`
// that has no whitespace.
pub data Sentence { text: Str, word_count: Size, cuts: List<Size> = [] }

pub fn split(text: Str) -> Sentence {
  claim result.text == text

  Sentence { text, word_count: count_words(text) }
}

// Takes the words from `spaced`, which has to be the text with more whitespace or with other
// whitespace, and with no two of its words joined. Otherwise it returns none.
pub fn split_as(text: Str, spaced: Str) -> Sentence? {
  from text
  claim if result is some(sentence) { sentence.text == text }

  cuts = try (added_spaces(text, spaced) else starts_of_words(text, spaced))
  Sentence { text, word_count: count_words(spaced), cuts }
}

// Returns where in the text spaces were added, if that's all that was done to it, as it usually is.
simd fn added_spaces(text: [u8], spaced: [u8]) -> List<Size>? {
  var cuts = List.filled(try Size.of(spaced.size - text.size), Size(0)), at: Size = 0
  for added, edit cut in cuts {
    at += shared_size(text[at..], spaced[at + added..])
    if spaced[at + added] != ' ' { return none }
    cut = at
  }

  if text[at..] == spaced[at + cuts.size..] { cuts } else { none }
}

inline fn shared_size(shorter: [u8], longer: [u8]) -> Size {
  require shorter.size <= longer.size

  var at: Size = 0
  while at + 8 <= shorter.size {
    differences = shorter.load_le64(at) ^ longer.load_le64(at)
    if differences != 0 { return at + differences.trailing_zeros() / 8 }
    at += 8
  }

  at + shorter[at..].common_prefix(longer[at..]).size
}

fn starts_of_words(text: Str, spaced: Str) -> List<Size>? {
  var starts = List<Size>(), rest = skip_space(text)
  for word in unicode.words(spaced) {
    starts.push(text.size - rest.size)
    rest = skip_space(try rest.strip_prefix(word))
  }

  if rest.is_empty() { starts } else { none }
}

fn skip_space(text: Str) -> Str { unicode.split_prefix_where(text, char => char.is_space()).1 }

simd fn count_words(text: [u8]) -> Size {
  var count = 0
  scan(text, (_, starts, _) => { count += starts.count_ones() })
  count
}

// Calls `visit` for each 64 bytes of some UTF-8, with their offset and two masks: the bytes that
// start a run of anything but whitespace, and all the bytes of those runs.
pub inline fn scan(text: [u8], visit: fn(Size, u64, u64)) {
  var is_in_word = u64(0), overhang = u64(0), at: Size = 0
  while at < text.size {
    block = classify_at(text, at)
    var filled = block.filled & ~replace(edit overhang, 0), suspects = block.suspects
    while suspects != 0 {
      k = suspects.trailing_zeros()
      suspects &= suspects - 1
      space = wide_space_at(text, at + k)
      filled &= ~(space <<% k)
      overhang |= (space >> 1) >> (63 - k)
    }

    visit(at, filled & ~((filled <<% 1) | is_in_word), filled)
    is_in_word = filled >> 63
    at += 64
  }
}

// `filled` has the bytes that aren't ASCII whitespace, and `suspects` those that may start a wider
// kind. No Arabic letter is a suspect.
data Block { filled: u64, suspects: u64 }

inline fn classify_at(text: [u8], at: Size) -> Block {
  require at < text.size

  if text.size < 64 {
    var padded = [u8(' '); 64]
    padded[..text.size].copy_from(text)
    return classify(padded)
  }

  // The last block is read so that it ends with the text.
  start = min(at, text.size - 64)
  block = classify(text[start..start + 64])
  Block { filled: block.filled >> (at - start), suspects: block.suspects >> (at - start) }
}

inline fn classify(bytes: [u8]) -> Block {
  require bytes.size == 64

  Block {
    filled: ~masks.bitmask_x64(k => (bytes[k] == ' ') | (bytes[k] -% '\t' <= 4)),
    suspects: masks.bitmask_x64(k => (bytes[k] == 0xc2) | (bytes[k] -% 0xe1 <= 2)),
  }
}

// Returns a bit for each byte of the character here if it's whitespace, and otherwise 0.
inline fn wide_space_at(text: [u8], at: Size) -> u64 {
  (char, size) = text.decode_char(at) else panic("a suspect starts a character")
  if char.is_space() { (u64(1) << size) - 1 } else { 0 }
}
