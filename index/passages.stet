// Turns runs of positions back into text.
//
// A word's text is two reads away, the first of which says where the second is. So many passages
// are decoded together, with a pass for each read, and all their words wait for memory at once.
part proofs/passages

import unicode
import ./cells { Cells }
import ./span { Span }
import ./texts { Texts, padding, unit_size }
import ./words

const lookahead = 48
const usual_token_size = 12

// `text` has all the passages' tokens, end to end. Token n is from bounds[n] to bounds[n + 1].
pub type Passages { text: Text, bounds: List<Size> }

// The tokens at some positions, end to end. Nothing about it depends on where words were cut.
pub spec fn published(cells: Cells, tokens: Texts, start: Int, end: Int) -> [u8] {
  decreases end - start

  if end <= start {
    []
  } else {
    published(cells, tokens, start, end - 1) + tokens.text(cells.token(end - 1))
  }
}

// The number of tokens in the first `count` passages.
pub spec fn size_of_first(passages: [Span], count: Int) -> Int {
  passages[..count.clamp(0, passages.size)].sum(passage => passage.size())
}

// The same as text_of, for proofs.
pub spec fn Passages.between(self, first: Int, end: Int) -> [u8] {
  from = @bounds.get(first) else return []
  to = @bounds.get(end) else return []
  if from <= to <= @text.size { @text.bytes[from..to] } else { [] }
}

// Whether the tokens from `first` on are this passage's, so that any run of them has its text.
pub spec fn Passages.has(self, first: Int, cells: Cells, tokens: Texts, passage: Span) -> Bool {
  passage.start <= passage.end and every start in passage.start..passage.end + 1 {
    every end in start..passage.end + 1 {
      @between(first + start - passage.start, first + end - passage.start)
        == published(cells, tokens, start, end)
    }
  }
}

pub simd fn Passages.new(cells: Cells, tokens: Texts, passages: [Span]) -> Passages {
  claim every i, passage in passages {
    result.has(size_of_first(passages, i), cells, tokens, passage)
  }

  numbers = numbers_of(cells, passages)
  decoded = decode(tokens, numbers)
  prove every i, passage in passages {
    decoded.has(size_of_first(passages, i), cells, tokens, passage)
  } by {
    runs_are_published(decoded, numbers, size_of_first(passages, i), cells, tokens, passage)
  }

  decoded
}

// Returns the numbers of these passages' tokens, and then `lookahead` spare ones.
inline fn numbers_of(cells: Cells, passages: [Span]) -> List<u32> {
  claim result.size >= lookahead
  claim every i, passage in passages {
    are_numbers_of(cells, passage, result, size_of_first(passages, i), result.size - lookahead)
  }

  count = passages.sum(passage => passage.size())
  var numbers = List.filled(count + lookahead, u32(0)), done = 0
  for n, passage in passages {
    invariant numbers.size == count + lookahead, done == size_of_first(passages, n), done >= 0
    invariant every i in 0..n {
      are_numbers_of(cells, passages[i], numbers, size_of_first(passages, i), done)
    }

    cells.read_tokens(passage.start, edit numbers[done..done + passage.size()])
    done += passage.size()
  }

  numbers
}

inline fn decode(tokens: Texts, numbers: [u32]) -> Passages {
  proved require numbers.size >= lookahead

  claim are_copied(tokens, numbers, numbers.size - lookahead, result.text, result.bounds)

  count = numbers.size - lookahead
  units = tokens.units.bytes
  for number in numbers[..min(count, lookahead)] { prefetch(units, number) }
  var bounds = List.filled(count + 1, Size(0)), size: Size = 0, done: Size = 0
  var text = List.filled(count * usual_token_size + padding, u8(0))
  loop {
    // Whatever is in the text after the tokens that are done will be replaced.
    invariant are_copied(tokens, numbers, done, text, bounds)

    done = copy_short_tokens(tokens, numbers, done, edit text, edit bounds)
    size = bounds[done]
    if done == count { break }
    token = tokens.at(numbers[done])
    done += 1
    bounds[done] = size + token.size
    text.grow_to(bounds[done] + (count - done + 1) * padding, 0)
    text[size..bounds[done]].copy_from(token)
  }

  text.truncate(size)
  Passages { text: text.into_text() else panic("tokens are text"), bounds }
}

// Copies tokens from numbers[first] on, up to one that's long or that there may be no room for, and
// returns its position. `numbers` has `lookahead` spare ones at its end.
inline fn copy_short_tokens(
  tokens: Texts,
  numbers: [u32],
  first: Size,
  edit text: [u8],
  edit bounds: [Size],
) -> Size {
  require numbers.size == bounds.size - 1 + lookahead
  proved require first < bounds.size, are_copied(tokens, numbers, first, text, bounds)

  claim result < bounds.size, are_copied(tokens, numbers, result, text, bounds)

  units = tokens.units.bytes
  var size = bounds[first]
  for i in first..bounds.size - 1 {
    invariant size == bounds[i], are_copied(tokens, numbers, i, text, bounds)

    prefetch(units, numbers[i + lookahead])
    source = Int(numbers[i]) * unit_size
    stored = units[source..source + padding + 1]
    if stored[0] >= texts.long_mark or size + padding > text.size { return i }
    copy_units(stored, edit text[size..size + padding])
    size += stored[0]
    bounds[i + 1] = size
  }

  bounds.size - 1
}

// Copying whole units is faster, and the next token replaces what's too much.
inline fn copy_units(stored: [u8], edit out: [u8]) {
  require stored.size == padding + 1, out.size == padding

  claim if stored[0] < texts.long_mark {
    every at in 0..stored[0] { out[at] == stored[at + 1] }
  }

  out.store_le64(0, stored.load_le64(1))
  out.store_le64(7, stored.load_le64(8))
  second = Int(stored[0] & unit_size)
  out[unit_size - 1..padding - 1].copy_from(stored[second..second + unit_size])
}

inline fn prefetch(units: [u8], number: u32) {
  units.prefetch(Int(number) * unit_size)
  units.prefetch(Int(number) * unit_size + unit_size)
}

// Returns the text of these tokens, which are counted from the start of the first passage.
pub inline fn Passages.text_of(self, tokens: Span) -> Str {
  claim result == @between(tokens.start, tokens.end)

  @text[@bounds[tokens.start]..@bounds[tokens.end]]
}

// Returns the part of text_of(tokens) that's left without the sentence's punctuation around it.
pub fn Passages.spelled_part(self, tokens: Span) -> Span {
  claim words.spelled_part_by_code(@between(tokens.start, tokens.end)) == result

  words.spelled_part(@text_of(tokens))
}

// What whitespace separates. It's given as a token if it's sure to have that token's key.
pub type Word = token(Size) | text(Str)

// Calls `visit` with each word in the spelled `part` of these tokens. Pieces that were cut apart
// are one word again, and the words at the ends have only the punctuation that the spelling keeps.
pub inline fn Passages.visit_words(self, tokens: Span, part: Span, visit: fn(Word)) {
  kept = part.moved(@bounds[tokens.start])
  var first = tokens.start
  for last in tokens.start..tokens.end {
    var word = Span { start: @bounds[first], end: @bounds[last + 1] }
    if last + 1 == tokens.end {
      // A spelling has the whitespace after each of its words but the last.
      word.end = word.start + unicode.trim(@text[word.start..word.end]).size
    } else if not words.is_spaced(@text_of(Span { start: last, end: last + 1 })) {
      continue
    }

    if first == last
        and (kept.covers(word) or words.has_plain_letter(@text[word.start..word.end])) {
      visit(:token(last))
    } else {
      visit(:text(unicode.trim(@text[max(word.start, kept.start)..min(word.end, kept.end)])))
    }

    first = last + 1
  }
}
