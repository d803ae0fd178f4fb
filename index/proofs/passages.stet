// Shows that decoding passages gives their tokens' text.
part of passages

spec fn are_numbers_of(
  cells: Cells,
  passage: Span,
  numbers: [u32],
  first: Int,
  limit: Int,
) -> Bool {
  passage.start <= passage.end
    and 0 <= first
    and first + passage.size() <= limit <= numbers.size
    and every at in first..first + passage.size() {
      numbers[at] == cells.token(passage.start + at - first)
    }
}

// Whether the text has the first `count` tokens, each between its bounds.
spec fn are_copied(tokens: Texts, numbers: [u32], count: Int, text: [u8], bounds: [Size]) -> Bool {
  0 <= count < bounds.size
    and count <= numbers.size
    and bounds[count] <= text.size
    and every i in 0..count {
      bounds[i] <= bounds[i + 1] <= bounds[count]
        and text[bounds[i]..bounds[i + 1]] == tokens.text(numbers[i])
    }
}

proof fn runs_are_published(
  decoded: Passages,
  numbers: [u32],
  first: Int,
  cells: Cells,
  tokens: Texts,
  passage: Span,
) {
  spec count = numbers.size - lookahead

  require are_copied(tokens, numbers, count, decoded.text, decoded.bounds)
  require are_numbers_of(cells, passage, numbers, first, count)

  claim decoded.has(first, cells, tokens, passage)

  prove every start in passage.start..passage.end + 1 {
    every end in start..passage.end + 1 {
      decoded.between(first + start - passage.start, first + end - passage.start)
        == published(cells, tokens, start, end)
    }
  } by {
    run_is_published(decoded, numbers, first - passage.start, cells, tokens, start, end)
  }
}

proof fn run_is_published(
  decoded: Passages,
  numbers: [u32],
  shift: Int,
  cells: Cells,
  tokens: Texts,
  start: Int,
  end: Int,
) {
  spec count = numbers.size - lookahead

  require are_copied(tokens, numbers, count, decoded.text, decoded.bounds)
  require 0 <= start + shift <= end + shift <= count
  require every at in start..end { numbers[at + shift] == cells.token(at) }
  decreases end - start

  claim decoded.bounds[start + shift] <= decoded.bounds[end + shift] <= decoded.text.size
  claim decoded.between(start + shift, end + shift) == published(cells, tokens, start, end)

  if start < end {
    run_is_published(decoded, numbers, shift, cells, tokens, start, end - 1)
  }
}
