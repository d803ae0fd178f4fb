import random
import ./cells

test "a search finds what a scan does, with keys of every width" (seed: u32) {
  var rng = random.new(seed)
  max_width = [2, 8, 31][rng.below(3)]
  of_tokens = [u32(0)] + List.filled_by(7, _ => u32(1 + rng.below((2 << rng.below(max_width)) - 1)))
  tokens = sorting.draw_tokens(edit rng, 600, 8)
  text = cells.of_tokens(tokens)
  keys = Keys { cells: text, of_tokens }
  plain = tokens.map(token => of_tokens[token])
  array = SuffixArray(sorting.sort(keys, 1 << 31, patience: 1000))
  expect sortedness.check(keys, array.buckets)
  for _ in 0..20 {
    phrase = plain[rng.below(plain.size)..].first_items(1 + rng.below(1 + rng.below(14)))
      .map(key => max(key, 1))
    expected =
      List.filled_by(plain.size, at => u32(at)).filter(at => plain[at..].starts_with(phrase))
    expect array.find(keys, phrase).sorted() == expected
  }
}
