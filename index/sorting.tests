import random
import ./cells
import ./sortedness

// Sentences that repeat pieces of each other. Token 0 is a boundary.
pub fn draw_tokens(edit rng: random.Rng, size: Size, token_count: Size) -> List<u32> {
  var tokens: List<u32> = [0]
  while tokens.size < size {
    tokens.push(u32(rng.below(1 + rng.below(token_count))))
    if rng.chance(0.3) {
      tokens.extend(copy tokens[rng.below(tokens.size)..].first_items(rng.below(30)))
    }
  }

  tokens + [0]
}

fn expect_sorted(tokens: [u32], keys: Keys, buckets: [Bucket]) {
  expect sortedness.check(keys, buckets)
  order =
    buckets.flat_map(bucket => List.filled_by(bucket.positions.size, i => bucket.positions.at(i)))
  expect order.sorted() == List.filled_by(tokens.size, at => Size(at)).filter(at => tokens[at] != 0)
  expect order.map(at => tokens[at..at + (tokens[at..].find(0) else 0)].list()).is_sorted()
}

test "every word's suffix is in order up to its sentence's end, however ties are broken" (
  seed: u32,
) {
  var rng = random.new(seed)
  key_count = 2 + rng.below(300)
  tokens = draw_tokens(edit rng, rng.below(300), key_count)
  text = cells.of_tokens(tokens)
  of_tokens = List.filled_by(key_count, key => u32(key))
  patience = [0, 1, 2, 8, 1000][rng.below(5)]
  keys = Keys { cells: text, of_tokens }
  expect_sorted(tokens, keys, sort(keys, key_count, patience))
}

test "a text of several chunks, with large buckets" {
  set_time_limit(120s)
  var rng = random.new(1)
  var tokens = draw_tokens(edit rng, chunk_size + 500, 9)
  tokens[chunk_size - 20..chunk_size + 20].fill(1)
  text = cells.of_tokens(tokens)
  of_tokens = List.filled_by(9, key => u32(key))
  keys = Keys { cells: text, of_tokens }
  expect_sorted(tokens, keys, sort(keys, 9))
}
