import random

type AlphabetSize = Int where 1 <= it <= 40

fn plain_sort(symbols: List<u32>) -> List<u32> {
  List.filled_by(symbols.size, at => u32(at)).sorted_by(at => symbols[at..].list())
}

test "banana" { expect sort([1, 0, 2, 0, 2, 0], 3) == [5, 3, 1, 0, 4, 2] }

test "every short list of three symbols" {
  for size in 0..=7 {
    for digits in 0..3.pow(size) {
      symbols = List.filled_by(size, at => u32(digits / 3.pow(at) % 3))
      expect sort(symbols, 3) == plain_sort(symbols)
    }
  }
}

test "lists that repeat pieces of themselves" (seed: u32, alphabet_size: AlphabetSize) {
  var rng = random.new(seed), symbols = List<u32>()
  while symbols.size < 200 {
    symbols.push(u32(rng.below(alphabet_size)))
    piece = copy symbols[rng.below(symbols.size)..].first_items(rng.below(30))
    symbols.extend(piece)
  }

  expect sort(symbols, alphabet_size) == plain_sort(symbols)
}

// A Fibonacci word repeats at every scale, so it makes the recursion go deep.
test "a Fibonacci word, and one symbol over and over" {
  var shorter: List<u32> = [0], longer: List<u32> = [0, 1]
  while longer.size < 900 { (shorter, longer) = (longer, longer + shorter) }
  expect sort(longer, 2) == plain_sort(longer)
  expect sort(List.filled(500, u32(4)), 9) == List.filled_by(500, rank => u32(499 - rank))
}
