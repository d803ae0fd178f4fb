test "tokens that share a key have its number, and common keys come first" {
  (tokens, _) = texts.of(["", "The ", "talks ", "the\t", "Talks.", "  ", "end"])
  vocabulary = Vocabulary(tokens, [1, 2, 4], shard_size: each(1, 3, 100))
  expect vocabulary.keys == [0, 2, 1, 2, 1, 0, 3]
  expect vocabulary.key_count == 4
  expect vocabulary.find_key("TALKS") == 1
  expect vocabulary.find_key(each("a", "talk", "zone")) is none
}

test "each token keeps its text, and is found by its word" (some_tokens: List<Text>) {
  tokens = some_tokens + some_tokens.map(token => "{token}, ")
  (stored, numbers) = texts.of(tokens)
  vocabulary = Vocabulary(stored, [], shard_size: 8)
  var model = Map<List<u8>, u32>()
  for i, token in tokens {
    number = numbers[i]
    expect vocabulary.tokens.at(number) == token
    key = vocabulary.keys[number]
    expect vocabulary.find_key(unicode.trim(token)) == key
    expect key == model.get_or_insert(words.key(unicode.trim(token)), u32(model.size))
  }
}

// It takes about 80,000 words to find two.
fn words_with_one_hash() -> (Text, Text) {
  var seen = Map<u32, Int>(), n = 0
  loop {
    first = seen.get_or_insert(locate("w{n}", 1).1, n)
    if first != n { return ("w{first}", "w{n}") }
    n += 1
  }
}

test "words with the same hash keep their own keys" {
  (first, second) = words_with_one_hash()
  expect Vocabulary(texts.of(["", first]).0, []).find_key(second) is none

  both = Vocabulary(texts.of(["", first, second]).0, [])
  expect both.find_key(first) == 1 and both.find_key(second) == 2
}
