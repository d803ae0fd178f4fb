test "forms that share a key have its number, and common keys come first" {
  (forms, _) = texts.of(["", "The ", "talks ", "the\t", "Talks.", "  ", "end"])
  vocabulary = Vocabulary(forms, [1, 2, 4], shard_size: each(1, 3, 100))
  expect vocabulary.keys == [0, 2, 1, 2, 1, 0, 3]
  expect vocabulary.key_count == 4
  expect vocabulary.find_key("TALKS") == 1
  expect vocabulary.find_key(each("a", "talk", "zone")) is none
}

test "each form keeps its text, and is found by its word" (some_forms: List<Text>) {
  forms = some_forms + some_forms.map(form => "{form}, ")
  (stored, numbers) = texts.of(forms)
  vocabulary = Vocabulary(stored, [], shard_size: 8)
  var model = Map<List<u8>, u32>()
  for i, form in forms {
    number = numbers[i]
    expect vocabulary.forms.at(number) == form
    key = vocabulary.keys[number]
    expect vocabulary.find_key(unicode.trim(form)) == key
    expect key == model.get_or_insert(words.key(unicode.trim(form)), u32(model.size))
  }
}
