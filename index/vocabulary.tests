test "forms that share a key are numbered together" {
  (vocabulary, numbers) = number_forms(["The ", "talks ", "the\t", "", "Talks.", "  ", "end"])
  expect numbers == [5, 3, 6, 0, 4, 1, 2]
  expect vocabulary.key_count() == 4
  expect vocabulary.find_key("TALKS") == 2
  expect vocabulary.forms_of(2) == Span { start: 3, end: 5 }
  expect vocabulary.find_key(each("a", "talk", "zone")) is none
}

test "each form keeps its text, and is found by its word" (texts: List<Text>) {
  forms = texts.map(text => text[..])
  (vocabulary, numbers) = number_forms(forms)
  for i, form in forms {
    expect vocabulary.text(numbers[i]) == form
    key = vocabulary.key_of(numbers[i])
    expect vocabulary.find_key(unicode.trim(form)) == key
    expect vocabulary.forms_of(key).start <= numbers[i] < vocabulary.forms_of(key).end
  }
}
