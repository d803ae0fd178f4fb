test "it numbers texts as a Map would" (drawn: List<Text>) {
  // The numbers make the table grow, and the repeat looks everything up again afterward.
  once = drawn + List.filled_by(100, n => "{n}")
  all = once + once
  var interner = Interner.new(), numbers = List<u32>(), model = Map<Text, u32>()
  for sentence in all.chunks(7) {
    interner.number_all(sentence.map(text => text[..]), edit numbers)
  }

  expect numbers == all.map(text => model.get_or_insert(text, u32(model.size)))
  expect texts.list_of(interner.finish()) == model.keys()
}

test "texts with the same hash stay apart, even if one starts the other" {
  var interner = Interner.new()
  for _ in 0..2 {
    for number, text in ["ab", "a", "", "abc", "b"] {
      expect interner.number(text, u32.max_value()) == number
    }
  }
}
