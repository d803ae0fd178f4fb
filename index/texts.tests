// Returns these texts, and their numbers.
pub fn of(list: [Text]) -> (Texts, List<u32>) {
  var appender = Appender()
  numbers = list.map(text => {
    if text.size > max_short_size { appender.push_long(text) } else { appender.push(image(text)) }
  })

  (appender.finish(), numbers)
}

pub fn image(text: Str) -> Image {
  image_of(concat([text, "?".repeat(padding)])[..padding], text.size)
}

pub fn list_of(texts: Texts) -> List<Text> {
  var list = List<Text>(), number = 0
  while number < texts.limit() {
    list.push(texts.at(number))
    number = texts.after(number)
  }

  list
}

test "texts of every size read back" (drawn: List<Text>) {
  list = drawn + List.filled_by(50, size => "x".repeat(size))
  (texts, numbers) = of(list)
  expect list_of(texts) == list
  for i, number in numbers { expect texts.at(number) == list[i] }
}
