test "a line of links is read" {
  expect parse("") == []
  expect parse(" 0-1\t12-3\r\n")
    == [Link { arabic: 0, english: 1 }, Link { arabic: 12, english: 3 }]
}

test "what isn't a link is named" {
  item = each("3", "3-", "-3", "1--2", "1-2-3", "+1-2", "a-b", "1-99999999999999999999", "1?2")
  expect parse("0-0 {item} 1-1") fails BadLink(bad) and bad.item == item
}

test "links may come in any order, and more than once" {
  found = reaches(parse("0-3 2-0 0-1 0-3 2-1"), 3, 4)
  expect found.arabic == [Span { start: 1, end: 4 }, none, Span { start: 0, end: 2 }]
  expect found.english == [only(2), Span { start: 0, end: 3 }, none, only(0)]
}
