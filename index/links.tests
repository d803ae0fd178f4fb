import random

test "a line of links is read" {
  expect parse("") == []
  expect parse(" 0-1\t12-3\r\n")
    == [Link { arabic: 0, english: 1 }, Link { arabic: 12, english: 3 }]
}

test "what isn't a link is named" {
  item = each("3", "3-", "-3", "1--2", "1-2-3", "+1-2", "a-b", "1-99999999999999999999", "1?2")
  expect parse("0-0 {item} 1-1") fails BadLink(bad) and bad.item == item
}

test "links may come in any order, and more than once" {
  found = reaches(parse("0-3 2-0 0-1 0-3 2-1"), 3, 4)
  expect found.arabic == [Span { start: 1, end: 4 }, none, Span { start: 0, end: 2 }]
  expect found.english == [only(2), Span { start: 0, end: 3 }, none, only(0)]
}

// Returns the links up to the first item that isn't one, and that item.
fn plain_parse(line: Str) -> (List<Link>, Text?) {
  var links = List<Link>()
  for item in line.words() {
    [some(arabic), some(english)] =
      item.split('-').map(part => part.parse_digits(10)) else return (links, item)

    links.push(Link { arabic, english })
  }

  (links, none)
}

test "long lines are read as they would be an item at a time, whatever slip they have" (seed: u32) {
  var rng = random.new(seed)
  limit = [10, 40, 101][rng.below(3)]
  line = List.filled_by(rng.below(40), _ => "{rng.below(limit)}-{rng.below(limit)}").join(" ")
  for slip in ["", " ", "-", "7", "007", "\t", "/", ":", "٣", " ".repeat(70)[..]] {
    at = rng.below(line.size + 1)
    changed = line[..at] + slip + line[min(at + rng.below(2), line.size)..]
    match plain_parse(changed) {
      (links, none) => expect parse(changed) == links
      (_, some(item)) => expect parse(changed) fails BadLink(bad) and bad.item == item
    }
  }
}
