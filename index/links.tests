import random

test "a line of links is read" {
  expect parse("") == []
  expect parse(" 0-1\t12-3\r\n")
    == [Link { arabic: 0, english: 1 }, Link { arabic: 12, english: 3 }]
}

test "a long line may have only tabs between its links" {
  expect parse("0-1\t".repeat(20)) == List.filled(20, Link { arabic: 0, english: 1 })
}

test "what isn't a link is named" {
  item = each("3", "3-", "-3", "1--2", "1-2-3", "+1-2", "a-b", "1-99999999999999999999", "1?2")
  expect parse("0-0 {item} 1-1") fails BadLink(bad) and bad.item == item
}

pub fn ends(link: Link) -> Ends { [Position(link.arabic), Position(link.english)] }

test "links may come in any order, and more than once" {
  all = parse("0-3 2-0 0-1 0-3 2-1").map(ends)
  first = Reach { start: 0, end: 1 }
  expect reaches_of(all, arabic_side, 0, 3)
    == [Reach { start: 1, end: 4 }, Reach {}, Reach { start: 0, end: 2 }]
  expect reaches_of(all, english_side, 0, 4)
    == [Reach { start: 2, end: 3 }, Reach { start: 0, end: 3 }, Reach {}, first]
}

// Returns the links up to the first item that isn't one, and that item.
fn plain_parse(line: Str) -> (List<Link>, Text?) {
  var links = List<Link>()
  for item in line.words() {
    [some(arabic), some(english)] =
      item.split('-').map(part => part.parse_digits(10)) else return (links, item)

    links.push(Link { arabic, english })
  }

  (links, none)
}

test "long lines are read as they would be an item at a time, whatever slip they have" (seed: u32) {
  var rng = random.new(seed)
  limit = [10, 40, 101][rng.below(3)]
  line = List.filled_by(rng.below(40), _ => "{rng.below(limit)}-{rng.below(limit)}").join(" ")
  for slip in ["", " ", "-", "7", "007", "\t", "/", ":", "٣", " ".repeat(70)[..]] {
    at = rng.below(line.size + 1)
    changed = line[..at] + slip + line[min(at + rng.below(2), line.size)..]
    match plain_parse(changed) {
      (links, none) => expect parse(changed) == links
      (_, some(item)) => expect parse(changed) fails BadLink(bad) and bad.item == item
    }
  }
}
