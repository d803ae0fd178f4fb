import ./links { Link, arabic_side, english_side }
import ./reaches

fn translate(all: [Link], start: Size, end: Size) -> (Size, Size)? {
  coded = [arabic_side, english_side].map(
    side => reaches.code(links.reaches_of(all.map(links.ends), side, 0, 4))
  )
  phrase = Span { start, end }
  stretch = try translation(coded[0].reaches(), coded[1].reaches(), Ledger(arabic_side), phrase)
  (stretch.start, stretch.end)
}

test "reordered words are a translation only together with what comes between them" {
  crossed = links.parse("0-0 1-2 2-1")
  expect translate(crossed, 1, 3) == (1, 3) and translate(crossed, 1, 2) == (2, 3)
  expect translate(crossed, 0, 2) is none
}

test "a word that's shared with a neighbor isn't a translation" {
  shared = links.parse("0-1 1-1")
  expect translate(shared, 0, 1) is none and translate(shared, 1, 2) is none
  expect translate(shared, 0, 2) == (1, 2)
}

test "unlinked words count inside a stretch, but not at its ends" {
  expect translate(links.parse("1-1 1-3"), 0, 3) == (1, 4)
  expect translate(links.parse("1-1"), 2, 4) is none
}

test "every way of linking three words to three agrees with the links themselves" {
  for chosen in 0..1 << 9 {
    all = List
      .filled_by(9, n => Link { arabic: n / 3, english: n % 3 })
      .filter(link => (chosen >> (3 * link.arabic + link.english)) & 1 == 1)

    for (start, end) in [(0, 1), (0, 2), (0, 3), (1, 2), (1, 3), (2, 3)] {
      linked = all.filter(link => start <= link.arabic < end).map(link => link.english)
      var expected: (Size, Size)? = none
      if linked.min() is some(first) and linked.max() is some(last) {
        inside = all.filter(link => first <= link.english <= last)
        if inside.all(link => start <= link.arabic < end) { expected = (first, last + 1) }
      }

      expect translate(all, start, end) == expected
    }
  }
}
