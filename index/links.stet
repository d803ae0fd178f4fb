// Links as a word aligner gives them.
import ./span { Span }

// Says that two words of a sentence pair correspond. Each sentence's first word is number 0.
pub data Link { arabic: Size, english: Size }

// `item` is the text that should have been a link.
pub data BadLink { item: Text }

BadLink is Shown {
  fn text(self) -> Text { "\"{@item}\" isn't a link, such as 0-1" }
}

// Reads a line such as "0-0 1-2 2-1", in which the Arabic word's number comes first.
pub fn parse(line: Str) -> List<Link> fails BadLink {
  line.words().map(item => parse_link(item) else fail BadLink { item })
}

fn parse_link(item: Str) -> Link? {
  (arabic, english) = item.cut('-')
  Link { arabic: try parse_number(arabic), english: try parse_number(try english) }
}

fn parse_number(digits: Str) -> Size? { Size.of(try digits.parse_digits(10)) }

// For each word of a pair, the span from its first link through its last, or none if it has none.
pub data PairReaches { arabic: List<Span?>, english: List<Span?> }

pub fn reaches(links: [Link], arabic_size: Size, english_size: Size) -> PairReaches {
  require links.all(link => link.arabic < arabic_size and link.english < english_size)

  // No link is lost, in either direction.
  claim result.arabic.size == arabic_size and result.english.size == english_size
  claim every link in links {
    holds(result.arabic[link.arabic], link.english)
      and holds(result.english[link.english], link.arabic)
  }

  var arabic = List<Span?>.filled(arabic_size, none)
  var english = List<Span?>.filled(english_size, none)
  for link in links {
    arabic[link.arabic] = only(link.english).joined(arabic[link.arabic])
    english[link.english] = only(link.arabic).joined(english[link.english])
  }

  PairReaches { arabic, english }
}

fn only(word: Size) -> Span { Span { start: word, end: word + 1 } }

spec fn holds(reach: Span?, word: Int) -> Bool {
  reach is some(span) and span.start <= word < span.end
}
