// Links as a word aligner gives them.
import masks
import ./reaches { Exception, Position, Reach, Reaches }

// Says that two words of a sentence pair correspond. Each sentence's first word is number 0.
pub data Link { arabic: Size, english: Size }

// `item` is the text that should have been a link.
pub data BadLink { item: Text }

BadLink is Shown {
  fn text(self) -> Text { "\"{@item}\" isn't a link, such as 0-1" }
}

// Reads a line such as "0-0 1-2 2-1", in which the Arabic word's number comes first.
pub fn parse(line: Str) -> List<Link> fails BadLink {
  var links = List<Link>()
  links.reserve_exact((line.size + 1) / 4)
  done = parse_short_links(line, edit links)
  for item in line[done..].words() { links.push(parse_link(item) else fail BadLink { item }) }
  links
}

// Reads 64 bytes at a time, for as long as there are only spaces and links whose numbers have one
// or two digits. Returns how many bytes that was.
simd fn parse_short_links(line: [u8], edit links: List<Link>) -> Size {
  var done = 0
  while done < line.size {
    piece = line[done..].first_items(64)
    var padded = [u8(' '); 65]
    padded[1..1 + piece.size].copy_from(piece)
    spaces = masks.bitmask_x64(k => padded[k + 1] == ' ')
    if spaces == 0 { return done }

    // Whatever follows the last space may have been cut short, and is left for the next piece.
    whole = u64.max_value() >> spaces.leading_zeros()
    digits = masks.bitmask_x64(k => padded[k + 1] -% '0' < 10) & whole
    var dashes = masks.bitmask_x64(k => padded[k + 1] == '-') & whole
    var ends = spaces & (digits <<% 1)
    starts = digits & ~((digits | dashes) <<% 1)
    are_short_links = digits | dashes | spaces == whole
      and digits & (digits >> 1) & (digits >> 2) == 0
      and after_runs(digits, starts) == dashes
      and after_runs(digits, dashes <<% 1) == ends

    if not are_short_links { return done }

    // This is the number that ends at each byte, if one does.
    var numbers = [u8(0); 64]
    for k in 0..64 {
      tens = max(padded[k], '0') - '0'
      numbers[k] = tens *% 10 +% padded[k + 1] -% '0'
    }

    dashes >>= 1
    ends >>= 1
    while dashes != 0 and ends != 0 {
      arabic = numbers[dashes.trailing_zeros()]
      links.push(Link { arabic, english: numbers[ends.trailing_zeros()] })
      dashes &= dashes - 1
      ends &= ends - 1
    }

    done += whole.count_ones()
  }

  line.size
}

// Moves each of `starts` to just after the run of set bits that it starts, by carrying through
// them.
inline fn after_runs(runs: u64, starts: u64) -> u64 { (runs +% starts) & ~runs }

fn parse_link(item: Str) -> Link? {
  (arabic, english) = item.cut('-')
  Link { arabic: try parse_number(arabic), english: try parse_number(try english) }
}

fn parse_number(digits: Str) -> Size? { Size.of(try digits.parse_digits(10)) }

// A link as the positions of its two words in the whole of their languages, Arabic first.
pub type Ends = [Position; 2]

// Whether `all` is the earlier links and then those of a pair whose first words are at these
// positions.
pub spec fn is_followed_by(
  earlier: [Ends],
  pair: [Link],
  arabic: Int,
  english: Int,
  all: [Ends],
) -> Bool {
  all.size == earlier.size + pair.size and earlier.is_prefix_of(all) and every i, link in pair {
    all[earlier.size + i][arabic_side] == arabic + link.arabic
      and all[earlier.size + i][english_side] == english + link.english
  }
}

// Which of a link's ends is in the language at hand. The other end is at `1 - side`.
pub type Side = Int where 0 <= it <= 1

pub const arabic_side: Side = 0
pub const english_side: Side = 1

// Returns the reaches of `count` words on one side of these links, from position `first` on.
pub fn reaches_of(links: [Ends], side: Side, first: Size, count: Size) -> List<Reach> {
  claim result.size == count
  claim every word in 0..count { result[word] == reach_of(links, side, first + word) }

  // No link is lost.
  claim every link in links { first <= link[side] < first + count }

  var found = List.filled(count, Reach {})
  for link in links {
    linked = link[1 - side]
    edit reach = found[Int(link[side]) - first]
    reach.start = min(reach.start, linked)
    reach.end = max(reach.end, linked + 1)
  }

  found
}

// The reach of the word at this position.
pub spec fn reach_of(links: [Ends], side: Side, word: Int) -> Reach {
  // It leaves out none of the word's links.
  claim every link in links {
    if link[side] == word { result.start <= link[1 - side] < result.end }
  }

  // It's no wider than they are, and a word with no links has none.
  claim result == Reach {}
    or are_linked(links, side, word, result.start) and are_linked(links, side, word, result.end - 1)

  link = links.last() else return Reach {}
  before = reach_of(links[..links.size - 1], side, word)
  if link[side] != word { return before }
  Reach { start: min(before.start, link[1 - side]), end: max(before.end, link[1 - side] + 1) }
}

pub spec fn are_linked(links: [Ends], side: Side, word: Int, other: Int) -> Bool {
  any link in links { link[side] == word and link[1 - side] == other }
}

// Whether the cells from position `first` on stand for exactly these links.
pub spec fn are_packed(
  links: [Ends],
  side: Side,
  first: Int,
  cells: [u32],
  anchors: [Position],
  exceptions: [Exception],
) -> Bool {
  every i, cell in cells {
    reaches.stands_for(anchors, exceptions, first + i, cell, reach_of(links, side, first + i))
  }
}

// Whether this is a whole language's packing of these links.
pub spec fn are_held(links: [Ends], side: Side, packed: Reaches) -> Bool {
  are_packed(links, side, 0, packed.cells, packed.table.anchors, packed.table.exceptions)
}
