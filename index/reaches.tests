import random

pub data Coded { cells: List<u32>, table: Table }

// Codes one sentence, whose translation is as long and starts at `offset`.
pub fn code(list: [Reach], offset: Size = 0) -> Coded {
  var table = Table {}, codes = List.filled(list.size, u32(0))
  sentence = Span { start: 0, end: list.size }
  table.add_sentence(sentence, sentence.moved(offset))
  table.add_exceptions(table.encode(0, list, edit codes))
  Coded { cells: codes, table }
}

pub fn Coded.reaches(self) -> Reaches { Reaches { cells: @cells, table: @table } }

fn pack(list: [Span?], offset: Size = 0) -> Coded {
  code(
    list.map(
      item => item.map(span => Reach { start: u32(span.start), end: u32(span.end) }) else Reach {}
    ),
    offset,
  )
}

fn Coded.list(self) -> List<Span?> {
  List.filled_by(@cells.size, position => @reaches().at(position))
}

fn reach(start: Size, width: Size = 1) -> Span? { Span { start, end: start + width } }

test "the code, worked by hand" {
  // These are the steps 0 and 1, no links, the step -2, an exception, and the step 26.
  list: List<Span?> = [reach(10), reach(12, 2), none, reach(11, 3), reach(50), reach(41)]
  coded = pack(list, 10)
  expect coded.cells == [0b001_100000, 0b010_100001, 0, 0b011_011110, 1, 0b001_111010]
  expect coded.table.anchors == [10]
  expect coded.table.exceptions == [Exception { position: 4, reach: Reach { start: 50, end: 51 } }]
  expect coded.list() == list
}

test "only a long step or a wide reach is an exception, in any slot" {
  for slot in 0..=block_size {
    for step in [-33, -32, -1, 0, 1, 31, 32] {
      for width in 1..=8 {
        list = List.filled_by(slot, at => reach(50 + at))
          + [reach(50 + slot + step, width), reach(51 + slot)]
        coded = pack(list, 50)
        expect coded.list() == list
        expect (coded.table.exceptions.size > 0) == (step == -33 or step == 32 or width == 8)
      }
    }
  }
}

test "reaches read back, however much is reordered" (seed: u32, disorder: u8) {
  var rng = random.new(seed)
  list = List.filled_by(600, position => {
    if rng.below(5) == 0 { return none }
    if rng.below(255) < disorder { return reach(rng.below(5000), 1 + rng.below(9)) }
    reach(position + rng.below(6), 1 + rng.below(3))
  })

  expect pack(list).list() == list
}

test "the farthest positions, and blocks with no links" {
  far = (1 << 31) - 2
  list = List<Span?>.filled(70, none) + [reach(far), reach(0, far + 1), reach(far), reach(0)]
  expect pack(list).list() == list
}

test "exceptions are found after pages that have none" {
  list = [reach(900)] + List<Span?>.filled(3 * page_size, none) + [reach(0), reach(1)]
  expect pack(list).list() == list
}

test "links that keep their order take one bit for each word, besides its code" {
  expect pack(List.filled_by(3200, position => reach(position))).table.size_in_bytes() == 3200 / 8
}
