import random

pub fn pack(list: [Span?]) -> Reaches {
  var writer = Writer {}
  for reach in list { writer.push(reach) }
  writer.finish()
}

fn Reaches.list(self) -> List<Span?> { List.filled_by(@size, position => @at(position)) }

fn reach(start: Size, width: Size = 1) -> Span? { Span { start, end: start + width } }

test "the code, worked by hand" {
  // These are the steps 0 and 2, no links, the step -1, an exception, and the step 1.
  list: List<Span?> = [reach(10), reach(12, 2), none, reach(11, 3), reach(40), reach(41)]
  reaches = pack(list)
  expect reaches.blocks == [
    Block {
      base: 10,
      exceptions_before: 0,
      step_bits: [0b111000, 0b001010, 0b001000, 0b001000],
      width_bits: [0b101001, 0b001010],
    },
  ]

  expect reaches.exceptions.size == 2 and reaches.exceptions.at(0) == 60
  expect reaches.list() == list
}

test "only a long step or a wide reach is an exception, in any slot" {
  for slot in 1..block_size {
    for step in [-9, -8, -1, 0, 1, 7, 8] {
      for width in 1..=4 {
        list = List.filled(slot, reach(50)) + [reach(50 + step, width), reach(51 + step)]
        reaches = pack(list)
        expect reaches.list() == list
        expect (reaches.exceptions.size > 0) == (step == -9 or step == 8 or width == 4)
      }
    }
  }
}

test "reaches read back, however much is reordered" (seed: u32, disorder: u8) {
  var rng = random.new(seed)
  list = List.filled_by(150, position => {
    if rng.below(5) == 0 { return none }
    if rng.below(255) < disorder { return reach(rng.below(5000), 1 + rng.below(9)) }
    reach(position + rng.below(6), 1 + rng.below(3))
  })

  expect pack(list).list() == list
}

test "the farthest positions, and blocks with no links" {
  far = (1 << 31) - 2
  list = List<Span?>.filled(70, none) + [reach(far), reach(0, far + 1), reach(far), reach(0)]
  expect pack(list).list() == list
}

test "links that keep their order take a byte for each word" {
  expect pack(List.filled_by(3200, position => reach(position))).size_in_bytes() == 3200 + 8
}
