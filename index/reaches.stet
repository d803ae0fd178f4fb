// The links from the words of one language to those of the other, packed so that any word's can be
// read in constant time.
//
// A word's *reach* is the span from the first word that it links to through the last. That's all
// that a search needs, since a span holds all of a word's links exactly when it covers its reach.
//
// Translations mostly keep the order of their words, so a reach is coded as a short *step* from the
// start of the reach before it, and a width:
//
//   width    step      meaning
//   1 to 3   -8 to 7   a reach of that width
//   0        0         a word with no links
//   0        1         an exception, which is in a list of its own. The next step starts from it
//
// A block has the codes of 32 words, with a u32 for each bit of the code. So the steps up to a word
// are added by counting bits, and so are the exceptions, without decoding the words before it.
import leb128
import ./packed { Packed }
import ./span { Span }

const block_size = 32
const max_step = 7
const max_width = 3
const exception_step = 1

type Block {
  // Where the block's first reach starts.
  base: u32 = 0,
  exceptions_before: u32,
  // The steps are in two's complement. Both arrays have the lowest bit first.
  step_bits: [u32; 4] = [0; 4],
  width_bits: [u32; 2] = [0; 2],
}

// Each exception is two numbers: the zigzag code of its start less its block's base, and its width.
pub type Reaches { blocks: List<Block>, exceptions: Packed, pub readonly size: Size }

pub type Writer {
  blocks: List<Block> = [],
  exceptions: List<Int> = [],
  size: Size = 0,
  // Where the latest reach in this block starts.
  previous: Size? = none,
}

pub fn Writer.new() -> Writer { Writer {} }

// Adds the next word, whose reach is none if it has no links.
pub fn Writer.push(edit self, reach: Span?) {
  slot = @size % block_size
  @size += 1
  if slot == 0 {
    @blocks.push(Block { exceptions_before: u32(@exceptions.size / 2) })
    @previous = none
  }

  linked = reach else return
  edit block = @blocks[@blocks.size - 1]
  if @previous is none { block.base = u32(linked.start) }
  step = linked.start - (@previous else linked.start)
  @previous = linked.start
  if -max_step - 1 <= step <= max_step and 1 <= linked.size() <= max_width {
    block.set_code(slot, step, linked.size())
  } else {
    block.set_code(slot, exception_step, 0)
    @exceptions.extend([Int(leb128.zigzag(linked.start - block.base)), linked.size()])
  }
}

fn Block.set_code(edit self, slot: Int, step: Int, width: Int) {
  require 0 <= slot < block_size

  for bit, edit plane in @step_bits { plane |= u32((step >> bit) & 1) << slot }
  for bit, edit plane in @width_bits { plane |= u32((width >> bit) & 1) << slot }
}

pub fn Writer.finish(take self) -> Reaches {
  @blocks.shrink_to_fit()
  Reaches { exceptions: Packed.of_list(@exceptions), size: @size, blocks: take @blocks }
}

// Returns the reach of the word at this position, or none if it has no links.
pub inline fn Reaches.at(self, position: Size) -> Span? {
  require position < @size

  block = @blocks[position / block_size]
  slot = position % block_size
  has_width = block.width_bits[0] | block.width_bits[1]
  if ((has_width | block.step_bits[0]) >> slot) & 1 == 0 { return none }

  var start = Int(block.base)
  var width = Int((block.width_bits[0] >> slot) & 1) + 2 * Int((block.width_bits[1] >> slot) & 1)
  var steps_to_add = u32.max_value() >> (block_size - 1 - slot)
  exceptions = block.step_bits[0] & ~has_width & steps_to_add
  if exceptions != 0 {
    latest = 2 * (Int(block.exceptions_before) + exceptions.count_ones() - 1)
    start += leb128.from_zigzag(u64(@exceptions.at(latest)))
    if width == 0 { width = @exceptions.at(latest + 1) }
    steps_to_add &= ~(u32.max_value() >> exceptions.leading_zeros())
  }

  start += block.sum_steps(steps_to_add)
  Span { start, end: start + width }
}

inline fn Block.sum_steps(self, slots: u32) -> Int {
  (@step_bits[0] & slots).count_ones()
    + 2 * (@step_bits[1] & slots).count_ones()
    + 4 * (@step_bits[2] & slots).count_ones()
    - 8 * (@step_bits[3] & slots).count_ones()
}

// Starts loading what `at` will read first. Any position will do.
pub inline fn Reaches.prefetch_block(self, position: Size) {
  @blocks.prefetch(position / block_size)
}

// Starts loading what `at` may read next, which is only known once the block has arrived.
pub inline fn Reaches.prefetch_exceptions(self, position: Size) {
  block = @blocks.get(position / block_size) else return
  @exceptions.prefetch(2 * Int(block.exceptions_before))
}

// Returns about where a word's links lead, from its block alone.
pub inline fn Reaches.estimate(self, position: Size) -> Size {
  Int(@blocks[position / block_size].base) + position % block_size
}

pub fn Reaches.size_in_bytes(self) -> Size { 32 * @blocks.size + @exceptions.size_in_bytes() }
