// The links from the words of one language to those of the other, packed so that any word's can be
// read without its neighbors'.
//
// A word's *reach* is the span from the first word that it links to through the last. That's all
// that a search needs, since a span holds all of a word's links exactly when it covers its reach.
//
// Translations mostly keep the order of their words. So each block of 32 words has an *anchor*,
// which is about where its first word's translation should be, and the rest are expected to follow
// word for word. A reach is coded in its word's cell, as a short *step* from there and a width:
//
//   width    step + 32   meaning
//   1 to 7   0 to 63     a reach of that width
//   0        0           a word with no links
//   0        1           an exception, which moved or spread too far and is in a list of its own
import masks
import ./cells
import ./span { Span }

const block_bits = 5
const block_size = 1 << block_bits
const step_bits = 6
const step_count = 1 << step_bits
const max_width = 7
const unlinked_code = 0
const exception_code = 1

// Exceptions are looked for among those of this many words.
const page_size = 256

pub const position_limit = 1 << 31
pub type Position = u32 where it < position_limit

// This is a Span in less room. A word with no links has the default.
pub data Reach { start: u32 = u32.max_value(), end: u32 = 0 }

pub data Exception { position: u32, reach: Reach }

// What it takes to read the codes. The exceptions are in the order of their positions, and
// `page_starts` has the number of them before each page, up to the last page that has one.
pub type Table {
  anchors: List<u32> = [],
  exceptions: List<Exception> = [],
  page_starts: List<u32> = [],
}

pub fn Table.new() -> Table { Table {} }

// Anchors the blocks that start in the next sentence, which is paired with `other`.
pub inline fn Table.add_sentence(edit self, sentence: Span, other: Span) {
  for block in @anchors.size..sentence.end.ceil_div(block_size) {
    // Sentences differ in length, so it's the end of this one that tells where the next ones are.
    start = block * block_size
    guide = min(start + block_size, sentence.end)
    across = if guide == sentence.end {
      other.end
    } else {
      other.start + (guide - sentence.start) * other.size() / sentence.size()
    }

    @anchors.push(u32(max(across - (guide - start), 0)))
  }
}

// Adds the codes of these reaches to the cells in `out`, the first of which is at position `first`.
// Returns those that have to be given to add_exceptions.
pub simd fn Table.encode(self, first: Size, reaches: [Reach], edit out: [u32]) -> List<Exception> {
  require out.size == reaches.size

  var exceptions = List<Exception>(), done: Size = 0
  while done < reaches.size {
    position = first + done
    count = min(block_size - position % block_size, reaches.size - done)
    var block = [Reach {}; block_size]
    block[..count].copy_from(reaches[done..done + count])
    codes = codes_of(block, u32.wrap(lowest_start(@anchors, position)))
    for k, edit cell in out[done..done + count] { cell |= codes[k] }

    var unusual = masks.bitmask_x32(k => codes[k] == exception_code)
    while unusual != 0 {
      k = unusual.trailing_zeros()
      unusual &= unusual - 1
      exceptions.push(Exception { position: u32(position + k), reach: block[k] })
    }

    done += count
  }

  exceptions
}

// Positions have 31 bits, so a step that's negative wraps around to one that's too long.
inline fn codes_of(block: [Reach; block_size], lowest: u32) -> [u32; block_size] {
  var codes = [u32(0); block_size]
  for k in 0..block_size {
    width = block[k].end -% block[k].start
    step = block[k].start -% lowest -% u32(k)
    is_short = (step < step_count) & (width -% 1 < max_width)
    code = if is_short { (width <<% step_bits) | step } else { exception_code }
    codes[k] = if block[k].end == 0 { unlinked_code } else { code }
  }

  codes
}

// Returns where the longest step back from a word's expected place leads.
inline fn lowest_start(anchors: [u32], position: Size) -> Int {
  Int(anchors[position / block_size]) + position % block_size - step_count / 2
}

pub fn Table.add_exceptions(edit self, exceptions: [Exception]) {
  for exception in exceptions {
    @page_starts.grow_to(Int(exception.position) / page_size + 1, u32(@exceptions.size))
    @exceptions.push(exception)
  }
}

fn Table.exception_at(self, position: Size) -> Span {
  page = position / page_size
  end = Int(@page_starts.get(page + 1) else u32(@exceptions.size))
  nearby = @exceptions[@page_starts[page]..end]
  reach = nearby[nearby.partition_point(exception => exception.position < position)].reach
  Span { start: reach.start, end: reach.end }
}

pub fn Table.size_in_bytes(self) -> Size {
  4 * @anchors.size + 12 * @exceptions.size + 4 * @page_starts.size
}

pub data Reaches { cells: [u32], table: read Table }

// Returns the reach of the word at this position, or none if it has no links.
pub inline fn Reaches.at(self, position: Size) -> Span? {
  require position < @cells.size

  code = Int(cells.code_of(@cells[position]))
  if code == unlinked_code { return none }
  if code == exception_code { return @table.exception_at(position) }
  start = lowest_start(@table.anchors, position) + code % step_count
  Span { start, end: start + code / step_count }
}

// Returns about where a word's links lead, without looking for an exception.
pub inline fn Reaches.estimate(self, position: Size) -> Int {
  code = Int(cells.code_of(@cells[position]))
  lowest_start(@table.anchors, position)
    + code % step_count
    + Int(code < step_count) * (step_count / 2)
}

// Starts loading what `at` will read for a few words in a row. Any numbers will do.
pub inline fn Reaches.prefetch(self, first: Int, last: Int) {
  @cells.prefetch(first)
  @cells.prefetch(last)
  @table.anchors.prefetch(last >> block_bits)
}
