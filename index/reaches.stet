// The links from the words of one language to those of the other, packed so that any word's can be
// read without its neighbors'.
//
// A word's *reach* is the span from the first word that it links to through the last. That's all
// that a search needs, since a span holds all of a word's links exactly when it covers its reach.
//
// Translations mostly keep the order of their words. So each block of 32 words has an *anchor*,
// which is about where its first word's translation should be, and the rest are expected to follow
// word for word. A reach is coded in its word's cell, as a short *step* from there and a width:
//
//   width    step + 32   meaning
//   1 to 7   0 to 63     a reach of that width
//   0        0           a word with no links
//   0        1           an exception, which moved or spread too far and is in a list of its own
import masks
import ./cells
import ./span { Span }

const block_bits = 5
const block_size = 1 << block_bits
const step_bits = 6
const step_count = 1 << step_bits
const max_width = 7
const unlinked_code = 0
const exception_code = 1

// Exceptions are looked for among those of this many words.
const page_size = 256

pub const position_limit = 1 << 31
pub type Position = u32 where it < position_limit

// This is a Span in less room. A word with no links has the default.
pub data Reach { start: u32 = u32.max_value(), end: u32 = 0 }

pub spec fn Reach.span(self) -> Span? {
  if @end == 0 { none } else { Span { start: @start, end: @end } }
}

pub data Exception { position: u32, reach: Reach }

// What it takes to read the codes. The exceptions are in the order of their positions, and
// `page_starts` has the number of them before each page, up to the last page that has one.
pub type Table {
  pub readonly anchors: List<Position> = [],
  pub readonly exceptions: List<Exception> = [],
  page_starts: List<u32> = [],
}
  claim are_in_order(@exceptions), are_paged(@exceptions, @page_starts)

pub spec fn are_in_order(exceptions: [Exception]) -> Bool {
  every j in 0..exceptions.size {
    every i in 0..j { exceptions[i].position < exceptions[j].position }
  }
}

spec fn are_paged(exceptions: [Exception], page_starts: [u32]) -> Bool {
  page_count = if exceptions.last() is some(last) { last.position / page_size + 1 } else { 0 }
  page_starts.size == page_count and every page, before in page_starts {
    before <= exceptions.size and every i, exception in exceptions {
      (i < before) == (exception.position < page * page_size)
    }
  }
}

// Whether a word's cell stands for this reach. Writing and reading are both proved against it.
pub spec fn stands_for(
  anchors: [Position],
  exceptions: [Exception],
  position: Int,
  cell: u32,
  reach: Reach,
) -> Bool {
  code = cells.code_of(cell)
  0 <= position < anchors.size * block_size
    and is_code_of(
      anchors[position / block_size] + position % block_size - step_count / 2,
      code,
      reach,
    )
    and (code != exception_code or is_listed(exceptions, position, reach))
}

// This is the table at the top of the file. `lowest` is where the longest step back leads.
spec fn is_code_of(lowest: Int, code: Int, reach: Reach) -> Bool {
  if reach.end == 0 { return code == unlinked_code }
  code == exception_code
    or step_count <= code < 1 << cells.code_bits
      and reach.start == lowest + code % step_count
      and reach.end == reach.start + code / step_count
}

spec fn is_listed(exceptions: [Exception], position: Int, reach: Reach) -> Bool {
  any exception in exceptions { exception.position == position and exception.reach == reach }
}

pub fn Table.new() -> Table { Table {} }

// Anchors the blocks that start in the next sentence, which is paired with `other`.
pub inline fn Table.add_sentence(edit self, sentence: Span, other: Span) {
  claim (old @anchors).is_prefix_of(@anchors), @exceptions == old @exceptions

  for block in @anchors.size..sentence.end.ceil_div(block_size) {
    // Sentences differ in length, so it's the end of this one that tells where the next ones are.
    start = block * block_size
    guide = min(start + block_size, sentence.end)
    across = if guide == sentence.end {
      other.end
    } else {
      other.start + (guide - sentence.start) * other.size() / sentence.size()
    }

    @anchors.push(Position(max(across - (guide - start), 0)))
  }
}

// Adds the codes of these reaches to the cells in `out`, the first of which is at position `first`.
// Returns those that have to be given to add_exceptions.
pub simd fn Table.encode(self, first: Size, reaches: [Reach], edit out: [u32]) -> List<Exception> {
  require out.size == reaches.size
  proved require every reach in reaches { reach.end == 0 or reach.start < position_limit }
  proved require every cell in out { cells.code_of(cell) == 0 }

  claim every i, reach in reaches { stands_for(@anchors, result, first + i, out[i], reach) }
  claim every i, cell in out { cell >> cells.code_bits == (old out)[i] >> cells.code_bits }
  claim are_in_order(result),
    every exception in result { first <= exception.position < first + out.size }

  var exceptions = List<Exception>(), done: Size = 0
  while done < reaches.size {
    invariant every i in done..out.size { out[i] == (old out)[i] }

    position = first + done
    count = min(block_size - position % block_size, reaches.size - done)
    var block = [Reach {}; block_size]
    block[..count].copy_from(reaches[done..done + count])
    codes = codes_of(block, lowest_start(@anchors, position))
    add_codes(codes, edit out[done..done + count])
    list_exceptions(position, block, codes, edit exceptions)
    done += count
  }

  exceptions
}

inline fn add_codes(codes: [u32; block_size], edit out: [u32]) {
  proved require every cell in out { cells.code_of(cell) == 0 }
  proved require every code in codes { code < 1 << cells.code_bits }

  claim every k, cell in out {
    cells.code_of(cell) == codes[k] and cell >> cells.code_bits == (old out)[k] >> cells.code_bits
  }

  for k, edit cell in out { cell |= codes[k] }
}

inline fn list_exceptions(
  position: Size,
  block: [Reach; block_size],
  codes: [u32; block_size],
  edit exceptions: List<Exception>,
) {
  proved require are_in_order(exceptions),
    every exception in exceptions { exception.position < position }

  claim are_in_order(exceptions), (old exceptions).is_prefix_of(exceptions)
  claim every k, code in codes {
    code != exception_code or is_listed(exceptions, position + k, block[k])
  }

  claim every i in old exceptions.size..exceptions.size {
    codes.get(exceptions[i].position - position) == exception_code
  }

  var unusual = masks.bitmask_x32(k => codes[k] == exception_code)
  spec var next = 0
  while unusual != 0 {
    invariant every k in 0..32 {
      has_bit32(unusual, k) == (k >= next and codes[k] == exception_code)
    }

    invariant every exception in exceptions { exception.position < position + next }
    invariant every k in 0..next {
      codes[k] != exception_code or is_listed(exceptions, position + k, block[k])
    }

    k = unusual.trailing_zeros()
    unusual &= unusual - 1
    exceptions.push(Exception { position: u32(position + k), reach: block[k] })
    spec next = k + 1
  }
}

// Positions have 31 bits, so a step that's negative wraps around to one that's too long.
inline fn codes_of(block: [Reach; block_size], lowest: Int) -> [u32; block_size] {
  proved require -step_count <= lowest < position_limit + step_count
  proved require every reach in block { reach.end == 0 or reach.start < position_limit }

  claim every k, code in result { is_code_of(lowest + k, code, block[k]) }

  var codes = [u32(0); block_size]
  for k in 0..block_size {
    width = block[k].end -% block[k].start
    step = block[k].start -% u32.wrap(lowest) -% u32(k)
    is_short = (step < step_count) & (width -% 1 < max_width)
    code = if is_short { (width <<% step_bits) | step } else { exception_code }
    codes[k] = if block[k].end == 0 { unlinked_code } else { code }
  }

  codes
}

// Returns where the longest step back from a word's expected place leads.
inline fn lowest_start(anchors: [Position], position: Size) -> Int {
  Int(anchors[position / block_size]) + position % block_size - step_count / 2
}

pub fn Table.add_exceptions(edit self, exceptions: [Exception]) {
  proved require are_in_order(@exceptions + exceptions)

  claim @exceptions == old @exceptions + exceptions, @anchors == old @anchors

  for exception in exceptions {
    @page_starts.grow_to(Int(exception.position) / page_size + 1, u32(@exceptions.size))
    @exceptions.push(exception)
  }
}

fn Table.exception_at(self, position: Size) -> Span {
  claim every exception in @exceptions {
    if exception.position == position {
      result.start == exception.reach.start and result.end == exception.reach.end
    }
  }

  page = position / page_size
  end = Int(@page_starts.get(page + 1) else u32(@exceptions.size))
  nearby = @exceptions[@page_starts[page]..end]
  reach = nearby[nearby.partition_point(exception => exception.position < position)].reach
  Span { start: reach.start, end: reach.end }
}

pub fn Table.size_in_bytes(self) -> Size {
  4 * @anchors.size + 12 * @exceptions.size + 4 * @page_starts.size
}

pub data Reaches { cells: [u32], table: read Table }

// Returns the reach of the word at this position, or none if it has no links.
pub inline fn Reaches.at(self, position: Size) -> Span? {
  require position < @cells.size

  claim every reach: Reach {
    if stands_for(@table.anchors, @table.exceptions, position, @cells[position], reach) {
      result == reach.span()
    }
  }

  code = Int(cells.code_of(@cells[position]))
  if code == unlinked_code { return none }
  if code == exception_code { return @table.exception_at(position) }
  start = lowest_start(@table.anchors, position) + code % step_count
  Span { start, end: start + code / step_count }
}

// Whether `at` would be none. This never has to look for an exception.
pub inline fn Reaches.is_unlinked(self, position: Size) -> Bool {
  require position < @cells.size

  claim every reach: Reach {
    if stands_for(@table.anchors, @table.exceptions, position, @cells[position], reach) {
      result == (reach.span() is none)
    }
  }

  cells.code_of(@cells[position]) == unlinked_code
}

// Returns about where a word's links lead, without looking for an exception.
pub inline fn Reaches.estimate(self, position: Size) -> Int {
  code = Int(cells.code_of(@cells[position]))
  lowest_start(@table.anchors, position)
    + code % step_count
    + Int(code < step_count) * (step_count / 2)
}

// Starts loading what `at` will read for a few words in a row. Any numbers will do.
pub inline fn Reaches.prefetch(self, first: Int, last: Int) {
  @cells.prefetch(first)
  @cells.prefetch(last)
  @table.anchors.prefetch(last >> block_bits)
}
