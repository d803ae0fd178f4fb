// Sorts the suffixes of a language's words, each as far as the end of its sentence, on all cores.
//
// The first 12 bits of a suffix's sketch choose its *bucket*, which is small enough to be sorted in
// a core's cache by the other 24, its *tail*. Only suffixes that still tie have their text read
// again.
import masks
import parallel
import sorted/numbers
import ./induced_sorting
import ./packed { Packed }
import ./sketches { Keys }

const tail_bits = 24
const bucket_bits = sketches.size - tail_bits
const bucket_count = 1 << bucket_bits

// The buckets are sorted in rounds, so that each round's results reuse the last one's memory.
const round_count = 16
const round_size = bucket_count / round_count
const chunk_size = 1 << 16
const lookahead = 64
const record_size = 5
pub const sample_interval = 32

// `positions` says where its suffixes start, in sorted order. `samples` has the tail of the first
// one's sketch, and of every 32nd after it.
pub data Bucket { number: Size, positions: Packed, samples: List<u32> }

pub inline fn bucket_of(sketch: u64) -> Size { Int(sketch >> (64 - bucket_bits)) }

pub inline fn tail_of(sketch: u64) -> u32 { u32((sketch <<% bucket_bits) >> (64 - tail_bits)) }

// Returns the buckets that aren't empty, in order, without the boundaries' bucket 0.
//
// A bucket may read about `patience` keys for each suffix to break ties. A few can read more, from
// an allowance that they share, so that one long piece of boilerplate doesn't slow everything down.
// Ties that outlast that too are left to induced sorting.
pub fn sort(keys: Keys, key_count: Size, patience: Size = 32) -> List<Bucket> {
  var chunks =
    parallel.filled_by(keys.count().ceil_div(chunk_size), n => deal(keys, n * chunk_size))
  in_use = List.filled_by(bucket_count - 1, n => Size(n + 1)).filter(number => {
    chunks.any(chunk => chunk.starts[number] < chunk.starts[number + 1])
  })

  var ranks = List<u32>(), buckets = List<Bucket>(), allowance = patience * keys.count() / 8
  for round in in_use.chunks_by(number => number / round_size) {
    attempts = parallel.map(round, number => {
      items = sorted_by_sketch(chunks, number)
      var budget = patience * (items.size + keys.count() / bucket_count)
      sort_by_keys(keys, number, items, edit budget)
    })

    for i, attempt in take attempts {
      sorted = take attempt
        else sort_by_keys(keys, round[i], sorted_by_sketch(chunks, round[i]), edit allowance)
      if sorted is none and ranks.is_empty() { ranks = induced_ranks(keys, key_count) }
      buckets.push(
        take sorted else sort_by_ranks(ranks, round[i], sorted_by_sketch(chunks, round[i]))
      )
    }

    for edit chunk in chunks { chunk.rounds[round[0] / round_size] = [] }
  }

  buckets
}

fn sort_by_keys(keys: Keys, number: Size, take items: List<u64>, edit budget: Int) -> Bucket? {
  samples = samples_of(items)
  if not break_ties(keys, number, edit items, edit budget) { return none }
  Bucket { number, positions: pack(items, keys.count()), samples }
}

fn sort_by_ranks(ranks: [u32], number: Size, take items: List<u64>) -> Bucket {
  samples = samples_of(items)
  for edit item in items { item = item_of(ranks[position_of(item)], position_of(item)) }
  numbers.sort_u64s(edit items)
  Bucket { number, positions: pack(items, ranks.size), samples }
}

// The suffixes at some consecutive positions, in the order of their buckets. Each has a *record*,
// which is its sketch's tail and its position in the chunk. `starts` has the number of records
// before each bucket, and `rounds` has the records for each round.
data Chunk { starts: List<u32>, rounds: List<List<u8>> }

inline fn Chunk.records_of(self, bucket: Size) -> [u8] {
  round = bucket / round_size
  before = Int(@starts[round * round_size])
  @rounds[round][
    (@starts[bucket] - before) * record_size..(@starts[bucket + 1] - before) * record_size
  ]
}

simd fn deal(keys: Keys, first: Size) -> Chunk {
  count = min(chunk_size, keys.count() - first)
  var sketch = u64(0)
  for position in reverse first + count..min(first + count + sketches.max_keys, keys.count()) {
    sketch = sketches.prepend(keys.at(position), sketch)
  }

  var tokens = List.filled(count, u32(0)), found = List.filled(count, u64(0))
  keys.cells.read_tokens(first, edit tokens)
  of_tokens = keys.of_tokens
  var starts = [u32(0); bucket_count + 1]
  for i in reverse 0..count {
    if i >= lookahead { of_tokens.prefetch(tokens[i - lookahead]) }
    sketch = sketches.prepend(of_tokens[tokens[i]], sketch)
    found[i] = sketch
    starts[bucket_of(sketch)] += 1
  }

  counts_to_starts(edit starts)
  var next = copy starts, records = List.filled(count * record_size, u8(0))
  for i, item in found {
    edit place = next[bucket_of(item)]
    edit record = records.chunk(place, record_size)
    record.store_le32(0, tail_of(item))
    record.store_le16(3, u16(i))
    place += 1
  }

  rounds = List.filled_by(round_count, round => {
    (start, end) = (Int(starts[round * round_size]), Int(starts[(round + 1) * round_size]))
    records[start * record_size..end * record_size].list()
  })

  Chunk { starts: starts[..].list(), rounds }
}

inline fn counts_to_starts(edit counts: [u32]) {
  var total = u32(0)
  for edit count in counts { total += replace(edit count, total) }
}

// An *item* is a number to sort by, above a position.
inline fn item_of(order: u32, position: u32) -> u64 { (u64(order) << 32) | u64(position) }

inline fn order_of(item: u64) -> u32 { u32(item >> 32) }

inline fn position_of(item: u64) -> u32 { u32.wrap(item) }

fn sorted_by_sketch(chunks: [Chunk], bucket: Size) -> List<u64> {
  if bucket == 0 { return [] }
  runs = chunks.map(chunk => chunk.records_of(bucket))
  var items = List.filled(runs.sum(run => run.size) / record_size, u64(0)), done = 0
  for n, run in runs {
    if runs.get(n + 2) is some(upcoming) {
      for at in 0..min(upcoming.size, 2048) by 64 { upcoming.prefetch(at) }
    }

    count = run.size / record_size
    for i, edit item in items[done..done + count] {
      record = run.chunk(i, record_size)
      item = item_of(
        record.load_le32(0) & ((1 << tail_bits) - 1),
        u32(n * chunk_size) | u32(record.load_le16(3)),
      )
    }

    done += count
  }

  if items.size >= 1000 { return radix_sorted(items) }
  numbers.sort_u64s(edit items)
  items
}

const digit_bits = 8

inline fn digit(item: u64, place: Int) -> Size {
  Int((item >> (32 + digit_bits * place)) & ((1 << digit_bits) - 1))
}

fn radix_sorted(take items: List<u64>) -> List<u64> {
  var counts = [[u32(0); 1 << digit_bits]; 3], other = List.filled(items.size, u64(0))
  for item in items {
    for place in 0..3 { counts[place][digit(item, place)] += 1 }
  }

  scatter(items, 0, edit counts[0], edit other)
  scatter(other, 1, edit counts[1], edit items)
  scatter(items, 2, edit counts[2], edit other)
  other
}

inline fn scatter(items: [u64], place: Int, edit counts: [u32; 1 << digit_bits], edit out: [u64]) {
  counts_to_starts(edit counts)
  for item in items {
    at = counts[digit(item, place)]
    counts[digit(item, place)] = at + 1
    out[at] = item
  }
}

// Some items in a row, whose suffixes have the same first `depth` keys.
data Tie { start: Size, end: Size, depth: Size }

// Finishes sorting a bucket, a key at a time, and overwrites tied items' orders. Returns false if
// that needs more than `budget` keys.
simd fn break_ties(keys: Keys, bucket: Size, edit items: [u64], edit budget: Int) -> Bool {
  var ties = List<Tie>(), deeper = List<Tie>(), next_keys = List<u32>()
  for_each_tie(items, (start, end) => {
    sketch = ((u64(bucket) << tail_bits) | u64(order_of(items[start]))) << (64 - sketches.size)
    if sketches.whole_keys(sketch) is some(depth) { ties.push(Tie { start, end, depth }) }
  })

  while not ties.is_empty() {
    next_keys.clear()
    for tie in ties {
      for item in items[tie.start..tie.end] { next_keys.push(position_of(item) + u32(tie.depth)) }
    }

    budget -= next_keys.size
    if budget < 0 { return false }
    keys.look_up(edit next_keys)
    var done = 0
    for tie in ties {
      edit tied = items[tie.start..tie.end]
      for i, edit item in tied { item = item_of(next_keys[done + i], position_of(item)) }
      done += tied.size
      numbers.sort_u64s(edit tied)
      for_each_tie(tied, (start, end) => {
        if order_of(tied[start]) == 0 { return }
        deeper.push(Tie { start: tie.start + start, end: tie.start + end, depth: tie.depth + 1 })
      })
    }

    swap(edit ties, edit deeper)
    deeper.clear()
  }

  true
}

// Calls `visit` with the start and end of each run of two or more items with the same order.
inline fn for_each_tie(items: [u64], visit: fn(Size, Size)) {
  var start: Size = 0, was_tied = u64(0)
  for first in 0..items.size by 64 {
    // Bit k says whether that item ties with the next, so the bits change at a run's first and
    // last.
    var tied = u64(0)
    if items.slice(first, first + 65) is some(block) {
      tied = masks.bitmask_x64(k => (block[k] ^ block[k + 1]) >> 32 == 0)
    } else {
      for k in 0..items.size - first - 1 {
        tied |= u64(order_of(items[first + k]) == order_of(items[first + k + 1])) << k
      }
    }

    var changes = tied ^ ((tied <<% 1) | was_tied)
    while changes != 0 {
      k = changes.trailing_zeros()
      changes &= changes - 1
      if (tied >> k) & 1 == 1 { start = first + k } else { visit(start, first + k + 1) }
    }

    was_tied = tied >> 63
  }
}

// This takes linear time, however much the text repeats itself.
fn induced_ranks(keys: Keys, key_count: Size) -> List<u32> {
  order = induced_sorting.sort(List.filled_by(keys.count(), at => keys.at(at)), key_count)
  var ranks = List.filled(order.size, u32(0))
  for rank, position in order { ranks[position] = u32(rank) }
  ranks
}

simd fn pack(items: [u64], position_count: Size) -> Packed {
  Packed.of(items.size, position_count, i => position_of(items[i]))
}

fn samples_of(items: [u64]) -> List<u32> {
  List.filled_by(items.size.ceil_div(sample_interval), i => order_of(items[i * sample_interval]))
}
