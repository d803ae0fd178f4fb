// Finds a run of keys among a language's sorted suffixes.
part proofs/suffix_array

import ./packed { Packed }
import ./sketches { Keys }
import ./sortedness
import ./sorting { Bucket, sample_interval }
import ./span { Span }

// Each round of a search reads this many suffixes, so that they wait for memory together.
const probe_count = 8

// `numbers` has each bucket's, close together so that they stay in the cache.
pub type SuffixArray { numbers: List<u16>, pub readonly buckets: List<Bucket> }
  claim @numbers.size == @buckets.size, every i, bucket in @buckets { @numbers[i] == bucket.number }

pub fn SuffixArray.new(take buckets: List<Bucket>) -> SuffixArray {
  SuffixArray { numbers: buckets.map(bucket => u16(bucket.number)), buckets }
}

// Whether `found` has each position at which the phrase occurs, just once, and no other.
pub spec fn are_occurrences(keys: Keys, phrase: [u32], found: [u32]) -> Bool {
  (every j in 0..found.size {
    every i in 0..j { found[i] != found[j] }
  })
    and (every start in found { keys.order(start, phrase) == 0 })
    and every start in 0..keys.count() {
      keys.order(start, phrase) != 0 or any hit in found { hit == start }
    }
}

// Returns each position at which these keys come in a row, in no useful order.
pub fn SuffixArray.find(self, keys: Keys, phrase: [u32]) -> List<u32> {
  // Key 0 ends a sentence, so a phrase that had it would match across two.
  require phrase.size > 0, every key in phrase { 0 < key < sketches.key_limit }

  spec is_sorted = sortedness.are_sorted(keys, @buckets)

  claim if is_sorted { are_occurrences(keys, phrase, result) }

  range = range_of(phrase)
  first = @numbers.partition_point(number => number < sorting.bucket_of(range.lowest))
  prove every n, bucket in @buckets {
    is_passed_over = n < first or bucket.number > sorting.bucket_of(range.highest)
    if is_sorted and is_passed_over { has_no_hits(keys, bucket, phrase) }
  } by {
    if is_sorted and (n < first or bucket.number > sorting.bucket_of(range.highest)) {
      other_buckets_have_no_hits(keys, bucket, phrase, range)
    }
  }

  var found = List<u32>()
  for n in first..@buckets.size {
    invariant if is_sorted { are_hits_in(keys, phrase, @buckets, n, found) }

    bucket = @buckets[n]
    if bucket.number > sorting.bucket_of(range.highest) { break }
    ranks = ranks_of(keys, bucket, phrase, range)
    bucket.positions.unpack(ranks.start, ranks.end, edit found)
  }

  found
}

// The sketches that a phrase's suffixes can have. If `is_exact`, no other suffix has one of those.
data Range { lowest: u64, highest: u64, is_exact: Bool }

inline fn range_of(phrase: [u32]) -> Range {
  claim is_range_of(phrase, result)

  var lowest = u64(0)
  for key in reverse phrase { lowest = sketches.prepend(key, lowest) }

  bits = phrase.sum(key => sketches.code_size(key.bit_width()))
  highest = lowest | (u64.max_value() >> min(bits, sketches.size))
  Range { lowest, highest, is_exact: bits <= sketches.size }
}

// Returns the ranks of a bucket's suffixes that begin with the phrase.
inline fn ranks_of(keys: Keys, bucket: Bucket, phrase: [u32], range: Range) -> Span {
  spec is_ready = is_searchable(keys, bucket, phrase, range)
    and sorting.bucket_of(range.lowest) <= bucket.number <= sorting.bucket_of(range.highest)

  claim if is_ready { are_hits(keys, bucket.positions, phrase, result) }

  for eighth in 1..8 { bucket.samples.prefetch(eighth * bucket.samples.size / 8) }
  below = bucket.samples.partition_point(tail => tail < sorting.tail_of(range.lowest))
  above = bucket.samples.partition_point(tail => tail <= sorting.tail_of(range.highest))
  var near_start = near(bucket, below), near_end = near(bucket, above)
  if not range.is_exact {
    near_start.end = near_end.end
    near_end.start = near_start.start
  }

  prove if is_ready {
    rises(keys, bucket.positions, phrase)
      and are_near(keys, bucket.positions, phrase, near_start, near_end)
  } by {
    order_rises(keys, bucket, phrase)
    if below > 0 { sample_tells_order(keys, bucket, phrase, range, below - 1) }
    if above > 0 { sample_tells_order(keys, bucket, phrase, range, above - 1) }
    if below < bucket.samples.size { sample_tells_order(keys, bucket, phrase, range, below) }
    if above < bucket.samples.size { sample_tells_order(keys, bucket, phrase, range, above) }
  }

  while near_start.size() > 0 or near_end.size() > 0 {
    invariant if is_ready {
      are_near(keys, bucket.positions, phrase, near_start, near_end)
    }

    narrow(keys, bucket.positions, phrase, edit near_start, edit near_end)
  }

  Span { start: near_start.start, end: near_end.start }
}

// If this many samples are before some tail, the first suffix that isn't is one of the ranks that
// this returns, or the one after them.
inline fn near(bucket: Bucket, samples_before: Size) -> Span {
  rank = samples_before * sample_interval
  Span { start: max(rank - sample_interval + 1, 0), end: min(rank, bucket.positions.size) }
}

// Reads a few suffixes, to close in on the ranks at which a phrase's suffixes start and end.
inline fn narrow(
  keys: Keys,
  positions: Packed,
  phrase: [u32],
  edit near_start: Span,
  edit near_end: Span,
) {
  spec is_ready = rises(keys, positions, phrase)
    and are_near(keys, positions, phrase, old near_start, old near_end)

  claim if is_ready { are_near(keys, positions, phrase, near_start, near_end) }

  unknown = if near_start.size() > 0 { near_start } else { near_end }
  count = min(unknown.size(), probe_count)
  var ranks = [0; probe_count], starts = [0; probe_count]
  for i in 0..count {
    invariant every k in 0..i {
      0 <= ranks[k] < positions.size and starts[k] == positions.number(ranks[k])
    }

    ranks[i] = unknown.start + max(i, (i + 1) * unknown.size() / (probe_count + 1))
    starts[i] = positions.at(ranks[i])
    keys.cells.items.prefetch(starts[i])
  }

  for i in 0..count {
    order = compare(keys, starts[i], phrase)
    rule_out(edit near_start, ranks[i], order < 0)
    rule_out(edit near_end, ranks[i], order <= 0)
    if order > 0 { break }
  }
}

inline fn rule_out(edit unknown: Span, rank: Size, is_before: Bool) {
  if is_before {
    unknown.start = max(unknown.start, rank + 1)
  } else {
    unknown.end = min(unknown.end, rank)
  }
}

// Returns 0 if the suffix at `start` begins with the phrase, and less if it sorts before it.
inline fn compare(keys: Keys, start: Size, phrase: [u32]) -> Int {
  claim result.sign() == keys.order(start, phrase)

  for i, wanted in phrase {
    key = keys.at(start + i)
    if key != wanted { return Int(key) - Int(wanted) }
  }

  0
}

pub fn SuffixArray.size_in_bytes(self) -> Size {
  @buckets.sum(bucket => bucket.positions.size_in_bytes() + 4 * bucket.samples.size)
}
