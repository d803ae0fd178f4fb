// Finds a run of keys among a language's sorted suffixes.
import ./packed { Packed }
import ./prefixes { Keys }
import ./sorting { Bucket, sample_interval }
import ./span { Span }

// Each round of a search reads this many suffixes, so that they wait for memory together.
const probe_count = 8

// `numbers` has each bucket's, close together so that they stay in the cache.
pub type SuffixArray { numbers: List<u16>, buckets: List<Bucket> }

pub fn SuffixArray.new(take buckets: List<Bucket>) -> SuffixArray {
  SuffixArray { numbers: buckets.map(bucket => u16(bucket.number)), buckets }
}

// Returns each position at which these keys come in a row, in no useful order. None of them may
// be 0.
pub fn SuffixArray.find(self, keys: Keys, phrase: [u32]) -> List<u32> {
  require phrase.size > 0

  var lowest = u64(0)
  for key in reverse phrase { lowest = prefixes.prepend(key, lowest) }
  bits = phrase.sum(key => prefixes.code_size(key.bit_width()))
  highest = lowest | (u64.max_value() >> min(bits, prefixes.size))

  var found = List<u32>()
  for bucket in @buckets[@numbers.partition_point(number => number < sorting.bucket_of(lowest))..] {
    if bucket.number > sorting.bucket_of(highest) { break }
    for eighth in 1..8 { bucket.samples.prefetch(eighth * bucket.samples.size / 8) }
    var near_start = near(bucket, tail => tail < sorting.tail_of(lowest))
    var near_end = near(bucket, tail => tail <= sorting.tail_of(highest))
    if bits > prefixes.size {
      near_start.end = near_end.end
      near_end.start = near_start.start
    }

    while near_start.size() > 0 or near_end.size() > 0 {
      narrow(keys, bucket.positions, phrase, edit near_start, edit near_end)
    }

    bucket.positions.unpack(near_start.start, near_end.start, edit found)
  }

  found
}

// The first suffix whose tail isn't before some value is one of the ranks that this returns, or the
// one after them.
inline fn near(bucket: Bucket, is_before: fn(u32) -> Bool) -> Span {
  rank = bucket.samples.partition_point(is_before) * sample_interval
  Span { start: max(rank - sample_interval + 1, 0), end: min(rank, bucket.positions.size) }
}

// Reads a few suffixes, to close in on the ranks at which a phrase's suffixes start and end.
inline fn narrow(
  keys: Keys,
  positions: Packed,
  phrase: [u32],
  edit near_start: Span,
  edit near_end: Span,
) {
  unknown = if near_start.size() > 0 { near_start } else { near_end }
  count = min(unknown.size(), probe_count)
  var ranks = [0; probe_count], starts = [0; probe_count]
  for i in 0..count {
    ranks[i] = unknown.start + max(i, (i + 1) * unknown.size() / (probe_count + 1))
    starts[i] = positions.at(ranks[i])
    keys.cells.items.prefetch(starts[i])
  }

  for i in 0..count {
    order = compare(keys, starts[i], phrase)
    rule_out(edit near_start, ranks[i], order < 0)
    rule_out(edit near_end, ranks[i], order <= 0)
    if order > 0 { break }
  }
}

inline fn rule_out(edit unknown: Span, rank: Size, is_before: Bool) {
  if is_before {
    unknown.start = max(unknown.start, rank + 1)
  } else {
    unknown.end = min(unknown.end, rank)
  }
}

// Returns 0 if the suffix at `start` begins with the phrase, and less if it sorts before it.
inline fn compare(keys: Keys, start: Size, phrase: [u32]) -> Int {
  for i, wanted in phrase {
    key = keys.at(start + i)
    if key != wanted { return Int(key) - Int(wanted) }
  }

  0
}

pub fn SuffixArray.size_in_bytes(self) -> Size {
  @buckets.sum(bucket => bucket.positions.size_in_bytes() + 4 * bucket.samples.size)
}
