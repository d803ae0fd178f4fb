// Shows that searching sorted buckets finds each occurrence once.
part of suffix_array

spec fn is_range_of(phrase: [u32], range: Range) -> Bool {
  bits = sketches.bits_in(phrase)
  range.lowest == sketches.of_phrase(phrase)
    and range.highest == sketches.rounded_up(range.lowest, min(bits, sketches.size))
    and range.is_exact == (bits <= sketches.size)
}

spec fn is_searchable(keys: Keys, bucket: Bucket, phrase: [u32], range: Range) -> Bool {
  (every key in keys.of_tokens { key < sketches.key_limit })
    and sortedness.is_sorted(keys, bucket)
    and sketches.are_words(phrase)
    and is_range_of(phrase, range)
}

// Whether the suffixes before the phrase come first, and those after it last.
spec fn rises(keys: Keys, positions: Packed, phrase: [u32]) -> Bool {
  every j in 0..positions.size {
    every i in 0..j {
      keys.order(positions.number(i), phrase) <= keys.order(positions.number(j), phrase)
    }
  }
}

// Whether the phrase's suffixes start and end within these ranks.
spec fn are_near(keys: Keys, positions: Packed, phrase: [u32], start: Span, end: Span) -> Bool {
  start.start <= positions.size
    and end.start <= positions.size
    and every rank in 0..positions.size {
      order = keys.order(positions.number(rank), phrase)
      (rank >= start.start or order < 0)
        and (rank < start.end or order >= 0)
        and (rank >= end.start or order <= 0)
        and (rank < end.end or order > 0)
    }
}

spec fn are_hits(keys: Keys, positions: Packed, phrase: [u32], ranks: Span) -> Bool {
  ranks.end <= positions.size and every rank in 0..positions.size {
    ranks.has(rank) == (keys.order(positions.number(rank), phrase) == 0)
  }
}

spec fn has_no_hits(keys: Keys, bucket: Bucket, phrase: [u32]) -> Bool {
  every rank in 0..bucket.positions.size { keys.order(bucket.positions.number(rank), phrase) != 0 }
}

// Whether `found` has the hits in the first `count` buckets, once each.
spec fn are_hits_in(
  keys: Keys,
  phrase: [u32],
  buckets: [Bucket],
  count: Int,
  found: [u32],
) -> Bool {
  (every j in 0..found.size {
    every i in 0..j { found[i] != found[j] }
  })
    and (every start in found {
      keys.order(start, phrase) == 0
        and (buckets.get(count - 1) is some(last)
          and sorting.bucket_of(keys.sketch(start)) <= last.number)
    })
    and every n in 0..min(count, buckets.size) {
      every rank in 0..buckets[n].positions.size {
        start = buckets[n].positions.number(rank)
        keys.order(start, phrase) != 0 or any hit in found { hit == start }
      }
    }
}

proof fn order_rises(keys: Keys, bucket: Bucket, phrase: [u32]) {
  require sortedness.is_sorted(keys, bucket), sketches.are_words(phrase)

  claim rises(keys, bucket.positions, phrase)

  prove every rank in 1..bucket.positions.size {
    keys.order(bucket.positions.number(rank - 1), phrase)
      <= keys.order(bucket.positions.number(rank), phrase)
  } by {
    neighbors_rise(keys, bucket.positions.number(rank - 1), bucket.positions.number(rank), phrase)
  }
}

proof fn neighbors_rise(keys: Keys, first: Int, second: Int, phrase: [u32]) {
  require keys.are_in_order(first, second), sketches.are_words(phrase)
  decreases phrase.size

  claim keys.order(first, phrase) <= keys.order(second, phrase)

  if phrase.first() is some(key) and keys.key(first) == key and keys.key(second) == key {
    neighbors_rise(keys, first + 1, second + 1, phrase[1..])
  }
}

// The first 36 bits of a sketch, which are its bucket and its tail.
spec fn top(sketch: u64) -> Int { sketch >> (64 - sketches.size) }

proof fn top_tells_order(keys: Keys, start: Int, phrase: [u32], range: Range) {
  require every key in keys.of_tokens { key < sketches.key_limit }
  require sketches.are_words(phrase), is_range_of(phrase, range)

  spec found = top(keys.sketch(start))

  claim if found < top(range.lowest) { keys.order(start, phrase) < 0 }
  claim if found > top(range.highest) { keys.order(start, phrase) > 0 }
  claim if range.is_exact and top(range.lowest) <= found <= top(range.highest) {
    keys.order(start, phrase) == 0
  }

  claim is_aligned(range)

  bits = min(sketches.bits_in(phrase), sketches.size)
  sketches.sketch_tells_order(keys, start, phrase, bits)
  if range.is_exact { sketches.ends_in_zeros(phrase) }
  range_by_bits(keys.sketch(start), range, bits)
}

// A range is within one bucket, or else has whole buckets.
spec fn is_aligned(range: Range) -> Bool {
  range.lowest <= range.highest
    and (sorting.bucket_of(range.lowest) == sorting.bucket_of(range.highest)
      or sorting.tail_of(range.lowest) == 0 and sorting.tail_of(range.highest) == (1 << 24) - 1)
}

proof fn range_by_bits(sketch: u64, range: Range, bits: Int) {
  require 0 <= bits <= sketches.size, range.highest == sketches.rounded_up(range.lowest, bits)
  require bits == sketches.size or range.lowest & (u64.max_value() >> bits) == 0

  claim (top(sketch) < top(range.lowest)) == (sketches.rounded_up(sketch, bits) < range.highest)

  claim (top(sketch) > top(range.highest)) == (sketches.rounded_up(sketch, bits) > range.highest)

  claim is_aligned(range)
}

proof fn top_is_bucket_and_tail(sketch: u64) {
  claim top(sketch) == sorting.bucket_of(sketch) * (1 << 24) + sorting.tail_of(sketch)
  claim sorting.tail_of(sketch) < 1 << 24
}

proof fn other_buckets_have_no_hits(keys: Keys, bucket: Bucket, phrase: [u32], range: Range) {
  require is_searchable(keys, bucket, phrase, range)
  require not sorting.bucket_of(range.lowest) <= bucket.number <= sorting.bucket_of(range.highest)

  claim has_no_hits(keys, bucket, phrase)

  prove every rank in 0..bucket.positions.size {
    keys.order(bucket.positions.number(rank), phrase) != 0
  } by {
    top_tells_order(keys, bucket.positions.number(rank), phrase, range)
  }
}

proof fn sample_tells_order(keys: Keys, bucket: Bucket, phrase: [u32], range: Range, i: Int) {
  require is_searchable(keys, bucket, phrase, range), 0 <= i < bucket.samples.size
  require sorting.bucket_of(range.lowest) <= bucket.number <= sorting.bucket_of(range.highest)

  spec start = bucket.positions.number(i * sample_interval)
  spec order = keys.order(start, phrase)
  spec is_below = bucket.samples[i] < sorting.tail_of(range.lowest)
  spec is_above = bucket.samples[i] > sorting.tail_of(range.highest)

  claim i * sample_interval < bucket.positions.size
  claim if is_below {
    order < 0
  } else if is_above {
    order > 0
  } else {
    order == 0 or not range.is_exact
  }

  claim not (is_below and is_above)

  top_is_bucket_and_tail(range.lowest)
  top_is_bucket_and_tail(range.highest)
  top_is_bucket_and_tail(keys.sketch(start))
  top_tells_order(keys, start, phrase, range)
}
