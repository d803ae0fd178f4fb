// What a search needs of the sorted suffixes. The sort isn't proved, so tests give its results to
// `check`, which is proved to accept only what a search is proved right for. Building an index
// doesn't call it, since it would take longer than the sort.
import ./sketches { Keys }
import ./sorting { Bucket, bucket_of, sample_interval, tail_of }

// Whether these buckets have the suffix at every word, once each and in order.
pub spec fn are_sorted(keys: Keys, buckets: [Bucket]) -> Bool {
  (every key in keys.of_tokens { key < sketches.key_limit })
    and (every j in 0..buckets.size {
      every i in 0..j { buckets[i].number < buckets[j].number }
    })
    and (every bucket in buckets { is_sorted(keys, bucket) })
    and every start in 0..keys.count() {
      keys.key(start) == 0 or any bucket in buckets { has_start(bucket, start) }
    }
}

spec fn has_start(bucket: Bucket, start: Int) -> Bool {
  any rank in 0..bucket.positions.size { bucket.positions.number(rank) == start }
}

pub spec fn is_sorted(keys: Keys, bucket: Bucket) -> Bool {
  is_in_order(keys, bucket) and every j in 0..bucket.positions.size {
    every i in 0..j { bucket.positions.number(i) != bucket.positions.number(j) }
  }
}

spec fn is_in_order(keys: Keys, bucket: Bucket) -> Bool {
  count = bucket.positions.size
  bucket.samples.size == count.ceil_div(sample_interval)
    and (every i, tail in bucket.samples {
      tail == tail_of(keys.sketch(bucket.positions.number(i * sample_interval)))
    })
    and (every rank in 0..count {
      bucket_of(keys.sketch(bucket.positions.number(rank))) == bucket.number
    })
    and (every rank in 1..count {
      keys.are_in_order(bucket.positions.number(rank - 1), bucket.positions.number(rank))
    })
}

pub fn check(keys: Keys, buckets: [Bucket]) -> Bool {
  claim if result { are_sorted(keys, buckets) }

  if keys.of_tokens.any(key => key >= sketches.key_limit) { return false }
  all_sketches = sketches_of(keys)
  var places = List<(Int, Int)?>.filled(keys.count(), none)
  for n, bucket in buckets {
    invariant every j in 0..n {
      every i in 0..j { buckets[i].number < buckets[j].number }
    }

    if n > 0 and buckets[n - 1].number >= bucket.number { return false }
    for rank in 0..bucket.positions.size { places[bucket.positions.at(rank)] = (n, rank) }
  }

  for n, bucket in buckets {
    if not check_bucket(keys, all_sketches, bucket) { return false }

    // A position that came twice would have only its second place.
    for rank in 0..bucket.positions.size {
      invariant every i in 0..rank {
        places.get(bucket.positions.number(i)) is some(some((_, place))) and place == i
      }

      if places[bucket.positions.at(rank)] != (n, rank) { return false }
    }
  }

  for start, place in places {
    if keys.at(start) == 0 { continue }
    (n, rank) = place else return false
    if buckets[n].positions.at(rank) != start { return false }
  }

  true
}

fn sketches_of(keys: Keys) -> List<u64> {
  claim result.size == keys.count() + 1,
    every start, sketch in result { sketch == keys.sketch(start) }

  var found = List.filled(keys.count() + 1, u64(0))
  for start in reverse 0..keys.count() {
    found[start] = sketches.prepend(keys.at(start), found[start + 1])
  }

  found
}

fn check_bucket(keys: Keys, all_sketches: [u64], bucket: Bucket) -> Bool {
  proved require every start, sketch in all_sketches { sketch == keys.sketch(start) }

  claim if result { is_in_order(keys, bucket) }

  positions = bucket.positions
  if bucket.samples.size != positions.size.ceil_div(sample_interval) { return false }
  for i, tail in bucket.samples {
    if tail != tail_of(all_sketches[positions.at(i * sample_interval)]) { return false }
  }

  for rank in 0..positions.size {
    if bucket_of(all_sketches[positions.at(rank)]) != bucket.number { return false }
    if rank > 0 and not check_order(keys, positions.at(rank - 1), positions.at(rank)) {
      return false
    }
  }

  true
}

fn check_order(keys: Keys, first: Size, second: Size) -> Bool {
  claim result == keys.are_in_order(first, second)

  var depth = 0
  while keys.at(first + depth) == keys.at(second + depth) and keys.at(first + depth) != 0 {
    invariant keys.are_in_order(first, second) == keys.are_in_order(first + depth, second + depth)

    depth += 1
  }

  keys.at(first + depth) <= keys.at(second + depth)
}
