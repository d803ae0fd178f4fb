// Shares a common phrase's hits among the cores. Each tallies those in one part of the archive.
part proofs/parallel_tally

import parallel
import sorted/numbers
import ./corpus
import ./tally { Hits, Query, Tally }

// Fewer hits than this aren't worth waking another core for.
const hits_per_part = 2000
const max_parts = 4

// `starts` has the positions of the phrase, in any order.
pub fn count(query: Query, take starts: List<u32>) -> Tally {
  proved require corpus.are_paired(query.source, query.target)

  claim result.counted() == old starts.size
  claim result.is_of(query.hits(old starts))

  spec hits = query.hits(starts)
  part_count = min(starts.size / hits_per_part, max_parts)
  if part_count <= 1 {
    numbers.sort_u32s(edit starts)
    counts = tally.count(query, starts)
    proof tally.reordering(hits, starts, counts)
    return counts
  }

  part_size = query.source.position_count().ceil_div(part_count)
  parts = parallel.filled_by(part_count, n => {
    count_within(
      query,
      starts,
      part_start(n, part_count, part_size),
      part_start(n + 1, part_count, part_size),
    )
  })

  var all = Tally {}
  for n, part in parts {
    // The tally is true of the hits in the parts so far.
    invariant all.counted() == within(starts, 0, part_start(n, part_count, part_size)).size
    invariant all.is_of(Hits {
      ..hits,
      starts: within(starts, 0, part_start(n, part_count, part_size)),
    })

    spec before = all
    all.append(part)
    proof joining_ranges(
      hits,
      part_start(n, part_count, part_size),
      part_start(n + 1, part_count, part_size),
      before,
      part,
      all,
    )
  }

  prove within(starts, 0, Int.max_value()) == starts
  all
}

// Counts the hits from position `first` up to `end`.
fn count_within(query: Query, starts: [u32], first: Int, end: Int) -> Tally {
  require 0 <= first <= end
  proved require corpus.are_paired(query.source, query.target)

  spec hits = query.hits(within(starts, first, end))

  claim result.counted() == hits.starts.size, result.is_of(hits)

  var kept = List.filled(starts.size, u32(0)), count = 0
  for i, start in starts {
    invariant 0 <= count <= i,
      kept.size == starts.size,
      kept[..count] == within(starts[..i], first, end)

    kept[count] = start
    count += Int((first <= start) & (start < end))
  }

  kept.truncate(count)
  numbers.sort_u32s(edit kept)
  counts = tally.count(query, kept)
  proof tally.reordering(hits, kept, counts)
  counts
}

// The last part has everything that's left.
fn part_start(n: Int, part_count: Size, part_size: Size) -> Int {
  if n == part_count { Int.max_value() } else { n * part_size }
}
