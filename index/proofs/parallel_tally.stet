// Shows that the parts' tallies add up to that of all the hits.
part of parallel_tally

spec fn within(starts: [u32], first: Int, end: Int) -> [u32] {
  starts.filter(start => first <= start < end)
}

proof fn joining_ranges(
  hits: Hits,
  middle: Int,
  end: Int,
  earlier: Tally,
  later: Tally,
  all: Tally,
) {
  spec first = within(hits.starts, 0, middle)
  spec second = within(hits.starts, middle, end)

  require 0 <= middle <= end, tally.is_joined(earlier, later, all)
  require earlier.is_of(Hits { ..hits, starts: first }),
    later.is_of(Hits { ..hits, starts: second })

  claim all.is_of(Hits { ..hits, starts: within(hits.starts, 0, end) })
  claim first.size + second.size == within(hits.starts, 0, end).size

  tally.reordering(Hits { ..hits, starts: within(hits.starts, 0, end) }, first + second, all)
}
