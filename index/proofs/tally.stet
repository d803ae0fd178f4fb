// Shows that a tally stays true to its hits as they're added.
part of tally

spec fn are_runs_of(target: Corpus, variants: [Variant], runs: [List<u32>]) -> Bool {
  runs.size == variants.size and every n, variant in variants {
    runs[n].size == variant.stretch.size()
      and every i in 0..runs[n].size { runs[n][i] == target.token(variant.stretch.start + i) }
  }
}

spec fn is_added(target: Corpus, before: Tally, occurrence: Occurrence, after: Tally) -> Bool {
  stretch = occurrence.stretch
    else return after.variants == before.variants
      and after.candidates == before.candidates
      and after.unclear_count == before.unclear_count + 1
      and (after.unclear == before.unclear or after.unclear == before.unclear + [occurrence])

  spelling = target.spelling(stretch)
  after.unclear_count == before.unclear_count
    and after.unclear == before.unclear
    and (every text: Text {
      count_spelled(target, after.variants, text)
        == count_spelled(target, before.variants, text) + Int(target.is_read_as(stretch, text))
    })
    and (every variant in after.variants { variant.count > 0 })
    and after.variants.size >= before.variants.size
    and (every n, variant in before.variants { after.variants[n].stretch == variant.stretch })
    and (every n in before.variants.size..after.variants.size {
      after.variants[n].stretch == stretch
    })
    and before.candidates.is_prefix_of(after.candidates)
    and every n in before.candidates.size..after.candidates.size {
      after.candidates[n].occurrence == occurrence
        and after.variants.get(after.candidates[n].variant) is some(variant)
        and target.spelling(variant.stretch) == spelling
    }
}

proof fn adding_a_hit(hits: Hits, start: u32, occurrence: Occurrence, before: Tally, after: Tally) {
  spec more = Hits { ..hits, starts: hits.starts + [start] }

  require before.is_of(hits), is_added(hits.target, before, occurrence, after)
  require occurrence.phrase.start == start, occurrence.phrase.size() == hits.size
  require occurrence.stretch == hits.stretch_at(start)

  claim after.is_of(more)
}

spec fn are_renumbered(
  earlier: [Candidate],
  later: [Candidate],
  shift: Int,
  all: [Candidate],
) -> Bool {
  all.size == earlier.size + later.size
    and earlier.is_prefix_of(all)
    and every n in earlier.size..all.size {
      all[n].occurrence == later[n - earlier.size].occurrence
        and all[n].variant == later[n - earlier.size].variant + shift
    }
}

pub spec fn is_joined(earlier: Tally, later: Tally, all: Tally) -> Bool {
  all.variants == earlier.variants + later.variants
    and are_renumbered(earlier.candidates, later.candidates, earlier.variants.size, all.candidates)
    and all.unclear_count == earlier.unclear_count + later.unclear_count
    and all.unclear == earlier.unclear + later.unclear
}

// The order of the hits makes no difference.
pub proof fn reordering(hits: Hits, starts: [u32], tally: Tally) {
  require tally.is_of(Hits { ..hits, starts }), is_permutation(starts, hits.starts)

  claim tally.is_of(hits)
}
