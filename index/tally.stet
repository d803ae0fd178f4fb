// Follows the links of a phrase's occurrences, and counts them by the stretches that they lead to.
import ./alignment
import ./corpus { Corpus }
import ./reaches { Reaches }
import ./runs { Runs }
import ./span { Span }

// Following a hit takes two reads from memory, the first of which says where the second is. So each
// is started this many hits before the next step, and has arrived by the time that it's needed.
const lookahead = 12

// Some stretches that are the same form for form. `stretch` is the first of them.
pub data Variant { stretch: Span, count: Size }

// Where a phrase is, and where its translation is, or none if that's unclear.
pub data Occurrence { phrase: Span, stretch: Span? }

// An occurrence that may become an example, and the position of its variant in the tally.
pub data Candidate { occurrence: Occurrence, variant: Size }

// Each list is in the order of the archive. The candidates are the first few of each variant.
pub data Tally {
  variants: List<Variant> = [],
  candidates: List<Candidate> = [],
  unclear_count: Size = 0,
  unclear: List<Occurrence> = [],
}

pub spec fn Tally.counted(self) -> Int { @variants.sum(variant => variant.count) + @unclear_count }

// `starts` has the positions of a phrase of `size` words, in increasing order.
pub simd fn count(
  source: Corpus,
  target: Corpus,
  starts: [u32],
  size: Size,
  max_examples: Size,
) -> Tally {
  proved require corpus.are_paired(source, target)

  claim result.counted() == starts.size

  outward = source.links()
  back = target.links()
  for start in starts.first_items(2 * lookahead) { outward.prefetch(start, start + size - 1) }
  expected = min(starts.size, 100)
  var tally = Tally {}, seen = Runs(expected)
  tally.variants.reserve(expected)
  tally.candidates.reserve(expected)
  for start in starts.first_items(lookahead) { prefetch_stretch(outward, back, start, size) }

  for i, start in starts {
    if starts.get(i + 2 * lookahead) is some(later) { outward.prefetch(later, later + size - 1) }
    if starts.get(i + lookahead) is some(later) { prefetch_stretch(outward, back, later, size) }

    phrase = Span { start, end: start + size }
    stretch = alignment.translation(outward, back, source.ledger, phrase) else {
      if tally.unclear_count < max_examples {
        tally.unclear.push(Occurrence { phrase, stretch: none })
      }

      tally.unclear_count += 1
      continue
    }

    variant = seen.number(stretch.size(), k => target.form_at(stretch.start + k))
    if variant == tally.variants.size { tally.variants.push(Variant { stretch, count: 0 }) }
    if tally.variants[variant].count < max_examples {
      tally.candidates.push(Candidate { occurrence: Occurrence { phrase, stretch }, variant })
    }

    tally.variants[variant].count += 1
  }

  tally
}

inline fn prefetch_stretch(outward: Reaches, back: Reaches, start: Size, size: Size) {
  near = outward.estimate(start)
  back.prefetch(near - Int(size > 1), near + size)
}

// Adds the tally of a later part of the archive. A variant that's in both is then listed twice.
pub fn Tally.append(edit self, later: Tally) {
  claim @counted() == (old self).counted() + later.counted()

  for candidate in later.candidates {
    @candidates.push(Candidate { ..candidate, variant: @variants.size + candidate.variant })
  }

  @variants.extend(later.variants)
  @unclear_count += later.unclear_count
  @unclear.extend(later.unclear)
}
