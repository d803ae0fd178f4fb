// Follows the links of a phrase's occurrences, and counts them by the stretches that they lead to.
part proofs/tally

import ./corpus { Corpus }
import ./dropping { Prefixes }
import ./reaches { Reaches }
import ./runs { Runs }
import ./span { Span }
import ./translating

// Following a hit takes two reads from memory, the first of which says where the second is. So each
// is started this many hits before the next step, and has arrived by the time that it's needed.
const lookahead = 12

// What a search needs besides its hits. The phrase has `size` words, and is in `source`.
pub data Query {
  source: read Corpus,
  target: read Corpus,
  size: Size,
  prefixes: read Prefixes,
  max_examples: Size,
}

// Some stretches that are the same token for token. `stretch` is the first of them.
pub data Variant { stretch: Span, count: Size }

// Where a phrase is, and where its translation is, or none if that's unclear.
pub data Occurrence { phrase: Span, stretch: Span? }

// An occurrence that may become an example, and the position of its variant in the tally.
pub data Candidate { occurrence: Occurrence, variant: Size }

// Each list is in the order of the archive. The candidates are the first few of each variant.
pub data Tally {
  variants: List<Variant> = [],
  candidates: List<Candidate> = [],
  unclear_count: Size = 0,
  unclear: List<Occurrence> = [],
}

pub spec fn Tally.counted(self) -> Int { @variants.sum(variant => variant.count) + @unclear_count }

// A search for a phrase of `size` words, which was found at these positions.
pub spec data Hits {
  source: Corpus,
  target: Corpus,
  size: Size,
  starts: List<u32>,
  prefixes: Prefixes,
}

pub spec fn Query.hits(self, starts: [u32]) -> Hits {
  Hits { source: @source, target: @target, size: @size, starts, prefixes: @prefixes }
}

// The stretch that a hit is counted under, or none if it's unclear.
pub spec fn Hits.stretch_at(self, start: u32) -> Span? {
  translating.translation_at(@source, @target, @prefixes, start, @size)
}

pub spec fn Hits.count_unclear(self) -> Int { @starts.count(start => @stretch_at(start) is none) }

// The number of hits whose translation's spelling reads the same as this.
pub spec fn Hits.count_spelled(self, text: [u8]) -> Int {
  @starts.count(start => @stretch_at(start) is some(stretch) and @target.is_read_as(stretch, text))
}

// Whether a hit's translation is spelled like this, byte for byte.
pub spec fn Hits.has_published(self, text: [u8]) -> Bool {
  any start in @starts {
    @stretch_at(start) is some(stretch) and @target.spelling(stretch) == text
  }
}

// Whether this is one of the hits, and has that hit's translation.
pub spec fn Hits.has(self, occurrence: Occurrence) -> Bool {
  any start in @starts {
    occurrence.phrase.start == start
      and occurrence.phrase.size() == @size
      and occurrence.stretch == @stretch_at(start)
  }
}

pub spec fn count_spelled(target: Corpus, variants: [Variant], text: [u8]) -> Int {
  variants.sum(variant => if target.is_read_as(variant.stretch, text) { variant.count } else { 0 })
}

// The number of the phrases at these positions whose spellings read the same as this.
pub spec fn count_written(source: Corpus, starts: [u32], size: Size, text: [u8]) -> Int {
  starts.count(
    start => Size.of(start + size) is some(end) and source.is_read_as(Span { start, end }, text)
  )
}

// Whether one of those phrases is spelled like this, byte for byte.
pub spec fn has_written(source: Corpus, starts: [u32], size: Size, text: [u8]) -> Bool {
  any start in starts {
    Size.of(start + size) is some(end) and source.spelling(Span { start, end }) == text
  }
}

pub spec fn Tally.is_of(self, hits: Hits) -> Bool {
  @unclear_count == hits.count_unclear()
    and (every text: Text {
      count_spelled(hits.target, @variants, text) == hits.count_spelled(text)
    })
    and (every variant in @variants {
      variant.count > 0 and hits.has_published(hits.target.spelling(variant.stretch))
    })
    and (every occurrence in @unclear { hits.has(occurrence) and occurrence.stretch is none })
    and every candidate in @candidates {
      hits.has(candidate.occurrence)
        and candidate.occurrence.stretch is some(stretch)
        and @variants.get(candidate.variant) is some(variant)
        and hits.target.spelling(variant.stretch) == hits.target.spelling(stretch)
    }
}

// `starts` has the positions of the phrase, in increasing order.
pub simd fn count(query: Query, starts: [u32]) -> Tally {
  proved require corpus.are_paired(query.source, query.target)

  claim result.counted() == starts.size
  claim result.is_of(query.hits(starts))

  Query { source, target, size, prefixes, max_examples } = query
  outward = source.links()
  back = target.links()
  for start in starts.first_items(2 * lookahead) { outward.prefetch(start, start + size - 1) }
  expected = min(starts.size, 100)
  var tally = Tally {}, seen = Runs(expected)
  tally.variants.reserve(expected)
  tally.candidates.reserve(expected)
  for start in starts.first_items(lookahead) { prefetch_stretch(outward, back, start, size) }

  for i, start in starts {
    // The tally is true of the hits so far.
    invariant tally.counted() == i, tally.is_of(query.hits(starts[..i]))

    if starts.get(i + 2 * lookahead) is some(later) { outward.prefetch(later, later + size - 1) }
    if starts.get(i + lookahead) is some(later) { prefetch_stretch(outward, back, later, size) }

    occurrence = Occurrence {
      phrase: Span { start, end: start + size },
      stretch: translating.translate(source, target, prefixes, start, size),
    }

    spec before = tally
    tally.add(target, occurrence, max_examples, edit seen)
    proof adding_a_hit(query.hits(starts[..i]), start, occurrence, before, tally)
  }

  tally
}

// Counts the phrases at these positions by how they were written, as `count` does their stretches.
pub fn count_phrases(source: Corpus, starts: [u32], size: Size) -> List<Variant> {
  claim result.sum(variant => variant.count) == starts.size,
    every variant in result { variant.count > 0 }
  claim every text: Text {
    count_spelled(source, result, text) == count_written(source, starts, size, text)
  }

  claim every variant in result {
    has_written(source, starts, size, source.spelling(variant.stretch))
  }

  var tally = Tally {}, seen = Runs(min(starts.size, 100))
  for i, start in starts {
    if starts.get(i + lookahead) is some(later) { source.links().prefetch(later, later + size - 1) }
    phrase = Span { start, end: start + size }
    tally.add(source, Occurrence { phrase, stretch: phrase }, 0, edit seen)
  }

  take tally.variants
}

// `seen` numbers the variants' tokens.
inline fn Tally.add(
  edit self,
  target: Corpus,
  occurrence: Occurrence,
  max_examples: Size,
  edit seen: Runs,
) {
  proved require are_runs_of(target, @variants, seen.all),
    every variant in @variants { variant.count > 0 }

  claim are_runs_of(target, @variants, seen.all), @counted() == (old self).counted() + 1
  claim is_added(target, old self, occurrence, self)

  stretch = occurrence.stretch else {
    if @unclear_count < max_examples { @unclear.push(occurrence) }
    @unclear_count += 1
    return
  }

  variant = seen.number(stretch.size(), k => target.token_at(stretch.start + k))
  if variant == @variants.size { @variants.push(Variant { stretch, count: 0 }) }
  prove are_runs_of(target, @variants, seen.all)
  proof corpus.same_tokens_have_same_text(
    target,
    @variants[variant].stretch.start,
    stretch.start,
    stretch.size(),
  )
  if @variants[variant].count < max_examples { @candidates.push(Candidate { occurrence, variant }) }
  @variants[variant].count += 1
}

inline fn prefetch_stretch(outward: Reaches, back: Reaches, start: Size, size: Size) {
  near = outward.estimate(start)

  // The piece before the stretch is read too.
  back.prefetch(near - 1 - Int(size > 1), near + size)
}

// Adds the tally of a later part of the archive. A variant that's in both is then listed twice.
pub fn Tally.append(edit self, later: Tally) {
  claim @counted() == (old self).counted() + later.counted()
  claim is_joined(old self, later, self)

  for candidate in later.candidates {
    @candidates.push(Candidate { ..candidate, variant: @variants.size + candidate.variant })
  }

  @variants.extend(later.variants)
  @unclear_count += later.unclear_count
  @unclear.extend(later.unclear)
}
