// Chooses a report's examples, and decodes their sentences.
part proofs/quoting

import parallel
import ../precedent { Example, Report, Translation }
import ./corpus { Corpus }
import ./grouping
import ./quote { Quote }
import ./tally { Hits, Occurrence, Query, Tally }
import ./true_report { has_true_examples, is_spelled_among, quotes }

// Fewer examples than this aren't worth waking another core for.
const min_shared_examples = 128

// This many examples are decoded together.
const batch_size = 32

// `groups` has the position of each variant's translation in the report.
pub fn add_examples(
  query: Query,
  counts: Tally,
  groups: [Size],
  hits: ProofOnly<Hits>,
  edit report: Report,
) {
  proved require identical(hits.source, query.source), identical(hits.target, query.target)
  proved require counts.is_of(hits), has_true_examples(hits, report)
  proved require grouping.are_groups_of(query.target, counts.variants, groups, report.translations)

  claim report.counted() == (old report).counted(), have_same_counts(report, old report)
  claim has_true_examples(hits, report)

  (chosen, owners) = choose(counts, groups, report.translations.size, query.max_examples)
  prove every i, occurrence in chosen {
    belongs(hits, report.translations, occurrence, owners.get(i))
  }

  batches = quote_all(query.source, query.target, chosen)
  for n, batch in take batches {
    for i, example in take batch {
      place = n * batch_size + i
      add_example(example, owners.get(place), hits, proof_only(chosen[place]), edit report)
    }
  }
}

// Returns the occurrences to quote, and the translation of each but the unclear ones, which are
// last.
inline fn choose(
  counts: Tally,
  groups: [Size],
  group_count: Size,
  max_examples: Size,
) -> (List<Occurrence>, List<Size>) {
  claim result.1.size <= result.0.size
  claim every i, owner in result.1 { is_candidate(counts, groups, result.0[i], owner) }
  claim every i in result.1.size..result.0.size { result.0[i] == counts.unclear[i - result.1.size] }

  // A translation's first occurrences are among the first of its variants.
  var chosen = List<Occurrence>()
  var owners = List<Size>()
  var taken = List.filled(group_count, 0)
  chosen.reserve(counts.candidates.size + counts.unclear.size)
  owners.reserve(counts.candidates.size)
  for candidate in counts.candidates {
    invariant owners.size == chosen.size,
      every i, owner in owners { is_candidate(counts, groups, chosen[i], owner) }

    group = groups[candidate.variant]
    if taken[group] == max_examples { continue }
    taken[group] += 1
    chosen.push(candidate.occurrence)
    owners.push(group)
  }

  chosen.extend(counts.unclear.first_items(max_examples))
  (chosen, owners)
}

inline fn add_example(
  take example: Example,
  owner: Size?,
  hits: ProofOnly<Hits>,
  occurrence: ProofOnly<Occurrence>,
  edit report: Report,
) {
  proved require has_true_examples(hits, report),
    belongs(hits, report.translations, occurrence, owner)
  proved require quotes(hits.source, hits.target, occurrence, example)

  claim report.counted() == (old report).counted(), have_same_counts(report, old report)
  claim has_true_examples(hits, report)

  match owner {
    some(group) => report.translations[group].examples.push(example)
    none => report.unclear.examples.push(example)
  }
}

// Returns the examples in batches. These are the only whole sentences that a search decodes.
fn quote_all(source: Corpus, target: Corpus, occurrences: [Occurrence]) -> List<List<Example>> {
  claim every n, batch in result { is_batch_of(source, target, occurrences, n, batch) }

  count = occurrences.size.ceil_div(batch_size)
  if occurrences.size < min_shared_examples {
    return List.filled_by(count, n => quote_batch(source, target, occurrences, n))
  }

  parallel.filled_by(count, n => quote_batch(source, target, occurrences, n))
}

fn quote_batch(source: Corpus, target: Corpus, all: [Occurrence], n: Size) -> List<Example> {
  claim is_batch_of(source, target, all, n, result)

  occurrences = all[n * batch_size..].first_items(batch_size)
  pairs = source.sentences_at(occurrences.map(occurrence => occurrence.phrase.start))
  for pair in pairs { target.prefetch_sentence(pair) }
  var sources = source.quotes(pairs, i => occurrences[i].phrase)
  var targets = target.quotes(pairs, i => occurrences[i].stretch)
  var examples = List<Example>()
  examples.reserve(pairs.size)
  for i, pair in pairs {
    examples.push(Example {
      pair,
      source: move_out(edit sources[i]),
      target: move_out(edit targets[i]),
    })
  }

  examples
}

inline fn move_out(edit found: Quote) -> Quote {
  replace(edit found, Quote { text: "", mark: none })
}
