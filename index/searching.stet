// Makes the report on a phrase.
part proofs/searching

import parallel
import unicode
import ../precedent { Example, Form, Report, Spelling, Translation, Unclear }
import ./corpus { Corpus, GroupedSpelling }
import ./dropping { Prefixes }
import ./merging
import ./parallel_tally
import ./quote { Quote }
import ./readings
import ./tally { Hits, Occurrence, Query, Tally, Variant }
import ./true_report

// Fewer examples than this aren't worth waking another core for.
const min_shared_examples = 128

// This many examples are decoded together.
const batch_size = 32

pub fn search(source: Corpus, target: Corpus, phrase: Str, max_examples: Size) -> Report {
  proved require corpus.are_paired(source, target)

  claim result.counted() == result.occurrences
  claim if unicode.words(phrase) returns typed and source.find(typed) returns found {
    true_report.is_report_on(
      Hits { source, target, size: typed.size, starts: found, prefixes: Prefixes() },
      result,
    )
  }

  words = unicode.words(phrase)
  prefixes = Prefixes()
  report_on(Query { source, target, size: words.size, prefixes, max_examples }, source.find(words))
}

// `starts` has the positions of the phrase, in any order.
pub fn report_on(query: Query, take starts: List<u32>) -> Report {
  proved require corpus.are_paired(query.source, query.target)

  claim result.counted() == result.occurrences
  claim true_report.is_report_on(query.hits(old starts), result)

  occurrences = starts.size
  if occurrences == 0 {
    return Report { occurrences, translations: [], unclear: Unclear { count: 0, examples: [] } }
  }

  hits: ProofOnly<Hits> = proof_only(query.hits(starts))
  counts = parallel_tally.count(query, starts)
  (translations, groups) = translations_of(query.target, counts.variants)
  var report = Report {
    occurrences,
    translations,
    unclear: Unclear { count: counts.unclear_count, examples: [] },
  }

  add_examples(query, counts, groups, hits, edit report)
  prove true_report.is_report_on(hits, report)
  report.translations.sort_by(translation => -translation.count)
  report
}

// Groups, spells and orders the phrases at these positions as if they were translations. `starts`
// is in increasing order.
pub fn forms_of(source: Corpus, starts: [u32], size: Size) -> List<Form> {
  claim result.sum(form => form.count) == starts.size,
    true_report.are_forms_of(source, starts, size, result)

  (groups, _) = translations_of(source, tally.count_phrases(source, starts, size))
  prove every n, group in groups {
    0 < true_report.count_listed(groups, group.text) <= group.count
  } by {
    counted_in_own_translation(groups, n)
  }

  var forms = groups.map(group => Form { text: group.text, count: group.count })
  forms.sort_by(form => -form.count)
  forms
}

// `groups` has the position of each variant's translation in the report.
fn add_examples(
  query: Query,
  counts: Tally,
  groups: [Size],
  hits: ProofOnly<Hits>,
  edit report: Report,
) {
  proved require identical(hits.source, query.source), identical(hits.target, query.target)
  proved require counts.is_of(hits), true_report.has_true_examples(hits, report)
  proved require are_groups_of(query.target, counts.variants, groups, report.translations)

  claim report.counted() == (old report).counted(), have_same_counts(report, old report)
  claim true_report.has_true_examples(hits, report)

  (chosen, owners) = choose(counts, groups, report.translations.size, query.max_examples)
  prove every i, occurrence in chosen {
    belongs(hits, report.translations, occurrence, owners.get(i))
  }

  batches = quote_all(query.source, query.target, chosen)
  for n, batch in take batches {
    for i, example in take batch {
      place = n * batch_size + i
      add_example(example, owners.get(place), hits, proof_only(chosen[place]), edit report)
    }
  }
}

// Returns the occurrences to quote, and the translation of each but the unclear ones, which are
// last.
inline fn choose(
  counts: Tally,
  groups: [Size],
  group_count: Size,
  max_examples: Size,
) -> (List<Occurrence>, List<Size>) {
  claim result.1.size <= result.0.size
  claim every i, owner in result.1 { is_candidate(counts, groups, result.0[i], owner) }
  claim every i in result.1.size..result.0.size { result.0[i] == counts.unclear[i - result.1.size] }

  // A translation's first occurrences are among the first of its variants.
  var chosen = List<Occurrence>()
  var owners = List<Size>()
  var taken = List.filled(group_count, 0)
  chosen.reserve(counts.candidates.size + counts.unclear.size)
  owners.reserve(counts.candidates.size)
  for candidate in counts.candidates {
    invariant owners.size == chosen.size,
      every i, owner in owners { is_candidate(counts, groups, chosen[i], owner) }

    group = groups[candidate.variant]
    if taken[group] == max_examples { continue }
    taken[group] += 1
    chosen.push(candidate.occurrence)
    owners.push(group)
  }

  chosen.extend(counts.unclear.first_items(max_examples))
  (chosen, owners)
}

inline fn add_example(
  take example: Example,
  owner: Size?,
  hits: ProofOnly<Hits>,
  occurrence: ProofOnly<Occurrence>,
  edit report: Report,
) {
  proved require true_report.has_true_examples(hits, report),
    belongs(hits, report.translations, occurrence, owner)
  proved require true_report.quotes(hits.source, hits.target, occurrence, example)

  claim report.counted() == (old report).counted(), have_same_counts(report, old report)
  claim true_report.has_true_examples(hits, report)

  match owner {
    some(group) => report.translations[group].examples.push(example)
    none => report.unclear.examples.push(example)
  }
}

// Puts the variants whose spellings match together. Returns their translations, in the order that
// they were first seen and with no examples, and the position of each variant's among them.
fn translations_of(target: Corpus, variants: [Variant]) -> (List<Translation>, List<Size>) {
  proved require every variant in variants { variant.count > 0 }

  claim result.0.sum(translation => translation.count) == variants.sum(variant => variant.count)
  claim every text: Text {
    true_report.count_listed(result.0, text) == tally.count_spelled(target, variants, text)
  }

  claim every translation in result.0 {
    true_report.is_consistent(translation) and translation.examples.is_empty()
  }

  claim are_groups_of(target, variants, result.1, result.0), true_report.share_no_spelling(result.0)
  claim are_spellings_of(target, variants, result.0)

  (unmerged, groups) = group_variants(target, variants)
  var translations = unmerged
  spec listed = translations
  for n, edit translation in translations {
    invariant translations.size == listed.size
    invariant every i in 0..n { is_merged(listed[i], translations[i]) }
    invariant every i in n..listed.size { translations[i] == listed[i] }

    if translation.spellings.size > 1 { merging.merge(edit translation.spellings) }
    translation.text = translation.spellings[0].text
  }

  proof merging_keeps_counts(listed, translations)
  (translations, groups)
}

// The same, but with a spelling for each variant, and no text for a translation.
inline fn group_variants(target: Corpus, variants: [Variant]) -> (List<Translation>, List<Size>) {
  proved require every variant in variants { variant.count > 0 }

  claim are_grouped(target, variants, result.1, result.0), true_report.share_no_spelling(result.0)
  claim are_spellings_of(target, variants, result.0)

  var translations = List<Translation>(), groups = List<Size>()
  translations.reserve(variants.size)
  groups.reserve(variants.size)
  spellings = target.grouped_spellings(variants.map(variant => variant.stretch))
  spec all = spellings
  for i, spelling in take spellings {
    invariant are_grouped(target, variants[..i], groups, translations), are_from(all, translations)

    GroupedSpelling { text, group } = take spelling
    count = variants[i].count
    prove text == target.spelling(variants[i].stretch)
    groups.push(group)
    if group == translations.size {
      translations.push(Translation { text: "", count: 0, spellings: [], examples: [] })
    }

    translations[group].count += count
    translations[group].spellings.push(Spelling { text, count })
  }

  (translations, groups)
}

// Returns the examples in batches. These are the only whole sentences that a search decodes.
fn quote_all(source: Corpus, target: Corpus, occurrences: [Occurrence]) -> List<List<Example>> {
  claim every n, batch in result { is_batch_of(source, target, occurrences, n, batch) }

  count = occurrences.size.ceil_div(batch_size)
  if occurrences.size < min_shared_examples {
    return List.filled_by(count, n => quote_batch(source, target, occurrences, n))
  }

  parallel.filled_by(count, n => quote_batch(source, target, occurrences, n))
}

fn quote_batch(source: Corpus, target: Corpus, all: [Occurrence], n: Size) -> List<Example> {
  claim is_batch_of(source, target, all, n, result)

  occurrences = all[n * batch_size..].first_items(batch_size)
  pairs = source.sentences_at(occurrences.map(occurrence => occurrence.phrase.start))
  for pair in pairs { target.prefetch_sentence(pair) }
  var sources = source.quotes(pairs, i => occurrences[i].phrase)
  var targets = target.quotes(pairs, i => occurrences[i].stretch)
  var examples = List<Example>()
  examples.reserve(pairs.size)
  for i, pair in pairs {
    examples.push(Example {
      pair,
      source: move_out(edit sources[i]),
      target: move_out(edit targets[i]),
    })
  }

  examples
}

inline fn move_out(edit found: Quote) -> Quote {
  replace(edit found, Quote { text: "", mark: none })
}
