// Follows a tally's occurrences into the report's examples.
part of quoting

// Whether two reports differ only in their examples.
spec fn have_same_counts(first: Report, second: Report) -> Bool {
  first.occurrences == second.occurrences
    and first.unclear.count == second.unclear.count
    and first.translations.size == second.translations.size
    and every i, translation in first.translations {
      translation.text == second.translations[i].text
        and translation.count == second.translations[i].count
        and translation.spellings == second.translations[i].spellings
    }
}

spec fn is_candidate(counts: Tally, groups: [Size], occurrence: Occurrence, owner: Size) -> Bool {
  any candidate in counts.candidates {
    candidate.occurrence == occurrence and groups.get(candidate.variant) == owner
  }
}

// Whether an occurrence may be an example of this translation, or an unclear one if there's none.
spec fn belongs(
  hits: Hits,
  translations: [Translation],
  occurrence: Occurrence,
  owner: Size?,
) -> Bool {
  if not hits.has(occurrence) { return false }
  group = owner else return occurrence.stretch is none
  group < translations.size
    and is_spelled_among(hits.target, translations[group].spellings, occurrence.stretch)
}

spec fn is_batch_of(
  source: Corpus,
  target: Corpus,
  all: [Occurrence],
  n: Int,
  batch: [Example],
) -> Bool {
  every i, example in batch {
    all.get(n * batch_size + i) is some(occurrence) and quotes(source, target, occurrence, example)
  }
}
