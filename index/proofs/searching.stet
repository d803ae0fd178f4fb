// Follows a tally's counts and occurrences into the report.
part of searching

// Whether each variant's spelling is in the translation that `groups` says.
spec fn are_groups_of(
  target: Corpus,
  variants: [Variant],
  groups: [Size],
  translations: [Translation],
) -> Bool {
  groups.size == variants.size and every i, group in groups {
    group < translations.size
      and true_report.is_spelled_among(target, translations[group].spellings, variants[i].stretch)
  }
}

spec fn are_grouped(
  target: Corpus,
  variants: [Variant],
  groups: [Size],
  translations: [Translation],
) -> Bool {
  are_groups_of(target, variants, groups, translations)
    and translations.sum(translation => translation.count) == variants.sum(variant => variant.count)
    and (every text: Text {
      true_report.count_listed(translations, text) == tally.count_spelled(target, variants, text)
    })
    and every translation in translations { is_unmerged(translation) }
}

// Whether each spelling was put in its translation's group.
spec fn are_from(all: [GroupedSpelling], translations: [Translation]) -> Bool {
  every group, translation in translations {
    every spelling in translation.spellings {
      any one in all { one.text == spelling.text and one.group == group }
    }
  }
}

spec fn are_spellings_of(target: Corpus, variants: [Variant], translations: [Translation]) -> Bool {
  every translation in translations {
    every spelling in translation.spellings {
      any variant in variants { target.spelling(variant.stretch) == spelling.text }
    }
  }
}

spec fn is_unmerged(translation: Translation) -> Bool {
  translation.examples.is_empty()
    and translation.count == translation.spellings.sum(spelling => spelling.count)
    and every spelling in translation.spellings { spelling.count > 0 }
}

spec fn is_merged(before: Translation, after: Translation) -> Bool {
  true_report.is_consistent(after)
    and after.count == before.count
    and after.examples.is_empty()
    and merging.have_same_totals(after.spellings, before.spellings)
    and merging.are_among(after.spellings, before.spellings)
}

proof fn merging_keeps_counts(before: [Translation], after: [Translation]) {
  require after.size == before.size,
    every i in 0..before.size { is_unmerged(before[i]) and is_merged(before[i], after[i]) }

  claim after.sum(translation => translation.count) == before.sum(translation => translation.count)
  claim every text: Text {
    true_report.count_listed(after, text) == true_report.count_listed(before, text)
  }

  claim every i in 0..before.size {
    every spelling in before[i].spellings {
      any kept in after[i].spellings { readings.are_same(kept.text, spelling.text) }
    }
  } by {
    listed_if_counted(before[i].spellings, after[i].spellings, spelling.text)
  }
}

proof fn listed_if_counted(before: [Spelling], after: [Spelling], text: Text) {
  require any spelling in before { spelling.text == text and spelling.count > 0 }
  require true_report.count_among(after, text) == true_report.count_among(before, text)

  claim any spelling in after { readings.are_same(spelling.text, text) }
}

proof fn counted_in_own_translation(translations: [Translation], n: Int) {
  require 0 <= n < translations.size, true_report.share_no_spelling(translations)
  require every translation in translations { true_report.is_consistent(translation) }

  spec own = translations[n]

  claim 0 < true_report.count_listed(translations, own.text) <= own.count

  prove every i, other in translations {
    i == n or true_report.count_among(other.spellings, own.text) == 0
  }
}

// Whether two reports differ only in their examples.
spec fn have_same_counts(first: Report, second: Report) -> Bool {
  first.occurrences == second.occurrences
    and first.unclear.count == second.unclear.count
    and first.translations.size == second.translations.size
    and every i, translation in first.translations {
      translation.text == second.translations[i].text
        and translation.count == second.translations[i].count
        and translation.spellings == second.translations[i].spellings
    }
}

spec fn is_candidate(counts: Tally, groups: [Size], occurrence: Occurrence, owner: Size) -> Bool {
  any candidate in counts.candidates {
    candidate.occurrence == occurrence and groups.get(candidate.variant) == owner
  }
}

// Whether an occurrence may be an example of this translation, or an unclear one if there's none.
spec fn belongs(
  hits: Hits,
  translations: [Translation],
  occurrence: Occurrence,
  owner: Size?,
) -> Bool {
  if not hits.has(occurrence) { return false }
  group = owner else return occurrence.stretch is none
  group < translations.size
    and true_report.is_spelled_among(hits.target, translations[group].spellings, occurrence.stretch)
}

spec fn is_batch_of(
  source: Corpus,
  target: Corpus,
  all: [Occurrence],
  n: Int,
  batch: [Example],
) -> Bool {
  every i, example in batch {
    all.get(n * batch_size + i) is some(occurrence)
      and true_report.quotes(source, target, occurrence, example)
  }
}
