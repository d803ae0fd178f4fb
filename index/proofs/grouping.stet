// Follows the variants' counts into their translations.
part of grouping

// Whether each variant's spelling is in the translation that `groups` says.
pub spec fn are_groups_of(
  target: Corpus,
  variants: [Variant],
  groups: [Size],
  translations: [Translation],
) -> Bool {
  groups.size == variants.size and every i, group in groups {
    group < translations.size
      and is_spelled_among(target, translations[group].spellings, variants[i].stretch)
  }
}

spec fn are_grouped(
  target: Corpus,
  variants: [Variant],
  groups: [Size],
  translations: [Translation],
) -> Bool {
  are_groups_of(target, variants, groups, translations)
    and translations.sum(translation => translation.count) == variants.sum(variant => variant.count)
    and (every text: Text {
      count_listed(translations, text) == tally.count_spelled(target, variants, text)
    })
    and every translation in translations { is_unmerged(translation) }
}

// Whether each spelling was put in its translation's group.
spec fn are_from(all: [SpelledStretch], groups: [Size], translations: [Translation]) -> Bool {
  every group, translation in translations {
    every spelling in translation.spellings {
      any i, one in all { one.text == spelling.text and groups.get(i) == group }
    }
  }
}

spec fn are_spellings_of(target: Corpus, variants: [Variant], translations: [Translation]) -> Bool {
  every translation in translations {
    every spelling in translation.spellings {
      any variant in variants { target.spelling(variant.stretch) == spelling.text }
    }
  }
}

spec fn is_unmerged(translation: Translation) -> Bool {
  translation.examples.is_empty()
    and translation.count == translation.spellings.sum(spelling => spelling.count)
    and every spelling in translation.spellings { spelling.count > 0 }
}

spec fn is_merged(before: Translation, after: Translation) -> Bool {
  is_consistent(after)
    and after.count == before.count
    and after.examples.is_empty()
    and merging.have_same_totals(after.spellings, before.spellings)
    and merging.are_among(after.spellings, before.spellings)
}

proof fn merging_keeps_counts(before: [Translation], after: [Translation]) {
  require after.size == before.size,
    every i in 0..before.size { is_unmerged(before[i]) and is_merged(before[i], after[i]) }

  claim after.sum(translation => translation.count) == before.sum(translation => translation.count)
  claim every text: Text { count_listed(after, text) == count_listed(before, text) }

  claim every i in 0..before.size {
    every spelling in before[i].spellings {
      any kept in after[i].spellings { readings.are_same(kept.text, spelling.text) }
    }
  } by {
    listed_if_counted(before[i].spellings, after[i].spellings, spelling.text)
  }
}

proof fn listed_if_counted(before: [Spelling], after: [Spelling], text: Text) {
  require any spelling in before { spelling.text == text and spelling.count > 0 }
  require count_among(after, text) == count_among(before, text)

  claim any spelling in after { readings.are_same(spelling.text, text) }
}
