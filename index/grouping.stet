// Groups a tally's variants into translations, each with its spellings.
part proofs/grouping

import ../precedent { Spelling, Translation }
import ./corpus { Corpus, SpelledStretch }
import ./matching
import ./merging
import ./readings
import ./tally { Variant }
import ./true_report {
  count_among, count_listed, is_consistent, is_spelled_among, share_no_spelling,
}

// Puts the variants whose spellings match together. Returns their translations, in the order that
// they were first seen and with no examples, and the position of each variant's among them.
pub fn translations_of(target: Corpus, variants: [Variant]) -> (List<Translation>, List<Size>) {
  proved require every variant in variants { variant.count > 0 }

  claim result.0.sum(translation => translation.count) == variants.sum(variant => variant.count)
  claim every text: Text {
    count_listed(result.0, text) == tally.count_spelled(target, variants, text)
  }

  claim every translation in result.0 {
    is_consistent(translation) and translation.examples.is_empty()
  }

  claim are_groups_of(target, variants, result.1, result.0), share_no_spelling(result.0)
  claim are_spellings_of(target, variants, result.0)

  (unmerged, groups) = group_variants(target, variants)
  var translations = unmerged
  spec listed = translations
  for n, edit translation in translations {
    invariant translations.size == listed.size
    invariant every i in 0..n { is_merged(listed[i], translations[i]) }
    invariant every i in n..listed.size { translations[i] == listed[i] }

    if translation.spellings.size > 1 { merging.merge(edit translation.spellings) }
    translation.text = translation.spellings[0].text
  }

  proof merging_keeps_counts(listed, translations)
  (translations, groups)
}

// The same, but with a spelling for each variant, and no text for a translation.
inline fn group_variants(target: Corpus, variants: [Variant]) -> (List<Translation>, List<Size>) {
  proved require every variant in variants { variant.count > 0 }

  claim are_grouped(target, variants, result.1, result.0), share_no_spelling(result.0)
  claim are_spellings_of(target, variants, result.0)

  stretches = variants.map(variant => variant.stretch)
  decoded = target.decode(stretches)
  all = target.spell(stretches, decoded)
  groups = matching.groups_of(target, decoded, all)

  var translations = List<Translation>()
  translations.reserve(variants.size)
  for i, group in groups {
    invariant are_grouped(target, variants[..i], groups[..i], translations)
    invariant are_from(all, groups, translations)

    text = all[i].text
    count = variants[i].count
    prove text == target.spelling(variants[i].stretch)
    if group == translations.size {
      translations.push(Translation { text: "", count: 0, spellings: [], examples: [] })
    }

    translations[group].count += count
    translations[group].spellings.push(Spelling { text, count })
  }

  (translations, groups)
}
