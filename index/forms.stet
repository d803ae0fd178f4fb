// Lists the forms in which a wide search found its phrase.
import ../precedent { Form, Translation }
import ./corpus { Corpus }
import ./grouping
import ./tally
import ./true_report { are_forms_of, count_among, count_listed, is_consistent, share_no_spelling }

// Groups, spells and orders the phrases at these positions as if they were translations. `starts`
// is in increasing order.
pub fn forms_of(source: Corpus, starts: [u32], size: Size) -> List<Form> {
  claim result.sum(form => form.count) == starts.size, are_forms_of(source, starts, size, result)

  (groups, _) = grouping.translations_of(source, tally.count_phrases(source, starts, size))
  prove every n, group in groups { 0 < count_listed(groups, group.text) <= group.count } by {
    counted_in_own_translation(groups, n)
  }

  var forms = groups.map(group => Form { text: group.text, count: group.count })
  forms.sort_by(form => -form.count)
  forms
}

proof fn counted_in_own_translation(translations: [Translation], n: Int) {
  require 0 <= n < translations.size, share_no_spelling(translations)
  require every translation in translations { is_consistent(translation) }

  spec own = translations[n]

  claim 0 < count_listed(translations, own.text) <= own.count

  prove every i, other in translations { i == n or count_among(other.spellings, own.text) == 0 }
}
