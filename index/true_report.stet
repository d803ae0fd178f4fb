// Says what a true report is. Nothing here runs, and a search is proved to give such a report.
import ../precedent { Example, Form, Report, Spelling, Translation }
import ./corpus { Corpus }
import ./readings
import ./span { Span }
import ./tally { Hits, Occurrence }

// Whether a report says just what the links do of these hits.
pub spec fn is_report_on(hits: Hits, report: Report) -> Bool {
  report.occurrences == hits.starts.size
    and report.unclear.count == hits.count_unclear()
    // Each spelling is counted as often as a hit's translation reads the same.
    and (every text: Text {
      count_listed(report.translations, text) == hits.count_spelled(text)
    })
    and are_published(hits, report.translations)
    and (every translation in report.translations { is_consistent(translation) })
    and share_no_spelling(report.translations)
    and has_true_examples(hits, report)
}

// Whether each spelling is shown just as one of its hits was published.
spec fn are_published(hits: Hits, translations: [Translation]) -> Bool {
  every translation in translations {
    every spelling in translation.spellings { hits.has_published(spelling.text) }
  }
}

pub spec fn share_no_spelling(translations: [Translation]) -> Bool {
  every j in 0..translations.size {
    every i in 0..j {
      are_apart(translations[i].spellings, translations[j].spellings)
    }
  }
}

spec fn are_apart(first: [Spelling], second: [Spelling]) -> Bool {
  every one in first {
    every other in second { not readings.are_same(one.text, other.text) }
  }
}

pub spec fn count_listed(translations: [Translation], text: [u8]) -> Int {
  translations.sum(translation => count_among(translation.spellings, text))
}

pub spec fn count_among(spellings: [Spelling], text: [u8]) -> Int {
  spellings.sum(spelling => if readings.are_same(spelling.text, text) { spelling.count } else { 0 })
}

// Whether a translation is its spellings added up, and is shown as the commonest.
pub spec fn is_consistent(translation: Translation) -> Bool {
  spellings = translation.spellings
  translation.count == spellings.sum(spelling => spelling.count)
    and are_distinct(spellings)
    and spellings.first() is some(first)
    and translation.text == first.text
    and every spelling in spellings { 0 < spelling.count <= first.count }
}

pub spec fn are_distinct(spellings: [Spelling]) -> Bool {
  every j in 0..spellings.size {
    every i in 0..j { not readings.are_same(spellings[i].text, spellings[j].text) }
  }
}

// Whether each example quotes a hit that's counted where the example is listed.
pub spec fn has_true_examples(hits: Hits, report: Report) -> Bool {
  (every example in report.unclear.examples { is_unclear_example(hits, example) })
    and every translation in report.translations {
      every example in translation.examples { is_example_of(hits, translation.spellings, example) }
    }
}

spec fn is_unclear_example(hits: Hits, example: Example) -> Bool {
  any occurrence: Occurrence {
    hits.has(occurrence)
      and occurrence.stretch is none
      and quotes(hits.source, hits.target, occurrence, example)
  }
}

spec fn is_example_of(hits: Hits, spellings: [Spelling], example: Example) -> Bool {
  any occurrence: Occurrence {
    hits.has(occurrence)
      and is_spelled_among(hits.target, spellings, occurrence.stretch)
      and quotes(hits.source, hits.target, occurrence, example)
  }
}

pub spec fn is_spelled_among(target: Corpus, spellings: [Spelling], stretch: Span?) -> Bool {
  stretch is some(found) and any spelling in spellings { target.is_read_as(found, spelling.text) }
}

pub spec fn quotes(
  source: Corpus,
  target: Corpus,
  occurrence: Occurrence,
  example: Example,
) -> Bool {
  source.is_quote(example.pair, occurrence.phrase, example.source)
    and target.is_quote(example.pair, occurrence.stretch, example.target)
}

// Whether each form is spelled as one of the phrases at these positions is, and no text is listed
// twice.
pub spec fn are_forms_of(source: Corpus, starts: [u32], size: Size, forms: [Form]) -> Bool {
  (every form in forms {
    tally.has_written(source, starts, size, form.text)
      and tally.count_written(source, starts, size, form.text) <= form.count
  })
    and every j in 0..forms.size {
      every i in 0..j { not readings.are_same(forms[i].text, forms[j].text) }
    }
}
