// Builds small indexes, shows their reports, and draws from a list.
import precedent { Builder, Example, Index, Report, Segmented, WideReport, parse_links }
import random

// In these sentences, | is where a word was cut.
pub fn index_of(pairs: [(Str, Str, Str)]) -> Index {
  var builder = Builder.new()
  for (arabic, english, line) in pairs {
    if arabic.has('|') or english.has('|') {
      builder.add_segmented(
        Segmented { text: arabic.replace("|", ""), words: arabic.replace("|", " ") },
        Segmented { text: english.replace("|", ""), words: english.replace("|", " ") },
        parse_links(line),
      )
    } else {
      builder.add(arabic, english, parse_links(line))
    }
  }

  builder.finish()
}

pub fn summary(report: Report) -> Text {
  counts = report.translations.map(translation => "{translation.count} {translation.text}, ")
  "{report.occurrences}: {counts.join("")}{report.unclear.count} unclear"
}

pub fn targets(examples: [Example]) -> List<Text> {
  examples.map(example => "{example.pair}: {example.target.highlighted()}")
}

pub fn sources(examples: [Example]) -> List<Text> {
  examples.map(example => "{example.pair}: {example.source.highlighted()}")
}

// The sentence of the first translation's first example, with that translation marked.
pub fn first_target(report: Report, open: Str = "[", close: Str = "]") -> Text {
  report.translations[0].examples[0].target.highlighted(open, close)
}

pub fn spellings(report: Report) -> List<Text> {
  report.translations.flat_map(found => found.spellings).map(one => "{one.count} {one.text}")
}

pub fn forms(wide: WideReport) -> List<Text> { wide.forms.map(form => "{form.count} {form.text}") }

pub fn pick(edit rng: random.Rng, choices: [Text]) -> Text { choices[rng.below(choices.size)] }
