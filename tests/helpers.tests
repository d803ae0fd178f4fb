// Builds small indexes, and shows their reports.
import precedent { Builder, Example, Index, Report, Segmented, parse_links }

// In these sentences, | is where a word was cut.
pub fn index_of(pairs: [(Str, Str, Str)]) -> Index {
  var builder = Builder.new()
  for (arabic, english, line) in pairs {
    if arabic.has('|') or english.has('|') {
      builder.add_segmented(
        Segmented { text: arabic.replace("|", ""), words: arabic.replace("|", " ") },
        Segmented { text: english.replace("|", ""), words: english.replace("|", " ") },
        parse_links(line),
      )
    } else {
      builder.add(arabic, english, parse_links(line))
    }
  }

  builder.finish()
}

pub fn summary(report: Report) -> Text {
  counts = report.translations.map(translation => "{translation.count} {translation.text}, ")
  "{report.occurrences}: {counts.join("")}{report.unclear.count} unclear"
}

pub fn targets(examples: [Example]) -> List<Text> {
  examples.map(example => "{example.pair}: {example.target.highlighted()}")
}
