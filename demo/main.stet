// Searches a few sentences of news, or a file of your own.
//
//     demo
//     demo arabic|english PHRASE [FILE] [--wide [WORD_TO_SKIP...]]
//
// Each line of a file has an Arabic sentence, an English one and their links, with tabs between.
import io
import precedent { Builder, Example, Index, Language, Report }

const sample: Str = embed "newsroom.tsv"

data BadLine { number: Int, reason: Text }

BadLine is Shown {
  fn text(self) -> Text { "line {@number}: {@reason}" }
}

fn load(file: Str) -> Index {
  var builder = Builder.new()
  for at, line in file.lines() {
    number = at + 1
    [arabic, english, line_of_links] = line.split('\t').list()
      else fail BadLine { number, reason: "expected three fields with tabs between them" }

    links = precedent.parse_links(line_of_links) catch e { fail BadLine { number, reason: "{e}" } }
    _ = builder.add(arabic, english, links) catch e { fail BadLine { number, reason: "{e}" } }
  }

  builder.finish()
}

fn print_search(index: Index, language: Language, phrase: Str) {
  print_report(phrase, index.search(language, phrase, max_examples: 2))
}

fn print_wide_search(index: Index, language: Language, phrase: Str, skip: [Text]) {
  wide = index.wide_search(language, phrase, max_examples: 2, skip)
  print_report(phrase, wide.report)
  if not wide.forms.is_empty() { Console.print("  Forms:") }
  for form in wide.forms { Console.print("    {form.count} × {form.text}") }
}

fn print_report(phrase: Str, report: Report) {
  Console.print("{phrase}: {report.occurrences.with_noun("occurrence", "occurrences")}")
  for translation in report.translations {
    print_group(translation.text, translation.count, translation.examples)
  }

  if report.unclear.count > 0 {
    print_group("(unclear)", report.unclear.count, report.unclear.examples)
  }
}

fn print_group(title: Str, count: Size, examples: [Example]) {
  Console.print("  {count} × {title}")
  for example in examples {
    Console.print("      {example.source.highlighted()}\n      {example.target.highlighted()}")
  }
}

fn main() -> u8 {
  args = Env.args()
  if args.is_empty() {
    index = load(sample)
    print_search(index, :arabic, "وقف إطلاق النار")
    print_search(index, :english, "prime minister")
    print_wide_search(index, :arabic, "لبنان", [])
    return 0
  }

  wide_at = args.find_where(arg => arg == "--wide")
  count = wide_at else args.size
  if 2 <= count <= 3 and Language.from_name(args[0]) is some(language) {
    index = if count == 3 { load(io.read_text("{args[2]}")) } else { load(sample) }
    if wide_at is some(at) {
      print_wide_search(index, language, args[1], args[at + 1..].map(word => "{word}"))
    } else {
      print_search(index, language, args[1])
    }

    return 0
  }

  Log.line("usage: demo [arabic|english PHRASE [FILE] [--wide [WORD_TO_SKIP...]]]")
  2
}
