// Searches a few sentences of news, or a file of your own.
//
//     demo
//     demo arabic|english PHRASE [FILE]
//
// Each line of a file has an Arabic sentence, an English one and their links, with tabs between.
import io
import precedent { Builder, Example, Index, Language }

const sample: Str = embed "newsroom.tsv"

data BadLine { number: Int, reason: Text }

BadLine is Shown {
  fn text(self) -> Text { "line {@number}: {@reason}" }
}

fn load(file: Str) -> Index {
  var builder = Builder.new()
  for at, line in file.lines() {
    number = at + 1
    [arabic, english, line_of_links] = line.split('\t').list()
      else fail BadLine { number, reason: "expected three fields with tabs between them" }

    links = precedent.parse_links(line_of_links) catch e { fail BadLine { number, reason: "{e}" } }
    _ = builder.add(arabic, english, links) catch e { fail BadLine { number, reason: "{e}" } }
  }

  builder.finish()
}

fn print_search(index: Index, language: Language, phrase: Str) {
  report = index.search(language, phrase, max_examples: 2)
  Console.print("{phrase}: {report.occurrences.with_noun("occurrence", "occurrences")}")
  for translation in report.translations {
    print_group(translation.text, translation.count, translation.examples)
  }

  if report.unclear.count > 0 {
    print_group("(unclear)", report.unclear.count, report.unclear.examples)
  }
}

fn print_group(title: Str, count: Size, examples: [Example]) {
  Console.print("  {count} × {title}")
  for example in examples {
    Console.print("      {example.source.highlighted()}\n      {example.target.highlighted()}")
  }
}

fn main() -> u8 {
  args = Env.args()
  if args.is_empty() {
    index = load(sample)
    print_search(index, :arabic, "وقف إطلاق النار")
    print_search(index, :english, "prime minister")
    return 0
  }

  if 2 <= args.size <= 3 and Language.from_name(args[0]) is some(language) {
    index = if args.size == 3 { load(io.read_text("{args[2]}")) } else { load(sample) }
    print_search(index, language, args[1])
    return 0
  }

  Log.line("usage: demo [arabic|english PHRASE [FILE]]")
  2
}
