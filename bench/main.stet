// Times building an index of an archive and searching it. newsroom.stet makes up both files.
//
//     bench ARCHIVE SEARCHES
//
// Reading the files isn't timed. The digest covers all of every plain report, so two builds that
// print the same one gave the same answers.
import io
import precedent { Builder, Example, Index, Language, Report, Segmented }
import streams
import xxh

data BadLine { line: Text }

fn add_all(edit builder: Builder, rows: [List<Str>]) {
  for row in rows {
    match row {
      [arabic, english, links] => builder.add(arabic, english, precedent.parse_links(links))
      [arabic, english, links, arabic_words, english_words] => builder.add_segmented(
        Segmented { text: arabic, words: arabic_words },
        Segmented { text: english, words: english_words },
        precedent.parse_links(links),
      )
      else => fail BadLine { line: row.join("\t") }
    }
  }
}

fn build(archive: Path) -> Index {
  var builder = Builder.new(), adding = 0s
  var file = io.reader(archive), batches = streams.LineReader.new_batching(1 << 30, 1 << 16)
  while batches.next(() => file.next()) {
    text = batches.line().utf8_lossy()
    rows = text.lines().map(line => line.split('\t').list())
    start = Clock.monotonic()
    add_all(edit builder, rows)
    adding += Clock.monotonic() - start
  }

  start = Clock.monotonic()
  index = builder.finish()
  Console.print("adding took {adding}, and finishing {Clock.monotonic() - start}")
  Console.print("{index.pair_count()} pairs take {index.size_in_bytes() / 1000} kB")
  index
}

data Totals { searches: Int = 0, occurrences: Int = 0, examples: Int = 0, time: Duration = 0s }

fn examples_of(report: Report) -> List<Example> {
  report.translations.flat_map(translation => translation.examples) + report.unclear.examples
}

fn add_to_digest(edit digest: xxh.Xxh64, report: Report) {
  digest.add("{report.occurrences} {report.unclear.count}")
  for translation in report.translations {
    digest.add("{translation.text} {translation.count} {translation.examples.size}")
    for spelling in translation.spellings { digest.add("{spelling.text} {spelling.count}") }
  }

  for example in examples_of(report) {
    digest.add("{example.pair} {example.source.highlighted()} {example.target.highlighted()}")
  }
}

fn search_all(searches: [(Language, Str)], title: Str, search: fn(Language, Str) -> Report) {
  var ordinary = Totals {}, common = Totals {}
  for (language, phrase) in searches {
    start = Clock.monotonic()
    (occurrences, examples) = sizes_of(search(language, phrase))
    edit totals = if occurrences < 50_000 { ordinary } else { common }
    totals.time += Clock.monotonic() - start
    totals.searches += 1
    totals.occurrences += occurrences
    totals.examples += examples
  }

  for totals in [ordinary, common] {
    found = "{totals.occurrences} occurrences and {totals.examples} examples"
    Console.print("{totals.searches} {title} took {totals.time}, for {found}")
  }
}

fn sizes_of(report: Report) -> (Int, Int) {
  examples = report.translations.sum(translation => translation.examples.size)
  (report.occurrences, examples + report.unclear.examples.size)
}

fn main() -> u8 {
  [archive, searches_path] = Env.args() else {
    Log.line("usage: bench ARCHIVE SEARCHES")
    return 2
  }

  lines = io.read_text("{searches_path}")
  searches = lines.lines().map(line => {
    (name, phrase) = line.cut('\t')
    (Language.from_name(name) else fail BadLine { line }, phrase else fail BadLine { line })
  })

  index = build("{archive}")
  search_all(searches, "searches", (language, phrase) => index.search(language, phrase))
  search_all(searches, "wide searches", (language, phrase) => {
    take index.wide_search(language, phrase).report
  })

  var digest = xxh.Xxh64.new()
  for (language, phrase) in searches { add_to_digest(edit digest, index.search(language, phrase)) }
  Console.print("the answers' digest is {digest.digest().hex(16)}")
  0
}
