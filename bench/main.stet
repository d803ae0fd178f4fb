// Times building and searching an index of a made-up archive.
//
//     bench [PAIRS]
import precedent { Builder, Index, Language }
import random
import ./archive

const batch_size = 1000

fn build(pair_count: Size) -> Index {
  var builder = Builder.new(), rng = random.new(1)
  var adding = 0s, text_size = 0, word_count = 0, link_count = 0
  for done in 0..pair_count by batch_size {
    pairs = List.filled_by(min(batch_size, pair_count - done), _ => archive.draw_pair(edit rng))
    start = Clock.monotonic()
    for pair in pairs { builder.add(pair.arabic, pair.english, pair.links) }
    adding += Clock.monotonic() - start
    text_size += pairs.sum(pair => pair.arabic.size + pair.english.size)
    word_count += pairs.sum(pair => pair.arabic.words().count() + pair.english.words().count())
    link_count += pairs.sum(pair => pair.links.size)
  }

  start = Clock.monotonic()
  index = builder.finish()
  finishing = Clock.monotonic() - start
  Console.print("{pair_count} pairs, {word_count} words, {link_count} links")
  Console.print(
    "the text is {text_size / 1000} kB, and the index {index.size_in_bytes() / 1000} kB"
  )
  Console.print("adding took {adding}, and finishing {finishing}")
  index
}

fn time_searches(index: Index, title: Str, language: Language, phrases: [Text]) {
  var occurrences = 0, translations = 0
  start = Clock.monotonic()
  for phrase in phrases {
    report = index.search(language, phrase)
    occurrences += report.occurrences
    translations += report.translations.size
  }

  elapsed = Clock.monotonic() - start
  n = phrases.size
  Console.print(
    "{title}: {elapsed / n} for {occurrences / n} hits and {translations / n} translations"
  )
}

fn requested_size() -> Size? {
  match Env.args() {
    [] => 1_000_000
    [count] => Size.of(try count.to_int())
    else => none
  }
}

fn main() -> u8 {
  pair_count = requested_size() else {
    Log.line("usage: bench [PAIRS]")
    return 2
  }

  index = build(pair_count)
  for (first, count) in [(100_000, 2000), (1000, 500), (20, 20), (1, 1)] {
    words = List.filled_by(count, i => archive.arabic_word(first + i))
    time_searches(index, "a word of rank {first}", :arabic, words)
  }

  phrases = List.filled_by(2000, i => [3 + i % 40, 3 + i / 40].map(archive.english_word).join(" "))
  time_searches(index, "two common words", :english, phrases)
  0
}
