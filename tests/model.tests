// Compares the package with a plain version that's written from SPEC.md. It keeps every link, scans
// every sentence, and calls none of the package's code.
import precedent { Builder, Example, Index, Language, Link, Quote, Report, Span }
import random

// A word is written as before + spelling + after. Words match if they have the same meaning.
data Word { meaning: Int, before: Text, spelling: Text, after: Text }
data Sentence { indent: Text, words: List<Word> }
data Pair { arabic: Sentence, english: Sentence, links: List<Link> }

// Each row has the spellings of one word. With so few, phrases come up often.
const arabic_words: List<List<Text>> = [["أمن", "امن", "أَمْن"], ["غزة", "غـزة"], ["في"], ["على"]]
const english_words: List<List<Text>> = [["the", "The"], ["un", "UN", "Un"], ["talks"], ["of"]]

fn Sentence.text(self) -> Text {
  @indent + @words.map(word => word.before + word.spelling + word.after).join("")
}

// The bytes from the first word's spelling through the last one's.
fn Sentence.bytes_of(self, first: Int, last: Int) -> Span {
  offsets = [first, last].map(at => {
    earlier = Sentence { indent: @indent, words: @words[..at] }
    earlier.text().size + @words[at].before.size
  })

  Span { start: offsets[0], end: offsets[1] + @words[last].spelling.size }
}

// `meanings` is empty if the translation is unclear.
data Found { meanings: List<Int>, example: Example }

fn plain_search(pairs: [Pair], language: Language, phrase: List<Int>) -> List<Found> {
  var all = List<Found>()
  for number, pair in pairs {
    is_arabic = language == :arabic
    source = if is_arabic { pair.arabic } else { pair.english }
    target = if is_arabic { pair.english } else { pair.arabic }
    links = pair.links.map(link => {
      if is_arabic { (link.arabic, link.english) } else { (link.english, link.arabic) }
    })

    for start in 0..source.words.size - phrase.size + 1 {
      end = start + phrase.size
      if source.words[start..end].map(word => word.meaning) != phrase { continue }
      linked = links.filter(((from, _)) => start <= from < end).map(((_, to)) => to)
      var meanings = List<Int>(), mark: Span? = none
      if linked.min() is some(first) and linked.max() is some(last) {
        if not links.any(((from, to)) => first <= to <= last and (from < start or from >= end)) {
          meanings = target.words[first..last + 1].map(word => word.meaning)
          mark = target.bytes_of(first, last)
        }
      }

      example = Example {
        pair: number,
        source: Quote { text: source.text(), mark: source.bytes_of(start, end - 1) },
        target: Quote { text: target.text(), mark },
      }

      all.push(Found { meanings, example })
    }
  }

  all
}

fn expect_report(report: Report, all: [Found], max_examples: Size) {
  expect report.occurrences == all.size
  unclear = all.filter(found => found.meanings.is_empty()).map(found => found.example)
  expect report.unclear.count == unclear.size
  expect report.unclear.examples == unclear.first_items(max_examples)

  clear = all.filter(found => not found.meanings.is_empty())
  groups = clear.group_by(found => found.meanings).values().sorted_by(group => -group.size)
  expect report.translations.size == groups.size
  for i, translation in report.translations {
    examples = groups[i].map(found => found.example)
    expect translation.count == examples.size
    expect translation.examples == examples.first_items(max_examples)

    spellings = examples
      .group_by(example => marked(example.target))
      .map((text, uses) => (text, uses.size))
      .sorted_by(((_, count)) => -count)

    expect translation.spellings.map(spelling => (spelling.text, Int(spelling.count))) == spellings
    expect translation.text == spellings[0].0
  }
}

fn marked(quote: Quote) -> Text {
  mark = quote.mark else panic("only a translation's examples are passed in")
  quote.text[mark.start..mark.end]
}

fn pick(edit rng: random.Rng, choices: [Text]) -> Text { choices[rng.below(choices.size)] }

fn draw_sentence(edit rng: random.Rng, spellings: [List<Text>], size: Size) -> Sentence {
  words = List.filled_by(size, at => {
    meaning = rng.below(spellings.size)
    space = if at == size - 1 {
      ["", "\n"][rng.below(2)]
    } else {
      [" ", " ", "\u{a0} "][rng.below(3)]
    }

    Word {
      meaning,
      before: pick(edit rng, ["", "", "", "\u{200f}"]),
      spelling: pick(edit rng, spellings[meaning]),
      after: pick(edit rng, ["", "", "", ".", "،"]) + space,
    }
  })

  Sentence { indent: pick(edit rng, ["", "", "\t"]), words }
}

// Most links are near the diagonal. A few go anywhere, which in a long sentence is an exception.
fn draw_pair(edit rng: random.Rng) -> Pair {
  max_size = if rng.below(4) == 0 { 50 } else { 7 }
  arabic_size = rng.below(max_size)
  english_size = rng.below(max_size)
  var links = List<Link>()
  if arabic_size > 0 and english_size > 0 {
    for _ in 0..rng.below(arabic_size + english_size) {
      arabic = rng.below(arabic_size)
      near = min(arabic * english_size / arabic_size + rng.below(2), english_size - 1)
      english = if rng.below(8) == 0 { rng.below(english_size) } else { near }
      links.push(Link { arabic, english })
    }
  }

  Pair {
    arabic: draw_sentence(edit rng, arabic_words, arabic_size),
    english: draw_sentence(edit rng, english_words, english_size),
    links,
  }
}

fn index_of(pairs: [Pair]) -> Index {
  var builder = Builder.new()
  for pair in pairs {
    builder.add(pair.arabic.text(), pair.english.text(), pair.links)
  }

  builder.finish()
}

test "searches agree with a plain version" (seed: u32) {
  set_time_limit(120s)
  var rng = random.new(seed)
  pairs = List.filled_by(1 + rng.below(24), _ => draw_pair(edit rng))
  index = index_of(pairs)
  for language in Language.all {
    spellings = if language == :arabic { arabic_words } else { english_words }
    for size in [1, 1, 2, 2, 3, 4] {
      phrase = List.filled_by(size, _ => rng.below(spellings.size))
      typed = phrase.map(meaning => pick(edit rng, spellings[meaning])).join(" ")
      max_examples = [0, 2, 1000][rng.below(3)]
      report = index.search(language, typed, max_examples)
      expect_report(report, plain_search(pairs, language, phrase), max_examples)
    }
  }
}

// This many hits are counted in several parts, and give a translation dozens of variants.
test "a common word's report agrees with the plain version" {
  set_time_limit(120s)
  var rng = random.new(3)
  pairs = List.filled_by(1400, _ => Pair {
    arabic: draw_sentence(edit rng, arabic_words[..1], 3),
    english: draw_sentence(edit rng, english_words[..2], 3),
    links: List.filled_by(3, _ => Link { arabic: rng.below(3), english: rng.below(3) }),
  })

  index = index_of(pairs)
  found = plain_search(pairs, :arabic, [0])
  for max_examples in [3, 1000] {
    expect_report(index.search(:arabic, "امن", max_examples), found, max_examples)
  }
}
