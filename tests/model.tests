// Compares the package with a plain version that's written from SPEC.md and NOTES.md. It keeps
// every link, scans every sentence, and calls none of the package's code.
import precedent { Builder, Example, Index, Language, Link, Quote, Report, Segmented, Span }
import random
import unicode

// A word as the links number it. It has no space after it if it was cut from the next one.
data Word { text: Text, space: Text }
data Sentence { indent: Text, words: List<Word> }
data Pair { arabic: Sentence, english: Sentence, links: List<Link> }

// Each row has the spellings of one word, with | where it may be cut. With so few, phrases come up
// often.
const arabic_words: List<List<Text>> = [
  ["أمن", "امن", "أَمْن"],
  ["غزة", "غـزة"],
  ["في"],
  ["على"],
  ["و|غزة", "و|غـزة"],
]

const english_words: List<List<Text>> = [
  ["the", "The"],
  ["un", "UN", "Un"],
  ["talks"],
  ["of"],
  ["pro-|UN", "Pro|-|un"],
]

fn Sentence.text(self) -> Text {
  @indent + @words.map(word => word.text + word.space).join("")
}

fn Sentence.spaced(self) -> Text {
  @indent
    + @words.map(word => word.text + (if word.space == "" { " " } else { word.space })).join("")
}

fn Sentence.is_cut(self) -> Bool { unicode.words(@text()).size < @words.size }

// These are the only punctuation in the sentences.
const direction_mark = "\u{200f}"

fn without_stop(word: Str) -> Str {
  bare = word.trim_suffix(".").trim_suffix("،")
  if bare.is_empty() { word } else { bare }
}

fn without_direction_mark(word: Str) -> Str {
  if word == direction_mark { word } else { word.trim_prefix(direction_mark) }
}

// Words match if they have the same meaning.
fn meaning_of(word: Str) -> Text {
  var plain = without_stop(without_direction_mark(word)).lower_ascii().replace("أ", "ا")
  for ignored in ["\u{64e}", "\u{652}", "ـ"] { plain = plain.replace(ignored, "") }
  plain
}

// The bytes from the first word through the last as they were published, less the punctuation that
// that text has around it.
fn Sentence.bytes_of(self, first: Int, last: Int) -> Span {
  start = Sentence { indent: @indent, words: @words[..first] }.text().size
  end = Sentence { indent: @indent, words: @words[..last] }.text().size + @words[last].text.size
  text = @text()
  whole = unicode.words(text[start..end])
  opening = whole[0]
  closing = whole[whole.size - 1]
  Span {
    start: start + opening.size - without_direction_mark(opening).size,
    end: end - closing.size + without_stop(closing).size,
  }
}

// `meanings` is empty if the translation is unclear.
data Found { meanings: List<Text>, example: Example }

fn plain_search(pairs: [Pair], language: Language, typed: Str) -> List<Found> {
  phrase = unicode.words(typed).map(meaning_of)
  var all = List<Found>()
  for number, pair in pairs {
    is_arabic = language == :arabic
    source = if is_arabic { pair.arabic } else { pair.english }
    target = if is_arabic { pair.english } else { pair.arabic }
    links = pair.links.map(link => {
      if is_arabic { (link.arabic, link.english) } else { (link.english, link.arabic) }
    })

    for start in 0..source.words.size - phrase.size + 1 {
      end = start + phrase.size
      if source.words[start..end].map(word => meaning_of(word.text)) != phrase { continue }
      linked = links.filter(((from, _)) => start <= from < end).map(((_, to)) => to)
      var meanings = List<Text>(), mark: Span? = none
      if linked.min() is some(first) and linked.max() is some(last) {
        if not links.any(((from, to)) => first <= to <= last and (from < start or from >= end)) {
          bytes = target.bytes_of(first, last)
          meanings = unicode.words(target.text()[bytes.start..bytes.end]).map(meaning_of)
          mark = bytes
        }
      }

      example = Example {
        pair: number,
        source: Quote { text: source.text(), mark: source.bytes_of(start, end - 1) },
        target: Quote { text: target.text(), mark },
      }

      all.push(Found { meanings, example })
    }
  }

  all
}

fn expect_report(report: Report, all: [Found], max_examples: Size) {
  expect report.occurrences == all.size
  unclear = all.filter(found => found.meanings.is_empty()).map(found => found.example)
  expect report.unclear.count == unclear.size
  expect report.unclear.examples == unclear.first_items(max_examples)

  clear = all.filter(found => not found.meanings.is_empty())
  groups = clear.group_by(found => found.meanings).values().sorted_by(group => -group.size)
  expect report.translations.size == groups.size
  for i, translation in report.translations {
    examples = groups[i].map(found => found.example)
    expect translation.count == examples.size
    expect translation.examples == examples.first_items(max_examples)

    spellings = examples
      .group_by(example => marked(example.target))
      .map((text, uses) => (text, uses.size))
      .sorted_by(((_, count)) => -count)

    expect translation.spellings.map(spelling => (spelling.text, Int(spelling.count))) == spellings
    expect translation.text == spellings[0].0
  }
}

fn marked(quote: Quote) -> Text {
  mark = quote.mark else panic("only a translation's examples are passed in")
  quote.text[mark.start..mark.end]
}

fn pick(edit rng: random.Rng, choices: [Text]) -> Text { choices[rng.below(choices.size)] }

// `size` is the number of words before any are cut.
fn draw_sentence(
  edit rng: random.Rng,
  spellings: [List<Text>],
  size: Size,
  may_cut: Bool,
) -> Sentence {
  var words = List<Word>()
  for at in 0..size {
    before = pick(edit rng, ["", "", "", direction_mark])
    spelling = pick(edit rng, spellings[rng.below(spellings.size)])
    after = pick(edit rng, ["", "", "", ".", "،"])
    var text = ""
    for part in "{before}|{spelling}|{after}".split('|').list() {
      if may_cut and text != "" and part != "" and rng.below(3) > 0 {
        words.push(Word { text: replace(edit text, ""), space: "" })
      }

      text.add(part)
    }

    space = if at == size - 1 {
      ["", "\n"][rng.below(2)]
    } else {
      [" ", " ", "\u{a0} "][rng.below(3)]
    }

    words.push(Word { text, space })
  }

  Sentence { indent: pick(edit rng, ["", "", "\t"]), words }
}

// Most links are near the diagonal. A few go anywhere, which in a long sentence is an exception.
fn draw_pair(edit rng: random.Rng, may_cut: Bool) -> Pair {
  max_size = if rng.below(4) == 0 { 50 } else { 7 }
  arabic_sentence = draw_sentence(edit rng, arabic_words, rng.below(max_size), may_cut)
  english_sentence = draw_sentence(edit rng, english_words, rng.below(max_size), may_cut)
  arabic_size = arabic_sentence.words.size
  english_size = english_sentence.words.size
  var links = List<Link>()
  if arabic_size > 0 and english_size > 0 {
    for _ in 0..rng.below(arabic_size + english_size) {
      arabic = rng.below(arabic_size)
      near = min(arabic * english_size / arabic_size + rng.below(2), english_size - 1)
      english = if rng.below(8) == 0 { rng.below(english_size) } else { near }
      links.push(Link { arabic, english })
    }
  }

  Pair { arabic: arabic_sentence, english: english_sentence, links }
}

fn index_of(pairs: [Pair]) -> Index {
  var builder = Builder.new()
  for pair in pairs {
    if pair.arabic.is_cut() or pair.english.is_cut() {
      builder.add_segmented(
        Segmented { text: pair.arabic.text(), words: pair.arabic.spaced() },
        Segmented { text: pair.english.text(), words: pair.english.spaced() },
        pair.links,
      )
    } else {
      builder.add(pair.arabic.text(), pair.english.text(), pair.links)
    }
  }

  builder.finish()
}

test "searches agree with a plain version" (seed: u32, has_cuts: Bool) {
  set_time_limit(120s)
  var rng = random.new(seed)
  pairs = List.filled_by(1 + rng.below(24), _ => draw_pair(edit rng, has_cuts and rng.below(3) > 0))
  index = index_of(pairs)
  for language in Language.all {
    spellings = if language == :arabic { arabic_words } else { english_words }
    for size in [1, 1, 2, 2, 3, 4] {
      phrase = draw_sentence(edit rng, spellings, size, has_cuts)
      typed = phrase.words[..size].map(word => word.text).join(" ")
      max_examples = [0, 2, 1000][rng.below(3)]
      report = index.search(language, typed, max_examples)
      expect_report(report, plain_search(pairs, language, typed), max_examples)
    }
  }
}

// This many hits are counted in several parts, and give a translation dozens of variants.
test "a common word's report agrees with the plain version" {
  set_time_limit(120s)
  var rng = random.new(3)
  may_cut = each(false, true)
  pairs = List.filled_by(1400, _ => Pair {
    arabic: draw_sentence(edit rng, arabic_words[..1], 3, false),
    english: draw_sentence(edit rng, english_words[..2], 3, may_cut),
    links: List.filled_by(3, _ => Link { arabic: rng.below(3), english: rng.below(3) }),
  })

  index = index_of(pairs)
  found = plain_search(pairs, :arabic, "امن")
  for max_examples in [3, 1000] {
    expect_report(index.search(:arabic, "امن", max_examples), found, max_examples)
  }
}
