// Compares the package's reports with those of the plain version, on drawn archives.
import precedent { Builder, Example, Index, Language, Link, Report, Segmented }
import random
import unicode
import ./drawing {
  Stock, arabic_words, draw_article_pairs, draw_pair, draw_sentence, draw_wide_pair,
  draw_wide_phrase, draw_wide_stock, english_words, tidy, untidy, wide_english,
}
import ./helpers { pick }
import ./plain { Pair, Sentence }

fn Sentence.spaced(self) -> Text {
  @indent
    + @words.map(word => word.text + (if word.space == "" { " " } else { word.space })).join("")
}

fn Sentence.is_cut(self) -> Bool { unicode.words(@text()).size < @words.size }

fn index_of_drawn(pairs: [Pair]) -> Index {
  var builder = Builder.new()
  for pair in pairs {
    if pair.arabic.is_cut() or pair.english.is_cut() {
      builder.add_segmented(
        Segmented { text: pair.arabic.text(), words: pair.arabic.spaced() },
        Segmented { text: pair.english.text(), words: pair.english.spaced() },
        pair.links,
      )
    } else {
      builder.add(pair.arabic.text(), pair.english.text(), pair.links)
    }
  }

  builder.finish()
}

test "searches agree with a plain version" (seed: u32, has_cuts: Bool) {
  set_time_limit(120s)
  var rng = random.new(seed)
  pairs =
    List.filled_by(1 + rng.below(24), _ => draw_pair(edit rng, tidy, has_cuts and rng.below(3) > 0))
  index = index_of_drawn(pairs)
  for language in Language.all {
    spellings = if language == :arabic { arabic_words } else { english_words }
    for size in [1, 1, 2, 2, 3, 4] {
      phrase = draw_sentence(edit rng, tidy, spellings, size, has_cuts)
      typed = phrase.words[..size].map(word => word.text).join(" ")
      max_examples = [0, 2, 1000][rng.below(3)]
      report = index.search(language, typed, max_examples)
      expect report == plain.report(plain.occurrences(pairs, language, typed), max_examples)
    }
  }
}

fn Pair.words_in(self, language: Language) -> List<Text> {
  (if language == :arabic { @arabic.words } else { @english.words }).map(word => word.text)
}

// Each phrase is some words in a row from the archive, and may run on into the next sentence.
fn expect_drawn_searches(edit rng: random.Rng, pairs: [Pair], index: Index, count: Size) {
  for language in Language.all {
    words = pairs.flat_map(pair => pair.words_in(language))
    if words.is_empty() { continue }
    for _ in 0..count {
      typed = words[rng.below(words.size)..].first_items(1 + rng.below(1 + rng.below(9))).join(" ")
      max_examples = [0, 2, 1000][rng.below(3)]
      report = index.search(language, typed, max_examples)
      expect report == plain.report(plain.occurrences(pairs, language, typed), max_examples)
    }
  }
}

test "searches among quotes, brackets and initials agree with the plain version" (seed: u32) {
  set_time_limit(120s)
  var rng = random.new(seed), stock = copy untidy

  // An archive has only some of the words, so that they meet often.
  rng.shuffle(edit stock.arabic)
  rng.shuffle(edit stock.english)
  stock.arabic.truncate(1 + rng.below(8))
  stock.english.truncate(1 + rng.below(8))
  pairs = List.filled_by(1 + rng.below(16), _ => draw_pair(edit rng, stock, rng.below(2) == 0))
  expect_drawn_searches(edit rng, pairs, index_of_drawn(pairs), 5)
}

// With only a few words, every key has a short code, and the suffixes fall into few buckets.
test "searches among hundreds of different words agree with the plain version" {
  set_time_limit(120s)
  var rng = random.new(each(1, 2)), stock = copy untidy
  for n in 0..400 {
    stock.arabic.push(["كلمة|{n}", "كَلِمة{n}"])
    stock.english.push(["word|{n}", "Word{n}"])
  }

  // Pairs that are repeated, or nearly so, make long phrases tie.
  var pairs = List.filled_by(60, _ => draw_pair(edit rng, stock, rng.below(2) == 0))
  for _ in 0..60 {
    var pair = copy pairs[rng.below(pairs.size)]
    if edit pair.arabic.words.get(rng.below(12)) is some(word) { word.text = "في" }
    if edit pair.english.words.get(rng.below(12)) is some(word) { word.text = "of" }
    pairs.push(pair)
  }

  expect_drawn_searches(edit rng, pairs, index_of_drawn(pairs), 40)
}

// This many hits are counted in several parts, and give a translation dozens of variants.
test "a common word's report agrees with the plain version" {
  set_time_limit(120s)
  var rng = random.new(3)
  may_cut = each(false, true)
  pairs = List.filled_by(1400, _ => Pair {
    arabic: draw_sentence(edit rng, tidy, arabic_words[..1], 3, false),
    english: draw_sentence(edit rng, tidy, english_words[..2], 3, may_cut),
    links: List.filled_by(3, _ => Link { arabic: rng.below(3), english: rng.below(3) }),
  })

  index = index_of_drawn(pairs)
  found = plain.occurrences(pairs, :arabic, "امن")
  for max_examples in [3, 1000] {
    expect index.search(:arabic, "امن", max_examples) == plain.report(found, max_examples)
  }
}

test "wide searches agree with the plain version" (seed: u32) {
  set_time_limit(120s)
  var rng = random.new(seed)
  stock = draw_wide_stock(edit rng)
  pairs = List.filled_by(1 + rng.below(24), _ => draw_wide_pair(edit rng, stock, rng.below(2) == 0))
  index = index_of_drawn(pairs)
  for language in Language.all {
    words = pairs.flat_map(pair => pair.words_in(language))
    for _ in 0..5 {
      typed = draw_wide_phrase(edit rng, language, words)
      skip = List.filled_by(rng.below(4), _ => pick(edit rng, words))
      max_examples = [0, 2, 1000][rng.below(3)]
      wide = index.wide_search(language, typed, max_examples, skip)
      expect wide
        == plain.wide_report(plain.wide_occurrences(pairs, language, typed, skip), max_examples)
    }
  }
}

// These hits are counted in several parts.
test "a common word's wide report agrees with the plain version" {
  set_time_limit(120s)
  var rng = random.new(4)
  stock = Stock { ..tidy, arabic: [["غزة", "وغزة", "وبغزة", "لـ«غزة"]], english: wide_english }
  pairs = List.filled_by(1700, _ => draw_wide_pair(edit rng, stock, false))
  found = plain.wide_occurrences(pairs, :arabic, "غزة", [])
  expect found.size > 4000
  expect index_of_drawn(pairs).wide_search(:arabic, "غزة") == plain.wide_report(found, 3)
}

fn examples_of(report: Report) -> List<Example> {
  report.translations.flat_map(translation => translation.examples) + report.unclear.examples
}

// This is the harm in widening, and doesn't go by the rules of what's attached.
test "a wide search has each plain example, whatever is skipped" (seed: u32) {
  set_time_limit(120s)
  var rng = random.new(seed)
  stock = draw_wide_stock(edit rng)
  pairs = List.filled_by(1 + rng.below(12), _ => draw_wide_pair(edit rng, stock, rng.below(2) == 0))
  index = index_of_drawn(pairs)
  for language in Language.all {
    words = pairs.flat_map(pair => pair.words_in(language))
    typed = words[rng.below(words.size)..].first_items(1 + rng.below(2)).join(" ")
    narrow = index.search(language, typed, 1000)
    wide = examples_of(index.wide_search(language, typed, 1000).report)
    for example in examples_of(narrow) { expect wide.has(example) }
    expect index.wide_search(language, typed, 1000, skip: words).report == narrow
  }
}

test "searches among cut articles agree with the plain version" (seed: u32, is_tidy: Bool) {
  set_time_limit(120s)
  var rng = random.new(seed)
  pairs = draw_article_pairs(edit rng, if is_tidy { tidy } else { untidy }, 1 + rng.below(12))
  index = index_of_drawn(pairs)
  expect_drawn_searches(edit rng, pairs, index, 3)
  for (language, typed) in [(Language.english, "un"), (Language.arabic, "عراق")] {
    wide = index.wide_search(language, typed, 1000)
    expect wide == plain.wide_report(plain.wide_occurrences(pairs, language, typed, []), 1000)
  }
}

// These hits are counted in several parts.
test "a common word's report among cut articles agrees with the plain version" {
  set_time_limit(120s)
  var rng = random.new(5)
  pairs = draw_article_pairs(edit rng, tidy, 1400)
  found = plain.occurrences(pairs, :english, "un")
  expect found.size > 4000
  expect index_of_drawn(pairs).search(:english, "un") == plain.report(found, 3)
}
