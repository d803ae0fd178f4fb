// Checks indexes that are too large for an ordinary test.
import precedent { Builder, Link, Report, Segmented }
import random
import ./archive
import ../index/sentences
import ../index/writer { Writer }

data Wrong { what: Text }

Wrong is Shown {
  fn text(self) -> Text { "wrong answer: {@what}" }
}

fn check(holds: Bool, what: Str) {
  if not holds { fail Wrong { what } }
}

fn counts(report: Report) -> List<Size> {
  report.translations.map(translation => translation.count) + [report.unclear.count]
}

// The expected counts come from scanning each pair and its links as it goes by.
fn check_archive() {
  var builder = Builder.new(), rng = random.new(7)
  var occurrences = 0, unclear = 0, first_sentence: Text? = none
  word = archive.arabic_word(30)
  for _ in 0..100_000 {
    pair = archive.draw_pair(edit rng)
    builder.add(pair.arabic, pair.english, pair.links)
    for at, written in pair.arabic.words().list() {
      if written.trim_suffix(".").trim_suffix("،") != word { continue }
      occurrences += 1
      if is_clear(pair.links, at) { continue }
      unclear += 1
      if first_sentence is none { first_sentence = pair.arabic }
    }
  }

  report = builder.finish().search(:arabic, word)
  check(occurrences > 1000 and report.occurrences == occurrences, "occurrences in the archive")
  check(counts(report).sum() == occurrences, "the sum of the counts")
  check(report.unclear.count == unclear, "unclear occurrences")
  check(first_sentence == report.unclear.examples[0].source.text, "the first unclear example")
}

fn is_clear(links: [Link], word: Size) -> Bool {
  linked = links.filter(link => link.arabic == word).map(link => link.english)
  first = linked.min() else return false
  last = linked.max() else return false
  links.all(link => link.arabic == word or link.english < first or link.english > last)
}

// The proof that a search finds each occurrence once rests on this. Long runs that repeat use up
// the sort's patience, so that it falls back on induced sorting.
fn check_sort(run_size: Size) {
  var writer = Writer(), rng = random.new(11)
  for n in 0..60_000 {
    pair = archive.draw_pair(edit rng)
    run = if n % 100 == 0 { " word".repeat(run_size) } else { "" }
    english = pair.english + run
    writer.push(sentences.split(pair.arabic), sentences.split(english), [])
  }

  (arabic, english) = writer.finish()
  check(arabic.check_sorted() and english.check_sorted(), "the order of the suffixes")
}

// This is the worst case for a suffix sort that compares.
fn check_repeats() {
  var builder = Builder.new()
  links = precedent.parse_links("0-1 1-0")
  for _ in 0..200_000 { builder.add("خبر عاجل", "Breaking news", links) }
  check(counts(builder.finish().search(:english, "breaking news")) == [200_000, 0], "repeats")
}

// Decoding the sentence's links for each hit would take hours.
fn check_long_sentence() {
  size = 300_000
  arabic = "لا ".repeat(size)
  links = List.filled_by(size, at => Link { arabic: at, english: at * 7919 % size })
  var builder = Builder.new()
  builder.add(arabic, "no ".repeat(size), links)
  index = builder.finish()
  report = index.search(:arabic, "لا")
  check(counts(report) == [size, 0], "single words of a shuffled sentence")
  check(report.translations[0].examples[0].source.text == arabic, "the long example")
  check(counts(index.search(:arabic, "لا لا")) == [size - 1], "pairs of words that were shuffled")
  check(counts(index.search(:arabic, arabic)) == [1, 0], "the whole sentence as a phrase")
  check(index.wide_search(:arabic, arabic).forms.size == 1, "the same in a wide search")
}

// The later words' numbers are too large for their cells.
fn check_many_words() {
  var builder = Builder.new()
  links = List.filled_by(100, at => Link { arabic: at, english: at })
  english = "word ".repeat(100)
  for pair in 0..43_000 { builder.add(new_words(pair), english, links) }
  for _ in 0..3000 { builder.add(new_words(42_999), english, links) }
  index = builder.finish()
  report = index.search(:arabic, "كلمةجديدة4299950 كلمةجديدة4299951")
  check(counts(report) == [3001, 0], "a phrase of late words")
  check(report.translations[0].examples[2].source.text == new_words(42_999), "their example")
}

fn new_words(pair: Int) -> Text {
  List.filled_by(100, at => "كلمةجديدة{100 * pair + at}").join(" ")
}

// These would take minutes to add if they had few hashes among them.
fn check_padded_numbers() {
  var builder = Builder.new()
  for n in 0..2_000_000 { builder.add("", n.zero_pad(30), []) }
  check(builder.finish().search(:english, 7.zero_pad(30)).occurrences == 1, "a padded number")
}

// Each word is cut in two ways and never added whole, so the vocabulary has none of their keys.
fn check_many_cut_words() {
  var builder = Builder.new()
  english = Segmented { text: "word", words: "word" }
  links = precedent.parse_links("0-0 1-0")
  for n in 0..100_000 {
    builder.add_segmented(Segmented { text: "وكلمة{n}", words: "و كلمة{n}" }, english, links)
    builder.add_segmented(Segmented { text: "وكلمة{n}.", words: "وكلمة {n}." }, english, links)
  }

  report = builder.finish().search(:english, "word")
  check(counts(report) == List.filled(100_000, Size(2)) + [0], "words that were cut in two ways")
}

fn check_many_pieces() {
  size = 300_000
  word = "لا".repeat(size)
  var builder = Builder.new()
  builder.add(word, "no", precedent.parse_links("0-0"))
  builder.add_segmented(
    Segmented { text: "{word}!", words: "لا ".repeat(size) + "!" },
    Segmented { text: "no", words: "no" },
    precedent.parse_links("0-0 {size}-0"),
  )

  report = builder.finish().search(:english, "no")
  check(counts(report) == [2, 0] and report.translations[0].text == word, "a word of many pieces")
}

// The hits are counted in parts, and each form's are all through the archive.
fn check_wide() {
  var builder = Builder.new()
  links = precedent.parse_links("0-0 0-1")
  for _ in 0..100_000 {
    builder.add("وبلبنان", "in Lebanon", links)
    builder.add("لبنان", "Lebanon's army", links)
    builder.add("لـ«لبنان»", "Lebanon", [])
    builder.add("لجنة", "a committee", links)
  }

  index = builder.finish()
  wide = index.wide_search(:arabic, "لبنان")
  check(counts(wide.report) == [100_000, 100_000, 100_000], "a name's wide counts")
  check(wide.report.translations[0].text == "Lebanon", "a translation without its prefix")
  check(wide.forms.map(form => form.text) == ["وبلبنان", "لبنان", "لـ«لبنان»"], "a name's forms")
  check(index.wide_search(:english, "Lebanon").report.occurrences == 300_000, "possessives")

  // These would take minutes if they looked at each لجنة for a ل before it.
  for _ in 0..100_000 {
    check(index.wide_search(:arabic, "اللجنة").forms.is_empty(), "a word that isn't shortened")
  }
}

// A prefix drops a long run of unlinked words, and another looks at a word of many pieces.
fn check_long_drops() {
  size = 300_000
  var builder = Builder.new()
  builder.add("وغزة", "and {"very ".repeat(size)}Gaza", precedent.parse_links("0-0 0-{size + 1}"))
  builder.add_segmented(
    Segmented { text: "وغزة", words: "وغزة" },
    Segmented { text: "and{"!".repeat(size)} Gaza", words: "and{" !".repeat(size)} Gaza" },
    precedent.parse_links("0-0 0-1 0-{size + 1}"),
  )

  check(counts(builder.finish().wide_search(:arabic, "غزة").report) == [2, 0], "long drops")
}

// Of each three articles, one is unlinked, one isn't cut, and one links outside the phrase.
fn check_articles() {
  var builder = Builder.new()
  cut = Segmented { text: "العراق", words: "ال عراق" }
  english = Segmented { text: "the Iraq", words: "the Iraq" }
  for _ in 0..200_000 {
    builder.add_segmented(cut, english, precedent.parse_links("1-1"))
    builder.add("العراق", "Iraq's", precedent.parse_links("0-0"))
    builder.add_segmented(cut, english, precedent.parse_links("0-0 1-1"))
  }

  index = builder.finish()
  check(counts(index.search(:english, "Iraq")) == [200_000, 200_000, 0], "cut articles")
  report = index.wide_search(:english, "Iraq").report
  check(counts(report) == [400_000, 200_000, 0], "cut articles in a wide search")
  check(report.translations.map(found => found.text) == ["العراق", "عراق"], "their texts")
}

// Each spelling is typed in three ways, of which the last is the commonest, and one has a long run
// of marks to put in order.
fn check_readings() {
  var builder = Builder.new()
  links = precedent.parse_links("0-0")
  for n in 0..100_000 {
    spelling = "a" + n.to_radix(2, 17).replace("0", "b").replace("1", "B")
    for ending in ["\u{ad}\u{11f}", "\u{11f}", "g\u{306}", "g\u{306}"] {
      builder.add("نعم", spelling + ending, links)
    }
  }

  builder.add("م" + "\u{651}\u{64e}".repeat(300_000), "marks", links)
  builder.add("م" + "\u{64e}\u{651}".repeat(300_000), "marks", links)
  index = builder.finish()
  report = index.search(:arabic, "نعم")
  check(counts(report) == [400_000, 0], "texts that read the same")
  spellings = report.translations[0].spellings
  check(spellings.size == 100_000, "their spellings")
  check(spellings.all(one => one.count == 4 and one.text.ends_with("\u{306}")), "how they're shown")
  check(index.search(:english, "marks").translations[0].spellings.size == 1, "a long run of marks")
}

// The hits are counted in parts. One pair has long runs of brackets, and one an آل before a long
// run of commas.
fn check_punctuation() {
  size = 300_000
  var builder = Builder.new()
  english = Segmented { text: "Hezbollah", words: "Hezbollah" }
  cut = Segmented { text: "حزب «الله».", words: "حزب « الله » ." }
  for _ in 0..200_000 {
    builder.add_segmented(cut, english, precedent.parse_links("0-0 2-0"))
  }

  builder.add_segmented(
    Segmented {
      text: "{"(".repeat(size)}حماس{")".repeat(size)}",
      words: "{"( ".repeat(size)}حماس{" )".repeat(size)}",
    },
    english,
    precedent.parse_links("{size}-0"),
  )
  builder.add_segmented(
    Segmented { text: "آل{"،".repeat(size)}", words: "آل{" ،".repeat(size)}" },
    english,
    precedent.parse_links("1-0"),
  )

  report = builder.finish().search(:english, "Hezbollah")
  check(counts(report) == [200_000, 1, 1, 0], "cut punctuation")
  texts = report.translations.map(found => found.text)
  check(texts == ["حزب «الله»", "حماس", "،".repeat(size)], "the texts with their punctuation")
}

fn main() {
  check_archive()
  check_sort(0)
  check_sort(400)
  check_repeats()
  check_long_sentence()
  check_many_words()
  check_padded_numbers()
  check_many_cut_words()
  check_many_pieces()
  check_wide()
  check_long_drops()
  check_articles()
  check_readings()
  check_punctuation()
}
