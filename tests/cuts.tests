// Checks that cutting words up for the aligner doesn't change how a text is counted, spelled or
// marked.
import precedent { Index, Report, Spelling }
import random
import unicode
import ./helpers { index_of, summary, targets }

fn lebanon() -> Index {
  index_of([
    ("زار لبنان", "He visited Lebanon", "0-0 0-1 1-2"),
    ("زار لبنان", "He visited Lebanon|.", "0-0 0-1 1-2 1-3"),
    ("في لبنان قال", "In Lebanon|, he said", "0-0 1-1 1-2 2-3 2-4"),
  ])
}

test "punctuation that was cut off doesn't make another translation" {
  report = lebanon().search(:arabic, "لبنان")
  expect summary(report) == "3: 3 Lebanon, 0 unclear"
  expect report.translations[0].spellings == [Spelling { text: "Lebanon", count: 3 }]
  expect targets(report.translations[0].examples)
    == ["0: He visited [Lebanon]", "1: He visited [Lebanon].", "2: In [Lebanon], he said"]
}

test "the order and the examples go by the joined counts" {
  index = index_of([
    ("الهدنة", "truce", "0-0"),
    ("الهدنة", "truce", "0-0"),
    ("الهدنة", "ceasefire", "0-0"),
    ("الهدنة", "Ceasefire|!", "0-0 0-1"),
    ("الهدنة", "ceasefire|.", "0-0 0-1"),
  ])

  report = index.search(:arabic, "الهدنة", max_examples: 2)
  expect summary(report) == "5: 3 ceasefire, 2 truce, 0 unclear"
  expect report.translations[0].spellings
    == [Spelling { text: "ceasefire", count: 2 }, Spelling { text: "Ceasefire", count: 1 }]

  expect targets(report.translations[0].examples) == ["2: [ceasefire]", "3: [Ceasefire]!"]
}

test "a prefix that was cut off doesn't make another translation" {
  index = index_of([
    ("سوريا ولبنان", "Syria and Lebanon", "0-0 1-1 1-2"),
    ("سوريا و|لبنان", "Syria and Lebanon", "0-0 1-1 2-2"),
  ])

  expect summary(index.search(:english, "and Lebanon")) == "2: 2 ولبنان, 0 unclear"
  report = index.search(:arabic, "لبنان")
  expect summary(report) == "1: 1 Lebanon, 0 unclear"
  expect targets(report.translations[0].examples) == ["1: Syria and [Lebanon]"]
}

test "initials keep a stop that was cut off" {
  index = index_of([
    ("واشنطن", "Washington, D.C.", "0-0 0-1"),
    ("واشنطن", "Washington|, D.C|.", "0-0 0-2 0-3"),
  ])

  report = index.search(:arabic, "واشنطن")
  expect summary(report) == "2: 2 Washington, D.C., 0 unclear"
  expect report.translations[0].spellings == [Spelling { text: "Washington, D.C.", count: 2 }]
}

test "a comma that was cut off and links outside the phrase makes it unclear" {
  index = index_of([("لبنان قال", "Lebanon|, he said", "0-0 0-1 1-1 1-3")])
  expect summary(index.search(:arabic, "لبنان")) == "1: 1 unclear"
}

test "a stop that was published after a space is a word of the translation" {
  index = index_of([("لبنان", "Lebanon", "0-0"), ("لبنان", "Lebanon .", "0-0 0-1")])
  expect summary(index.search(:arabic, "لبنان")) == "2: 1 Lebanon, 1 Lebanon ., 0 unclear"
}

test "a search goes by the pieces, and its phrase is marked as if it were uncut" {
  index = lebanon()
  expect summary(index.search(:english, "Lebanon")) == "3: 1 لبنان, 2 unclear"
  report = index.search(:english, "Lebanon ,")
  expect summary(report) == "1: 1 لبنان, 0 unclear"
  expect report.translations[0].examples[0].source.highlighted() == "In [Lebanon], he said"
}

test "a phrase is marked without the quotes that were cut off it" {
  report = index_of([("«|لبنان|»|!", "Lebanon", "1-0")]).search(:arabic, "« لبنان » !")
  expect report.translations[0].examples[0].source.highlighted() == "«[لبنان]»!"
}

test "a word that was only ever added in pieces is counted as the whole word" {
  index = index_of([
    ("و|لبنان", "and", "0-0 1-0"),
    ("و|سوريا", "and", "0-0 1-0"),
    ("ولُب|نان", "and", "0-0 1-0"),
    ("و لبنان", "and", "0-0 1-0"),
  ])

  expect summary(index.search(:english, "and")) == "4: 2 ولبنان, 1 وسوريا, 1 و لبنان, 0 unclear"
}

test "a tatweel that's used as a dash is one translation, whatever is attached to it" {
  index = index_of([("ـ", "-", "0-0"), ("ـ،", "-", "0-0"), ("«ـ»", "-", "0-0")])
  expect summary(index.search(:english, "-")) == "3: 3 ـ, 0 unclear"
}

test "spellings that end in a tatweel are one translation, whatever is attached to it" {
  index = index_of([("نعم", "UN ـ", "0-0 0-1"), ("نعم", "un ـ،", "0-0 0-1")])
  expect summary(index.search(:arabic, "نعم")) == "2: 2 UN ـ, 0 unclear"
}

// Each row is one kind of fragment: letters, characters that matching ignores, whitespace, and
// punctuation.
const fragments: List<List<Text>> = [
  ["un", "UN", "U", "S", "5", "é", "و", "لبنان", "لُبنان", "أ", "ا", "ي\u{654}", "ﷺ"],
  ["ـ", "\u{64e}", "\u{654}"],
  [" ", " ", "  ", "\t", "\u{a0}"],
  [".", ".", ",", "!", "،", "(", ")", "«", "»", "’", "-", "—", "\u{200f}"],
]

// Returns some text that has no whitespace at its ends.
fn draw_text(edit rng: random.Rng) -> Text {
  parts = List.filled_by(1 + rng.below(6), _ => {
    row = fragments[rng.below(fragments.size)]
    row[rng.below(row.size)]
  })

  text = parts.join("")
  if unicode.trim(text).is_empty() { "un" } else { unicode.trim(text) }
}

// Returns the text with | between some of its characters.
fn draw_cuts(edit rng: random.Rng, text: Str) -> Text {
  var cut = ""
  for char in text.chars {
    if not cut.is_empty() and rng.below(3) == 0 { cut.push('|') }
    cut.push_char(char)
  }

  cut
}

fn piece_count(sentence: Str) -> Size { unicode.words(sentence.replace("|", " ")).size }

fn is_quotes_and_stops(piece: Str) -> Bool {
  piece.chars.all(char => ".,!،()«»’".contains("{char}"))
}

// Returns a pair in which "نعم" is translated as `stretch`, which is cut from the text around it.
// Quotes, brackets and stops beside it link to another word, or they'd be taken in.
fn pair_with(before: Str, stretch: Str, after: Str) -> (Text, Text, Text) {
  first = piece_count(before)
  english = [before, stretch, after].filter(part => not part.is_empty()).join("|")
  last = first + piece_count(stretch) - 1
  var links = "0-{first} 0-{last}"
  pieces = unicode.words(english.replace("|", " "))
  for at in [first - 1, last + 1] {
    if pieces.get(at) is some(piece) and is_quotes_and_stops(piece) { links.add(" 1-{at}") }
  }

  ("نعم لا", english, links)
}

fn report_of_pairs(pairs: [(Text, Text, Text)]) -> Report {
  index_of(pairs.map(pair => (pair.0[..], pair.1[..], pair.2[..]))).search(:arabic, "نعم", 4)
}

test "any text is counted, spelled and marked as it would be uncut" (seed: u32) {
  var rng = random.new(seed)
  stock = List.filled_by(12, _ => draw_text(edit rng))
  texts = List.filled_by(40, _ => stock[rng.below(stock.size)])
  around = List.filled_by(texts.size, _ => {
    [0, 1].map(_ => if rng.below(2) == 0 { "" } else { draw_text(edit rng) })
  })

  uncut = report_of_pairs(texts.map(text => pair_with("", text, "")))
  cut = report_of_pairs(List.filled_by(texts.size, i => {
    pair_with(around[i][0], draw_cuts(edit rng, texts[i]), around[i][1])
  }))

  expect summary(cut) == summary(uncut) and cut.unclear.count == 0
  for i, translation in cut.translations {
    expect translation.spellings == uncut.translations[i].spellings
    expect targets(translation.examples) == uncut.translations[i].examples.map(example => {
      sides = around[example.pair]
      "{example.pair}: {sides[0]}{example.target.highlighted()}{sides[1]}"
    })
  }
}

test "no report lists the same text twice" (seed: u32) {
  var rng = random.new(seed)
  report = report_of_pairs(List.filled_by(200, _ => {
    text = draw_text(edit rng)
    pair_with("", if rng.below(2) == 0 { text } else { draw_cuts(edit rng, text) }, "")
  }))

  var listed = Set<List<Text>>()
  for translation in report.translations {
    expect translation.text == translation.spellings[0].text
    for spelling in translation.spellings {
      as_read = unicode.words(spelling.text.replace("\u{200f}", "")).map(word => unicode.nfd(word))
      expect not listed.has(as_read)
      listed.add(as_read)
    }
  }
}

fn marked_phrase(sentence: Str) -> Text {
  report = index_of([(sentence, "", "")]).search(:arabic, sentence.replace("|", " "))
  report.unclear.examples[0].source.highlighted()
}

test "any phrase is marked as it would be uncut" (seed: u32) {
  var rng = random.new(seed)
  for _ in 0..5 {
    text = draw_text(edit rng)
    expect marked_phrase(draw_cuts(edit rng, text)) == marked_phrase(text)
  }
}
