// Checks that texts which an editor reads as the same are one spelling.
import precedent { Report }
import random
import unicode
import ./helpers { forms, index_of, pick, spellings, summary, targets }

test "a letter that's encoded in two ways is one spelling, and one form" {
  index = index_of([
    ("قال أردوغان", "Erdogan said", "0-1 1-0"),
    ("قال أردوغان", "Erdogan said", "0-1 1-0"),
    ("قال أردوغان", "Erdogan said", "0-1 1-0"),
    ("قال أردوغان", "Erdo\u{11f}an said", "0-1 1-0"),
    ("قال أردوغان", "Erdo\u{11f}an said", "0-1 1-0"),
    ("قال أردوغان", "Erdog\u{306}an said", "0-1 1-0"),
    ("قال أردوغان", "Erdog\u{306}an said", "0-1 1-0"),
  ])

  report = index.search(:arabic, "أردوغان", max_examples: 7)
  expect summary(report) == "7: 7 Erdo\u{11f}an, 0 unclear"
  expect spellings(report) == ["4 Erdo\u{11f}an", "3 Erdogan"]
  expect targets(report.translations[0].examples)[5..]
    == ["5: [Erdog\u{306}an] said", "6: [Erdog\u{306}an] said"]

  expect forms(index.wide_search(:english, "Erdogan")) == ["7 Erdo\u{11f}an"]
}

test "what can't be seen doesn't make another spelling" {
  index = index_of([
    ("الأمم المتحدة", "United\u{a0}Nations", "0-1 1-0"),
    ("الأمم المتحدة", "Uni\u{ad}ted Nations", "0-1 1-0"),
    ("الأمم المتحدة", "United Nations", "0-1 1-0"),
    ("الأمم المتحدة", "United  Nations", "0-1 1-0"),
    ("الأمم المتحدة", "United Nations", "0-1 1-0"),
    ("الأمم المتحدة", "United \u{200e} Nations", "0-2 1-0"),
    ("الأمم المتحدة", "UNITED NATIONS", "0-1 1-0"),
  ])

  report = index.search(:arabic, "الأمم المتحدة")
  expect summary(report) == "7: 7 United Nations, 0 unclear"
  expect spellings(report) == ["6 United Nations", "1 UNITED NATIONS"]
}

test "the order of a shadda and its vowel doesn't make another spelling, but a tatweel does" {
  index = index_of([
    ("محمد", "Muhammad", "0-0"),
    ("محم\u{651}\u{64e}د", "Muhammad", "0-0"),
    ("محم\u{64e}\u{651}د", "Muhammad", "0-0"),
    ("محـمد", "Muhammad", "0-0"),
  ])

  report = index.search(:english, "Muhammad")
  expect summary(report) == "4: 4 محم\u{651}\u{64e}د, 0 unclear"
  expect spellings(report) == ["2 محم\u{651}\u{64e}د", "1 محمد", "1 محـمد"]
}

// Each row has ways of typing one letter or mark. A reader can tell any two rows apart.
const letters: List<List<Text>> = [
  ["g"],
  ["G"],
  ["\u{11f}", "g\u{306}"],
  ["\u{c5}", "\u{212b}", "A\u{30a}"],
  ["\u{1ec7}", "e\u{323}\u{302}", "e\u{302}\u{323}", "\u{ea}\u{323}", "e\u{302}\u{34f}\u{323}"],
  ["\u{d55c}", "\u{1112}\u{1161}\u{11ab}"],
  ["ا"],
  ["أ", "ا\u{654}", "ا\u{200d}\u{654}"],
  ["\u{fe83}"],
  ["م\u{651}\u{64e}", "م\u{64e}\u{651}"],
  ["ـ"],
  ["ـ\u{651}\u{650}", "ـ\u{650}\u{651}"],
]

const invisibles: List<Text> = ["\u{ad}", "\u{200b}", "\u{200e}", "\u{61c}", "\u{feff}"]
const gaps: List<Text> = [" ", " ", "  ", "\t", "\u{a0}", "\u{2003}", " \u{200f} "]

// Types a text whose words are lists of rows of `letters`.
fn draw_typing(edit rng: random.Rng, words: [List<Int>]) -> Text {
  var text = ""
  for word in words {
    if not text.is_empty() { text.add(pick(edit rng, gaps)) }
    for row in word {
      text.add(pick(edit rng, letters[row]))
      if rng.below(6) == 0 { text.add(pick(edit rng, invisibles)) }
    }
  }

  if rng.below(8) == 0 { "\u{200e} {text}" } else { text }
}

// The report on a word that was translated as each of these texts in turn.
fn report_of_texts(texts: [Text]) -> Report {
  links = texts.map(text => "0-0 0-{unicode.words(text).size - 1}")
  index_of(List.filled_by(texts.size, i => ("نعم"[..], texts[i][..], links[i][..])))
    .search(:arabic, "نعم", texts.size)
}

// Which pairs each translation has, and how they divide into spellings.
fn shape(report: Report) -> List<(List<Size>, List<Size>)> {
  report.translations.map(found => {
    (found.examples.map(example => example.pair), found.spellings.map(one => one.count))
  })
}

// This is the harm, and it doesn't go by how the package compares texts.
test "typing the same texts in other ways changes no count and no order" (seed: u32) {
  var rng = random.new(seed)
  stock = List.filled_by(8, _ => List.filled_by(1 + rng.below(2), _ => {
    List.filled_by(1 + rng.below(2), _ => Int(rng.below(letters.size)))
  }))

  texts = List.filled_by(40, _ => stock[rng.below(stock.size)])
  alike = texts.map(words => words.map(word => word.map(row => letters[row][0]).join("")).join(" "))
  retyped = texts.map(words => draw_typing(edit rng, words))
  report = report_of_texts(retyped)
  expect shape(report) == shape(report_of_texts(alike))

  listed = report.translations.flat_map(found => found.spellings)
  expect listed.size == Set.of(texts).size
  for spelling in listed { expect retyped.any(text => text.contains(spelling.text)) }
}
