// Checks that an Arabic translation keeps an article that was cut off. In these sentences, | is a
// cut.
import precedent { Index, Spelling }
import random
import unicode
import ./helpers { first_target, forms, index_of, pick, summary, targets }

fn iraq() -> Index {
  index_of([
    ("زار ال|عراق", "He visited Iraq", "0-1 2-2"),
    ("غادر العراق", "He left Iraq", "0-1 1-2"),
    ("دعم ال|عراق|.", "He backed Iraq.", "0-1 1-2 2-2"),
  ])
}

test "a name is one translation, cut and uncut" {
  report = iraq().search(:english, "Iraq")
  expect summary(report) == "3: 3 العراق, 0 unclear"
  expect report.translations[0].spellings == [Spelling { text: "العراق", count: 3 }]
  expect targets(report.translations[0].examples)
    == ["0: زار [العراق]", "1: غادر [العراق]", "2: دعم [العراق]."]
}

test "an Arabic phrase doesn't take in its article" {
  report = iraq().search(:arabic, "عراق")
  expect summary(report) == "2: 1 Iraq, 1 unclear"
  example = report.translations[0].examples[0]
  expect example.pair == 0 and example.source.highlighted() == "زار ال[عراق]"
  expect targets(report.unclear.examples) == ["2: He backed Iraq."]
}

test "a name of two words keeps both articles" {
  index = index_of([("قالت ال|أمم ال|متحدة", "United Nations says", "0-2 2-1 4-0")])
  expect summary(index.search(:english, "United Nations")) == "1: 1 الأمم المتحدة, 0 unclear"
}

test "a prefix before the article stays out" {
  index = index_of([
    ("سوريا و|ال|يمن", "Syria and Yemen", "0-0 1-1 3-2"),
    ("ب|ال|يمن", "In Yemen", "2-1"),
  ])

  report = index.search(:english, "Yemen")
  expect summary(report) == "2: 2 اليمن, 0 unclear"
  expect targets(report.translations[0].examples) == ["0: سوريا و[اليمن]", "1: ب[اليمن]"]
}

test "an article may have vowel marks and a quote" {
  index = index_of([
    ("هنا «اَلْ|قاهرة»", "This is Cairo", "0-0 2-2"),
    ("زار القاهرة", "He visited Cairo", "0-1 1-2"),
  ])

  report = index.search(:english, "Cairo")
  expect summary(report) == "2: 2 اَلْقاهرة, 0 unclear"
  expect report.translations[0].spellings
    == [Spelling { text: "اَلْقاهرة", count: 1 }, Spelling { text: "القاهرة", count: 1 }]

  expect targets(report.translations[0].examples) == ["0: هنا «[اَلْقاهرة]»", "1: زار [القاهرة]"]
}

test "a wide search keeps articles too, and a tie goes by the archive's order" {
  index = index_of([
    ("جيش ال|سودان", "Sudan's army", "0-1 2-0"),
    ("قالت الخرطوم", "Sudan said", "0-1 1-0"),
    ("زار ال|خرطوم", "He visited Sudan", "0-1 2-2"),
    ("غادر السودان", "He left Sudan", "0-1 1-2"),
  ])

  wide = index.wide_search(:english, "Sudan")
  expect summary(wide.report) == "4: 2 السودان, 2 الخرطوم, 0 unclear"
  expect wide.report.translations.flat_map(found => targets(found.examples))
    == ["0: جيش [السودان]", "3: غادر [السودان]", "1: قالت [الخرطوم]", "2: زار [الخرطوم]"]

  expect forms(wide) == ["3 Sudan", "1 Sudan's"]
  expect summary(index.search(:english, "Sudan")) == "3: 2 الخرطوم, 1 السودان, 0 unclear"
}

test "a separate word, a shortened article and al- stay out" {
  index = index_of([
    ("آل سعود", "House of Saud", "1-2"),
    ("ل|لعراق", "To Iraq", "0-0 1-1"),
    ("قال الأسد", "al-|Assad said", "0-2 1-1"),
  ])

  expect summary(index.search(:english, "Saud")) == "1: 1 سعود, 0 unclear"
  expect summary(index.search(:english, "Iraq")) == "1: 1 لعراق, 0 unclear"
  expect summary(index.search(:arabic, "الأسد")) == "1: 1 Assad, 0 unclear"
}

test "an آل that was published as a word of its own stays out, like any other word" {
  index = index_of([
    ("قال آل|، سعود", "Saud said", "0-1 2-0 3-0"),
    ("قال له|، سعود", "Saud said", "0-1 2-0 3-0"),
  ])

  expect summary(index.search(:english, "Saud")) == "2: 2 ، سعود, 0 unclear"
}

fn arabic_for_iraq(arabic: Str, links: Str) -> Text {
  first_target(index_of([(arabic, "Iraq", links)]).search(:english, "Iraq"))
}

test arabic_for_iraq {
  "ٱل|عراق", "1-0"       => "[ٱلعراق]"
  "الـ|«عراق»", "1-0"    => "[الـ«عراق»]"
  "«|ال|عراق|»", "2-0"   => "«[العراق]»"
  "ال|ال|عراق", "2-0"    => "ال[العراق]"
  "ال\u{a0}عراق", "1-0"  => "ال\u{a0}[عراق]"
  "وال|عراق", "1-0"      => "وال[عراق]"
  "ا|ل|عراق", "2-0"      => "ال[عراق]"
  "ال|«|عراق»", "2-0"    => "ال«[عراق]»"
  "ال|«|عراق»", "1-0"    => "[ال]«عراق»"
  "آل|»|،", "1-0"        => "آل[»،]"
  "آل|، عراق", "1-0 2-0" => "آل[، عراق]"
}

test "an article that links outside the phrase stays out, and the occurrence is still clear" {
  index = index_of([("حرب ال|عراق", "the Iraq war", "0-2 1-0 2-1")])
  expect summary(index.search(:english, "Iraq")) == "1: 1 عراق, 0 unclear"
  expect summary(index.wide_search(:english, "Iraq").report) == "1: 1 عراق, 0 unclear"
  expect summary(index.search(:english, "the Iraq")) == "1: 1 العراق, 0 unclear"
}

test "an article isn't taken from the sentence before" {
  index = index_of([("ال", "", ""), ("عراق", "Iraq", "0-0")])
  expect summary(index.search(:english, "Iraq")) == "1: 1 عراق, 0 unclear"
}

test "an English translation doesn't take in an Arabic article that it quotes" {
  index = index_of([("ال|عراق", "ال|عراق", "1-1")])
  expect summary(index.search(:arabic, "عراق")) == "1: 1 عراق, 0 unclear"
  expect summary(index.wide_search(:arabic, "عراق").report) == "1: 1 عراق, 0 unclear"
}

const lookalikes: List<Text> = ["آل", "ال", "اَلْ", "الـ", "«آل"]
const marks: List<Text> = ["،", ".", "»", "«", ")", "-", "—", "…", "\u{200f}", "»،"]
const endings: List<Text> = ["", " ", " سعود", "\u{a0}ال|عراق"]

// This is the harm, and it doesn't go by the rule of what an article is.
test "a whole word is never taken in, however its punctuation was cut and linked" (seed: u32) {
  var rng = random.new(seed)
  word = pick(edit rng, lookalikes)
  attached = List.filled_by(1 + rng.below(3), _ => "|{pick(edit rng, marks)}").join("")
  rest = attached + pick(edit rng, endings)
  links = "1-0 {1 + rng.below(unicode.words(rest.replace("|", " ")).size)}-0"
  expect arabic_for_iraq(word + rest, links)
    == word + arabic_for_iraq("له" + rest, links).trim_prefix("له")
}
