// Checks that a translation takes in the quotes, brackets and stops that were cut from its ends. In
// these sentences, | is a cut.
import precedent { Language, Report, Spelling }
import random
import unicode
import ./helpers { first_target, index_of, summary, targets }

test "a closing quote that was cut off is taken in" {
  index = index_of([
    ("قال حزب «|الله|»|.", "Hezbollah said.", "0-1 1-0 3-0 5-1"),
    ("قال حزب «الله»", "Hezbollah said", "0-1 1-0 2-0"),
    ("قالت «|حماس|»", "Hamas said", "0-1 2-0"),
  ])

  report = index.search(:english, "Hezbollah")
  expect summary(report) == "2: 2 حزب «الله», 0 unclear"
  expect report.translations[0].spellings == [Spelling { text: "حزب «الله»", count: 2 }]
  expect targets(report.translations[0].examples)[0] == "0: قال [حزب «الله»]."

  hamas = index.search(:english, "Hamas")
  expect summary(hamas) == "1: 1 حماس, 0 unclear"
  expect targets(hamas.translations[0].examples) == ["2: قالت «[حماس]»"]
}

test "so are an English bracket and stop, and a quote after a prefix's word" {
  index = index_of([
    ("قالت الأمم المتحدة", "The United Nations (|UN|)|, he said", "0-8 1-2 1-4 2-1"),
    ("قالت أمريكا", "The U.S|. said", "0-3 1-1"),
    ("فتح وحماس", "Fatah and \"|Hamas|\" movement", "0-0 1-1 1-3 1-5"),
  ])

  expect summary(index.search(:arabic, "الأمم المتحدة")) == "1: 1 United Nations (UN), 0 unclear"
  expect summary(index.search(:arabic, "أمريكا")) == "1: 1 U.S., 0 unclear"
  expect summary(index.wide_search(:arabic, "حماس").report) == "1: 1 \"Hamas\" movement, 0 unclear"
}

test "a quote that links outside the phrase, a quote after a space and a dash stay out" {
  index = index_of([
    ("حزب «|الله|»", "\"|Hezbollah|\"", "0-1 2-1 3-2"),
    ("قال حزب « الله »", "Hezbollah said", "0-1 1-0 3-0"),
    ("قال الأسد", "al|-|Assad said", "0-3 1-2"),
  ])

  expect summary(index.search(:english, "Hezbollah")) == "2: 1 حزب «الله, 1 حزب « الله, 0 unclear"
  expect summary(index.search(:arabic, "الأسد")) == "1: 1 Assad, 0 unclear"
}

test "a translation takes in both its article and its quote" {
  index = index_of([("قالت ال|«|فيفا|»", "FIFA said", "0-1 2-0 3-0")])
  expect summary(index.search(:english, "FIFA")) == "1: 1 ال«فيفا», 0 unclear"
}

// The phrase is Arabic word 0, so a link from word 1 is outside it.
fn english_for_yes(english: Str, links: Str) -> Text {
  first_target(index_of([("نعم لا", english, links)]).search(:arabic, "نعم"), "<", ">")
}

test english_for_yes {
  "“|(|UN|) talks", "0-2 0-4"     => "<“(UN) talks>"
  "the (|UN|.|)”|,", "0-0 0-2"    => "<the (UN.)”>,"
  "the (|UN|.|)", "0-0 0-2 1-3"   => "<the (UN>.)"
  "the (|UN|-|)", "0-0 0-2"       => "<the (UN>-)"
  "the (|UN|)s", "0-0 0-2"        => "<the (UN>)s"
  "the (|UN|)\u{200f}", "0-0 0-2" => "<the (UN>)\u{200f}"
  "the (|UN|) )", "0-0 0-2"       => "<the (UN)> )"
  "the (|UN\u{a0})", "0-0 0-2"    => "<the (UN>\u{a0})"
  "(\u{a0}UN|) talks", "0-1 0-3"  => "(\u{a0}<UN) talks>"
}

test "punctuation isn't taken from another sentence" {
  index = index_of([("", "(", ""), ("نعم", "UN) (talks", "0-0 0-1"), ("", ")", "")])
  expect summary(index.search(:arabic, "نعم")) == "1: 1 UN) (talks, 0 unclear"
}

const stems: List<Text> = ["UN", "U.S", "5", "talks", "حزب", "الله"]
const marks = "«»“”‘’\"'()[]\{}.,;:!?…،؛؟".char_list()

// Returns up to three quotes, brackets and stops, with a cut after some of them.
fn draw_marks(edit rng: random.Rng) -> Text {
  List
    .filled_by(rng.below(4), _ => "{marks[rng.below(marks.size)]}{["", "|"][rng.below(2)]}")
    .join("")
}

// The report on a word that links to the first and last pieces of these words that have a stem.
// Other words, with marks of their own, come before and after them.
fn report_of_stems(language: Language, before: Str, words: Str, after: Str) -> Report {
  pieces = unicode.words(words.replace("|", " "))
  first = unicode.words(before.replace("|", " ")).size
  linked = [pieces.find_where(has_stem), pieces.find_last_where(has_stem)].map(
    at => first + (at else panic("each word has a stem"))
  )

  sentence = "{before} {words} {after}"
  index = match language {
    :arabic => index_of([("x", sentence, "0-{linked[0]} 0-{linked[1]}")])
    :english => index_of([(sentence, "x", "{linked[0]}-0 {linked[1]}-0")])
  }

  index.search(language, "x")
}

fn has_stem(piece: Str) -> Bool { stems.any(stem => piece.contains(stem)) }

// This is the harm, and it doesn't go by the rule of which pieces are taken in.
test "cutting off punctuation that has no links changes no report" (seed: u32, language: Language) {
  var rng = random.new(seed)
  words = List.filled_by(3 + rng.below(3), _ => {
    "{draw_marks(edit rng)}|{stems[rng.below(stems.size)]}|{draw_marks(edit rng)}"
  })

  cut = [words[0], words[1..words.size - 1].join(" "), words[words.size - 1]]
  uncut = cut.map(part => part.replace("|", ""))
  expect report_of_stems(language, cut[0], cut[1], cut[2])
    == report_of_stems(language, uncut[0], uncut[1], uncut[2])
}
