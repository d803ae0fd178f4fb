// Checks spellings against texts that are built from the right answer.
import precedent { Builder, parse_links }
import random
import unicode
import ./helpers { pick }

// Returns how a translation that was published as this text is spelled, and so marked.
fn spelled(text: Str) -> Text {
  var builder = Builder.new()
  builder.add("نعم", text, parse_links("0-0 0-{unicode.words(text).size - 1}"))
  translation = builder.finish().search(:arabic, "نعم").translations[0]
  expect translation.examples[0].target.highlighted("<", ">").contains("<{translation.text}>")
  translation.text
}

test "a single quote is kept if its partner is inside" {
  expect spelled("‘Arab Spring’ protests,") == "‘Arab Spring’ protests"
  expect spelled("the 'safe zone'.") == "the 'safe zone'"
}

const enclosures = [
  ('(', ')'),
  ('[', ']'),
  ('«', '»'),
  ('“', '”'),
  ('"', '"'),
  ('‘', '’'),
  ('\'', '\''),
]

// Each is spelled just as it is.
const plain_words: List<Text> = [
  "talks", "UN", "2027", "Lebanon's", "O’Neill", "café", "غزة", "شكراً",
]

// What a sentence may have after a phrase.
const stops: List<Text> = ["", "", ".", ",", "،", "?", "…", ".\u{200f}"]

fn draw_words(edit rng: random.Rng, count: Size) -> List<Text> {
  List.filled_by(count, _ => pick(edit rng, plain_words))
}

fn enclosed(edit rng: random.Rng, text: Str) -> Text {
  (open, close) = enclosures[rng.below(enclosures.size)]
  "{open}{text}{close}"
}

test "a phrase loses the quotes or brackets around the whole of it" (seed: u32) {
  var rng = random.new(seed)
  phrase = draw_words(edit rng, 1 + rng.below(3)).join(" ")
  inside = phrase + pick(edit rng, stops)
  expect spelled(enclosed(edit rng, inside) + pick(edit rng, stops)) == phrase
}

test "a phrase keeps both of the quotes or brackets around a part of it" (seed: u32) {
  var rng = random.new(seed), parts = draw_words(edit rng, 2 + rng.below(2))
  for _ in 0..1 + rng.below(2) {
    edit part = parts[rng.below(parts.size)]
    part = pick(edit rng, ["", "", "pro-", "و"]) + enclosed(edit rng, part)
  }

  phrase = parts.join(" ")
  expect spelled(phrase + pick(edit rng, stops)) == phrase
}

test "initials keep their stop after a bracket or a prefix" {
  expect spelled("(former) U.S.,") == "(former) U.S."
  expect spelled("anti-U.S.") == "anti-U.S."
}

test "initials keep their stop whatever comes before them, and other words don't" (seed: u32) {
  var rng = random.new(seed), phrase = ""
  for word in draw_words(edit rng, rng.below(3)) {
    phrase.add(if rng.below(2) == 0 { word } else { enclosed(edit rng, word) })
    phrase.add(pick(edit rng, [" ", " ", ", ", "-", "/", "–"]))
  }

  for initials in ["U.S.", "U.A.E.", "p.m.", "10a.m.", "وU.N."] {
    expect spelled(phrase + initials + pick(edit rng, stops)) == phrase + initials
  }

  for word in ["talks", "B", "3.5", "bbc.co.uk", "Ph.D", "U.S.-led"] {
    expect spelled("{phrase}{word}.") == phrase + word
  }
}

test "a phrase loses the dashes and stops on both sides, with or without brackets in it" (
  seed: u32,
) {
  var rng = random.new(seed)
  for phrase in ["لبنان", "حزب الله", "حركة «حماس»", "«حزب الله» اللبناني"] {
    marks: List<Text> = ["", "-", "–", "—", "..", "…", "،", "-،", "\u{200f}"]
    expect spelled(pick(edit rng, marks) + phrase + pick(edit rng, marks)) == phrase
  }

  for phrase in ["talks", "-$5", "BBB-", "U.S.", "United Nations (UN)"] {
    marks: List<Text> = ["", "—", "...", "…", ",", "\u{200f}"]
    expect spelled(pick(edit rng, marks) + phrase + pick(edit rng, marks)) == phrase
  }
}

test "a name loses an apostrophe at its start or end, as README.md warns" {
  expect spelled("‘Amman") == "Amman" and spelled("Sana’") == "Sana"
}
