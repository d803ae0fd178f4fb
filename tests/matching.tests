// Checks which published words a typed word finds.
import precedent { Builder }
import random
import unicode
import ./helpers { index_of, summary }

fn finds(typed: Str, published: Str) -> Bool {
  var builder = Builder.new()
  builder.add(published, "", [])
  builder.finish().search(:arabic, typed).occurrences == 1
}

test "a name is found whatever its case, accents, vowel marks or form of alef" {
  (typed, published) = each(
    ("KILIÇDAROĞLU", "Kılıçdaroğlu"),
    ("Yildirim", "Yıldırım"),
    ("Walesa", "Wałęsa"),
    ("Store", "Støre"),
    ("أحمد", "\u{672}حمد"),
    ("شكرا", "شكرا\u{fe70}"),
  )

  expect finds(typed, published) and finds(published, typed)
}

test "a word is found with a dash after it, or a stop before it" {
  (typed, published) = each(
    ("زار لبنان", "قال الوزير -الذي زار لبنان- إن"),
    ("الذي زار", "قال الوزير -الذي زار لبنان- إن"),
    ("حماس", "-رئيس «حماس»-"),
    ("حماس", "ـرئيس «حماس»ـ"),
    ("وقال", "وصل ،وقال"),
    ("Lebanon", "in Lebanon— he said"),
    ("talks", "“…talks will resume”"),
  )

  expect finds(typed, published)
}

const dashes = List
  .filled_by(0x3100, code => Char.of(u32(code)) else 'x')
  .filter(char => { unicode.category(char) is :dash_punctuation })

const other_punctuation = ".,;:!?…،؛؟۔¿¡()[]«»“”‘’\"'\u{200f}".char_list()

fn draw_run(edit rng: random.Rng, chars: [Char]) -> Text {
  List.filled_by(rng.below(4), _ => "{chars[rng.below(chars.size)]}").join("")
}

fn draw_arabic_punctuation(edit rng: random.Rng) -> Text {
  draw_run(edit rng, dashes + other_punctuation + "--..ـــ\u{64b}".char_list())
}

test "an Arabic word is found whatever punctuation, tatweel or marks are around it" (seed: u32) {
  var rng = random.new(seed)
  for word in ["لبنان", "شكراً", "هـ", "ﻏﺰﺓ"] {
    expect finds(word, draw_arabic_punctuation(edit rng) + word + draw_arabic_punctuation(edit rng))
  }
}

test "any word is found whatever is around it that can't be a sign" (seed: u32) {
  var rng = random.new(seed)
  chars = other_punctuation + ['—', '―']
  for word in ["talks", "U.S", "café", "$5", "BBB-", "pro-UN"] {
    expect finds(word, draw_run(edit rng, chars) + word + draw_run(edit rng, chars))
  }

  for number in ["5", "-5", ".5", "5%"] {
    before = draw_run(edit rng, chars.filter(char => char != '.'))
    expect finds(number, before + number + draw_run(edit rng, chars))
  }
}

// This is the harm in ignoring too much.
test "a number or a rating is never found without its sign, or with one it lacks" (seed: u32) {
  var rng = random.new(seed)
  for (bare, signed) in [
    ("5", "-5"),
    ("5", "–5"),
    ("5", "5-"),
    ("5", ".5"),
    (".5", "-.5"),
    ("$5", "-$5"),
    ("٥", "-\u{200f}٥"),
    ("5م", "-5م"),
    ("BBB", "BBB-"),
    ("BBB", "-BBB"),
  ] {
    published =
      draw_run(edit rng, other_punctuation) + signed + draw_run(edit rng, other_punctuation)
    expect not finds(bare, published) and not finds(published, bare)
  }
}

test "links count a no-break space as a space, as README.md warns" {
  (links, gaza) = each(("0-2 1-0 2-1 3-3", "Gaza"), ("0-1 1-0 2-0 3-2", "visited"))
  index = index_of([("زار السيد بلير غزة", "Mr\u{a0}Blair visited Gaza", links)])
  expect summary(index.search(:arabic, "غزة")) == "1: 1 {gaza}, 0 unclear"
}
