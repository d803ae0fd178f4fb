import random

test "the ways of typing one word share a key" {
  (first, second) = each(
    ("Nations", "NATIONS"),
    ("Nations", "(“Nations”),"),
    ("U.S.", "u.s"),
    ("Erdoğan", "Erdogan"),
    ("Lebanon’s", "Lebanon's"),
    ("الأُمَمُ", "الامم"),
    ("إيران", "ايران"),
    ("آسيا", "ٱسيا"),
    ("غـــزة", "«غزة»،"),
    ("غزة", "\u{200f}غزة؟\u{200f}"),
    ("\u{fefb}", "لا"),
    ("رئيس", "ري\u{654}يس"),
    ("مؤتمر", "مو\u{654}تمر"),
    ("pro\u{2010}UN", "pro-UN"),
    ("٢٠٢٧", "2027"),
  )

  expect key(first) == key(second)
}

test "different words have different keys" {
  (first, second) = each(
    ("على", "علي"),
    ("كرة", "كره"),
    ("بئر", "بير"),
    ("مؤتمر", "موتمر"),
    ("$5", "5"),
    ("لبنان", "ولبنان"),
    ("U.S.", "us"),
    ("5%", "5"),
    (".5", "5"),
    ("-5", "5"),
    (",", "."),
    ("\u{200f}", "\u{64e}"),
  )

  expect key(first) != key(second)
}

test "a stop is ignored on either side of a word" {
  for stop in ".,;:!?…،؛؟".chars {
    expect key("talks{stop}") == key("talks") and key("{stop}talks") == key("talks")
    expect spelled_part("talks{stop} ") == Span { start: 0, end: 5 }
  }
}

test "only the empty word has an empty key" (word: Text) {
  expect key(word).is_empty() == word.is_empty()
}

test "a word with a plain letter has the same key whatever punctuation is around it" {
  for code in 0..0x800 {
    word = "{Char.of(u32(code)) else panic("it's below the surrogates")}"
    if has_plain_letter(word) { expect key("«{word}»،") == key(word) }
  }
}

// write_key checks this as it runs, and the proof of plain_letter_keeps_key rests on it.
test "folding never drops a plain letter, whatever is beside it" {
  set_time_limit(120s)
  (first, last) = each((0, 0x3100), (0xfb00, 0x1_0000), (0xe_0000, 0xe_0200))
  for code in first..last {
    char = Char.of(u32(code)) else panic("none of these is a surrogate")
    for letter in ['e', 'ا', 'ي', '7'] {
      expect not characters.fold("{char}{letter}{char}").is_empty()
    }
  }
}

test "the shortcut to a spelling agrees with the long way" (seed: u32) {
  var rng = random.new(seed)
  pieces: List<Text> = [
    "U",
    "talks",
    "غزة",
    "\u{64e}",
    " ",
    " ",
    ".",
    ",",
    "،",
    "؟",
    "(",
    "'",
    "\t",
    "\u{a0}",
  ]
  for _ in 0..100 {
    text =
      List.filled_by(1 + rng.below(6), _ => pieces[rng.below(1 + rng.below(pieces.size))]).join("")
    size = plain_spelling_size(text) else continue
    expect long_spelled_part(text) == Span { start: 0, end: size }
  }
}
