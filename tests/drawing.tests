// Draws archives and phrases at random, for model.tests.
import precedent { Language, Link }
import random
import ./helpers { pick }
import ./plain { Pair, Sentence, Word }

// What sentences are drawn from. Each row of words has the spellings of one, with | where it may be
// cut. `before` and `after` are the punctuation that's attached to a word.
pub data Stock {
  arabic: List<List<Text>>,
  english: List<List<Text>>,
  before: List<Text>,
  after: List<Text>,
}

// With so few words, phrases come up often.
pub const arabic_words: List<List<Text>> = [
  ["أمن", "امن", "أَمْن", "ام\u{651}\u{64e}ن", "ام\u{64e}\u{651}ن"],
  ["غزة", "غـزة"],
  ["في"],
  ["على"],
  ["و|غزة", "و|غـزة"],
]

pub const english_words: List<List<Text>> = [
  ["the", "The", "T\u{ad}he"],
  ["un", "UN", "Un"],
  ["talks"],
  ["of"],
  ["pro-|UN", "Pro|-|un"],
]

pub const tidy = Stock {
  arabic: arabic_words,
  english: english_words,
  before: ["", "", "", "\u{200f}"],
  after: ["", "", "", ".", "،"],
}

// These are words in either language.
const odd_words: List<List<Text>> = [
  ["2027", "٢٠٢٧"],
  ["5"],
  ["5|%"],
  ["-|5"],
  ["3|.|5"],
  [".|5"],
  [",", "\u{200f},"],
  ["."],
  ["(", "«", "”", ")"],
  ["ـ", "\u{64e}", "\u{200f}"],
]

// With their punctuation, some words fall on each side of 15 and 31 bytes, where the index changes
// how it stores them.
pub const untidy = Stock {
  arabic: arabic_words + odd_words + [
    ["علي", "عَلِي"],
    ["إيران", "ايران", "ٱيران"],
    ["كرة"],
    ["كره"],
    ["بئر"],
    ["بير"],
    ["ال|فلسطيني", "الفِلَسْطِينِي"],
    ["و|بالديمقراطيات", "وبالديمقراطيـــات"],
  ],
  english: english_words + odd_words + [
    ["U|.|S", "u.s"],
    ["anti-|U.S"],
    ["U", "u"],
    ["us"],
    ["p.m"],
    ["Ph|.D"],
    ["Lebanon|’s", "Lebanon's", "LEBANON‘S"],
    ["Erdoğan", "Erdogan", "Erdog\u{306}an"],
    ["talk|(|s|)", "talk(s"],
    ["counter|-|revolutionaries|-|in|-|exile", "Counter-Revolutionaries-in-Exile"],
  ],
  before: [
    "",
    "",
    "",
    "",
    "",
    "(",
    "«",
    "“",
    "\"",
    "'",
    "(|“",
    "\u{200f}",
    "[|\u{200f}",
    "-",
    "-|«",
    "—",
    "…",
    ".",
  ],
  after: [
    "",
    "",
    "",
    ".",
    ".",
    ",",
    "،",
    "؟",
    ":",
    "…",
    ")",
    "»",
    "’",
    ".|”",
    ")|,",
    ".|\u{200f}",
    "-",
    "»|-|،",
    "—",
  ],
}

// `size` is the number of words before any are cut.
pub fn draw_sentence(
  edit rng: random.Rng,
  stock: Stock,
  spellings: [List<Text>],
  size: Size,
  may_cut: Bool,
) -> Sentence {
  var words = List<Word>()
  for at in 0..size {
    before = pick(edit rng, stock.before)
    spelling = pick(edit rng, spellings[rng.below(spellings.size)])
    after = pick(edit rng, stock.after)
    var text = ""
    for part in "{before}|{spelling}|{after}".split('|').list() {
      if may_cut and text != "" and part != "" and rng.below(3) > 0 {
        words.push(Word { text: replace(edit text, ""), space: "" })
      }

      text.add(part)
    }

    space = if at == size - 1 {
      ["", "\n"][rng.below(2)]
    } else {
      pick(edit rng, [" ", " ", " ", " ", "\u{a0} ", "\u{a0}", "\t"])
    }

    words.push(Word { text, space })
  }

  Sentence { indent: pick(edit rng, ["", "", "\t"]), words }
}

// Most links are near the diagonal. A few go anywhere, which in a long sentence is an exception.
pub fn draw_pair(edit rng: random.Rng, stock: Stock, may_cut: Bool) -> Pair {
  max_size = if rng.below(4) == 0 { 50 } else { 7 }
  arabic_sentence = draw_sentence(edit rng, stock, stock.arabic, rng.below(max_size), may_cut)
  english_sentence = draw_sentence(edit rng, stock, stock.english, rng.below(max_size), may_cut)
  arabic_size = arabic_sentence.words.size
  english_size = english_sentence.words.size
  var links = List<Link>()
  if arabic_size > 0 and english_size > 0 {
    for _ in 0..rng.below(arabic_size + english_size) {
      arabic = rng.below(arabic_size)
      near = min(arabic * english_size / arabic_size + rng.below(2), english_size - 1)
      english = if rng.below(8) == 0 { rng.below(english_size) } else { near }
      links.push(Link { arabic, english })
    }
  }

  Pair { arabic: arabic_sentence, english: english_sentence, links }
}

// A row of `stems` has one word's spellings. Some are wrongly shortened, or have a false prefix.
const stems: List<List<Text>> = [
  ["غزة", "غـزة"],
  ["الأمم", "الامم", "لأمم", "أمم"],
  ["اللجنة", "لجنة", "للجنة", "جنة"],
  ["حث", "بحث"],
]

const fronts: List<Text> =
  "و و ف ب ل ل ل ك وَ لـ و|ب و|ل ف|ل ف|ك و|ك ف|ب ب|و ب|ل س".words().map(front => front)

const inner_marks: List<Text> = ["«", "\"", "“", "”", "(", "[", "«|("]

pub const wide_english: List<List<Text>> = [
  ["and", "And"],
  ["so", "as", "like"],
  ["in", "at", "wi|th", "by", "in|-|house"],
  ["to", "for", "of"],
  ["un", "UN", "un|'s", "Un|’s", "un|.|'s", "un|s"],
  ["U.S", "U.S|.|'s", "u.s|.|’s"],
]

pub fn draw_wide_stock(edit rng: random.Rng) -> Stock {
  var arabic = List<List<Text>>()
  for _ in 0..1 + rng.below(3) {
    row = stems[rng.below(stems.size)]
    arabic.push(row)
    arabic.push(List.filled_by(8, _ => {
      mark = if rng.below(4) == 0 { pick(edit rng, inner_marks) } else { "" }
      "{pick(edit rng, fronts)}|{mark}|{pick(edit rng, row)}"
    }))
  }

  arabic.push(["ل"])
  Stock { ..(if rng.below(3) == 0 { untidy } else { tidy }), arabic, english: wide_english }
}

// Each Arabic word links to a few English ones in a row, so most stretches have words to drop.
pub fn draw_wide_pair(edit rng: random.Rng, stock: Stock, may_cut: Bool) -> Pair {
  size = 1 + rng.below(4)
  arabic_sentence = draw_sentence(edit rng, stock, stock.arabic, size, may_cut)
  english_sentence = draw_sentence(edit rng, stock, stock.english, 3 * size, may_cut)
  (arabic_size, english_size) = (arabic_sentence.words.size, english_sentence.words.size)
  var links = List<Link>()
  for english in 0..english_size {
    if rng.below(5) > 0 {
      links.push(Link { arabic: english * arabic_size / english_size, english })
    }

    if rng.below(20) == 0 { links.push(Link { arabic: rng.below(arabic_size), english }) }
  }

  Pair { arabic: arabic_sentence, english: english_sentence, links }
}

// The word that may have something attached is a bare one, and any other is from the archive.
pub fn draw_wide_phrase(edit rng: random.Rng, language: Language, words: [Text]) -> Text {
  other = if rng.below(3) == 0 { pick(edit rng, words) } else { "" }
  match language {
    :arabic => "{stems[rng.below(stems.size)][rng.below(2)]} {other}"
    :english => "{other} {pick(edit rng, ["UN", "U.S."])}"
  }
}

// Only some of these are articles, and only when they're cut in the right place.
const article_words: List<List<Text>> = [
  ["ال|عراق", "اَلْ|عراق", "ٱل|عراق", "الـ|«|عراق", "ا|ل|عراق"],
  ["و|ال|يمن", "ب|ال|يمن", "ل|ليمن", "ال|ال|يمن"],
  ["عراق", "يمن", "آل", "ال"],
]

pub fn draw_article_pairs(edit rng: random.Rng, around: Stock, count: Size) -> List<Pair> {
  // The English quotes some Arabic, whose article no search takes in.
  english: List<List<Text>> = [["un", "UN", "un|'s"], ["the", "al-|un", "ال|عراق"]]
  stock = Stock { ..around, arabic: article_words, english }
  List.filled_by(count, _ => draw_pair(edit rng, stock, rng.below(4) > 0))
}
