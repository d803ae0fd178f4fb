// Makes up pairs for large.stet. Its words are nonsense, but their frequencies follow Zipf's
// law, and its links have an aligner's gaps, swaps, long moves and mistakes.
import precedent { Link }
import random { Rng }

const meaning_count = 200_000
const arabic_letters: List<Text> = "ب ت ج ح د ر س ش ص ع ف ق ك ل م ن ه و ي ا".words().map(s => s)

const english_letters: List<Text> =
  "ba ce di fo gu h i j k l m n o p r s t u a e".words().map(s => s)

pub data Pair { arabic: Text, english: Text, links: List<Link> }

// Meaning 1 is the commonest.
pub fn arabic_word(meaning: Int) -> Text { spell(meaning, arabic_letters) }

pub fn english_word(meaning: Int) -> Text { spell(meaning, english_letters) }

fn spell(meaning: Int, letters: [Text]) -> Text {
  var word = "", rest = 19 * meaning + 1
  while rest > 0 {
    word.add(letters[rest % letters.size])
    rest /= letters.size
  }

  word
}

// An English word, and the number of the Arabic one that it links to.
data Rendering { meaning: Int, source: Size? }

pub fn draw_pair(edit rng: Rng) -> Pair {
  meanings = List.filled_by(8 + rng.below(29), _ => draw_meaning(edit rng))
  var arabic = ""
  for meaning in meanings {
    if not arabic.is_empty() {
      arabic.add(if rng.chance(0.04) { "، " } else { " " })
    }

    if rng.chance(0.1) { arabic.add("و") }
    arabic.add(arabic_word(meaning))
  }

  var english = "", links = List<Link>()
  for at, rendering in render(meanings, edit rng) {
    if at > 0 {
      english.add(if rng.chance(0.04) { ", " } else { " " })
    }

    word = english_word(rendering.meaning)
    english.add(if at == 0 { word.upper_ascii() } else { word })
    if rendering.source is some(source) { links.push(Link { arabic: source, english: at }) }
  }

  Pair { arabic: "{arabic}.", english: "{english}.", links }
}

fn draw_meaning(edit rng: Rng) -> Int {
  F64(meaning_count).pow(rng.float()).to_int() else panic("it's from 1 to meaning_count")
}

fn render(meanings: [Int], edit rng: Rng) -> List<Rendering> {
  var english = List<Rendering>()
  for at, meaning in meanings {
    if rng.chance(0.08) { english.push(Rendering { meaning: 1, source: none }) }
    if rng.chance(0.05) { continue }
    source = if rng.chance(0.02) { rng.below(meanings.size) } else { at }
    if meaning % 5 == 0 { english.push(Rendering { meaning: 2, source }) }
    synonym = if rng.chance(0.25) { 1 + rng.below(4) } else { 0 }
    english.push(Rendering { meaning: meaning + synonym, source })
    if english.size >= 2 and rng.chance(0.15) { english.swap(english.size - 2, english.size - 1) }
  }

  if rng.chance(0.3) { english.rotate_left(rng.below(english.size + 1)) }
  english
}
