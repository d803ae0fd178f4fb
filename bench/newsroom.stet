// Prints a made-up newsroom's archive, or searches of it, for main.stet to time.
//
//     newsroom archive PAIRS
//     newsroom searches
//
// The words are nonsense, but their frequencies follow Zipf's law, and names and stock phrases
// recur. A line of the archive has an Arabic sentence, an English one and their links, with tabs
// between. A fifth of the lines then have both sentences again, as they were cut up for the
// aligner, with the article cut off too.
import random { Rng }

const meaning_count = 300_000
const stock_phrase_count = 100_000
const search_count = 20_000

const arabic_letters = list_of("ب ت ج ح د ر س ش ص ع ف ق ك ل م ن ه و ي ا أ ة")
const english_letters = list_of("ba ce di fo gu th in er k l m n o p re s t u a e on st")
const prefixes = list_of("و و ب ل")
const vowel_marks = list_of("\u{64e} \u{64f} \u{650} \u{651} \u{64b}")

fn list_of(items: Str) -> List<Text> { items.words().map(item => item) }

// Returns a number from 1 up to `count`, each about as likely as its reciprocal.
fn draw_rank(edit rng: Rng, count: Int) -> Int {
  (F64(count / 2).pow(rng.float()) * 2.0 - 1.0).to_int() else panic("it's from 1 to count")
}

fn spell(meaning: Int, letters: [Text]) -> Text {
  var word = "", rest = meaning * (meaning / 3000 + 19)
  while rest > 0 {
    word.add(letters[rest % letters.size])
    rest /= letters.size
  }

  word
}

fn arabic_word(meaning: Int) -> Text {
  (if meaning % 3 == 0 { "ال" } else { "" }) + spell(meaning, arabic_letters)
}

fn english_word(meaning: Int) -> Text {
  word = spell(meaning, english_letters)
  if meaning > 200 and meaning % 4 == 0 { capitalized(word) } else { word }
}

fn capitalized(word: Str) -> Text { word[..1].upper_ascii() + word[1..] }

fn stock_phrase(number: Int) -> List<Int> {
  var rng = random.stream(2, number)
  List.filled_by(2 + rng.below(4), _ => draw_rank(edit rng, meaning_count))
}

fn draw_meanings(edit rng: Rng) -> List<Int> {
  size = 8 + rng.below(33)
  var meanings = List<Int>()
  while meanings.size < size {
    if rng.chance(0.08) {
      // The commonest comes up a few thousand times in a million pairs, and the rarest a few.
      meanings.append(
        stock_phrase(200 * draw_rank(edit rng, stock_phrase_count / 200) - rng.below(200))
      )
    } else {
      meanings.push(draw_rank(edit rng, meaning_count))
    }
  }

  meanings.truncate(size)
  meanings
}

// `before` and `after` are what a segmenter would cut off. `source` is the number of the Arabic
// word that an English one links to.
data Word { before: Text = "", stem: Text, after: Text = "", source: Size? = none }

fn write_arabic(meanings: [Int], edit rng: Rng) -> List<Word> {
  meanings.map(meaning => {
    var word = Word { stem: arabic_word(meaning) }
    if rng.chance(0.1) { word.before = prefixes[rng.below(prefixes.size)] }
    if rng.chance(0.02) {
      word.stem.insert(
        2 + 2 * rng.below(word.stem.size / 2),
        vowel_marks[rng.below(vowel_marks.size)],
      )
    }

    word
  })
}

fn translate(meanings: [Int], edit rng: Rng) -> List<Word> {
  var english = List<Word>()
  for at, meaning in meanings {
    if rng.chance(0.06) { english.push(Word { stem: english_word(1 + rng.below(8)) }) }
    if at > 0 and rng.chance(0.07) { continue }
    source = if rng.chance(0.02) { rng.below(meanings.size) } else { at }
    if meaning % 12 == 0 { english.push(Word { stem: english_word(1), source }) }
    synonym = if rng.chance(0.25) { 1 + rng.below(4) } else { 0 }
    english.push(Word { stem: english_word(meaning + synonym), source })
    if english.size >= 2 and rng.chance(0.12) { english.swap(english.size - 2, english.size - 1) }
  }

  if rng.chance(0.2) { english.rotate_left(rng.below(english.size)) }
  english[0].stem = capitalized(english[0].stem)
  english
}

fn punctuate(edit words: [Word], edit rng: Rng, comma: Str, open: Str, close: Str) {
  for edit word in words {
    if rng.chance(0.05) {
      word.after = comma
    } else if rng.chance(0.01) {
      word.before = open
      word.after = close
    }
  }

  words[words.size - 1].after = "."
}

// `stems` has the number that the aligner gave to each word's stem.
data Sentence { text: Text, spaced: Text, stems: List<Size> }

fn join(words: [Word], is_cut: Bool) -> Sentence {
  var pieces = List<Str>(), stems = List<Size>()
  for word in words {
    if is_cut and not word.before.is_empty() { pieces.push(word.before) }
    var stem = word.stem[..]
    if is_cut and stem.strip_prefix("ال") is some(rest) and not rest.is_empty() {
      pieces.push("ال")
      stem = rest
    }

    stems.push(pieces.size)
    pieces.push(stem)
    if is_cut and not word.after.is_empty() { pieces.push(word.after) }
  }

  text = words.map(word => word.before + word.stem + word.after).join(" ")
  Sentence { text, spaced: pieces.join(" "), stems }
}

fn draw_line(edit rng: Rng) -> Text {
  meanings = draw_meanings(edit rng)
  var arabic_words = write_arabic(meanings, edit rng), english_words = translate(meanings, edit rng)
  punctuate(edit arabic_words, edit rng, "،", "«", "»")
  punctuate(edit english_words, edit rng, ",", "“", "”")
  is_cut = rng.chance(0.2)
  arabic = join(arabic_words, is_cut)
  english = join(english_words, is_cut)
  var links = List<Text>()
  for at, word in english_words {
    if word.source is some(source) { links.push("{arabic.stems[source]}-{english.stems[at]}") }
  }

  line = "{arabic.text}\t{english.text}\t{links.join(" ")}"
  if is_cut { "{line}\t{arabic.spaced}\t{english.spaced}" } else { line }
}

// Three dozen searches are for very common words, and a tenth are for words that never meet. The
// rest are for names and stock phrases.
fn draw_search(number: Int, edit rng: Rng) -> List<Int> {
  if number % 555 == 554 { return [1 + number / 555] }
  if rng.chance(0.1) {
    return List.filled_by(2 + rng.below(4), _ => 1000 + rng.below(100_000))
  }

  if rng.chance(0.35) {
    return [600 * draw_rank(edit rng, meaning_count / 600) + rng.below(600)]
  }

  stock_phrase(200 * draw_rank(edit rng, stock_phrase_count / 200) - rng.below(200))
}

fn main() -> u8 {
  var rng = random.new(1)
  match Env.args() {
    ["archive", count] if count.to_int() is some(pair_count) => {
      for _ in 0..pair_count { Console.print(draw_line(edit rng)) }
    }
    ["searches"] => {
      for number in 0..search_count {
        meanings = draw_search(number, edit rng)
        if number % 2 == 0 {
          Console.print("arabic\t{meanings.map(arabic_word).join(" ")}")
        } else {
          Console.print("english\t{meanings.map(english_word).join(" ")}")
        }
      }
    }
    else => {
      Log.line("usage: newsroom archive PAIRS | newsroom searches")
      return 2
    }
  }

  0
}
