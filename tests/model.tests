// Compares the package with a plain version that's written from SPEC.md and NOTES.md. It keeps
// every link, scans every sentence, and calls none of the package's code.
import precedent {
  Builder, Example, Index, Language, Link, Quote, Report, Segmented, Span, WideReport,
}
import random
import unicode
import ./helpers { pick }

// A word as the links number it. It has no space after it if it was cut from the next one.
data Word { text: Text, space: Text }
data Sentence { indent: Text, words: List<Word> }
data Pair { arabic: Sentence, english: Sentence, links: List<Link> }

// What sentences are drawn from. Each row of words has the spellings of one, with | where it may be
// cut. `before` and `after` are the punctuation that's attached to a word.
data Stock {
  arabic: List<List<Text>>,
  english: List<List<Text>>,
  before: List<Text>,
  after: List<Text>,
}

// With so few words, phrases come up often.
const arabic_words: List<List<Text>> = [
  ["أمن", "امن", "أَمْن", "ام\u{651}\u{64e}ن", "ام\u{64e}\u{651}ن"],
  ["غزة", "غـزة"],
  ["في"],
  ["على"],
  ["و|غزة", "و|غـزة"],
]

const english_words: List<List<Text>> = [
  ["the", "The", "T\u{ad}he"],
  ["un", "UN", "Un"],
  ["talks"],
  ["of"],
  ["pro-|UN", "Pro|-|un"],
]

const tidy = Stock {
  arabic: arabic_words,
  english: english_words,
  before: ["", "", "", "\u{200f}"],
  after: ["", "", "", ".", "،"],
}

// These are words in either language.
const odd_words: List<List<Text>> = [
  ["2027", "٢٠٢٧"],
  ["5"],
  ["5|%"],
  ["-|5"],
  ["3|.|5"],
  [".|5"],
  [",", "\u{200f},"],
  ["."],
  ["(", "«", "”", ")"],
  ["ـ", "\u{64e}", "\u{200f}"],
]

// With their punctuation, some words fall on each side of 15 and 31 bytes, where the index changes
// how it stores them.
const untidy = Stock {
  arabic: arabic_words + odd_words + [
    ["علي", "عَلِي"],
    ["إيران", "ايران", "ٱيران"],
    ["كرة"],
    ["كره"],
    ["بئر"],
    ["بير"],
    ["ال|فلسطيني", "الفِلَسْطِينِي"],
    ["و|بالديمقراطيات", "وبالديمقراطيـــات"],
  ],
  english: english_words + odd_words + [
    ["U|.|S", "u.s"],
    ["anti-|U.S"],
    ["U", "u"],
    ["us"],
    ["p.m"],
    ["Ph|.D"],
    ["Lebanon|’s", "Lebanon's", "LEBANON‘S"],
    ["Erdoğan", "Erdogan", "Erdog\u{306}an"],
    ["talk|(|s|)", "talk(s"],
    ["counter|-|revolutionaries|-|in|-|exile", "Counter-Revolutionaries-in-Exile"],
  ],
  before: [
    "",
    "",
    "",
    "",
    "",
    "(",
    "«",
    "“",
    "\"",
    "'",
    "(|“",
    "\u{200f}",
    "[|\u{200f}",
    "-",
    "-|«",
    "—",
    "…",
    ".",
  ],
  after: [
    "",
    "",
    "",
    ".",
    ".",
    ",",
    "،",
    "؟",
    ":",
    "…",
    ")",
    "»",
    "’",
    ".|”",
    ")|,",
    ".|\u{200f}",
    "-",
    "»|-|،",
    "—",
  ],
}

fn Sentence.text(self) -> Text {
  @indent + @words.map(word => word.text + word.space).join("")
}

fn Sentence.spaced(self) -> Text {
  @indent
    + @words.map(word => word.text + (if word.space == "" { " " } else { word.space })).join("")
}

fn Sentence.is_cut(self) -> Bool { unicode.words(@text()).size < @words.size }

// These and the two dashes are the only punctuation in the sentences.
const quotes_and_brackets = "()[]«»“”\""
const apostrophes = "'’"
const visible_stops = ".,:…،؟"
const stops = visible_stops + "\u{200f}"
const punctuation = quotes_and_brackets + apostrophes + "‘" + stops
const dashes = "-—"

fn without_first(text: Str, chars: Str) -> Str {
  from text

  var rest = text
  while chars.chars.first_where(char => rest.starts_with("{char}")) is some(char) {
    rest = rest[char.utf8_size()..]
  }

  rest
}

fn without_last(text: Str, chars: Str) -> Str {
  from text

  var rest = text
  while chars.chars.first_where(char => rest.ends_with("{char}")) is some(char) {
    rest = rest[..rest.size - char.utf8_size()]
  }

  rest
}

// The punctuation that isn't part of a word, before its first character or after its last.
fn ignored_beside(edge: Char?, is_before: Bool) -> Text {
  match edge {
    none => punctuation
    some('ء'..='\u{652}' | 'ٱ') => punctuation + dashes
    some('0'..='9' | '٠'..='٩') if is_before => punctuation.replace(".", "") + "—"
    else => punctuation + "—"
  }
}

// The bytes of a word without the punctuation that's attached to it.
fn bare_part(word: Str) -> Span {
  inner = without_last(without_first(word, punctuation + dashes), punctuation + dashes).char_list()
  start = word.size - without_first(word, ignored_beside(inner.first(), true)).size
  end = without_last(word, ignored_beside(inner.last(), false)).size
  if start < end { Span { start, end } } else { Span { start: 0, end: word.size } }
}

table matched_as(char: Char) -> Text {
  '\u{64e}'..='\u{652}' or 'ـ'        => ""
  '\u{306}' or '\u{ad}' or '\u{200f}' => ""
  'أ' or 'إ' or 'آ' or 'ٱ'            => "ا"
  'ğ'                                 => "g"
  '‘' or '’'                          => "'"
  '…'                                 => "..."
  '٠'                                 => "0"
  '٢'                                 => "2"
  '٧'                                 => "7"
  else                                => "{char.lower_ascii()}"
}

// Words match if they have the same meaning.
fn meaning_of(word: Str) -> Text {
  bare = bare_part(word)
  plain = word[bare.start..bare.end].chars.map(matched_as).join("")
  if plain.is_empty() { word } else { plain }
}

// Texts are the same to an editor if they have the same words here.
fn words_as_read(text: Str) -> List<Text> {
  visible = text.replace("\u{ad}", "").replace("\u{200f}", "")
  unicode.words(visible).map(word => unicode.nfc(word))
}

fn meanings_as_read(text: Str) -> List<Text> { words_as_read(text).map(word => meaning_of(word)) }

fn has_one_of(text: Str, chars: Str) -> Bool { chars.chars.any(char => text.contains("{char}")) }

// The bytes of some published text that its spelling keeps. The only apostrophe inside a word is
// the one in "Lebanon's".
fn spelled_part(text: Str) -> Span {
  words = unicode.words(text)
  last = words[words.size - 1]
  bare = bare_part(last)
  start = bare_part(words[0]).start
  end = text.size - last.size + bare.end
  inside = text[start..end]
  has_pair = has_one_of(text[..start] + text[end..], "{apostrophes}‘")
    and has_one_of(inside.replace("n's", "").replace("n’s", ""), apostrophes)

  has_initials = ["u.s", "p.m"].any(initials => inside.lower_ascii().ends_with(initials))
  own_end = if has_initials and text[end..].starts_with(".") { end + 1 } else { end }
  if has_pair or has_one_of(inside, "{quotes_and_brackets}‘") {
    return Span {
      start: min(start, text.size - without_first(text, stops + dashes).size),
      end: max(own_end, without_last(text, stops + dashes).size),
    }
  }

  Span { start, end: own_end }
}

// The bytes from the first word through the last as they were published, less the punctuation that
// that text has around it.
fn Sentence.bytes_of(self, first: Int, last: Int) -> Span {
  start = Sentence { indent: @indent, words: @words[..first] }.text().size
  end = Sentence { indent: @indent, words: @words[..last] }.text().size + @words[last].text.size
  kept = spelled_part(@text()[start..end])
  Span { start: start + kept.start, end: start + kept.end }
}

fn plain_search(pairs: [Pair], language: Language, typed: Str) -> List<Example> {
  phrase = unicode.words(typed).map(meaning_of)
  scan(pairs, language, phrase.size, (sentence, start) => {
    if sentence.meanings(start, phrase.size) == phrase { "" } else { none }
  })
}

fn Sentence.meanings(self, start: Int, size: Size) -> List<Text> {
  @words[start..start + size].map(word => meaning_of(word.text))
}

fn Sentence.has_article_before(self, first: Int) -> Bool {
  piece = @words.get(first - 1) else return false
  rest_of_word = unicode.words(Sentence { indent: "", words: @words[first..] }.text())[0]
  piece.space == ""
    and meaning_of(piece.text) == "ال"
    and not without_first(rest_of_word, punctuation + dashes).is_empty()
}

// Whether there's a piece here that has no links, and only quotes, brackets and stops.
fn Sentence.has_loose_punctuation(self, at: Int, links: [(Size, Size)]) -> Bool {
  @words.get(at) is some(piece)
    and without_first(piece.text, "{quotes_and_brackets}{apostrophes}‘{visible_stops}").is_empty()
    and not links.any(((_, to)) => to == at)
}

// The bytes of a translation, once it has taken in the punctuation that was cut from its ends.
fn Sentence.punctuated(self, first: Int, last: Int, links: [(Size, Size)]) -> Span {
  var low = first, high = last
  while @has_loose_punctuation(low - 1, links) and @words[low - 1].space == "" { low -= 1 }
  while @has_loose_punctuation(high + 1, links) and @words[high].space == "" { high += 1 }
  @bytes_of(low, high)
}

// `prefix_at` gives the letters of an occurrence's prefix, or none if no occurrence starts there.
fn scan(
  pairs: [Pair],
  language: Language,
  size: Size,
  prefix_at: fn(Sentence, Int) -> Text?,
) -> List<Example> {
  var all = List<Example>()
  for number, pair in pairs {
    is_arabic = language == :arabic
    source = if is_arabic { pair.arabic } else { pair.english }
    target = if is_arabic { pair.english } else { pair.arabic }
    links = pair.links.map(link => {
      if is_arabic { (link.arabic, link.english) } else { (link.english, link.arabic) }
    })

    for start in 0..source.words.size - size + 1 {
      end = start + size
      prefix = prefix_at(source, start) else continue
      linked = links.filter(((from, _)) => start <= from < end).map(((_, to)) => to)
      var mark: Span? = none
      if linked.min() is some(first) and linked.max() is some(last) {
        if not links.any(((from, to)) => first <= to <= last and (from < start or from >= end)) {
          // An article would be a word of the translation, so it can't link outside either.
          has_article = not is_arabic
            and target.has_article_before(first)
            and not links.any(((from, to)) => to == first - 1 and (from < start or from >= end))

          kept = if has_article {
            first - 1
          } else {
            first_kept(target, linked, prefix, first, last)
          }

          mark = target.punctuated(kept, last, links)
        }
      }

      all.push(Example {
        pair: number,
        source: Quote { text: source.text(), mark: source.bytes_of(start, end - 1) },
        target: Quote { text: target.text(), mark },
      })
    }
  }

  all
}

fn wide_search(pairs: [Pair], language: Language, typed: Str, skip: [Text]) -> List<Example> {
  phrase = unicode.words(typed).map(meaning_of)
  at = if language == :arabic { 0 } else { phrase.size - 1 }
  scan(pairs, language, phrase.size, (sentence, start) => {
    found = sentence.meanings(start, phrase.size)
    if found == phrase { return "" }
    if found[..at] != phrase[..at] or found[at + 1..] != phrase[at + 1..] { return none }
    if skip.map(word => meaning_of(word)).has(found[at]) { return none }
    if language == :english {
      ending = try found[at].strip_prefix(phrase[at])
      return if ending is "'s" | ".'s" { "" } else { none }
    }

    if sentence.words.get(start - 1) is some(piece)
        and piece.space == ""
        and meaning_of(piece.text) is "ل" | "ول" | "فل"
        and is_shortened(found[0], phrase[0]) {
      return ""
    }

    prefix_of(found[0], phrase[0])
  })
}

fn is_shortened(found: Str, word: Str) -> Bool {
  word.starts_with("ال") and word == (if word.starts_with("الل") { "ال" } else { "ا" }) + found
}

// This takes letters off the published word, where the package puts them on the typed one.
fn prefix_of(found: Str, word: Str) -> Text? {
  letters = found.char_list()
  for size in 1..min(letters.size, 3) {
    is_prefix = letters[..size] is ['و' | 'ف' | 'ب' | 'ل' | 'ك'] | ['و' | 'ف', 'ب' | 'ل' | 'ك']
    prefix = letters[..size].map(letter => "{letter}").join("")
    rest = found[prefix.size..]
    has_word = rest == word
      or has_one_of("{letters[size]}", "«\"“”(") and rest[letters[size].utf8_size()..] == word
      or letters[size - 1] == 'ل' and is_shortened(rest, word)

    if is_prefix and has_word { return prefix }
  }

  none
}

table letter_for(meaning: Str) -> Char? {
  "and"                          => 'و'
  "so"                           => 'ف'
  "in" or "at" or "with" or "by" => 'ب'
  "to" or "for" or "of"          => 'ل'
  "as" or "like"                 => 'ك'
  else                           => none
}

// The first word of a stretch that its occurrence's prefix leaves.
fn first_kept(target: Sentence, linked: [Size], prefix: Str, first: Size, last: Size) -> Size {
  var kept = first
  for letter in prefix.chars {
    stretch = Sentence { indent: "", words: target.words[kept..last + 1] }
    text = stretch.text()
    published = unicode.words(text)
    if published.size > 1 and letter_for(meaning_of(published[0])) == letter {
      spaced = stretch.words.find_where(word => word.space != "") else panic("it has two words")
      kept = linked.filter(word => word > kept + spaced).min() else panic("the last is linked")
    }
  }

  kept
}

fn expect_wide_report(wide: WideReport, all: [Example], max_examples: Size) {
  expect_report(wide.report, all, max_examples)
  forms = all
    .map(example => text_in_mark(example.source))
    .group_by(text => meanings_as_read(text))
    .values()
    .sorted_by(texts => -texts.size)

  expect wide.forms.map(form => (form.text, Int(form.count)))
    == forms.map(texts => (spellings_of(texts)[0].0, texts.size))
}

// Each spelling as it was most often published, and its count, with the commonest first.
fn spellings_of(texts: [Text]) -> List<(Text, Int)> {
  spellings = texts.group_by(text => words_as_read(text)).values().sorted_by(same => -same.size)
  spellings.map(same => {
    (same.group_by(text => text).values().sorted_by(exact => -exact.size)[0][0], same.size)
  })
}

fn expect_report(report: Report, all: [Example], max_examples: Size) {
  expect report.occurrences == all.size
  unclear = all.filter(example => example.target.mark is none)
  expect report.unclear.count == unclear.size
  expect report.unclear.examples == unclear.first_items(max_examples)

  groups = all
    .filter(example => example.target.mark is not none)
    .group_by(example => meanings_as_read(text_in_mark(example.target)))
    .values()
    .sorted_by(group => -group.size)

  expect report.translations.size == groups.size
  for i, translation in report.translations {
    examples = groups[i]
    expect translation.count == examples.size
    expect translation.examples == examples.first_items(max_examples)

    spellings = spellings_of(examples.map(example => text_in_mark(example.target)))
    expect translation.spellings.map(spelling => (spelling.text, Int(spelling.count))) == spellings
    expect translation.text == spellings[0].0
  }
}

fn text_in_mark(quote: Quote) -> Text {
  mark = quote.mark else panic("an unclear example's target isn't passed in")
  quote.text[mark.start..mark.end]
}

// `size` is the number of words before any are cut.
fn draw_sentence(
  edit rng: random.Rng,
  stock: Stock,
  spellings: [List<Text>],
  size: Size,
  may_cut: Bool,
) -> Sentence {
  var words = List<Word>()
  for at in 0..size {
    before = pick(edit rng, stock.before)
    spelling = pick(edit rng, spellings[rng.below(spellings.size)])
    after = pick(edit rng, stock.after)
    var text = ""
    for part in "{before}|{spelling}|{after}".split('|').list() {
      if may_cut and text != "" and part != "" and rng.below(3) > 0 {
        words.push(Word { text: replace(edit text, ""), space: "" })
      }

      text.add(part)
    }

    space = if at == size - 1 {
      ["", "\n"][rng.below(2)]
    } else {
      pick(edit rng, [" ", " ", " ", " ", "\u{a0} ", "\u{a0}", "\t"])
    }

    words.push(Word { text, space })
  }

  Sentence { indent: pick(edit rng, ["", "", "\t"]), words }
}

// Most links are near the diagonal. A few go anywhere, which in a long sentence is an exception.
fn draw_pair(edit rng: random.Rng, stock: Stock, may_cut: Bool) -> Pair {
  max_size = if rng.below(4) == 0 { 50 } else { 7 }
  arabic_sentence = draw_sentence(edit rng, stock, stock.arabic, rng.below(max_size), may_cut)
  english_sentence = draw_sentence(edit rng, stock, stock.english, rng.below(max_size), may_cut)
  arabic_size = arabic_sentence.words.size
  english_size = english_sentence.words.size
  var links = List<Link>()
  if arabic_size > 0 and english_size > 0 {
    for _ in 0..rng.below(arabic_size + english_size) {
      arabic = rng.below(arabic_size)
      near = min(arabic * english_size / arabic_size + rng.below(2), english_size - 1)
      english = if rng.below(8) == 0 { rng.below(english_size) } else { near }
      links.push(Link { arabic, english })
    }
  }

  Pair { arabic: arabic_sentence, english: english_sentence, links }
}

fn index_of(pairs: [Pair]) -> Index {
  var builder = Builder.new()
  for pair in pairs {
    if pair.arabic.is_cut() or pair.english.is_cut() {
      builder.add_segmented(
        Segmented { text: pair.arabic.text(), words: pair.arabic.spaced() },
        Segmented { text: pair.english.text(), words: pair.english.spaced() },
        pair.links,
      )
    } else {
      builder.add(pair.arabic.text(), pair.english.text(), pair.links)
    }
  }

  builder.finish()
}

test "searches agree with a plain version" (seed: u32, has_cuts: Bool) {
  set_time_limit(120s)
  var rng = random.new(seed)
  pairs =
    List.filled_by(1 + rng.below(24), _ => draw_pair(edit rng, tidy, has_cuts and rng.below(3) > 0))
  index = index_of(pairs)
  for language in Language.all {
    spellings = if language == :arabic { arabic_words } else { english_words }
    for size in [1, 1, 2, 2, 3, 4] {
      phrase = draw_sentence(edit rng, tidy, spellings, size, has_cuts)
      typed = phrase.words[..size].map(word => word.text).join(" ")
      max_examples = [0, 2, 1000][rng.below(3)]
      report = index.search(language, typed, max_examples)
      expect_report(report, plain_search(pairs, language, typed), max_examples)
    }
  }
}

fn Pair.words_in(self, language: Language) -> List<Text> {
  (if language == :arabic { @arabic.words } else { @english.words }).map(word => word.text)
}

// Each phrase is some words in a row from the archive, and may run on into the next sentence.
fn expect_drawn_searches(edit rng: random.Rng, pairs: [Pair], index: Index, count: Size) {
  for language in Language.all {
    words = pairs.flat_map(pair => pair.words_in(language))
    if words.is_empty() { continue }
    for _ in 0..count {
      typed = words[rng.below(words.size)..].first_items(1 + rng.below(1 + rng.below(9))).join(" ")
      max_examples = [0, 2, 1000][rng.below(3)]
      report = index.search(language, typed, max_examples)
      expect_report(report, plain_search(pairs, language, typed), max_examples)
    }
  }
}

test "searches among quotes, brackets and initials agree with the plain version" (seed: u32) {
  set_time_limit(120s)
  var rng = random.new(seed), stock = copy untidy

  // An archive has only some of the words, so that they meet often.
  rng.shuffle(edit stock.arabic)
  rng.shuffle(edit stock.english)
  stock.arabic.truncate(1 + rng.below(8))
  stock.english.truncate(1 + rng.below(8))
  pairs = List.filled_by(1 + rng.below(16), _ => draw_pair(edit rng, stock, rng.below(2) == 0))
  expect_drawn_searches(edit rng, pairs, index_of(pairs), 5)
}

// With only a few words, every key has a short code, and the suffixes fall into few buckets.
test "searches among hundreds of different words agree with the plain version" {
  set_time_limit(120s)
  var rng = random.new(each(1, 2)), stock = copy untidy
  for n in 0..400 {
    stock.arabic.push(["كلمة|{n}", "كَلِمة{n}"])
    stock.english.push(["word|{n}", "Word{n}"])
  }

  // Pairs that are repeated, or nearly so, make long phrases tie.
  var pairs = List.filled_by(60, _ => draw_pair(edit rng, stock, rng.below(2) == 0))
  for _ in 0..60 {
    var pair = copy pairs[rng.below(pairs.size)]
    if edit pair.arabic.words.get(rng.below(12)) is some(word) { word.text = "في" }
    if edit pair.english.words.get(rng.below(12)) is some(word) { word.text = "of" }
    pairs.push(pair)
  }

  expect_drawn_searches(edit rng, pairs, index_of(pairs), 40)
}

// This many hits are counted in several parts, and give a translation dozens of variants.
test "a common word's report agrees with the plain version" {
  set_time_limit(120s)
  var rng = random.new(3)
  may_cut = each(false, true)
  pairs = List.filled_by(1400, _ => Pair {
    arabic: draw_sentence(edit rng, tidy, arabic_words[..1], 3, false),
    english: draw_sentence(edit rng, tidy, english_words[..2], 3, may_cut),
    links: List.filled_by(3, _ => Link { arabic: rng.below(3), english: rng.below(3) }),
  })

  index = index_of(pairs)
  found = plain_search(pairs, :arabic, "امن")
  for max_examples in [3, 1000] {
    expect_report(index.search(:arabic, "امن", max_examples), found, max_examples)
  }
}

// A row of `stems` has one word's spellings. Some are wrongly shortened, or have a false prefix.
const stems: List<List<Text>> = [
  ["غزة", "غـزة"],
  ["الأمم", "الامم", "لأمم", "أمم"],
  ["اللجنة", "لجنة", "للجنة", "جنة"],
  ["حث", "بحث"],
]

const fronts: List<Text> =
  "و و ف ب ل ل ل ك وَ لـ و|ب و|ل ف|ل ف|ك و|ك ف|ب ب|و ب|ل س".words().map(front => front)

const inner_marks: List<Text> = ["«", "\"", "“", "”", "(", "[", "«|("]

const wide_english: List<List<Text>> = [
  ["and", "And"],
  ["so", "as", "like"],
  ["in", "at", "wi|th", "by", "in|-|house"],
  ["to", "for", "of"],
  ["un", "UN", "un|'s", "Un|’s", "un|.|'s", "un|s"],
  ["U.S", "U.S|.|'s", "u.s|.|’s"],
]

fn draw_wide_stock(edit rng: random.Rng) -> Stock {
  var arabic = List<List<Text>>()
  for _ in 0..1 + rng.below(3) {
    row = stems[rng.below(stems.size)]
    arabic.push(row)
    arabic.push(List.filled_by(8, _ => {
      mark = if rng.below(4) == 0 { pick(edit rng, inner_marks) } else { "" }
      "{pick(edit rng, fronts)}|{mark}|{pick(edit rng, row)}"
    }))
  }

  arabic.push(["ل"])
  Stock { ..(if rng.below(3) == 0 { untidy } else { tidy }), arabic, english: wide_english }
}

// Each Arabic word links to a few English ones in a row, so most stretches have words to drop.
fn draw_wide_pair(edit rng: random.Rng, stock: Stock, may_cut: Bool) -> Pair {
  size = 1 + rng.below(4)
  arabic_sentence = draw_sentence(edit rng, stock, stock.arabic, size, may_cut)
  english_sentence = draw_sentence(edit rng, stock, stock.english, 3 * size, may_cut)
  (arabic_size, english_size) = (arabic_sentence.words.size, english_sentence.words.size)
  var links = List<Link>()
  for english in 0..english_size {
    if rng.below(5) > 0 {
      links.push(Link { arabic: english * arabic_size / english_size, english })
    }

    if rng.below(20) == 0 { links.push(Link { arabic: rng.below(arabic_size), english }) }
  }

  Pair { arabic: arabic_sentence, english: english_sentence, links }
}

// The word that may have something attached is a bare one, and any other is from the archive.
fn draw_wide_phrase(edit rng: random.Rng, language: Language, words: [Text]) -> Text {
  other = if rng.below(3) == 0 { pick(edit rng, words) } else { "" }
  match language {
    :arabic => "{stems[rng.below(stems.size)][rng.below(2)]} {other}"
    :english => "{other} {pick(edit rng, ["UN", "U.S."])}"
  }
}

test "wide searches agree with the plain version" (seed: u32) {
  set_time_limit(120s)
  var rng = random.new(seed)
  stock = draw_wide_stock(edit rng)
  pairs = List.filled_by(1 + rng.below(24), _ => draw_wide_pair(edit rng, stock, rng.below(2) == 0))
  index = index_of(pairs)
  for language in Language.all {
    words = pairs.flat_map(pair => pair.words_in(language))
    for _ in 0..5 {
      typed = draw_wide_phrase(edit rng, language, words)
      skip = List.filled_by(rng.below(4), _ => pick(edit rng, words))
      max_examples = [0, 2, 1000][rng.below(3)]
      wide = index.wide_search(language, typed, max_examples, skip)
      expect_wide_report(wide, wide_search(pairs, language, typed, skip), max_examples)
    }
  }
}

// These hits are counted in several parts.
test "a common word's wide report agrees with the plain version" {
  set_time_limit(120s)
  var rng = random.new(4)
  stock = Stock { ..tidy, arabic: [["غزة", "وغزة", "وبغزة", "لـ«غزة"]], english: wide_english }
  pairs = List.filled_by(1700, _ => draw_wide_pair(edit rng, stock, false))
  found = wide_search(pairs, :arabic, "غزة", [])
  expect found.size > 4000
  expect_wide_report(index_of(pairs).wide_search(:arabic, "غزة"), found, 3)
}

fn examples_of(report: Report) -> List<Example> {
  report.translations.flat_map(translation => translation.examples) + report.unclear.examples
}

// This is the harm in widening, and doesn't go by the rules of what's attached.
test "a wide search has each plain example, whatever is skipped" (seed: u32) {
  set_time_limit(120s)
  var rng = random.new(seed)
  stock = draw_wide_stock(edit rng)
  pairs = List.filled_by(1 + rng.below(12), _ => draw_wide_pair(edit rng, stock, rng.below(2) == 0))
  index = index_of(pairs)
  for language in Language.all {
    words = pairs.flat_map(pair => pair.words_in(language))
    typed = words[rng.below(words.size)..].first_items(1 + rng.below(2)).join(" ")
    plain = index.search(language, typed, 1000)
    wide = examples_of(index.wide_search(language, typed, 1000).report)
    for example in examples_of(plain) { expect wide.has(example) }
    expect index.wide_search(language, typed, 1000, skip: words).report == plain
  }
}

// Only some of these are articles, and only when they're cut in the right place.
const article_words: List<List<Text>> = [
  ["ال|عراق", "اَلْ|عراق", "ٱل|عراق", "الـ|«|عراق", "ا|ل|عراق"],
  ["و|ال|يمن", "ب|ال|يمن", "ل|ليمن", "ال|ال|يمن"],
  ["عراق", "يمن", "آل", "ال"],
]

fn draw_article_pairs(edit rng: random.Rng, around: Stock, count: Size) -> List<Pair> {
  // The English quotes some Arabic, whose article no search takes in.
  english: List<List<Text>> = [["un", "UN", "un|'s"], ["the", "al-|un", "ال|عراق"]]
  stock = Stock { ..around, arabic: article_words, english }
  List.filled_by(count, _ => draw_pair(edit rng, stock, rng.below(4) > 0))
}

test "searches among cut articles agree with the plain version" (seed: u32, is_tidy: Bool) {
  set_time_limit(120s)
  var rng = random.new(seed)
  pairs = draw_article_pairs(edit rng, if is_tidy { tidy } else { untidy }, 1 + rng.below(12))
  index = index_of(pairs)
  expect_drawn_searches(edit rng, pairs, index, 3)
  for (language, typed) in [(Language.english, "un"), (Language.arabic, "عراق")] {
    wide = index.wide_search(language, typed, 1000)
    expect_wide_report(wide, wide_search(pairs, language, typed, []), 1000)
  }
}

// These hits are counted in several parts.
test "a common word's report among cut articles agrees with the plain version" {
  set_time_limit(120s)
  var rng = random.new(5)
  pairs = draw_article_pairs(edit rng, tidy, 1400)
  found = plain_search(pairs, :english, "un")
  expect found.size > 4000
  expect_report(index_of(pairs).search(:english, "un"), found, 3)
}
