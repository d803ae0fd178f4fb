// A plain version of the package, written from SPEC.md, README.md and NOTES.md. It keeps every
// link, scans every sentence, and calls none of the package's code. It knows only the characters
// that drawing.tests uses.
//
// From the top, it finds the occurrences, translates each, and counts them into a report. Then it
// says how a text is spelled, and which words match.
import precedent {
  Example, Form, Language, Link, Quote, Report, Span, Spelling, Translation, Unclear, WideReport,
}
import unicode

// A word as the links number it. It has no space after it if it was cut from the next one.
pub data Word { text: Text, space: Text }
pub data Sentence { indent: Text, words: List<Word> }
pub data Pair { arabic: Sentence, english: Sentence, links: List<Link> }

pub fn Sentence.text(self) -> Text {
  @indent + @words.map(word => word.text + word.space).join("")
}

pub fn occurrences(pairs: [Pair], language: Language, typed: Str) -> List<Example> {
  phrase = unicode.words(typed).map(meaning_of)
  scan(pairs, language, phrase.size, (sentence, start) => {
    if sentence.meanings(start, phrase.size) == phrase { "" } else { none }
  })
}

pub fn wide_occurrences(
  pairs: [Pair],
  language: Language,
  typed: Str,
  skip: [Text],
) -> List<Example> {
  phrase = unicode.words(typed).map(meaning_of)
  at = if language == :arabic { 0 } else { phrase.size - 1 }
  scan(pairs, language, phrase.size, (sentence, start) => {
    found = sentence.meanings(start, phrase.size)
    if found == phrase { return "" }
    if found[..at] != phrase[..at] or found[at + 1..] != phrase[at + 1..] { return none }
    if skip.map(word => meaning_of(word)).has(found[at]) { return none }
    if language == :english {
      ending = try found[at].strip_prefix(phrase[at])
      return if ending is "'s" | ".'s" { "" } else { none }
    }

    if sentence.words.get(start - 1) is some(piece)
        and piece.space == ""
        and meaning_of(piece.text) is "ل" | "ول" | "فل"
        and is_shortened(found[0], phrase[0]) {
      return ""
    }

    prefix_of(found[0], phrase[0])
  })
}

fn Sentence.meanings(self, start: Int, size: Size) -> List<Text> {
  @words[start..start + size].map(word => meaning_of(word.text))
}

fn is_shortened(found: Str, word: Str) -> Bool {
  word.starts_with("ال") and word == (if word.starts_with("الل") { "ال" } else { "ا" }) + found
}

// This takes letters off the published word, where the package puts them on the typed one.
fn prefix_of(found: Str, word: Str) -> Text? {
  letters = found.char_list()
  for size in 1..min(letters.size, 3) {
    is_prefix = letters[..size] is ['و' | 'ف' | 'ب' | 'ل' | 'ك'] | ['و' | 'ف', 'ب' | 'ل' | 'ك']
    prefix = letters[..size].map(letter => "{letter}").join("")
    rest = found[prefix.size..]
    has_word = rest == word
      or has_one_of("{letters[size]}", "«\"“”(") and rest[letters[size].utf8_size()..] == word
      or letters[size - 1] == 'ل' and is_shortened(rest, word)

    if is_prefix and has_word { return prefix }
  }

  none
}

// Returns every occurrence as an example. `prefix_at` gives the letters of an occurrence's prefix,
// or none if no occurrence starts there.
fn scan(
  pairs: [Pair],
  language: Language,
  size: Size,
  prefix_at: fn(Sentence, Int) -> Text?,
) -> List<Example> {
  var all = List<Example>()
  for number, pair in pairs {
    source = if language == :arabic { pair.arabic } else { pair.english }
    target = if language == :arabic { pair.english } else { pair.arabic }
    links = pair.links_from(language)
    for start in 0..source.words.size - size + 1 {
      prefix = prefix_at(source, start) else continue
      mark = translation(language, target, links, Span { start, end: start + size }, prefix)
      all.push(Example {
        pair: number,
        source: Quote { text: source.text(), mark: source.bytes_of(start, start + size - 1) },
        target: Quote { text: target.text(), mark },
      })
    }
  }

  all
}

// Each link's word in this language, and then its word in the other.
fn Pair.links_from(self, language: Language) -> List<(Size, Size)> {
  @links.map(link => {
    if language == :arabic { (link.arabic, link.english) } else { (link.english, link.arabic) }
  })
}

// The bytes of `target` that translate the words of `phrase`, or none if that's unclear.
fn translation(
  searched: Language,
  target: Sentence,
  links: [(Size, Size)],
  phrase: Span,
  prefix: Str,
) -> Span? {
  linked = links.filter(((from, _)) => phrase.start <= from < phrase.end).map(((_, to)) => to)
  first = try linked.min()
  last = try linked.max()
  if links_outside(links, phrase, first, last) { return none }

  // An article would be a word of the translation, so it can't link outside either.
  has_article = searched == :english
    and target.has_article_before(first)
    and not links_outside(links, phrase, first - 1, first - 1)

  kept = if has_article { first - 1 } else { first_kept(target, linked, prefix, first, last) }
  target.punctuated(kept, last, links)
}

// Whether a word from `first` through `last` links outside the phrase.
fn links_outside(links: [(Size, Size)], phrase: Span, first: Int, last: Int) -> Bool {
  links.any(((from, to)) => first <= to <= last and (from < phrase.start or from >= phrase.end))
}

fn Sentence.has_article_before(self, first: Int) -> Bool {
  piece = @words.get(first - 1) else return false
  rest_of_word = unicode.words(Sentence { indent: "", words: @words[first..] }.text())[0]
  piece.space == ""
    and meaning_of(piece.text) == "ال"
    and not without_first(rest_of_word, punctuation + dashes).is_empty()
}

// The first word of a stretch that its occurrence's prefix leaves.
fn first_kept(target: Sentence, linked: [Size], prefix: Str, first: Size, last: Size) -> Size {
  var kept = first
  for letter in prefix.chars {
    stretch = Sentence { indent: "", words: target.words[kept..last + 1] }
    text = stretch.text()
    published = unicode.words(text)
    if published.size > 1 and letter_for(meaning_of(published[0])) == letter {
      spaced = stretch.words.find_where(word => word.space != "") else panic("it has two words")
      kept = linked.filter(word => word > kept + spaced).min() else panic("the last is linked")
    }
  }

  kept
}

table letter_for(meaning: Str) -> Char? {
  "and"                          => 'و'
  "so"                           => 'ف'
  "in" or "at" or "with" or "by" => 'ب'
  "to" or "for" or "of"          => 'ل'
  "as" or "like"                 => 'ك'
  else                           => none
}

// The bytes of a translation, once it has taken in the punctuation that was cut from its ends.
fn Sentence.punctuated(self, first: Int, last: Int, links: [(Size, Size)]) -> Span {
  var low = first, high = last
  while @has_loose_punctuation(low - 1, links) and @words[low - 1].space == "" { low -= 1 }
  while @has_loose_punctuation(high + 1, links) and @words[high].space == "" { high += 1 }
  @bytes_of(low, high)
}

// Whether there's a piece here that has no links, and only quotes, brackets and stops.
fn Sentence.has_loose_punctuation(self, at: Int, links: [(Size, Size)]) -> Bool {
  @words.get(at) is some(piece)
    and without_first(piece.text, "{quotes_and_brackets}{apostrophes}‘{visible_stops}").is_empty()
    and not links.any(((_, to)) => to == at)
}

pub fn report(all: [Example], max_examples: Size) -> Report {
  unclear = all.filter(example => example.target.mark is none)
  translations = all
    .filter(example => example.target.mark is not none)
    .group_by(example => meanings_as_read(text_in_mark(example.target)))
    .values()
    .sorted_by(group => -group.size)
    .map(group => {
      spellings = spellings_of(group.map(example => text_in_mark(example.target)))
      examples = group.first_items(max_examples)
      Translation { text: spellings[0].text, count: group.size, spellings, examples }
    })

  Report {
    occurrences: all.size,
    translations,
    unclear: Unclear { count: unclear.size, examples: unclear.first_items(max_examples) },
  }
}

pub fn wide_report(all: [Example], max_examples: Size) -> WideReport {
  forms = all
    .map(example => text_in_mark(example.source))
    .group_by(text => meanings_as_read(text))
    .values()
    .sorted_by(texts => -texts.size)
    .map(texts => Form { text: spellings_of(texts)[0].text, count: texts.size })

  WideReport { report: report(all, max_examples), forms }
}

// Each spelling as it was most often published, and its count, with the commonest first.
fn spellings_of(texts: [Text]) -> List<Spelling> {
  spellings = texts.group_by(text => words_as_read(text)).values().sorted_by(same => -same.size)
  spellings.map(same => {
    copies = same.group_by(text => text).values().sorted_by(exact => -exact.size)
    Spelling { text: copies[0][0], count: same.size }
  })
}

fn text_in_mark(quote: Quote) -> Text {
  mark = quote.mark else panic("an unclear example's target isn't passed in")
  quote.text[mark.start..mark.end]
}

// These and the two dashes are the only punctuation in the sentences.
const quotes_and_brackets = "()[]«»“”\""
const apostrophes = "'’"
const visible_stops = ".,:…،؟"
const stops = visible_stops + "\u{200f}"
const punctuation = quotes_and_brackets + apostrophes + "‘" + stops
const dashes = "-—"

// The bytes from the first word through the last as they were published, less the punctuation that
// that text has around it.
fn Sentence.bytes_of(self, first: Int, last: Int) -> Span {
  start = Sentence { indent: @indent, words: @words[..first] }.text().size
  end = Sentence { indent: @indent, words: @words[..last] }.text().size + @words[last].text.size
  kept = spelled_part(@text()[start..end])
  Span { start: start + kept.start, end: start + kept.end }
}

// The bytes of some published text that its spelling keeps. The only apostrophe inside a word is
// the one in "Lebanon's".
fn spelled_part(text: Str) -> Span {
  words = unicode.words(text)
  last = words[words.size - 1]
  bare = bare_part(last)
  start = bare_part(words[0]).start
  end = text.size - last.size + bare.end
  inside = text[start..end]
  has_pair = has_one_of(text[..start] + text[end..], "{apostrophes}‘")
    and has_one_of(inside.replace("n's", "").replace("n’s", ""), apostrophes)

  has_initials = ["u.s", "p.m"].any(initials => inside.lower_ascii().ends_with(initials))
  own_end = if has_initials and text[end..].starts_with(".") { end + 1 } else { end }
  if has_pair or has_one_of(inside, "{quotes_and_brackets}‘") {
    return Span {
      start: min(start, text.size - without_first(text, stops + dashes).size),
      end: max(own_end, without_last(text, stops + dashes).size),
    }
  }

  Span { start, end: own_end }
}

fn meanings_as_read(text: Str) -> List<Text> { words_as_read(text).map(word => meaning_of(word)) }

// Texts are the same to an editor if they have the same words here.
fn words_as_read(text: Str) -> List<Text> {
  visible = text.replace("\u{ad}", "").replace("\u{200f}", "")
  unicode.words(visible).map(word => unicode.nfc(word))
}

// Words match if they have the same meaning.
fn meaning_of(word: Str) -> Text {
  bare = bare_part(word)
  plain = word[bare.start..bare.end].chars.map(matched_as).join("")
  if plain.is_empty() { word } else { plain }
}

table matched_as(char: Char) -> Text {
  '\u{64e}'..='\u{652}' or 'ـ'        => ""
  '\u{306}' or '\u{ad}' or '\u{200f}' => ""
  'أ' or 'إ' or 'آ' or 'ٱ'            => "ا"
  'ğ'                                 => "g"
  '‘' or '’'                          => "'"
  '…'                                 => "..."
  '٠'                                 => "0"
  '٢'                                 => "2"
  '٧'                                 => "7"
  else                                => "{char.lower_ascii()}"
}

// The bytes of a word without the punctuation that's attached to it.
fn bare_part(word: Str) -> Span {
  inner = without_last(without_first(word, punctuation + dashes), punctuation + dashes).char_list()
  start = word.size - without_first(word, ignored_beside(inner.first(), true)).size
  end = without_last(word, ignored_beside(inner.last(), false)).size
  if start < end { Span { start, end } } else { Span { start: 0, end: word.size } }
}

// The punctuation that isn't part of a word, before its first character or after its last.
fn ignored_beside(edge: Char?, is_before: Bool) -> Text {
  match edge {
    none => punctuation
    some('ء'..='\u{652}' | 'ٱ') => punctuation + dashes
    some('0'..='9' | '٠'..='٩') if is_before => punctuation.replace(".", "") + "—"
    else => punctuation + "—"
  }
}

fn without_first(text: Str, chars: Str) -> Str {
  from text

  var rest = text
  while chars.chars.first_where(char => rest.starts_with("{char}")) is some(char) {
    rest = rest[char.utf8_size()..]
  }

  rest
}

fn without_last(text: Str, chars: Str) -> Str {
  from text

  var rest = text
  while chars.chars.first_where(char => rest.ends_with("{char}")) is some(char) {
    rest = rest[..rest.size - char.utf8_size()]
  }

  rest
}

fn has_one_of(text: Str, chars: Str) -> Bool { chars.chars.any(char => text.contains("{char}")) }
