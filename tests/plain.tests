// A plain version of the package, written from SPEC.md, README.md and NOTES.md. It keeps every
// link, scans every sentence, and calls none of the package's code. It knows only the characters
// that drawing.tests uses.
import precedent { Example, Language, Link, Quote, Span }
import unicode

// A word as the links number it. It has no space after it if it was cut from the next one.
pub data Word { text: Text, space: Text }
pub data Sentence { indent: Text, words: List<Word> }
pub data Pair { arabic: Sentence, english: Sentence, links: List<Link> }

pub fn Sentence.text(self) -> Text {
  @indent + @words.map(word => word.text + word.space).join("")
}

// These and the two dashes are the only punctuation in the sentences.
const quotes_and_brackets = "()[]«»“”\""
const apostrophes = "'’"
const visible_stops = ".,:…،؟"
const stops = visible_stops + "\u{200f}"
const punctuation = quotes_and_brackets + apostrophes + "‘" + stops
const dashes = "-—"

fn without_first(text: Str, chars: Str) -> Str {
  from text

  var rest = text
  while chars.chars.first_where(char => rest.starts_with("{char}")) is some(char) {
    rest = rest[char.utf8_size()..]
  }

  rest
}

fn without_last(text: Str, chars: Str) -> Str {
  from text

  var rest = text
  while chars.chars.first_where(char => rest.ends_with("{char}")) is some(char) {
    rest = rest[..rest.size - char.utf8_size()]
  }

  rest
}

// The punctuation that isn't part of a word, before its first character or after its last.
fn ignored_beside(edge: Char?, is_before: Bool) -> Text {
  match edge {
    none => punctuation
    some('ء'..='\u{652}' | 'ٱ') => punctuation + dashes
    some('0'..='9' | '٠'..='٩') if is_before => punctuation.replace(".", "") + "—"
    else => punctuation + "—"
  }
}

// The bytes of a word without the punctuation that's attached to it.
fn bare_part(word: Str) -> Span {
  inner = without_last(without_first(word, punctuation + dashes), punctuation + dashes).char_list()
  start = word.size - without_first(word, ignored_beside(inner.first(), true)).size
  end = without_last(word, ignored_beside(inner.last(), false)).size
  if start < end { Span { start, end } } else { Span { start: 0, end: word.size } }
}

table matched_as(char: Char) -> Text {
  '\u{64e}'..='\u{652}' or 'ـ'        => ""
  '\u{306}' or '\u{ad}' or '\u{200f}' => ""
  'أ' or 'إ' or 'آ' or 'ٱ'            => "ا"
  'ğ'                                 => "g"
  '‘' or '’'                          => "'"
  '…'                                 => "..."
  '٠'                                 => "0"
  '٢'                                 => "2"
  '٧'                                 => "7"
  else                                => "{char.lower_ascii()}"
}

// Words match if they have the same meaning.
fn meaning_of(word: Str) -> Text {
  bare = bare_part(word)
  plain = word[bare.start..bare.end].chars.map(matched_as).join("")
  if plain.is_empty() { word } else { plain }
}

// Texts are the same to an editor if they have the same words here.
fn words_as_read(text: Str) -> List<Text> {
  visible = text.replace("\u{ad}", "").replace("\u{200f}", "")
  unicode.words(visible).map(word => unicode.nfc(word))
}

pub fn meanings_as_read(text: Str) -> List<Text> {
  words_as_read(text).map(word => meaning_of(word))
}

fn has_one_of(text: Str, chars: Str) -> Bool { chars.chars.any(char => text.contains("{char}")) }

// The bytes of some published text that its spelling keeps. The only apostrophe inside a word is
// the one in "Lebanon's".
fn spelled_part(text: Str) -> Span {
  words = unicode.words(text)
  last = words[words.size - 1]
  bare = bare_part(last)
  start = bare_part(words[0]).start
  end = text.size - last.size + bare.end
  inside = text[start..end]
  has_pair = has_one_of(text[..start] + text[end..], "{apostrophes}‘")
    and has_one_of(inside.replace("n's", "").replace("n’s", ""), apostrophes)

  has_initials = ["u.s", "p.m"].any(initials => inside.lower_ascii().ends_with(initials))
  own_end = if has_initials and text[end..].starts_with(".") { end + 1 } else { end }
  if has_pair or has_one_of(inside, "{quotes_and_brackets}‘") {
    return Span {
      start: min(start, text.size - without_first(text, stops + dashes).size),
      end: max(own_end, without_last(text, stops + dashes).size),
    }
  }

  Span { start, end: own_end }
}

// The bytes from the first word through the last as they were published, less the punctuation that
// that text has around it.
fn Sentence.bytes_of(self, first: Int, last: Int) -> Span {
  start = Sentence { indent: @indent, words: @words[..first] }.text().size
  end = Sentence { indent: @indent, words: @words[..last] }.text().size + @words[last].text.size
  kept = spelled_part(@text()[start..end])
  Span { start: start + kept.start, end: start + kept.end }
}

pub fn plain_search(pairs: [Pair], language: Language, typed: Str) -> List<Example> {
  phrase = unicode.words(typed).map(meaning_of)
  scan(pairs, language, phrase.size, (sentence, start) => {
    if sentence.meanings(start, phrase.size) == phrase { "" } else { none }
  })
}

fn Sentence.meanings(self, start: Int, size: Size) -> List<Text> {
  @words[start..start + size].map(word => meaning_of(word.text))
}

fn Sentence.has_article_before(self, first: Int) -> Bool {
  piece = @words.get(first - 1) else return false
  rest_of_word = unicode.words(Sentence { indent: "", words: @words[first..] }.text())[0]
  piece.space == ""
    and meaning_of(piece.text) == "ال"
    and not without_first(rest_of_word, punctuation + dashes).is_empty()
}

// Whether there's a piece here that has no links, and only quotes, brackets and stops.
fn Sentence.has_loose_punctuation(self, at: Int, links: [(Size, Size)]) -> Bool {
  @words.get(at) is some(piece)
    and without_first(piece.text, "{quotes_and_brackets}{apostrophes}‘{visible_stops}").is_empty()
    and not links.any(((_, to)) => to == at)
}

// The bytes of a translation, once it has taken in the punctuation that was cut from its ends.
fn Sentence.punctuated(self, first: Int, last: Int, links: [(Size, Size)]) -> Span {
  var low = first, high = last
  while @has_loose_punctuation(low - 1, links) and @words[low - 1].space == "" { low -= 1 }
  while @has_loose_punctuation(high + 1, links) and @words[high].space == "" { high += 1 }
  @bytes_of(low, high)
}

// `prefix_at` gives the letters of an occurrence's prefix, or none if no occurrence starts there.
fn scan(
  pairs: [Pair],
  language: Language,
  size: Size,
  prefix_at: fn(Sentence, Int) -> Text?,
) -> List<Example> {
  var all = List<Example>()
  for number, pair in pairs {
    is_arabic = language == :arabic
    source = if is_arabic { pair.arabic } else { pair.english }
    target = if is_arabic { pair.english } else { pair.arabic }
    links = pair.links.map(link => {
      if is_arabic { (link.arabic, link.english) } else { (link.english, link.arabic) }
    })

    for start in 0..source.words.size - size + 1 {
      end = start + size
      prefix = prefix_at(source, start) else continue
      linked = links.filter(((from, _)) => start <= from < end).map(((_, to)) => to)
      var mark: Span? = none
      if linked.min() is some(first) and linked.max() is some(last) {
        if not links.any(((from, to)) => first <= to <= last and (from < start or from >= end)) {
          // An article would be a word of the translation, so it can't link outside either.
          has_article = not is_arabic
            and target.has_article_before(first)
            and not links.any(((from, to)) => to == first - 1 and (from < start or from >= end))

          kept = if has_article {
            first - 1
          } else {
            first_kept(target, linked, prefix, first, last)
          }

          mark = target.punctuated(kept, last, links)
        }
      }

      all.push(Example {
        pair: number,
        source: Quote { text: source.text(), mark: source.bytes_of(start, end - 1) },
        target: Quote { text: target.text(), mark },
      })
    }
  }

  all
}

pub fn wide_search(pairs: [Pair], language: Language, typed: Str, skip: [Text]) -> List<Example> {
  phrase = unicode.words(typed).map(meaning_of)
  at = if language == :arabic { 0 } else { phrase.size - 1 }
  scan(pairs, language, phrase.size, (sentence, start) => {
    found = sentence.meanings(start, phrase.size)
    if found == phrase { return "" }
    if found[..at] != phrase[..at] or found[at + 1..] != phrase[at + 1..] { return none }
    if skip.map(word => meaning_of(word)).has(found[at]) { return none }
    if language == :english {
      ending = try found[at].strip_prefix(phrase[at])
      return if ending is "'s" | ".'s" { "" } else { none }
    }

    if sentence.words.get(start - 1) is some(piece)
        and piece.space == ""
        and meaning_of(piece.text) is "ل" | "ول" | "فل"
        and is_shortened(found[0], phrase[0]) {
      return ""
    }

    prefix_of(found[0], phrase[0])
  })
}

fn is_shortened(found: Str, word: Str) -> Bool {
  word.starts_with("ال") and word == (if word.starts_with("الل") { "ال" } else { "ا" }) + found
}

// This takes letters off the published word, where the package puts them on the typed one.
fn prefix_of(found: Str, word: Str) -> Text? {
  letters = found.char_list()
  for size in 1..min(letters.size, 3) {
    is_prefix = letters[..size] is ['و' | 'ف' | 'ب' | 'ل' | 'ك'] | ['و' | 'ف', 'ب' | 'ل' | 'ك']
    prefix = letters[..size].map(letter => "{letter}").join("")
    rest = found[prefix.size..]
    has_word = rest == word
      or has_one_of("{letters[size]}", "«\"“”(") and rest[letters[size].utf8_size()..] == word
      or letters[size - 1] == 'ل' and is_shortened(rest, word)

    if is_prefix and has_word { return prefix }
  }

  none
}

table letter_for(meaning: Str) -> Char? {
  "and"                          => 'و'
  "so"                           => 'ف'
  "in" or "at" or "with" or "by" => 'ب'
  "to" or "for" or "of"          => 'ل'
  "as" or "like"                 => 'ك'
  else                           => none
}

// The first word of a stretch that its occurrence's prefix leaves.
fn first_kept(target: Sentence, linked: [Size], prefix: Str, first: Size, last: Size) -> Size {
  var kept = first
  for letter in prefix.chars {
    stretch = Sentence { indent: "", words: target.words[kept..last + 1] }
    text = stretch.text()
    published = unicode.words(text)
    if published.size > 1 and letter_for(meaning_of(published[0])) == letter {
      spaced = stretch.words.find_where(word => word.space != "") else panic("it has two words")
      kept = linked.filter(word => word > kept + spaced).min() else panic("the last is linked")
    }
  }

  kept
}

// Each spelling as it was most often published, and its count, with the commonest first.
pub fn spellings_of(texts: [Text]) -> List<(Text, Int)> {
  spellings = texts.group_by(text => words_as_read(text)).values().sorted_by(same => -same.size)
  spellings.map(same => {
    (same.group_by(text => text).values().sorted_by(exact => -exact.size)[0][0], same.size)
  })
}

pub fn text_in_mark(quote: Quote) -> Text {
  mark = quote.mark else panic("an unclear example's target isn't passed in")
  quote.text[mark.start..mark.end]
}
