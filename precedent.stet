// A compact index of paired Arabic and English sentences, which shows how a newsroom has translated
// a phrase before.
//
//     var builder = precedent.Builder.new()
//     builder.add("الأمم المتحدة", "United Nations", precedent.parse_links("0-1 1-0"))
//     report = builder.finish().search(:english, "united nations")

pub module

import unicode
import ./index/corpus { Corpus }
import ./index/dropping { Prefixes }
import ./index/links { Ends }
import ./index/quote
import ./index/searching
import ./index/sentences { Sentence }
import ./index/span
import ./index/tally { Hits }
import ./index/true_report
import ./index/widening
import ./index/writer { Writer }

pub type Language = arabic | english
pub type Link = links.Link
pub type BadLink = links.BadLink
pub type Quote = quote.Quote
pub type Span = span.Span

// Why a pair wasn't added.
pub type Refusal =
  // The link names a word that its sentence in this language doesn't have.
  | no_such_word(Language, Link)
  // In this language, the words of a Segmented don't spell its text.
  | words_differ(Language)
  // This language's words and sentences together would be more than 2,147,483,646.
  | full(Language)

Refusal is Shown {
  fn text(self) -> Text {
    match self {
      :no_such_word(language, link) =>
        "the link {link.arabic}-{link.english} is past the end of the {language.title()} sentence"
      :words_differ(language) => "the {language.title()} words don't spell their sentence"
      :full(language) => {
        limit = corpus.max_positions
        "the index can't hold more than {limit} {language.title()} words and sentences"
      }
    }
  }
}

fn Language.title(self) -> Str {
  match self {
    :arabic => "Arabic"
    :english => "English"
  }
}

// What a search found. The translations' counts and the unclear count add up to `occurrences`.
pub data Report {
  occurrences: Size,
  // The commonest comes first, and a tie goes to the one that was added first.
  translations: List<Translation>,
  unclear: Unclear,
}

// The number of occurrences that are under a translation or unclear.
pub spec fn Report.counted(self) -> Int {
  @translations.sum(translation => translation.count) + @unclear.count
}

// What a wide search found. The forms are in the same order as a Report's translations, and their
// counts add up to its `occurrences`.
pub data WideReport { report: Report, forms: List<Form> }

// Whether the translations and the unclear add up to the occurrences, and the forms do too.
pub spec fn WideReport.is_counted_once(self) -> Bool {
  @report.counted() == @report.occurrences and @forms.sum(form => form.count) == @report.occurrences
}

// The occurrences whose marked phrases match. `text` is the commonest spelling of those.
pub data Form { text: Text, count: Size }

// `text` is the commonest of the spellings, which are in the same order as a Report's translations.
pub data Translation { text: Text, count: Size, spellings: List<Spelling>, examples: List<Example> }

// One way of writing a translation, and how often it was used. Texts that differ only in what can't
// be seen are one spelling, and `text` is the one that was published most often.
pub data Spelling { text: Text, count: Size }

// The occurrences that have no links, or whose stretch has a word that links outside the phrase.
pub data Unclear { count: Size, examples: List<Example> }

// One occurrence. `pair` is the number that `add` returned. `source` is the sentence in the
// language that was searched, with the phrase marked. `target` has its translation marked, unless
// that's unclear.
pub data Example { pair: Size, source: Quote, target: Quote }

// Reads the links that word aligners write, such as "0-0 1-2 2-1". The Arabic word's number comes
// first in each.
pub fn parse_links(line: Str) -> List<Link> fails BadLink { links.parse(line) }

// Collects sentence pairs, and then makes an Index of them.
pub type Builder { writer: Writer, pair_count: Size, max_positions: Size }
  // A pair's number is its sentences' place in the ledgers.
  claim @writer.arabic.ledger.sentences().size == @pair_count,
    @writer.english.ledger.sentences().size == @pair_count

// Every link that has been added, as the positions of its words in the whole of their languages.
spec fn Builder.links(self) -> [Ends] { @writer.links() }

spec fn Builder.sentences(self, language: Language) -> [List<u8>] {
  if language == :arabic {
    @writer.arabic.ledger.sentences()
  } else {
    @writer.english.ledger.sentences()
  }
}

// Whether the links are within their sentences, and there's room for those.
spec fn Builder.accepts(self, arabic: Sentence, english: Sentence, word_links: [Link]) -> Bool {
  (every link in word_links {
    link.arabic < arabic.word_count and link.english < english.word_count
  })
    and @writer.arabic.size + 1 + arabic.word_count <= @max_positions
    and @writer.english.size + 1 + english.word_count <= @max_positions
}

// Whether `after` has one more pair, whose links are these and whose words come after all others.
spec fn Builder.has_grown_into(
  self,
  after: Builder,
  arabic: Sentence,
  english: Sentence,
  word_links: [Link],
) -> Bool {
  // A sentence's boundary comes before its first word.
  first_arabic = @writer.arabic.size + 1
  first_english = @writer.english.size + 1
  links.is_followed_by(@links(), word_links, first_arabic, first_english, after.links())
    and after.writer.arabic.size == first_arabic + arabic.word_count
    and after.writer.english.size == first_english + english.word_count
    and after.sentences(:arabic) == @sentences(:arabic) + [arabic.text.bytes]
    and after.sentences(:english) == @sentences(:english) + [english.text.bytes]
    and after.pair_count == @pair_count + 1
    and after.max_positions == @max_positions
}

pub fn Builder.new() -> Builder {
  claim result.links().is_empty(), result.max_positions == 2_147_483_646

  Builder { writer: Writer(), pair_count: 0, max_positions: corpus.max_positions }
}

// Adds a pair and returns its number, counting from 0. Words are whatever whitespace separates.
pub fn Builder.add(edit self, arabic: Str, english: Str, word_links: [Link]) -> ignorable Size
    fails Refusal {
  claim if fails { identical(self, old self) }
  claim if sentences.split(arabic) returns first and sentences.split(english) returns second {
    succeeds == (old self).accepts(first, second, word_links)
      and (fails
        or (old self).has_grown_into(self, first, second, word_links) and result == old @pair_count)
  }

  @add_sentences(sentences.split(arabic), sentences.split(english), word_links)
}

// A sentence as it was published, and as a word aligner saw it. `words` is the same text with
// spaces added wherever a word was cut, as in "و لبنان ." for "ولبنان.".
pub data Segmented { text: Str, words: Str }

// Adds a pair whose links number the pieces that its words were cut into. A search then finds those
// pieces as words. Translations are still counted, spelled and marked as the uncut text would be.
pub fn Builder.add_segmented(
  edit self,
  arabic: Segmented,
  english: Segmented,
  word_links: [Link],
) -> ignorable Size fails Refusal {
  claim if fails { identical(self, old self) }
  claim if sentences.split_as(arabic.text, arabic.words) returns some(first)
      and sentences.split_as(english.text, english.words) returns some(second) {
    succeeds == (old self).accepts(first, second, word_links)
      and (fails
        or (old self).has_grown_into(self, first, second, word_links) and result == old @pair_count)
  }

  arabic_words = sentences.split_as(arabic.text, arabic.words) else fail :words_differ(:arabic)
  english_words = sentences.split_as(english.text, english.words) else fail :words_differ(:english)
  @add_sentences(arabic_words, english_words, word_links)
}

fn Builder.add_sentences(
  edit self,
  arabic: Sentence,
  english: Sentence,
  word_links: [Link],
) -> Size {
  claim if fails { identical(self, old self) }

  // No pair is refused without cause.
  claim succeeds == (old self).accepts(arabic, english, word_links)
  claim if succeeds {
    (old self).has_grown_into(self, arabic, english, word_links) and result == old @pair_count
  }

  for link in word_links {
    if link.arabic >= arabic.word_count { fail Refusal.no_such_word(:arabic, link) }
    if link.english >= english.word_count { fail Refusal.no_such_word(:english, link) }
  }

  first_arabic = @writer.arabic.size + 1
  first_english = @writer.english.size + 1
  if first_arabic + arabic.word_count > @max_positions { fail Refusal.full(:arabic) }
  if first_english + english.word_count > @max_positions { fail Refusal.full(:english) }

  @writer.push(arabic, english, word_links)
  @pair_count += 1
  @pair_count - 1
}

// Sorts the suffixes of both languages, on all cores.
pub fn Builder.finish(take self) -> Index {
  claim result.links() == (old self).links()
  claim result.arabic.ledger.sentences() == (old self).sentences(:arabic) + [[]]
  claim result.english.ledger.sentences() == (old self).sentences(:english) + [[]]

  (arabic, english) = (take @writer).finish()
  Index { arabic, english }
}

// It never changes once it's built.
pub type Index { arabic: Corpus, english: Corpus }
  claim @arabic.ledger.is_arabic(), corpus.are_paired(@arabic, @english)

// The links that it was built from.
spec fn Index.links(self) -> [Ends] { @arabic.ledger.links() }

// Finds every occurrence of a phrase in this language, and counts what each was translated as. Each
// translation, and the unclear ones together, get their first max_examples occurrences as examples.
// A translation keeps the quotes, brackets and stops that were cut from its ends, and an Arabic one
// an ال that was cut from its front, unless they link outside the phrase.
pub fn Index.search(self, language: Language, phrase: Str, max_examples: Size = 3) -> Report {
  claim result.counted() == result.occurrences

  spec source = if language == :arabic { @arabic } else { @english }
  spec target = if language == :arabic { @english } else { @arabic }

  claim if unicode.words(phrase) returns words and source.find(words) returns starts {
    true_report.is_report_on(
      Hits { source, target, size: words.size, starts, prefixes: Prefixes() },
      result,
    )
  }

  match language {
    :arabic => searching.search(@arabic, @english, phrase, max_examples)
    :english => searching.search(@english, @arabic, phrase, max_examples)
  }
}

// The same, but it also finds an Arabic phrase with a prefix such as و on its first word, and an
// English one with 's on its last. It leaves out an occurrence whose first Arabic word or last
// English word matches one in `skip`, unless a plain search finds it.
pub fn Index.wide_search(
  self,
  language: Language,
  phrase: Str,
  max_examples: Size = 3,
  skip: [Text] = [],
) -> WideReport {
  claim result.is_counted_once()

  spec source = if language == :arabic { @arabic } else { @english }
  spec target = if language == :arabic { @english } else { @arabic }

  claim if unicode.words(phrase) returns words
      and widening.find(source, language, words, skip) returns found {
    widening.is_report_on(source, target, words.size, found, result)
  }

  match language {
    :arabic => widening.search(@arabic, @english, language, phrase, max_examples, skip)
    :english => widening.search(@english, @arabic, language, phrase, max_examples, skip)
  }
}

pub fn Index.pair_count(self) -> Size { @arabic.sentence_count() }

// The size of the index's data, which includes all of the sentences.
pub fn Index.size_in_bytes(self) -> Size { @arabic.size_in_bytes() + @english.size_in_bytes() }
