# precedent

A compact index of paired Arabic and English sentences, which shows how a newsroom has translated a
phrase before. Give it sentence pairs with the links that a word aligner found. Search a phrase in
either language, and it returns each translation with a count and examples.

## Using it
Add it to your program with `stet add PATH/TO/THIS/FOLDER newsroom/precedent`.

```stet
import newsroom/precedent

fn main() {
  var builder = precedent.Builder.new()
  builder.add("رحّبت الأُمم المتحدة", "The UN welcomed it", precedent.parse_links("0-2 1-1 2-1"))
  builder.add("في الأمم المتحدة.", "At the United Nations.", precedent.parse_links("0-0 1-3 2-2"))
  index = builder.finish()

  report = index.search(:arabic, "الامم المتحدة")
  for translation in report.translations {
    example = translation.examples[0]
    Console.print("{translation.count} × {translation.text}: {example.target.highlighted()}")
  }

  Console.print("{report.unclear.count} of {report.occurrences} are unclear")
}
```
```text
1 × UN: The [UN] welcomed it
1 × United Nations: At the [United Nations].
0 of 2 are unclear
```

| Call | What it does |
|-|-|
| `parse_links(line)` | Reads an aligner's output. In `1-3`, Arabic word 1 links to English word 3, counting from 0. |
| `builder.add(arabic, english, links)` | Adds a pair, and returns the number that its examples will have. Words are whatever whitespace separates. It fails if a link is past the end of its sentence. |
| `builder.add_segmented(arabic, english, links)` | The same, if you cut up words before aligning them. Each sentence is a `Segmented { text: "ولبنان.", words: "و لبنان ." }`. Put spaces in a phrase at the same places. |
| `builder.finish()` | Makes the index, which is in memory and doesn't change. To take in more pairs, build another. |
| `index.search(language, phrase, max_examples = 3)` | Returns the translations, commonest first, each with its spellings and its first examples. The unclear occurrences have a count and examples too. |
| `index.wide_search(language, phrase, max_examples = 3, skip = [])` | Also finds the phrase behind an Arabic prefix or before an English 's. Returns one such `report`, and the `forms` that it found. |
| `index.pair_count()`, `index.size_in_bytes()` | Say how much it holds. |

An occurrence's translation is the shortest stretch that holds every word that it links to. If it
has no links, or a word of that stretch links outside the phrase, it's unclear.

Words match whatever their case, accents, vowel marks, tatweel, form of alef, kind of digits, and
the punctuation around them, unless that may be a sign, as in -5. So «الأُمَم» finds الامم. An attached
prefix or suffix makes a different word, so a plain search for لبنان only finds ولبنان if that was added
in pieces.

Cuts only decide which words a search finds and the links number, and so which stretch is chosen and
whether it's unclear. That stretch is then counted, spelled and marked as its published text would
be uncut, and the phrase is marked in the same way. So "Lebanon," counts as "Lebanon" whether or not
its comma was cut off.

**A name loses an apostrophe at its start or end,** since that can't be told from a quote. "‘Amman"
is reported as "Amman", and "Sana’" as "Sana", together with the pairs that have none. Only the
examples' sentences show which was published.

### Before you align
**A no-break space can shift a sentence's links, with no warning.** Here all of Unicode's whitespace
separates words, but many aligners split only at ordinary spaces. With U+00A0 after "Mr", such an
aligner sees three words in "Mr Blair visited Gaza", and this package sees four. Each later link
then names the word before, so غزة gives "visited". The links can't show that this happened.

So in the text that you give the aligner, first replace every whitespace character with an ordinary
space. `unicode.words(sentence).join(" ")` does that. Then add the sentence as it was published.

### One spelling
Two texts are the same if they differ only in how Unicode encodes their letters and marks, in
invisible characters such as a soft hyphen or a direction mark, or in the kind or amount of
whitespace between words. They're one spelling, under one translation, and the same goes for a wide
search's forms. It's shown as it was most often published, or first if that's a tie, and each example
keeps its own bytes. Any other difference makes another spelling, as with "Erdoğan" and "Erdogan".

### Cut quotes, brackets and stops
In either language, a translation takes in the quotes, brackets and stops that were cut from its
ends. So if حزب «الله» was cut as `حزب « الله »`, and "Hezbollah" links only to the two words, it
gives حزب «الله». The result is spelled as that text would be uncut, so «حماس» still gives حماس.

At each end it takes one piece after another, while the piece has only those characters, has no
links, and was published with no whitespace between them. A dash or a direction mark stops it. This
comes after an article is taken in, and after a prefix's words are dropped.

**A piece that links outside your phrase stays out, even if that leaves a quote open.** If the »
links to an English quote that you didn't search for, "Hezbollah" gives `حزب «الله`.

### A cut article
In a search of English, plain or wide, a translation takes in the ال that was cut from the front of
its first word. So if العراق was cut as `ال عراق`, and "Iraq" links only to عراق, it's counted,
spelled and marked as العراق, together with the pairs that weren't cut.

The article is the piece just before the stretch, if it matches ال and more than punctuation follows
it in its published word. A و or ب before it stays out, and so do the آل of آل سعود or of `آل، سعود`,
the ل of `ل لعراق` and the English "al-". A search in Arabic takes in no article.

**An article that links outside your phrase stays out too,** since no word of a translation may do
that. If ال links to "the", then "Iraq" still gives عراق, and "the Iraq" gives العراق.

### Wide searches
A wide search for لبنان also finds ولبنان, للبنان and وبلبنان. One for حماس finds لـ«حماس», one for
الأمم finds للأمم, and one for Lebanon finds "Lebanon's". The English words for a prefix are dropped
from the front of its translation, so "and Lebanon" counts as "Lebanon". NOTES.md has the exact rules.

```stet
wide = index.wide_search(:arabic, "حث", skip: ["بحث"])
Console.print("{wide.report.occurrences} occurrences")
for form in wide.forms { Console.print("{form.count} × {form.text}") }
```

**It goes by spelling alone, so it may count another word.** It can't tell بحث, "discussed", from ب
and حث, "urged", and nor can it tell "it's" from a possessive. Look at the forms, and name a false
one's first Arabic word or last English word in `skip`. That leaves its occurrences out of the whole
report, but never one that a plain search finds.

### The demo
The demo searches a few sentences of news, or a file of your own in the format of demo/newsroom.tsv:

    stet build demo/main.stet -o tmp/demo
    tmp/demo
    tmp/demo english "United Nations" demo/newsroom.tsv
    tmp/demo arabic لبنان --wide

Any words after `--wide` are skipped.

## How it works
- **Words** are numbers. Each exact spelling has its own, so the numbers are the only copy of the
  text (index/vocabulary.stet). A word's number and its links share four bytes (index/cells.stet).
- **A suffix array** for each language finds a phrase (index/suffix_array.stet). Each suffix is
  sorted as far as the end of its sentence (index/sorting.stet).
- **Links** take nine bits for each word, mostly for a short step from where its translation is
  expected. Long moves go in a list of exceptions. Only a word's first and last links are kept, since
  those decide the rule. Any word's can be read without decoding its neighbors' (index/reaches.stet).
- **Adding** a pair checks it and copies it. Every few megabytes, one call takes some tens of
  milliseconds to number the waiting words on all cores (index/writer.stet).
- **A search** reads the links of each hit and of its stretch (index/alignment.stet), and looks
  beside the stretch for a cut article (index/articles.stet) and cut punctuation
  (index/punctuation.stet). It decodes each different stretch to count it by its published words
  (index/corpus.stet) as they read (index/readings.stet), and the only whole sentences that it
  decodes are its examples (index/searching.stet).
- **A wide search** looks up each way of attaching something as a phrase of its own, so it adds
  nothing to the index (index/widening.stet). Its time goes with its occurrences, except that it also
  looks at each place where the shortened phrase follows a ل that was published as a separate word.

## Speed and size
The benchmark makes up a million pairs, whose text is 49 million words and 404 MB:

    stet build bench/newsroom.stet -o tmp/newsroom
    stet build bench/main.stet -o tmp/bench
    tmp/newsroom archive 1000000 > tmp/archive.tsv
    tmp/newsroom searches > tmp/searches.tsv
    tmp/bench tmp/archive.tsv tmp/searches.tsv

| On a 2 GHz server | Four cores | One core |
|-|-|-|
| Reading links and adding the pairs | 1.2 s | 2.4 s |
| `finish` | 0.8 s | 2.6 s |
| 19,962 searches, averaging 210 occurrences and 23 examples | 1.4 s | 1.4 s |
| 38 searches, averaging 164,000 occurrences | 0.2 s | 0.5 s |
| All 20,000 as wide searches | 2.7 s | 3.0 s |

The index is 472 MB, with the text and links in it, and the program peaks at 610 MB. The limit is
about two billion words in each language. If much of an archive is the same runs of hundreds of
words within its sentences, `finish` falls back on a slower sort that uses one core.

## What's proved
The numbers are those of the rules in NOTES.md. The proofs go from the sentences and links that you
add to the report that you get. They cover the calls that return, so they don't rule out a panic.
Here a piece that you cut counts as a word.

- **Translations (1, 3).** No word of a translation links outside the phrase. An occurrence is only
  unclear if it has no links, or if a word of its stretch links outside the phrase.
- **Counts (2).** Each occurrence that's found is counted once, under the spelling that reads the
  same as its translation, or as unclear. A translation's count is the sum of its spellings' counts.
- **Finding (2, 5).** A plain search finds each run of words that match the phrase exactly once,
  finds nothing else, and never runs into the next sentence. This supposes that the index is sorted.
- **Examples (4).** An example's two sentences are byte for byte those of the pair whose number it
  has. It marks an occurrence that's counted where the example is listed, and that occurrence's
  translation. That there are any examples, and that they're the first ones with none repeated, is
  only tested.
- **Refusals (6).** A pair that's refused leaves the builder as it was. Once its words have been
  split, it's only refused for a link that's out of range, or for passing the limit in NOTES.md.
- **No text twice (7, 13).** A report never has two translations or two spellings that read the
  same, and each is byte for byte how one of the occurrences was translated. That it's the way that
  was published most often is only tested.
- **Cuts (8).** Cuts may change which stretch is chosen, but stretches with the same published text
  are spelled the same and counted together. A spelling leaves out nothing but punctuation and
  whitespace at its ends. Which of those it leaves out is only tested.
- **Wide searches (9, 10).** A wide search finds every occurrence that a plain one does, whatever is
  skipped, and finds none twice. If the index is sorted, the plain ones keep their translations, and
  no occurrence runs into the next sentence. Which other occurrences it finds or skips is only
  tested.
- **Wide reports (10).** The rules above on translations, counts, examples, texts and cuts hold here
  too. The forms' counts add up to the occurrences, each form is spelled as one of the occurrences
  is, and no two forms read the same. A prefix only drops words from the front of a translation,
  leaves at least one, and never makes it unclear. Which words it drops, however they were cut, is
  only tested.
- **Articles (11, 12).** Apart from cut punctuation, a translation gains nothing but a cut article
  just before its stretch, and takes that in unless it links outside the phrase. An article never
  decides whether an occurrence is unclear, and a search in Arabic never takes one in. Telling that
  a piece is a cut article is only tested, so only tests show that عراق really becomes العراق.
- **Cut punctuation (12).** A translation takes in all the unlinked pieces of quotes, brackets and
  stops that run on from its ends, and no other piece. They never decide whether it's unclear.
  Telling that a piece has only those characters, and that no whitespace comes between, is only
  tested.

These are **only tested**, and a mistake in one could give a wrong report despite the proofs:
- Reading an aligner's links, and splitting a sentence into the words that they number.
- Which words match, such as الأُمَم and الامم, and which characters are punctuation.
- Which texts read the same, such as "Erdoğan" in its two encodings.
- Sorting the index, and looking up a phrase's words in it. `finish` doesn't check its own sort.
- Which spellings are counted together as one translation or one form, and the order of the
  translations and the forms.

These are **checked at run time**, and the call panics if one is false:
- Each sentence is stored with as many words as it had when it was added.
- The end of each sentence is stored where it should be, and matches no word.
- An example's marks are within its sentences.
- A word that has an ordinary letter or digit isn't matched as if it were only marks.
- No position is out of range and no sum overflows, where that isn't proved.

### The tests and the claims
- tests/model.tests compares whole reports with those of a plain version that keeps every link and
  scans every sentence. It draws quotes, brackets, dashes, initials, cuts, articles and hundreds
  of words, and for wide searches prefixes, possessives and words to skip.
- tests/wide.tests has an example of each rule of a wide search, and tests/articles.tests of each
  rule of a cut article.
- tests/readings.tests retypes texts in ways that can't be seen, and tests/punctuation.tests cuts off
  their unlinked punctuation. Each checks that the counts stay the same.
- tests/cuts.tests compares texts that are cut at random with the same ones uncut.
- tests/matching.tests and tests/spellings.tests put punctuation around a known word or phrase, and
  check that it's still found, and spelled as it was.
- index/sortedness.stet has a check that's proved to accept only a sorted index. test/large.stet
  runs it on 60,000 pairs, and checks other large inputs.

The claims compare the index with a *ledger* of every sentence and link that was added
(index/ledger.stet), which only proofs can read, and which takes no room. They also cover two
shortcuts (index/words.stet): the quick way to find a spelling gives the long way's answer, and a
word with an ordinary letter or digit matches the same words without the punctuation around it.

To read the claims, start at `Builder.add` and `Index.search` in precedent.stet, and then
`is_report_on` (index/searching.stet), `is_translation` (index/alignment.stet) and `Corpus.find`.
For `Index.wide_search`, add `find` (index/widening.stet) and `translation_at` (index/dropping.stet).
For what a translation takes in, see `translation_at` in index/articles.stet and in
index/punctuation.stet. The lemmas are mostly in index/proofs/.
