# precedent

Editors at a bilingual newsroom want names and stock phrases translated consistently. This package
shows them how a phrase has been translated before. You give it pairs of Arabic and English
sentences, with the links between their words that a word aligner found. You can then search a phrase
in either language, and get each of its translations with a count and examples.

## Indexing and searching
Add the package to your program with `stet add PATH/TO/THIS/FOLDER newsroom/precedent`. This program
indexes two pairs, and searches them for "the United Nations" in Arabic.

```stet
import newsroom/precedent

fn main() {
  var builder = precedent.Builder.new()
  builder.add("رحّبت الأُمم المتحدة", "The UN welcomed it", precedent.parse_links("0-2 1-1 2-1"))
  builder.add("في الأمم المتحدة.", "At the United Nations.", precedent.parse_links("0-0 1-3 2-2"))
  index = builder.finish()

  report = index.search(:arabic, "الامم المتحدة")
  for translation in report.translations {
    example = translation.examples[0]
    Console.print("{translation.count} × {translation.text}: {example.target.highlighted()}")
  }

  Console.print("{report.unclear.count} of {report.occurrences} are unclear")
}
```
```text
1 × UN: The [UN] welcomed it
1 × United Nations: At the [United Nations].
0 of 2 are unclear
```

`parse_links` reads an aligner's output. In `1-3`, Arabic word 1 links to English word 3, counting
from 0, and words are whatever whitespace separates. `add` returns the number that the pair's examples
will have, and fails if a link is past the end of its sentence. `finish` makes the index, which is in
memory and doesn't change, so you build another to take in more pairs. Its `pair_count()` and
`size_in_bytes()` say how much it holds.

`search` follows the links of each occurrence of the phrase. The occurrence's translation is the
shortest *stretch* of the other sentence that holds every word that it links to. If it has no links,
or a word of that stretch links outside the phrase, the occurrence is *unclear*. The report lists the
translations, commonest first, and counts the unclear occurrences apart. Each translation has its
first three occurrences as examples, and so do the unclear ones, unless you pass `max_examples`.

Words match whatever their case, accents, vowel marks, tatweel, form of alef, kind of digits, and the
punctuation around them, unless that may be a sign, as in -5. So «الأُمَم» finds الامم. Translations
whose published words match are counted together, and shown in their commonest spelling. Each also
lists its `spellings`, such as "Erdoğan" and "Erdogan".

Two texts *read the same* if they differ only in how Unicode encodes their letters and marks, in
invisible characters such as a soft hyphen or a direction mark, or in the kind or amount of whitespace
between words. They're one spelling, which is shown as it was most often published. Any other
difference makes another spelling, even a tatweel or a presentation form.

NOTES.md has the finer rules of matching, spelling and wide searches.

## Wide searches
An attached prefix or suffix makes a different word, so a plain search for لبنان misses ولبنان. A wide
search finds that too, and للبنان and وبلبنان. One for حماس finds لـ«حماس», one for الأمم finds للأمم,
and one for Lebanon finds "Lebanon's". The English words for a prefix are dropped from the front of
its translation, so "and Lebanon" counts as "Lebanon". You get the usual `report`, and the `forms` in
which the phrase was found.

**A wide search goes by spelling alone, so it may count another word.** It can't tell بحث,
"discussed", from ب and حث, "urged", and nor can it tell "it's" from a possessive. Look at the forms,
and name a false one's first Arabic word or last English word in `skip`. That leaves its occurrences
out of the whole report, but never one that a plain search finds.

```stet
import newsroom/precedent

fn main() {
  var builder = precedent.Builder.new()
  builder.add("حث مصر", "He urged Egypt", precedent.parse_links("0-1 1-2"))
  builder.add("بحث الأزمة", "He discussed the crisis", precedent.parse_links("0-1 1-3"))
  builder.add("وحث قطر", "And he urged Qatar", precedent.parse_links("0-0 0-2 1-3"))
  index = builder.finish()

  wide = index.wide_search(:arabic, "حث", skip: ["بحث"])
  for translation in wide.report.translations {
    Console.print("{translation.count} × {translation.text}")
  }

  for form in wide.forms { Console.print("{form.count} found as {form.text}") }
}
```
```text
2 × urged
1 found as حث
1 found as وحث
```

## Words that were cut up
If you cut words into pieces before you align them, add the pair with `add_segmented`. It takes each
sentence as a `Segmented { text: "ولبنان.", words: "و لبنان ." }`. The links then number the pieces,
and a search finds each piece as a word, so put spaces in a phrase at the same places.

Cuts can change which stretch is chosen, and whether it's unclear. That stretch is then counted,
spelled and marked as its published text would be uncut, and the phrase is marked in the same way. So
"Lebanon," counts as "Lebanon" whether or not its comma was cut off.

In a search of English, plain or wide, a translation takes in the article that was cut from its first
word. So if العراق was cut as `ال عراق`, and "Iraq" links only to عراق, it gives العراق. The article is
the one piece just before the stretch, if that matches ال, has no links, and is followed in its
published word by more than punctuation. A search in Arabic takes in no article.

Last, in either language, a translation takes in the quotes, brackets and stops that were cut from
its ends. So if حزب «الله» was cut as `حزب « الله »`, and "Hezbollah" links only to the two words, it
gives حزب «الله». At each end it takes one piece after another, while the piece has only those
characters, has no links, and was published with no whitespace between them. The result is spelled as
usual, so «حماس» still gives حماس.

**A piece that links outside your phrase stays out, even if that leaves a quote open or a name without
its article.** If the » links to an English quote that you didn't search for, "Hezbollah" gives
`حزب «الله`. If ال links to "the", then "Iraq" gives عراق, and "the Iraq" gives العراق.

## Other things to watch for
**Whole articles as pairs make very large reports, which can exhaust your memory.** Each example
copies both of its pair's texts, and `max_examples` limits each translation's examples but not the
total. An index of 1,000 pairs of 2,000 words took 31 MB, but a search for its commonest word found
23,000 translations, and took the program to 1.7 GB. So split articles into sentences first.

**A no-break space can shift a sentence's links, with no warning.** Here all of Unicode's whitespace
separates words, but many aligners split only at ordinary spaces. With U+00A0 after "Mr", such an
aligner sees three words in "Mr Blair visited Gaza", and this package sees four. Each later link
then names the word before, so غزة gives "visited". The links can't show that this happened. So in
the text that you give the aligner, first replace every whitespace character with an ordinary space,
as `unicode.words(sentence).join(" ")` does. Then add the sentence as it was published.

**A name loses an apostrophe at its start or end,** since that can't be told from a quote. "‘Amman"
is reported as "Amman", and "Sana’" as "Sana", together with the pairs that have none. Only the
examples' sentences show which was published.

## The demo
The demo searches a few sentences of news, or a file of your own in the format of demo/newsroom.tsv:

    stet build demo/main.stet -o tmp/demo
    tmp/demo
    tmp/demo english "United Nations" demo/newsroom.tsv
    tmp/demo arabic لبنان --wide

Any words after `--wide` are skipped.

## Speed and size
The benchmark makes up a million pairs, whose text is 49 million words and 404 MB:

    stet build bench/newsroom.stet -o tmp/newsroom
    stet build bench/main.stet -o tmp/bench
    tmp/newsroom archive 1000000 > tmp/archive.tsv
    tmp/newsroom searches > tmp/searches.tsv
    tmp/bench tmp/archive.tsv tmp/searches.tsv

| On a 2 GHz server | Four cores | One core |
|-|-|-|
| Reading links and adding the pairs | 1.2 s | 2.4 s |
| `finish` | 0.8 s | 2.6 s |
| 19,962 searches, averaging 210 occurrences and 23 examples | 1.4 s | 1.4 s |
| 38 searches, averaging 164,000 occurrences | 0.2 s | 0.5 s |
| All 20,000 as wide searches | 2.7 s | 3.0 s |

The index is 472 MB, with the text and links in it, and the program peaks at 610 MB. The limit is
about two billion words in each language. If much of an archive is the same runs of hundreds of
words within its sentences, `finish` falls back on a slower sort that uses one core.

## What's proved
The numbers are those of the rules in NOTES.md. The proofs go from the sentences and links that you
add to the report that you get, whether the search is plain or wide. They cover the calls that return,
so they don't rule out a panic, and they rely on the jobs in the next section. Here a piece that you
cut counts as a word.

- No word of a translation links outside the phrase (1).
- Each occurrence that's found is counted once, under the spelling that reads the same as its
  translation, or as unclear. A translation's count is the sum of its spellings' counts, and the
  forms' counts add up to the occurrences (2).
- An occurrence is only unclear if it has no links, or if a word of its stretch links outside the
  phrase. Taking in an article or punctuation, or dropping a prefix's words, never changes that (3).
- If the index is sorted, a plain search finds each run of words that match the phrase exactly once,
  and finds nothing else, and no search runs into the next sentence (2, 5).
- An example's two sentences are byte for byte those of the pair whose number it has. It marks an
  occurrence that's counted where the example is listed, and that occurrence's translation (4).
- Each translation, spelling and form is byte for byte how one of the occurrences was published (4).
  No two translations, no two spellings and no two forms in a report read the same (7).
- A pair that's refused leaves the builder as it was. Once its words have been split, it's only
  refused for a link that's out of range, or for passing the limit in NOTES.md (6).
- Stretches with the same published text are spelled the same and counted together, however they were
  cut. A spelling leaves out nothing but punctuation and whitespace at its ends (8).
- A wide search finds every occurrence that a plain one does, whatever is skipped, and finds none
  twice. If the index is sorted, the plain ones keep their translations (9). A prefix only drops words
  from the front of a translation, and leaves at least one.
- A translation gains nothing beyond its stretch but a cut article just before it, and unlinked pieces
  of quotes, brackets and stops that run on from its ends. It takes in all such pieces, and it takes
  in the article unless that links outside the phrase. A search in Arabic takes in no article (10).

## What's only tested
A mistake in one of these jobs could give a wrong report despite the proofs. Only tests check that the
package:

- reads an aligner's links, and splits a sentence into the words that they number;
- knows which words match, which texts read the same, and which characters are punctuation;
- sorts the index, which `finish` doesn't check, and looks up a phrase's words in it;
- leaves the right punctuation out of a spelling;
- counts the right spellings together as one translation or one form, and puts those in order;
- shows a spelling as it was most often published;
- gives any examples at all, and gives the first ones with none repeated;
- finds and skips the right occurrences in a wide search, beyond the plain ones;
- drops the right words for a prefix, however they were cut;
- tells that a piece is a cut article, so that عراق really becomes العراق;
- tells that a piece has only quotes, brackets and stops, and that no whitespace comes between.

A few more things are checked at run time, and the call panics if one is false:

- Each sentence is stored with as many words as it had when it was added.
- The end of each sentence is stored where it should be, and matches no word.
- An example's marks are within its sentences.
- A word that has an ordinary letter or digit isn't matched as if it were only marks.
- No position is out of range and no sum overflows, where that isn't proved.

## Working on the package
The public names are all in precedent.stet, and the files in the next two lists are in index/.

An index is built from these parts:

- A *token* is a word or a piece exactly as it was written, with the whitespace after it. Each has a
  number, and the numbers are the only copy of the text (vocabulary.stet). Tokens that match share a
  *key* (words.stet).
- A token's number and its links share four bytes (cells.stet). The links take nine bits, mostly for
  a short step from where the translation is expected, and long moves go in a list of exceptions. Only
  a word's first and last links are kept, and they can be read without its neighbors' (reaches.stet).
- `add` checks a pair and copies it. Every few megabytes, one call takes some tens of milliseconds to
  number the waiting words on all cores (writer.stet).
- `finish` sorts each language's suffixes, each as far as the end of its sentence (sorting.stet).

A search goes through these steps, which searching.stet puts together:

1. It finds the phrase in the sorted suffixes (suffix_array.stet). A wide search looks up each way of
   attaching something as a phrase of its own, so it adds nothing to the index (widening.stet). Its
   time goes with its occurrences, except that it also looks at each place where the shortened phrase
   follows a ل that was published as a separate word.
2. It follows each hit's links to a translation (translating.stet), and tallies the hits by their
   tokens (tally.stet), on several cores if there are many (parallel_tally.stet).
3. It decodes each different stretch, and makes a translation (grouping.stet) of those that match
   (matching.stet). It then merges the spellings that read the same (merging.stet). A wide search
   lists its forms in the same way (forms.stet).
4. It chooses the examples, which are the only whole sentences that it decodes (quoting.stet).

`stet prove --thorough` proves the claims. They compare the index with a *ledger* of every sentence
and link that was added (index/ledger.stet), which only proofs can read, and which takes no room. To
read them, start at `Builder.add` and `Index.search` in precedent.stet. Go on to
index/true_report.stet, index/translating.stet, `Corpus.find` and `find` in index/widening.stet. The
lemmas are mostly in index/proofs/, including those for the two shortcuts in index/words.stet.

`stet test --thorough --scripts` runs the tests. tests/plain.tests is a plain version of the package,
which keeps every link and scans every sentence. tests/model.tests compares whole reports with it, on
archives from tests/drawing.tests. The other tests in that folder have worked examples, and check that
cutting or retyping a text changes no count. test/large.stet tries large inputs, and gives 60,000
pairs to a check that's proved to accept only a sorted index (index/sortedness.stet).
