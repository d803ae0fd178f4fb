# Reviews

## 2027-01-08, at 65ec9cf
**No bug was found.**

### What was tried
- About 325,000 plain and wide searches and refusals on random archives, against a separate model
  in Python. They had cuts, articles, prefixes, quotes, odd whitespace, words to skip, and up to
  48,000 occurrences. Every report was the same as the model's.
- Every assigned Unicode character but a few that the caller used as marks, alone, beside a letter
  and in quotes. Each was found, and its example read as it was written.
- 200,000 lines of links, half of them damaged, and random punctuation and marks cut at random.
- 100,000 tied translations, whole articles repeated inside each other, and words of megabytes.
- Adding up to the limit of 2,147,483,646, which is refused exactly there. The largest index that was
  finished and searched had 1.1 billion English words, since the limit needs about all the memory.
- README.md's first example from another project, and the demo on empty, cut-short and CR LF files.

An archive that has every pair twice takes five or six times as long to `finish` as one of the same
size that doesn't: about 4.5 s against 0.8 s for a million pairs.

### For the owner to decide
README.md or NOTES.md allows each of these, but each could mislead an editor. The worst is first.

1. **A cut article that links to "the" still splits a name's count.** Add `حرب العراق` cut as
   `حرب ال عراق`, `the Iraq war`, `0-2 1-0 2-1`, and `غادر العراق`, `He left Iraq`, `0-1 1-2`. "Iraq"
   gives عراق once and العراق once, which is what the last ticket complained of. "United Nations"
   gives أمم المتحدة in the same way, and is unclear if its second ال links to "The" too. This is the
   first open question in NOTES.md.
2. **A translation that's shown can't always be searched for.** In that archive an Arabic search for
   العراق, plain or wide, finds only the uncut pair, with no warning. The editor has to know to try
   `ال عراق` too.
3. **Other cuts still give a word that was never published.** `وال عراق`, `لل عراق`, `ل ل عراق` and
   `ال « عراق »` all give عراق when "Iraq" links only to that piece.
4. **A name with an unlinked word at its end is shown as a clear, shorter name.** مجلس الأمن,
   `Security Council`, `0-1` gives "Council". A wide search also drops such a word after a prefix:
   `وأسوشيتد برس`, `and Associated Press`, `0-0 1-2` gives "Press".
5. **Text that looks the same is missed, with no warning.** ايران misses ایران, مصطفى misses مصطفي,
   and Israel-Hamas misses Israel–Hamas. Lebanon misses "Lebanon-" and "Lebanon—a", even in a wide
   search. الأمم المتحدة is missed if a direction mark, which nobody can see, stands alone between
   its words.
6. **Different words are counted together.** "US" finds "us" and "WHO" finds "who", and `skip` can't
   part them. A wide search for حث counts بحث until that's skipped.
7. **A separate آل can be taken for an article.** `آل، ثم` cut as `آل ، ثم`, `then`, `1-0 2-0` gives
   "آل، ثم". This is the second open question in NOTES.md.

## 2027-01-08, at d1a74d5
**No bug was found.** This review looked where the one above didn't.

### What was tried
- The sort, which the proofs take on trust: 81,500 searches against a plain scan, in 1,401 archives
  of boilerplate, near copies, periodic text and empty sentences. Their sizes were within three words
  of a block's, a page's or a chunk's end. Every count and first example was right.
- Real text: 7,454 Arabic and English software messages, with made-up links, and 12,816 wide searches.
  The archive and then the phrases were decomposed, put in capitals, and given vowel marks,
  presentation forms, Arabic digits, direction marks and other whitespace. The counts stayed the same,
  except for a phrase that was itself only a direction mark. Shuffling the pairs changed none.
- In that uncut archive, every spelling that was shown could be searched for, and skipping every
  form gave exactly the plain report.
- Finishing a copy of a builder and adding on, many searches at once, and one core against four.
- 12 million different translations of one word (8 s), a million spellings of one translation, ten
  million empty pairs, two million URLs, a million links in one pair, and a million pairs from one
  template (12 s to `finish`). The benchmark's times and sizes are about what README.md says.
- The demo on a pipe, a link, a folder, UTF-16, a byte order mark and a blank last line.

### For the owner to decide
README.md or NOTES.md allows each of these, but each could mislead an editor. The worst is first.

1. **A no-break space can shift a sentence's links, and give a wrong translation with no warning.**
   It separates words here, but not for an aligner that splits only at ordinary spaces. Add
   `زار السيد بلير غزة`, `Mr Blair visited Gaza` with U+00A0 after "Mr", and that aligner's
   `0-1 1-0 2-0 3-2`. Then غزة gives "visited". `add_segmented` can't join the two words, so the
   caller has to know to split them before aligning.
2. **Spellings that look the same are counted apart, so the rarer one can head the translation.**
   Translate أردوغان as "Erdogan" three times and "Erdoğan" four times, two with U+011F and two with
   g and U+0306. It's shown as "Erdogan", with the spellings Erdogan 3, Erdoğan 2 and Erdoğan 2. The
   order of a shadda and its vowel, a soft hyphen and a no-break space split a spelling too. Rule 7
   holds for bytes. If it means text as an editor reads it, this is a bug.
3. **A name loses its own punctuation, so a difference in house style is hidden.** "‘Amman" and
   "Amman" are reported as the one spelling "Amman", twice, and "Sana’" and "Sana" as "Sana". "Yahoo!"
   is shown as "Yahoo", and "Apple Inc." as "Apple Inc". Only the examples show what was published.
4. **A wide search can drop a name's own first word.** With `هجوم بعين أميناس`, `attack at In Amenas`,
   `0-0 1-2 2-3`, عين أميناس gives "Amenas". كروما linked to "AS Roma" gives "Roma".
5. **Even a wide search misses a name that punctuation joins to something else.** Neither فيفا nor
   الفيفا finds `الـ«فيفا»`, and neither country finds `سوريا،لبنان`. Lebanon misses "Lebanon-based",
   "Syria/Lebanon", "#Lebanon" and "Lebanonʼs" with U+02BC.
6. **A cut suffix gives a word that was never published.** `حكومته` cut as `حكومت ه`,
   `his government`, `0-1 1-0` gives حكومت for "government". It's the last ticket's complaint, at the
   other end of the word.
7. **Whole articles as pairs make large reports,** since each example copies both of its texts. With
   1,000 pairs of 2,000 words, the index is 31 MB, but a search for the commonest word, which had
   23,000 translations, took the program to 1.7 GB. `max_examples` doesn't limit the total.
