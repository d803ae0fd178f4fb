# Reviews

## 2027-01-08, at 65ec9cf
**No bug was found.**

### What was tried
- About 325,000 plain and wide searches and refusals on random archives, against a separate model
  in Python. They had cuts, articles, prefixes, quotes, odd whitespace, words to skip, and up to
  48,000 occurrences. Every report was the same as the model's.
- Every assigned Unicode character but a few that the caller used as marks, alone, beside a letter
  and in quotes. Each was found, and its example read as it was written.
- 200,000 lines of links, half of them damaged, and random punctuation and marks cut at random.
- 100,000 tied translations, whole articles repeated inside each other, and words of megabytes.
- Adding up to the limit of 2,147,483,646, which is refused exactly there. The largest index that was
  finished and searched had 1.1 billion English words, since the limit needs about all the memory.
- README.md's first example from another project, and the demo on empty, cut-short and CR LF files.

An archive that has every pair twice takes five or six times as long to `finish` as one of the same
size that doesn't: about 4.5 s against 0.8 s for a million pairs.

### For the owner to decide
README.md or NOTES.md allows each of these, but each could mislead an editor. The worst is first.

1. **A cut article that links to "the" still splits a name's count.** Add `حرب العراق` cut as
   `حرب ال عراق`, `the Iraq war`, `0-2 1-0 2-1`, and `غادر العراق`, `He left Iraq`, `0-1 1-2`. "Iraq"
   gives عراق once and العراق once, which is what the last ticket complained of. "United Nations"
   gives أمم المتحدة in the same way, and is unclear if its second ال links to "The" too. This is the
   first open question in NOTES.md.
2. **A translation that's shown can't always be searched for.** In that archive an Arabic search for
   العراق, plain or wide, finds only the uncut pair, with no warning. The editor has to know to try
   `ال عراق` too.
3. **Other cuts still give a word that was never published.** `وال عراق`, `لل عراق`, `ل ل عراق` and
   `ال « عراق »` all give عراق when "Iraq" links only to that piece.
4. **A name with an unlinked word at its end is shown as a clear, shorter name.** مجلس الأمن,
   `Security Council`, `0-1` gives "Council". A wide search also drops such a word after a prefix:
   `وأسوشيتد برس`, `and Associated Press`, `0-0 1-2` gives "Press".
5. **Text that looks the same is missed, with no warning.** ايران misses ایران, مصطفى misses مصطفي,
   and Israel-Hamas misses Israel–Hamas. Lebanon misses "Lebanon-" and "Lebanon—a", even in a wide
   search. الأمم المتحدة is missed if a direction mark, which nobody can see, stands alone between
   its words.
6. **Different words are counted together.** "US" finds "us" and "WHO" finds "who", and `skip` can't
   part them. A wide search for حث counts بحث until that's skipped.
7. **A separate آل can be taken for an article.** `آل، ثم` cut as `آل ، ثم`, `then`, `1-0 2-0` gives
   "آل، ثم". This is the second open question in NOTES.md.
