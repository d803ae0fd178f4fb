# Notes

## Open questions
- **What is a word?** SPEC.md doesn't say. Links number the words, so we split at whitespace, as
  word aligners do. That makes ولبنان ("and Lebanon") a different word from لبنان, unless the
  caller cuts it with `add_segmented`. The package doesn't guess at prefixes itself.
- **Which stretch is the translation?** SPEC.md only says which ones can't be. We take the shortest
  that holds every word that the phrase links to. So unlinked words count inside it but not at its
  ends, and a phrase with only some of its words linked still has a translation.

## Rules that must always hold
1. I'm never shown a translation in which a word links outside the phrase that I searched for.
2. Every occurrence of my phrase is counted exactly once, under a translation or as unclear.
3. An occurrence is only unclear if it has no links, or if rule 1 forbids its translation.
4. An example reads exactly as it was written, byte for byte.
5. A phrase never matches across two sentences.
6. A pair that's refused leaves the index as it was.

## Other rules
- ى and ي, ة and ه, and ؤ and ئ against و and ي all stay distinct, since على is "on" and علي is "Ali".
- Punctuation that's attached to a word is ignored even inside a phrase, so "united nations" finds
  "united. Nations" within one sentence. Punctuation that stands alone is a word, and has to match.
- A symbol or a sign is part of its word, so 5 doesn't find 5%, $5 or -5.
- Overlapping occurrences each count, so "no no" occurs twice in "no no no".
- A phrase with no words has no occurrences.
- Translations whose words match are counted together, and shown in their commonest spelling.
- A spelling leaves out the quotes, brackets and stops around it. It keeps the stop of initials such
  as "U.S.", and its outer quotes and brackets if it has others inside. An example marks that part.
- Ties between translations or spellings go to the one that was added first.
- Links may be in any order, and may repeat. A sentence may be empty, and a pair may have no links.
- A pair that's added twice counts twice.
- A language holds at most 2,147,483,646 words and sentences together, and `add` fails beyond that.
