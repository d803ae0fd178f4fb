# Notes

## Open questions
- **What is a word?** SPEC.md doesn't say. Links number the words, so we split at whitespace, as
  word aligners do. That makes ولبنان ("and Lebanon") a different word from لبنان, unless the
  caller cuts it with `add_segmented`. The package doesn't guess at prefixes itself.
- **Which stretch is the translation?** SPEC.md only says which ones can't be. We take the shortest
  that holds every word that the phrase links to. So unlinked words count inside it but not at its
  ends, and a phrase with only some of its words linked still has a translation.

## Rules that must always hold
1. I'm never shown a translation in which a word links outside the phrase that I searched for.
2. Every occurrence of my phrase is counted exactly once, under a translation or as unclear.
3. An occurrence is only unclear if it has no links, or if rule 1 forbids its translation.
4. An example reads exactly as it was written, byte for byte.
5. A phrase never matches across two sentences.
6. A pair that's refused leaves the index as it was.
