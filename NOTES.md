# Notes

## Open questions
- **May rule 7 change the answers of an archive with no cuts?** We say yes, in one case. A word of
  nothing but tatweel or vowel marks is found only with the punctuation that it was written with, so
  ـ doesn't find «ـ». But at either end of a translation it's counted as it's spelled, without that
  punctuation, since otherwise a report would list ـ twice.
- **Should a hyphen or an en dash at the end of a Latin word or a number be ignored?** We say no,
  since it would merge the rating BBB- with BBB. The cost is that Lebanon doesn't find "Lebanon-".
- **Should characters that only look or mean alike match?** We say no. So 5% doesn't find ٥٪, 3.5
  doesn't find ٣٫٥, ايران doesn't find the Persian keyboard's ایران, and Israel-Hamas doesn't find it
  with an en dash. But Unicode's own equivalents do match, so 102 finds 10², and = finds ≠.
- **Is a direction mark with whitespace on both sides a word?** By the rule on whitespace it is, and
  the links number it. So a phrase isn't found across one, though nobody can see it. Searches could
  skip such words instead.
- **Should Arabic initials keep their last stop?** We say no, since in "أ.ف.ب." it's usually the
  sentence's. So "ق.م." is spelled "ق.م".

## Rules that must always hold
1. I'm never shown a translation in which a word links outside the phrase that I searched for.
2. Every occurrence of my phrase is counted exactly once, under a translation or as unclear.
3. An occurrence is only unclear if it has no links, or if rule 1 forbids its translation.
4. An example reads exactly as it was written, byte for byte.
5. A phrase never matches across two sentences.
6. A pair that's refused leaves the index as it was.
7. One report never lists the same text twice, as a translation or as a spelling.
8. A stretch of published text is spelled the same, and counted under the same translation, however
   it was cut.

## Other rules
- A word is what whitespace separates, or a piece that the caller cut. The package doesn't guess at
  prefixes itself.
- A translation is the shortest stretch that holds every word that the phrase links to, even when
  only some of the phrase's words are linked. So unlinked words count inside it but not at its ends.
- ى and ي, ة and ه, and ؤ and ئ against و and ي all stay distinct, since على is "on" and علي is "Ali".
- A stroke counts as an accent, so ł, ø and đ match l, o and d. The Turkish ı matches i, and æ and œ
  match ae and oe.
- Quotes, brackets, stops and dashes at either end of a word are ignored even inside a phrase, so
  "united nations" finds "united. Nations" within one sentence. Punctuation that stands alone is a
  word, and has to match.
- A symbol or a sign is part of its word, so 5 doesn't find 5%, $5, -5 or .5, nor BBB find BBB-. A
  hyphen or an en dash is taken for a sign unless the word's nearest character is an Arabic letter.
- Overlapping occurrences each count, so "no no" occurs twice in "no no no".
- A phrase with no words has no occurrences.
- Translations whose published words match are counted together, and shown in their commonest
  spelling. So "Lebanon ." is apart from "Lebanon" only if it was published with that space.
- A spelling leaves out that punctuation around it. It keeps the stop of Latin initials such as
  "U.S.", and its outer quotes and brackets if it has others inside. An example marks that part.
- A ' or ’ inside a spelling counts as a quote if there's a single quote around the spelling too,
  unless it's between two Latin letters. So “Workers’ Party” loses its quotes, and ‘Workers’ Party’
  keeps them.
- Ties between translations or spellings go to the one that was added first.
- Links may be in any order, and may repeat. A sentence may be empty, and a pair may have no links.
- A pair that's added twice counts twice.
- A language holds at most 2,147,483,646 words and sentences together, and `add` fails beyond that.
