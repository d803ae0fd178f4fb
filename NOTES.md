# Notes

## Rules that must always hold
1. I'm never shown a translation in which a word links outside its occurrence of my phrase.
2. Every occurrence of my phrase is counted exactly once, under a translation or as unclear. In a wide
   report, it's also counted exactly once under a form.
3. An occurrence is only unclear if it has no links, or if rule 1 forbids its translation.
4. Every example, translation, spelling and form is shown exactly as it was published, byte for byte.
5. A phrase never matches across two sentences.
6. A pair that's refused leaves the index as it was.
7. One report never lists two translations, two spellings or two forms that read the same, as
   README.md defines that.
8. A stretch of published text is spelled the same, and counted under the same translation, however
   it was cut.
9. A wide search counts every occurrence that the plain search does, and marks the same translation
   for it, or leaves it unclear just the same.
10. A translation gains nothing beyond its stretch but its own first word's article, and the quotes,
    brackets and stops that were cut from its ends.

## Other rules
These are the ones that neither SPEC.md nor README.md gives.

### Adding pairs
- Links may be in any order, and may repeat. A sentence may be empty, and a pair may have no links.
- A pair that's added twice counts twice.
- A language holds at most 2,147,483,646 words and sentences together, and `add` fails beyond that.

### Matching
- ى and ي, ة and ه, and ؤ and ئ against و and ي all stay distinct, since على is "on" and علي is "Ali".
- A stroke counts as an accent, so ł, ø and đ match l, o and d. The Turkish ı matches i, and æ and œ
  match ae and oe.
- Characters that only look or mean alike don't match. So 5% doesn't find ٥٪, 3.5 doesn't find ٣٫٥,
  ايران doesn't find the Persian keyboard's ایران, and Israel-Hamas doesn't find it with an en dash.
  But Unicode's own equivalents do match, so 102 finds 10², and = finds ≠.
- Quotes, brackets, stops and dashes at either end of a word are ignored even inside a phrase, so
  "united nations" finds "united. Nations" within one sentence. Punctuation that stands alone is a
  word, and has to match.
- A symbol or a sign is part of its word, so 5 doesn't find 5%, $5, -5 or .5, nor BBB find BBB-. A
  hyphen or an en dash is taken for a sign unless the word's nearest character is an Arabic letter. So
  Lebanon doesn't find "Lebanon-".
- A direction mark with whitespace on both sides is a word, and the links number it. So a phrase
  isn't found across one.
- A word of nothing but tatweel or vowel marks is found only with the punctuation that it was written
  with, so ـ doesn't find «ـ». But at either end of a translation it's counted as it's spelled,
  without that punctuation, as rule 7 needs.
- Overlapping occurrences each count, so "no no" occurs twice in "no no no".
- A phrase with no words has no occurrences.

### Translations
- An occurrence has a translation even when only some of its words are linked. Unlinked words count
  inside a stretch, but not at its ends.
- Dashes and invisible characters count as punctuation after an article, so the آل of "آل،" or "آل-"
  isn't one, and nor is that of آل سعود.
- A و or ب before a cut article stays out. The piece وال, the ل of ل لعراق and the English "al-" aren't
  articles.
- A cut piece isn't taken in as punctuation if it has a dash or a direction mark. So a » that was cut
  off together with a direction mark stays out, and its quote is left open.
- A stop that's taken in before a number is its decimal point, so the 5 of "3.5", cut as "3 . 5",
  gives ".5".
- A phrase and a form take in nothing.
- "Lebanon ." is counted apart from "Lebanon" only if it was published with that space.
- Ties between translations, spellings or ways of publishing one spelling go to the one that was
  added first.

### Spellings
- A spelling leaves out the punctuation around it that matching ignores. It keeps the stop of Latin
  initials such as "U.S.", and its outer quotes and brackets if it has others inside. An example marks
  that part.
- Arabic initials don't keep their last stop, so "ق.م." is spelled "ق.م".
- A ' or ’ inside a spelling counts as a quote if there's a single quote around the spelling too,
  unless it's between two Latin letters. So “Workers’ Party” loses its quotes, and ‘Workers’ Party’
  keeps them.
- An invisible character can change which punctuation a spelling keeps. "U.S." with a direction mark
  before its last stop is spelled "U.S", and "Lebanon," keeps its comma if the stretch ends with a
  mark that stands alone. Each is then another spelling, under the same translation.

### Wide searches
- It also finds an Arabic phrase with a prefix on its first word: و or ف, or ب, ل or ك, or one of the
  two and then one of the three. One of `«` `"` `“` `”` `(` may come between the prefix and the word.
- Directly after a prefix's ل, a word that starts with ال may be whole or shortened. Shortened, it
  loses its ال if it starts with الل, and otherwise its ا. Any form of alef counts.
- A shortened first word is also found as a piece that was cut from a piece that matches ل, ول or فل,
  but not after whitespace. That occurrence has no prefix, and starts at the shortened piece.
- It also finds an English phrase with 's or .'s on its last word. Only a full stop may come before
  the 's, so neither Yahoo nor "Yahoo!" finds "Yahoo!'s", and UN doesn't find "(UN)'s".
- Nothing is taken off the typed phrase, and no prefix goes on a word that has only punctuation,
  tatweel or vowel marks.
- An occurrence is its whole words, with what's attached. They're marked, and decide its stretch and
  whether it's unclear.
- If it's clear, each letter of its prefix in turn drops the stretch's first word, if that's one of
  the letter's words and isn't the only word left. Unlinked words that are then at the front go too.
  The words are "and" for و, "so" for ف, "in", "at", "with" and "by" for ب, "to", "for" and "of" for
  ل, and "as" and "like" for ك. A letter that drops nothing doesn't stop the next.
- Unlinked words go after each letter, and not only after the last. So وبغزة gives "Gaza" for "and
  then in Gaza" if "then" is unlinked.
- A letter drops the first word as that was published, with all of its pieces, and never just one of
  them. So "(and Lebanon)" gives "Lebanon", and "in." and "for-profit" stay whole, however they were
  cut.
- Words are dropped before cut punctuation is taken in.
- Ties and first examples go by the archive's order, across all forms together.
- The forms are the marked phrases of all the occurrences, unclear ones too. They're grouped, spelled
  and ordered as translations are.
- A word to skip leaves out every word that matches it. An item that has whitespace in it names each
  of its words.
