// Makes the report of a wide search, which also finds a phrase with something attached to it.
//
// An attachment only changes one word's key, and there are a few dozen of them. So each is looked
// up as a phrase of its own, and the index needs nothing more.
import unicode
import sorted/numbers
import ../precedent { Language, WideReport }
import ./affixes
import ./corpus { Corpus }
import ./dropping { Prefixes }
import ./forms { forms_of }
import ./searching
import ./tally { Hits, Query }
import ./true_report
import ./words

pub spec fn is_report_on(
  source: Corpus,
  target: Corpus,
  size: Size,
  found: Found,
  wide: WideReport,
) -> Bool {
  hits = Hits { source, target, size, starts: found.starts, prefixes: found.prefixes }
  true_report.is_report_on(hits, wide.report)
    and true_report.are_forms_of(source, found.starts, size, wide.forms)
}

pub fn search(
  source: Corpus,
  target: Corpus,
  language: Language,
  phrase: Str,
  max_examples: Size,
  skip: [Text],
) -> WideReport {
  proved require corpus.are_paired(source, target)

  claim result.is_counted_once()
  claim if unicode.words(phrase) returns all and find(source, language, all, skip) returns found {
    is_report_on(source, target, all.size, found, result)
  }

  typed = unicode.words(phrase)
  Found { starts, prefixes } = find(source, language, typed, skip)
  forms = forms_of(source, starts, typed.size)
  query = Query { source, target, size: typed.size, prefixes, max_examples }
  WideReport { report: searching.report_on(query, starts), forms }
}

// `starts` has the positions of some occurrences.
pub data Found { starts: List<u32> = [], prefixes: Prefixes = Prefixes() }

// Returns the occurrences in the archive's order.
pub fn find(source: Corpus, language: Language, phrase: [Str], skip: [Text]) -> Found {
  // No occurrence is found twice, and none runs from one sentence into another.
  claim every i in 1..result.starts.size { result.starts[i - 1] < result.starts[i] }
  claim if source.is_sorted() { source.are_within_sentences(result.starts, phrase.size) }

  // It has all that a plain search finds. Those have no prefix, so they keep their translations.
  claim if source.find(phrase) returns plain {
    every start in plain {
      result.starts.has(start)
        and (not source.is_sorted() or not result.prefixes.has(source.key(start)))
    }
  }

  var found = find_attached(source, language, phrase, skip)
  found.starts.append(source.find(phrase))
  numbers.sort_u32s(edit found.starts)
  found.starts.dedup()
  found
}

// Returns the occurrences that a plain search misses, in no useful order.
fn find_attached(source: Corpus, language: Language, phrase: [Str], skip: [Text]) -> Found {
  claim if source.is_sorted() { source.are_within_sentences(result.starts, phrase.size) }
  claim if source.keys_of(phrase) returns some(bare) and bare.first() is some(first) {
    not result.prefixes.has(first)
  }

  if phrase.is_empty() { return Found {} }

  at = if language == :arabic { 0 } else { phrase.size - 1 }
  key = words.key(phrase[at])
  all = if language == :arabic { affixes.with_prefixes(key) } else { affixes.with_possessives(key) }

  // The archive needn't have the bare word, but it has to have the others.
  before = source.keys_of(phrase[..at]) else return Found {}
  after = source.keys_of(phrase[at + 1..]) else return Found {}

  // The bare word is left to the plain search.
  var skipped = numbers_among(source, skip)
  if source.keys_of(phrase) is some(bare) { skipped.add(bare[at]) }

  var keys = before + [0] + after, starts = List<u32>(), prefixes = Prefixes()
  for affixed in all {
    number = source.number_of(affixed.key) else continue
    if skipped.has(number) { continue }
    keys[at] = number
    starts.append(source.find_keys(keys))
    if language == :arabic { prefixes[number] = affixed.prefix }
  }

  if language == :arabic
      and affixes.shortened(key) is some(short)
      and source.number_of(short) is some(number)
      and not skipped.has(number) {
    starts.append(find_after_cuts(source, [number] + after))
  }

  Found { starts, prefixes }
}

// Returns the numbers of the keys of these texts' words, if the archive has them.
fn numbers_among(source: Corpus, texts: [Text]) -> Set<u32> {
  var found = Set<u32>()
  for text in texts {
    for word in unicode.words(text) {
      if source.number_of(words.key(word)) is some(number) { found.add(number) }
    }
  }

  found
}

// Finds a phrase whose first word is shortened, where that was cut from its prefix. The prefix is
// part of what's looked up, since the piece may be a common word by itself, as لجنة is.
fn find_after_cuts(source: Corpus, keys: [u32]) -> List<u32> {
  claim if source.is_sorted() { source.are_within_sentences(result, keys.size) }

  var starts = List<u32>()
  for prefix in affixes.shortening_prefixes {
    number = source.number_of(prefix) else continue
    for start in source.find_keys([number] + keys) {
      if not source.is_spaced(start) { starts.push(start + 1) }
    }
  }

  starts
}
