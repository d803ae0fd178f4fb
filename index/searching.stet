// Makes the report on a phrase.
import parallel
import unicode
import sorted/numbers
import ../precedent { Example, Report, Translation, Unclear }
import ./corpus { Corpus, Wording }
import ./quote { Quote }
import ./tally { Occurrence, Tally, Variant }

// Fewer hits or examples than these aren't worth waking another core for.
const hits_per_part = 2000
const min_shared_examples = 128
const max_parts = 4

// This many examples are decoded together.
const batch_size = 32

// One way of writing a translation, and how often it was used.
pub data Spelling { text: Text, count: Size }

pub fn search(source: Corpus, target: Corpus, phrase: Str, max_examples: Size) -> Report {
  proved require corpus.are_paired(source, target)

  claim result.counted() == result.occurrences

  words = unicode.words(phrase)
  starts = source.find(words)
  occurrences = starts.size
  if occurrences == 0 {
    return Report { occurrences, translations: [], unclear: Unclear { count: 0, examples: [] } }
  }

  counts = count_all(source, target, starts, words.size, max_examples)
  (translations, groups) = translations_of(target, counts.variants)
  var report = Report {
    occurrences,
    translations,
    unclear: Unclear { count: counts.unclear_count, examples: [] },
  }

  add_examples(source, target, counts, groups, max_examples, edit report)
  report.translations.sort_by(translation => -translation.count)
  report
}

// `groups` has the position of each variant's translation in the report.
fn add_examples(
  source: Corpus,
  target: Corpus,
  counts: Tally,
  groups: [Size],
  max_examples: Size,
  edit report: Report,
) {
  claim report.counted() == (old report).counted(), report.occurrences == old report.occurrences

  // A translation's first occurrences are among the first of its variants.
  var chosen = List<Occurrence>()
  var owners = List<Size>()
  var taken = List.filled(report.translations.size, 0)
  chosen.reserve(counts.candidates.size + counts.unclear.size)
  owners.reserve(counts.candidates.size)
  for candidate in counts.candidates {
    group = groups[candidate.variant]
    if taken[group] == max_examples { continue }
    taken[group] += 1
    chosen.push(candidate.occurrence)
    owners.push(group)
  }

  chosen.extend(counts.unclear.first_items(max_examples))
  var done = 0
  for batch in take quote_all(source, target, chosen) {
    for example in take batch {
      match owners.get(done) {
        some(group) => report.translations[group].examples.push(example)
        none => report.unclear.examples.push(example)
      }

      done += 1
    }
  }
}

// For a common phrase, each core takes the hits in one part of the archive.
fn count_all(
  source: Corpus,
  target: Corpus,
  take starts: List<u32>,
  size: Size,
  max_examples: Size,
) -> Tally {
  proved require corpus.are_paired(source, target)

  claim result.counted() == old starts.size

  part_count = min(starts.size / hits_per_part, max_parts)
  if part_count <= 1 {
    numbers.sort_u32s(edit starts)
    return tally.count(source, target, starts, size, max_examples)
  }

  part_size = source.position_count().ceil_div(part_count)
  parts = parallel.filled_by(part_count, n => {
    within = sorted_within(
      starts,
      part_start(n, part_count, part_size),
      part_start(n + 1, part_count, part_size),
    )
    tally.count(source, target, within, size, max_examples)
  })

  var all = Tally {}
  for n, part in parts {
    invariant all.counted() == count_below(starts, part_start(n, part_count, part_size))

    all.append(part)
  }

  all
}

// The last part has everything that's left.
fn part_start(n: Int, part_count: Size, part_size: Size) -> Int {
  if n == part_count { Int.max_value() } else { n * part_size }
}

spec fn count_below(positions: [u32], limit: Int) -> Int {
  positions.count(position => position < limit)
}

fn sorted_within(positions: [u32], start: Int, end: Int) -> List<u32> {
  require start <= end

  claim result.size == count_below(positions, end) - count_below(positions, start)

  var kept = List.filled(positions.size, u32(0)), count = 0
  for position in positions {
    kept[count] = position
    count += Int((start <= position) & (position < end))
  }

  kept.truncate(count)
  numbers.sort_u32s(edit kept)
  kept
}

// Puts the variants whose wordings match together. Returns their translations, in the order that
// they were first seen and with no examples, and the position of each variant's among them.
fn translations_of(target: Corpus, variants: [Variant]) -> (List<Translation>, List<Size>) {
  claim result.0.sum(translation => translation.count) == variants.sum(variant => variant.count)

  var translations = List<Translation>(), groups = List<Size>()
  translations.reserve(variants.size)
  groups.reserve(variants.size)
  for i, wording in take target.wordings(variants.map(variant => variant.stretch)) {
    Wording { text, group } = take wording
    count = variants[i].count
    groups.push(group)
    if group == translations.size {
      translations.push(Translation { text: "", count: 0, spellings: [], examples: [] })
    }

    translations[group].count += count
    translations[group].spellings.push(Spelling { text, count })
  }

  for edit translation in translations {
    if translation.spellings.size > 1 { merge(edit translation.spellings) }
    translation.text = translation.spellings[0].text
  }

  (translations, groups)
}

// Adds up the spellings with the same text, and puts the commonest first. A tie goes to the one
// that was seen first.
fn merge(edit spellings: List<Spelling>) {
  var firsts = Map<Text, Size>()
  for i in 0..spellings.size {
    first = if spellings.size <= 32 {
      spellings[..i].find_where(earlier => earlier.text == spellings[i].text) else i
    } else {
      firsts.get_or_insert(spellings[i].text, i)
    }

    count = replace(edit spellings[i].count, 0)
    spellings[first].count += count
  }

  spellings.retain(spelling => spelling.count > 0)
  spellings.sort_by(spelling => -spelling.count)
}

// Returns the examples in batches. These are the only whole sentences that a search decodes.
fn quote_all(source: Corpus, target: Corpus, occurrences: [Occurrence]) -> List<List<Example>> {
  batches = occurrences.chunks(batch_size).list()
  if occurrences.size < min_shared_examples {
    return batches.map(batch => quote_batch(source, target, batch))
  }

  parallel.map(batches, batch => quote_batch(source, target, batch))
}

fn quote_batch(source: Corpus, target: Corpus, occurrences: [Occurrence]) -> List<Example> {
  pairs = source.sentences_at(occurrences.map(occurrence => occurrence.phrase.start))
  for pair in pairs { target.prefetch_sentence(pair) }
  var sources = source.quotes(pairs, i => occurrences[i].phrase)
  var targets = target.quotes(pairs, i => occurrences[i].stretch)
  List.filled_by(pairs.size, i => Example {
    pair: pairs[i],
    source: move_out(edit sources[i]),
    target: move_out(edit targets[i]),
  })
}

inline fn move_out(edit found: Quote) -> Quote {
  replace(edit found, Quote { text: "", mark: none })
}
