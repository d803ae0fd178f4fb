// Says which spellings are counted together, as one translation or one form. They match if the
// words of their readings have the same keys, so it makes no difference how they were cut.
import unicode
import ./corpus { Corpus, SpelledStretch }
import ./passages { Passages }
import ./readings
import ./runs { Runs }
import ./words

// The vocabulary may not have a word's key, as when the word was only ever added in pieces. This
// numbers such keys after the vocabulary's.
type NewKeys = Map<List<u8>, u32>

// Returns each stretch's group, which it shares with those whose spellings match its own. The
// groups are numbered in the order that they're first seen.
pub fn groups_of(target: Corpus, decoded: Passages, all: [SpelledStretch]) -> List<Size> {
  claim result.size == all.size

  // Texts that read the same are never in two groups.
  claim every i, first in all {
    every j, second in all {
      not readings.are_same(first.text, second.text) or result[i] == result[j]
    }
  }

  // `known` has each reading's group, so the claim doesn't rest on how its keys were found.
  var groups = List<Size>(), known = Map<Text, Size>()
  var key_runs = Runs(all.size), keys = List<u32>(), new_keys = NewKeys()
  groups.reserve(all.size)
  known.reserve(all.size)
  for n, spelled in all {
    invariant groups.size == n
    invariant every i in 0..n {
      any reading, group in known {
        reading == readings.reading_by_code(all[i].text) and group == groups[i]
      }
    }

    reading = readings.reading(spelled.text)
    groups.push(known.get_or_insert_by(reading, () => {
      read_keys(target, decoded, spelled, reading, edit new_keys, edit keys)
      key_runs.number(keys.size, k => keys[k])
    }))
  }

  groups
}

// Sets `keys` to the numbers of the keys of a spelling's words, as it reads.
inline fn read_keys(
  target: Corpus,
  decoded: Passages,
  spelled: SpelledStretch,
  reading: Str,
  edit new_keys: NewKeys,
  edit keys: List<u32>,
) {
  keys.clear()

  // A reading that differs from its text may not have the words that were stored, as when a
  // direction mark stood alone. So its keys are worked out from its own words.
  if reading != spelled.text {
    for word in unicode.words(reading) { keys.push(key_number(target, word, edit new_keys)) }
    return
  }

  // That would be right for any text, but it's slow, and the index already has each token's key.
  decoded.visit_words(spelled.tokens, spelled.part, word => {
    keys.push(match word {
      :token(token) => target.key_at(spelled.start + token - spelled.tokens.start)
      :text(joined) => key_number(target, joined, edit new_keys)
    })
  })
}

fn key_number(target: Corpus, word: Str, edit new_keys: NewKeys) -> u32 {
  key = words.key(word)
  next = u32(target.key_count() + new_keys.size)
  target.number_of(key) else new_keys.get_or_insert(key, next)
}
