// Drops the words that translate an occurrence's prefix, since "and Lebanon" isn't another name for
// Lebanon.
import ./affixes
import ./corpus { Corpus }
import ./span { Span }

// The letters of the prefix that an occurrence has, by the number of its first word's key. A plain
// search has none.
pub type Prefixes = Map<u32, Text>

// Returns what's left of the stretch of a clear occurrence that has this prefix.
pub fn remainder(target: Corpus, prefix: Str, stretch: Span) -> Span {
  claim is_end_of(stretch, result)

  var rest = stretch
  for letter in prefix.chars {
    // The first word is taken as it was published, so that a cut changes nothing. Otherwise "in."
    // would leave just its stop.
    first = first_of_several(target, rest) else break
    if not affixes.is_word_for(letter, target.published_key(first)) { continue }
    rest.start = first.end
    while rest.size() > 1 and target.links().at(rest.start) is none { rest.start += 1 }
  }

  rest
}

// Whether `rest` is the whole stretch, or one or more of its last words.
spec fn is_end_of(stretch: Span, rest: Span) -> Bool {
  rest.end == stretch.end and (rest.start == stretch.start or stretch.start < rest.start < rest.end)
}

// Calls `remainder` for proofs, which need an answer even for a stretch that it would panic on.
pub spec fn remainder_by_code(target: Corpus, prefix: Text, stretch: Span) -> Span {
  opaque

  claim is_end_of(stretch, result)

  if remainder(target, prefix, stretch) returns _ {
    remainder(target, prefix, stretch)
  } else {
    stretch
  }
}

// Returns the pieces of a stretch's first word, or none if that's its only word.
fn first_of_several(target: Corpus, stretch: Span) -> Span? {
  claim if result is some(first) { stretch.start < first.end < stretch.end }

  for end in stretch.start + 1..stretch.end {
    if target.is_spaced(end - 1) { return Span { start: stretch.start, end } }
  }

  none
}
