// The rule that says what a phrase was translated as.
import ./ledger { Ledger }
import ./links { Ends, Side }
import ./reaches { Reaches }
import ./span { Span }

// This is the rule, in terms of the links as they were added. The phrase is on `side` of them.
pub spec fn is_translation(all: [Ends], side: Side, phrase: Span, stretch: Span) -> Bool {
  // No word of the stretch links outside the phrase, and it holds all that the phrase links to.
  (every link in all { phrase.has(link[side]) == stretch.has(link[1 - side]) })
    // No shorter stretch does.
    and leads_to(all, side, phrase, stretch.start)
    and leads_to(all, side, phrase, stretch.end - 1)
}

spec fn leads_to(all: [Ends], side: Side, phrase: Span, word: Int) -> Bool {
  any link in all { phrase.has(link[side]) and link[1 - side] == word }
}

// A phrase's translation, or none if it's unclear.
pub spec fn translation_of(all: [Ends], side: Side, phrase: Span) -> Span? {
  opaque

  claim if result is some(found) { is_translation(all, side, phrase, found) }

  // A translation is never withheld.
  claim every found: Span {
    if is_translation(all, side, phrase, found) { result == found }
  }

  stretch = try stretch_of(all, side, phrase)
  if is_translation(all, side, phrase, stretch) { stretch } else { none }
}

spec fn stretch_of(all: [Ends], side: Side, phrase: Span) -> Span? {
  claim is_stretch_of(all, side, phrase, result)

  link = try all.last()
  before = stretch_of(all[..all.size - 1], side, phrase)
  if not phrase.has(link[side]) { return before }
  Span { start: link[1 - side], end: link[1 - side] + 1 }.joined(before)
}

// Returns the shortest stretch that holds every word that the phrase links to. It's none if there
// are no such words, or if a word of the stretch links outside the phrase. `outward` has the
// ledger's links from the phrase's language, and `back` has the same links from the other.
pub inline fn translation(outward: Reaches, back: Reaches, ledger: Ledger, phrase: Span) -> Span? {
  spec all = ledger.links()

  proved require links.are_held(all, ledger.side, outward),
    links.are_held(all, 1 - ledger.side, back)

  claim result == translation_of(all, ledger.side, phrase)

  stretch = try linked_stretch(outward, ledger, phrase)
  if links_only_into(back, ledger, stretch, phrase) { stretch } else { none }
}

inline fn linked_stretch(outward: Reaches, ledger: Ledger, phrase: Span) -> Span? {
  proved require links.are_held(ledger.links(), ledger.side, outward)

  claim is_stretch_of(ledger.links(), ledger.side, phrase, result)

  var stretch: Span? = none
  for word in phrase.start..phrase.end {
    invariant is_stretch_of(
      ledger.links(),
      ledger.side,
      Span { start: phrase.start, end: word },
      stretch,
    )

    if outward.at(word) is some(reach) { stretch = reach.joined(stretch) }
  }

  stretch
}

// Whether `found` goes from the first word that the phrase links to through the last.
spec fn is_stretch_of(all: [Ends], side: Side, phrase: Span, found: Span?) -> Bool {
  stretch = found else return every link in all { not phrase.has(link[side]) }
  (every link in all { not phrase.has(link[side]) or stretch.has(link[1 - side]) })
    and leads_to(all, side, phrase, stretch.start)
    and leads_to(all, side, phrase, stretch.end - 1)
}

inline fn links_only_into(back: Reaches, ledger: Ledger, stretch: Span, phrase: Span) -> Bool {
  spec side = ledger.side

  proved require links.are_held(ledger.links(), 1 - side, back)

  claim result
    == every link in ledger.links() { not stretch.has(link[1 - side]) or phrase.has(link[side]) }

  for word in stretch.start..stretch.end {
    if back.at(word) is some(reach) and not phrase.covers(reach) { return false }
  }

  true
}
