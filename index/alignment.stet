// The rule that says what a phrase was translated as.
import ./reaches { Reaches }
import ./span { Span }

// Returns the shortest stretch that holds every word that the phrase links to. It's none if there
// are no such words, or if a word of the stretch links outside the phrase. `outward` has the links
// from the phrase's language, and `back` has the same links from the other.
pub inline fn translation(outward: Reaches, back: Reaches, phrase: Span) -> Span? {
  // No word of a translation links outside the phrase, and it leaves out nothing that the phrase
  // links to.
  claim if result is some(found) {
    stays_inside(back, found, phrase.start, phrase.end) and is_stretch_of(outward, phrase, found)
  }

  // A translation is never withheld.
  claim every found: Span {
    if is_stretch_of(outward, phrase, found)
        and stays_inside(back, found, phrase.start, phrase.end) {
      result == found
    }
  }

  stretch = try linked_stretch(outward, phrase)
  if links_only_into(back, stretch, phrase) { stretch } else { none }
}

inline fn linked_stretch(outward: Reaches, phrase: Span) -> Span? {
  claim if result is some(found) {
    is_stretch_of(outward, phrase, found)
  } else {
    is_unlinked(outward, phrase.start, phrase.end)
  }

  var stretch: Span? = none
  for word in phrase.start..phrase.end {
    invariant if stretch is some(so_far) {
      is_stretch_of(outward, Span { start: phrase.start, end: word }, so_far)
    } else {
      is_unlinked(outward, phrase.start, word)
    }

    if outward.at(word) is some(reach) { stretch = reach.joined(stretch) }
  }

  stretch
}

inline fn links_only_into(back: Reaches, stretch: Span, phrase: Span) -> Bool {
  claim result == stays_inside(back, stretch, phrase.start, phrase.end)

  for word in stretch.start..stretch.end {
    if back.at(word) is some(reach) and not phrase.covers(reach) { return false }
  }

  true
}

// Whether all the links from these words lead into start..end.
spec fn stays_inside(links: Reaches, words: Span, start: Int, end: Int) -> Bool {
  every word in words.start..words.end {
    if word < links.cells.size {
      if links.at(word) returns some(reach) { start <= reach.start and reach.end <= end }
    }
  }
}

// Whether `stretch` holds all that the phrase links to, and wouldn't if either end were moved in.
spec fn is_stretch_of(links: Reaches, phrase: Span, stretch: Span) -> Bool {
  stays_inside(links, phrase, stretch.start, stretch.end)
    and not stays_inside(links, phrase, stretch.start + 1, stretch.end)
    and not stays_inside(links, phrase, stretch.start, stretch.end - 1)
}

spec fn is_unlinked(links: Reaches, start: Int, end: Int) -> Bool {
  every word in start..end {
    if 0 <= word < links.cells.size {
      if links.at(word) returns reach { reach is none }
    }
  }
}
