// The rule that says what a phrase was translated as.
import ./reaches { Reaches }
import ./span { Span }

// Returns the shortest stretch that holds every word that the phrase links to. It's none if there
// are no such words, or if a word of the stretch links outside the phrase. `outward` has the links
// from the phrase's language, and `back` has the same links from the other.
pub inline fn translation(outward: Reaches, back: Reaches, phrase: Span) -> Span? {
  stretch = try linked_stretch(outward, phrase)
  if links_only_into(back, stretch, phrase) { stretch } else { none }
}

inline fn linked_stretch(outward: Reaches, phrase: Span) -> Span? {
  var stretch: Span? = none
  for word in phrase.start..phrase.end {
    if outward.at(word) is some(reach) { stretch = reach.joined(stretch) }
  }

  stretch
}

inline fn links_only_into(back: Reaches, stretch: Span, phrase: Span) -> Bool {
  for word in stretch.start..stretch.end {
    if back.at(word) is some(reach) and not phrase.covers(reach) { return false }
  }

  true
}
