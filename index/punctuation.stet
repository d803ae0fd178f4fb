// Takes in the quotes, brackets and stops that were cut from a translation's ends, since حزب «الله
// was never published with its quote left open.
import unicode
import ./char_scan
import ./characters
import ./corpus { Corpus }
import ./span { Span }

// Returns a translation with the unlinked punctuation that was cut from its ends. A piece with
// links could only link outside the phrase, since the translation has the phrase's own.
pub inline fn with_punctuation(target: Corpus, stretch: Span) -> Span {
  claim is_widened(target, stretch, result)

  // It leaves none behind.
  claim not is_cut_off(target, result.start - 1, result.start - 1),
    not is_cut_off(target, result.end, result.end - 1)

  // A sentence's boundaries aren't punctuation, so both loops stop at them.
  var start = stretch.start, end = stretch.end
  while is_loose(target, start - 1) and not target.is_spaced(start - 1) { start -= 1 }
  while is_loose(target, end) and not target.is_spaced(end - 1) { end += 1 }
  Span { start, end }
}

// Whether `shown` loses nothing of the stretch, and gains only punctuation that was cut from it.
pub spec fn is_widened(target: Corpus, stretch: Span, shown: Span) -> Bool {
  shown.covers(stretch)
    and (every piece in shown.start..stretch.start { is_cut_off(target, piece, piece) })
    and every piece in stretch.end..shown.end { is_cut_off(target, piece, piece - 1) }
}

// Whether a piece has no links and only such punctuation, and no whitespace follows the one at
// `joint`.
spec fn is_cut_off(target: Corpus, position: Int, joint: Int) -> Bool {
  (every link in target.ledger.links() { link[target.ledger.side] != position })
    and Size.of(position) is some(piece)
    and is_quotes_and_stops(target, piece) returns _
    and is_quotes_and_stops(target, piece)
    and Size.of(joint) is some(before)
    and target.is_spaced(before) returns _
    and not target.is_spaced(before)
}

// Calls `with_punctuation` for proofs, which need an answer even for a stretch that it would panic
// on.
pub spec fn with_punctuation_by_code(target: Corpus, stretch: Span) -> Span {
  opaque

  claim is_widened(target, stretch, result)
  claim every link in target.ledger.links() {
    result.has(link[target.ledger.side]) == stretch.has(link[target.ledger.side])
  }

  if with_punctuation(target, stretch) returns _ {
    with_punctuation(target, stretch)
  } else {
    stretch
  }
}

inline fn is_loose(target: Corpus, piece: Size) -> Bool {
  target.links().is_unlinked(piece) and is_quotes_and_stops(target, piece)
}

// Whether the piece at this position has quotes, brackets or stops, and nothing else.
fn is_quotes_and_stops(target: Corpus, piece: Size) -> Bool {
  token = target.text_at(piece)
  size = char_scan.after_first(token, characters.is_quote_or_stop)
  size > 0 and size == unicode.trim(token).size
}
