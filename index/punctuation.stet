// Takes in the quotes, brackets and stops that were cut from a translation's ends, since حزب «الله
// was never published with its quote left open.
import unicode
import ./characters
import ./corpus { Corpus }
import ./ends
import ./span { Span }

// Returns a translation with the unlinked punctuation that was cut from its ends. A piece with
// links would link outside the phrase, since the translation has all that link into it.
pub inline fn restored(target: Corpus, stretch: Span) -> Span {
  // A sentence's boundaries aren't punctuation, so both loops stop at them.
  var start = stretch.start, end = stretch.end
  while is_loose(target, start - 1) and not target.is_spaced(start - 1) { start -= 1 }
  while is_loose(target, end) and not target.is_spaced(end - 1) { end += 1 }
  Span { start, end }
}

inline fn is_loose(target: Corpus, piece: Size) -> Bool {
  target.links().is_unlinked(piece) and is_quotes_and_stops(target, piece)
}

// Whether the piece at this position has quotes, brackets or stops, and nothing else.
fn is_quotes_and_stops(target: Corpus, piece: Size) -> Bool {
  form = target.text_at(piece)
  size = ends.after_first(form, characters.is_quote_or_stop)
  size > 0 and size == unicode.trim(form).size
}
