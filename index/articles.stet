// Takes in the article that was cut from the front of an Arabic translation, since the عراق of
// العراق was never published by itself.
import ./corpus { Corpus }
import ./span { Span }

// Returns a clear occurrence's stretch, with its first word's article if that was cut off.
pub inline fn restored(target: Corpus, stretch: Span) -> Span {
  article = target.article_key else return stretch

  // The stretch has every word that links into the phrase, so this piece could only link outside
  // it. Before a sentence's first word is its boundary, which has no word's key.
  piece = stretch.start - 1
  is_taken = target.links().at(piece) is none
    and target.key_at(piece) == article
    and not target.is_spaced(piece)

  if is_taken { Span { start: piece, end: stretch.end } } else { stretch }
}
