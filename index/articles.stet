// Takes in the article that was cut from the front of an Arabic translation, since the عراق of
// العراق was never published by itself.
import ./char_scan
import ./characters
import ./corpus { Corpus }
import ./span { Span }

// Returns a clear occurrence's stretch, with its first word's article if that was cut off.
pub inline fn with_article(source: Corpus, target: Corpus, stretch: Span) -> Span {
  proved require corpus.are_paired(source, target)

  claim result == with_article_by_rule(source, target, stretch)

  article = target.article_key else return stretch

  // The stretch has every word that links into the phrase, so this piece could only link outside
  // it. Before a sentence's first word is its boundary, which has no word's key.
  piece = stretch.start - 1
  is_taken = target.links().is_unlinked(piece)
    and target.key_at(piece) == article
    and is_cut_from_word(target, piece)

  if is_taken { Span { start: piece, end: stretch.end } } else { stretch }
}

// Whether anything but punctuation follows this piece in its published word.
fn is_cut_from_word(target: Corpus, piece: Size) -> Bool {
  if target.is_spaced(piece) { return false }

  // The next sentence's boundary starts with a space, so this goes no further.
  var next = piece + 1
  loop {
    token = target.text_at(next)
    skipped = char_scan.after_first(token, characters.is_punctuation)
    if token.decode_char(skipped) is some((char, _)) { return not char.is_space() }
    next += 1
  }
}

// The same as `with_article`, in terms of the links as they were added.
pub spec fn with_article_by_rule(source: Corpus, target: Corpus, stretch: Span) -> Span {
  // Only an Arabic translation takes one in.
  claim target.ledger.is_arabic() or result == stretch

  // It loses nothing, and gains nothing but an article that was cut from its first word.
  claim result == stretch
    or result.end == stretch.end
      and result.start == stretch.start - 1
      and is_cut_article(target, result.start)

  piece = Size.of(stretch.start - 1) else return stretch
  is_unlinked = every link in source.ledger.links() { link[1 - source.ledger.side] != piece }
  if is_unlinked and is_cut_article(target, piece) {
    Span { start: piece, end: stretch.end }
  } else {
    stretch
  }
}

// Whether there's a cut article just before this stretch, and it isn't taken in.
pub spec fn is_left_out(source: Corpus, target: Corpus, stretch: Span) -> Bool {
  is_cut_article(target, stretch.start - 1)
    and with_article_by_rule(source, target, stretch) == stretch
}

// Whether the piece at this position matches ال, and was cut from the front of a word.
spec fn is_cut_article(target: Corpus, position: Int) -> Bool {
  target.article_key == target.key(position)
    and Size.of(position) is some(piece)
    and is_cut_from_word(target, piece) returns _
    and is_cut_from_word(target, piece)
}
