// The steps that make an occurrence's translation, in their order:
//
// 1. Follow the phrase's links to a stretch (alignment.stet). Only this can leave it unclear.
// 2. Take in the article that was cut from the stretch's first word (articles.stet).
// 3. In a wide search, drop the words that translate the occurrence's prefix (dropping.stet).
// 4. Take in the punctuation that was cut from the ends of what's left (punctuation.stet).
//
// `translate` runs them, and `translation_at` states them for the claims about a report. There, a
// step that's `_by_rule` is written again, apart from its code. One that's `_by_code` only calls
// the code, so all that's proved of it is what it claims. It first asks whether the call `returns`,
// since a spec function needs a value for every input, and a call that panics has none.
import ./alignment
import ./articles
import ./corpus { Corpus }
import ./dropping { Prefixes }
import ./punctuation
import ./span { Span }

// Returns what's shown as the translation of the `size` words from `start` on, or none if that's
// unclear.
pub inline fn translate(
  source: Corpus,
  target: Corpus,
  prefixes: Prefixes,
  start: u32,
  size: Size,
) -> Span? {
  proved require corpus.are_paired(source, target)

  claim result == translation_at(source, target, prefixes, start, size)

  phrase = Span { start, end: start + size }
  linked = try alignment.translation(source.links(), target.links(), source.ledger, phrase)
  whole = articles.with_article(source, target, linked)
  bare = if not prefixes.is_empty() and prefixes.get(source.key_at(start)) is some(prefix) {
    dropping.remainder(target, prefix, whole)
  } else {
    whole
  }

  punctuation.with_punctuation(target, bare)
}

pub spec fn translation_at(
  source: Corpus,
  target: Corpus,
  prefixes: Prefixes,
  start: u32,
  size: Size,
) -> Span? {
  spec side = source.ledger.side
  spec found = stretch_by_rule(source, start, size)

  // No word that's shown links outside the occurrence.
  claim if corpus.are_paired(source, target) and result is some(shown) {
    shown.size() > 0 and every link in source.ledger.links() {
      not shown.has(link[1 - side]) or start <= link[side] < start + size
    }
  }

  // An article, a prefix and punctuation never decide whether it's unclear.
  claim (result is none) == (found is none)

  // Only a link outside the occurrence keeps an article out.
  claim if found is some(stretch) and articles.is_left_out(source, target, stretch) {
    any link in source.ledger.links() {
      link[1 - side] == stretch.start - 1 and not start <= link[side] < start + size
    }
  }

  // Without a prefix nothing is dropped, so it's as in a plain search.
  claim if found is some(stretch) and not prefixes.has(source.key(start)) {
    kept = articles.with_article_by_rule(source, target, stretch)
    result == punctuation.with_punctuation_by_code(target, kept)
  }

  // With one, what's left gains nothing but its cut punctuation.
  claim if found is some(stretch) and prefixes.get(source.key(start)) is some(letters) {
    kept = articles.with_article_by_rule(source, target, stretch)
    rest = dropping.remainder_by_code(target, letters, kept)
    result is some(shown) and punctuation.is_widened(target, rest, shown)
  }

  linked = try stretch_by_rule(source, start, size)
  whole = articles.with_article_by_rule(source, target, linked)
  bare = if prefixes.get(source.key(start)) is some(prefix) {
    dropping.remainder_by_code(target, prefix, whole)
  } else {
    whole
  }

  punctuation.with_punctuation_by_code(target, bare)
}

spec fn stretch_by_rule(source: Corpus, start: u32, size: Size) -> Span? {
  phrase = Span { start, end: try Size.of(start + size) }
  alignment.translation_of(source.ledger.links(), source.ledger.side, phrase)
}
