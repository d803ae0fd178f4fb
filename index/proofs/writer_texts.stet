// Follows each sentence's text from its draft, through a coded part, to the cells.
part of writer

// Whether every sentence is kept byte for byte in one of those places.
spec fn keeps_sentences(column: Column, parts: [Part], current: Int) -> Bool {
  are_bounded(column)
    and are_looked_up(column)
    and every n in 0..column.boundaries.size { column.has_anywhere(n, parts, current) }
}

spec fn are_bounded(column: Column) -> Bool {
  column.boundaries.size == column.ledger.sentences().size
}

spec fn has_same_contents(column: Column, before: Column) -> Bool {
  identical(column.ledger, before.ledger)
    and column.size == before.size
    and column.boundaries == before.boundaries
}

// Where sentence n starts, or where the last one ends.
spec fn Column.boundary(self, n: Int) -> Size {
  if @boundaries.get(n) is some(first) { first } else { @size }
}

spec fn Column.sentence(self, n: Int) -> [u8] { @ledger.sentences().get(n) else [] }

spec fn Column.has_anywhere(self, n: Int, parts: [Part], current: Int) -> Bool {
  side = @ledger.side
  @has_coded(n) or any k in 0..min(current + 1, parts.size) {
    first = parts[k].firsts[side]
    parts[k].drafts[side].has(@boundary(n) - first, @boundary(n + 1) - first, @sentence(n))
  }
}

spec fn are_all_coded(column: Column) -> Bool {
  every n in 0..column.boundaries.size { column.has_coded(n) }
}

spec fn Column.has_coded(self, n: Int) -> Bool {
  @has_stored(n) or any coded in @coded {
    has_sentence(
      coded.tokens.value(),
      @boundary(n) - coded.first,
      @boundary(n + 1) - coded.first,
      @sentence(n),
    )
  }
}

spec fn Column.has_stored(self, n: Int) -> Bool {
  (first, end) = (@boundary(n), @boundary(n + 1))
  end <= @cells.items.size
    and (every position in first..end { @tokens.stored.has(@cells.token(position)) })
    and stored_text(@cells, @tokens, first, end) == draft.boundary_mark.bytes + @sentence(n)
}

spec fn stored_text(all: Cells, tokens: Interner, first: Int, end: Int) -> [u8] {
  decreases end - first

  if end <= first {
    []
  } else {
    stored_text(all, tokens, first, end - 1) + tokens.stored.text(all.token(end - 1))
  }
}

spec fn has_sentence(tokens: [List<u8>], first: Int, end: Int, text: [u8]) -> Bool {
  0 <= first <= end <= tokens.size
    and joined(tokens, first, end) == draft.boundary_mark.bytes + text
}

spec fn joined(tokens: [List<u8>], first: Int, end: Int) -> [u8] {
  decreases end - first

  if end <= first {
    []
  } else {
    joined(tokens, first, end - 1) + (tokens.get(end - 1) else [])
  }
}

spec fn are_looked_up(column: Column) -> Bool {
  every coded in column.coded { coded.is_looked_up_in(column.tokens) }
}

// Whether every cell but the strangers' has its token's number.
spec fn Coded.is_looked_up_in(self, tokens: Interner) -> Bool {
  every place, token in @tokens.value() {
    @strangers.has(place)
      or @cells.get(place) is some(cell) and tokens.has(cell >> cells.code_bits, token)
  }
}

spec fn has_text_of(tokens: Interner, drafted: Draft, coded: Coded) -> Bool {
  coded.is_looked_up_in(tokens) and are_tokens_of(drafted, coded.tokens.value())
}

spec fn are_tokens_of(drafted: Draft, tokens: [List<u8>]) -> Bool {
  every first: Size, end: Size, text: List<u8> {
    if drafted.has(first, end, text) { has_sentence(tokens, first, end, text) }
  }
}

spec fn keeps_tokens(before: Cells, known: Interner, after: Cells, tokens: Interner) -> Bool {
  before.items.size <= after.items.size
    and known.stored.is_kept_in(tokens.stored)
    and every position in 0..before.items.size { after.token(position) == before.token(position) }
}

spec fn has_tokens_of(coded: Coded, all: Cells, tokens: Interner) -> Bool {
  coded.end() <= all.items.size and every place, token in coded.tokens.value() {
    tokens.has(all.token(coded.first + place), token)
  }
}

proof fn pushing_keeps_sentences(
  text: Str,
  column: Column,
  grown: Column,
  parts: [Part],
  filled: [Part],
  current: Int,
) {
  require 0 <= current < parts.size, filled.size == parts.size

  spec side = column.ledger.side
  spec drafted = parts[current].drafts[side]
  spec longer = filled[current].drafts[side]

  require keeps_sentences(column, parts, current), parts[current].end(side) == column.size
  require grown.ledger.sentences() == column.ledger.sentences() + [text.bytes],
    grown.ledger.side == side
  require grown.boundaries.size == column.boundaries.size + 1,
    column.boundaries.is_prefix_of(grown.boundaries)
  require grown.boundaries[column.boundaries.size] == column.size
  require identical(grown.cells, column.cells),
    identical(grown.coded, column.coded),
    identical(grown.tokens, column.tokens)
  require every k in 0..current { identical(filled[k], parts[k]) }
  require filled[current].firsts == parts[current].firsts, filled[current].end(side) == grown.size
  require longer.has(drafted.token_count, longer.token_count, text)
  require every first: Size, end: Size, other: List<u8> {
    if drafted.has(first, end, other) { longer.has(first, end, other) }
  }

  claim keeps_sentences(grown, filled, current)
}

proof fn sentences_are_their_tokens(drafted: Draft, padded: [u8], bounds: [Size]) {
  require drafted.text.is_prefix_of(padded),
    every n in 1..bounds.size { bounds[n - 1] <= bounds[n] }
  require every n in 0..drafted.boundaries.size + 1 {
    bounds.get(drafted.boundary(n).1) == drafted.boundary(n).0
  }

  claim are_tokens_of(drafted, interner.pieces(padded, bounds))

  prove every first in 0..bounds.size {
    every end in first..bounds.size {
      if bounds[end] <= padded.size {
        bounds[first] <= bounds[end]
          and joined(interner.pieces(padded, bounds), first, end)
            == padded[bounds[first]..bounds[end]]
      }
    }
  }
}

proof fn committing_keeps_sentence(before: Column, after: Column, n: Int) {
  require has_same_contents(after, before),
    keeps_tokens(before.cells, before.tokens, after.cells, after.tokens)
  require every coded in before.coded { has_tokens_of(coded, after.cells, after.tokens) }

  claim not before.has_coded(n) or after.has_stored(n)

  (first, end) = (before.boundary(n), before.boundary(n + 1))
  prove every coded in before.coded {
    if has_sentence(
      coded.tokens.value(),
      first - coded.first,
      end - coded.first,
      before.sentence(n),
    ) {
      after.has_stored(n)
    }
  } by {
    stored_text_is_joined(after, coded, first, end)
  }
}

proof fn stored_text_is_joined(column: Column, coded: Coded, first: Int, end: Int) {
  require has_tokens_of(coded, column.cells, column.tokens),
    coded.first <= first <= end <= coded.end()
  decreases end - first

  claim stored_text(column.cells, column.tokens, first, end)
    == joined(coded.tokens.value(), first - coded.first, end - coded.first)

  if first < end { stored_text_is_joined(column, coded, first, end - 1) }
}

proof fn finishing_keeps_sentences(column: Column, stored: Texts) {
  require are_bounded(column), every n in 0..column.boundaries.size { column.has_stored(n) }
  require is_finished(column.tokens, stored)

  claim corpus.has_sentences(column.cells, stored, column.boundaries, column.ledger.sentences())

  prove every n in 0..column.boundaries.size {
    passages.published(column.cells, stored, column.boundary(n), column.boundary(n + 1))
      == draft.boundary_mark.bytes + column.sentence(n)
  } by {
    stored_text_is_published(column, stored, column.boundary(n), column.boundary(n + 1))
  }
}

spec fn is_finished(tokens: Interner, stored: Texts) -> Bool {
  every number: u32 {
    if tokens.stored.has(number) { stored.text(number) == tokens.stored.text(number) }
  }
}

proof fn stored_text_is_published(column: Column, stored: Texts, first: Int, end: Int) {
  require is_finished(column.tokens, stored),
    every position in first..end { column.tokens.stored.has(column.cells.token(position)) }
  decreases end - first

  claim passages.published(column.cells, stored, first, end)
    == stored_text(column.cells, column.tokens, first, end)

  if first < end { stored_text_is_published(column, stored, first, end - 1) }
}
