// Turns sentence pairs into a Corpus for each language.
//
// Pairs come one at a time, which is too little to share among cores. So they're only copied into
// the *parts* of a batch. When that's full, each core takes some parts, numbers their words and
// codes their links.
part proofs/writer, proofs/writer_texts

import parallel
import ./cells { Cells }
import ./corpus { Corpus }
import ./draft { Draft }
import ./interner { Interner, Strangers }
import ./ledger { Ledger }
import ./links { Ends, Link, Side, arabic_side, english_side }
import ./passages
import ./reaches { Exception, Position }
import ./sentences { Sentence }
import ./span { Span }
import ./texts { Texts }
import ./unseen { Unseen }
import ./vocabulary { Vocabulary }

// A part has about this many bytes of text, so that the work on it stays in a core's cache.
const usual_part_size = 1 << 17
const max_parts = 48

// The keys are ranked by how common they are at this many positions.
const sample_size = 1 << 14

// `firsts` has the position at which each draft starts. Both are indexed by Side.
type Part {
  drafts: [Draft; 2] = [Draft(), Draft()],
  firsts: [Size; 2] = [0, 0],
  links: List<Ends> = [],
}

// The parts before `current` are full, and those after it are empty.
pub type Writer {
  pub readonly arabic: Column,
  pub readonly english: Column,
  parts: List<Part>,
  current: Size,
  part_size: Size,
}
  claim @current < @parts.size, @english.coded.is_empty()
  claim @arabic.ledger.side == arabic_side, @english.ledger.side == english_side
  claim @arabic.ledger.links() == @english.ledger.links()
  claim keeps_links(@arabic, @parts, @current), keeps_links(@english, @parts, @current)
  claim keeps_sentences(@arabic, @parts, @current), keeps_sentences(@english, @parts, @current)

pub spec fn Writer.links(self) -> [Ends] { @arabic.ledger.links() }

// One language so far. `size` counts its positions, including those that are waiting in a part, or
// in `coded` for their new words to be numbered.
pub type Column {
  pub readonly size: Size = 0,
  pub readonly ledger: Ledger,
  boundaries: List<u32> = [],
  link_table: reaches.Table = reaches.Table(),
  tokens: Interner = Interner(),
  coded: List<Coded> = [],
  cells: Cells = Cells(),
}

// One language of a part. The strangers' cells don't have their tokens yet.
type Coded {
  first: Size,
  cells: List<u32>,
  strangers: Strangers,
  exceptions: List<Exception>,
  tokens: Unseen<List<List<u8>>>,
}
  claim @strangers.are_from(@tokens.value()), @tokens.value().size == @cells.size

pub fn Writer.new(part_size: Size = usual_part_size) -> Writer {
  Writer {
    arabic: Column { ledger: Ledger(arabic_side) },
    english: Column { ledger: Ledger(english_side) },
    parts: [Part {}],
    current: 0,
    part_size,
  }
}

pub simd fn Writer.push(edit self, arabic: Sentence, english: Sentence, word_links: [Link]) {
  proved require every link in word_links {
    link.arabic < arabic.word_count and link.english < english.word_count
  }

  claim @arabic.size == old @arabic.size + 1 + arabic.word_count
  claim @english.size == old @english.size + 1 + english.word_count
  claim @arabic.ledger.sentences() == (old @arabic.ledger).sentences() + [arabic.text.bytes]
  claim @english.ledger.sentences() == (old @english.ledger).sentences() + [english.text.bytes]
  claim links.is_followed_by(
    (old self).links(),
    word_links,
    old @arabic.size + 1,
    old @english.size + 1,
    @links(),
  )

  in_arabic = Span { start: @arabic.size, end: @arabic.size + 1 + arabic.word_count }
  in_english = Span { start: @english.size, end: @english.size + 1 + english.word_count }
  @arabic.add_sentence(in_arabic, in_english)
  @english.add_sentence(in_english, in_arabic)

  // Links are stored as positions in the whole of the other language, so that a search can follow
  // them without finding the sentence first.
  edit part = @parts[@current]
  part.drafts[arabic_side].push(arabic)
  part.drafts[english_side].push(english)
  spec before = part.links
  for done, link in word_links {
    invariant links.is_followed_by(
      before,
      word_links[..done],
      in_arabic.start + 1,
      in_english.start + 1,
      part.links,
    )

    part.links.push([
      Position(in_arabic.start + 1 + link.arabic),
      Position(in_english.start + 1 + link.english),
    ])
  }

  is_full = part.drafts[arabic_side].text.size
      + part.drafts[english_side].text.size
      + part.links.size
    >= @part_size
  added: ProofOnly<List<Ends>> = proof_only(part.links[before.size..])
  @arabic.ledger.record(arabic.text, added)
  @english.ledger.record(english.text, added)
  proof pushing_keeps_links(added, old @arabic, @arabic, old @parts, @parts, @current)
  proof pushing_keeps_links(added, old @english, @english, old @parts, @parts, @current)
  proof pushing_keeps_sentences(arabic.text, old @arabic, @arabic, old @parts, @parts, @current)
  proof pushing_keeps_sentences(english.text, old @english, @english, old @parts, @parts, @current)
  if is_full { @start_part() }
}

inline fn Column.add_sentence(edit self, sentence: Span, other: Span) {
  @boundaries.push(u32(sentence.start))
  @link_table.add_sentence(sentence, other)
  @size = sentence.end
}

fn Writer.start_part(edit self) {
  claim has_same_contents(@arabic, old @arabic), has_same_contents(@english, old @english)

  if @current + 1 < @parts.size {
    @current += 1
    @parts[@current].firsts = [@arabic.size, @english.size]
    return
  }

  @flush()

  // At first most words are strangers, so the batches start small.
  @parts.grow_to(min(2 * @parts.size, max_parts), Part {})
}

// A language's strangers take one core, so the others work on the other language meanwhile.
fn Writer.flush(edit self) {
  proved require @current + 1 == @parts.size

  claim has_same_contents(@arabic, old @arabic), has_same_contents(@english, old @english)
  claim @current == 0,
    @parts[0].firsts[arabic_side] == @arabic.size,
    @parts[0].firsts[english_side] == @english.size
  claim are_all_coded(@arabic), are_all_coded(@english)

  commit_while_coding(edit @arabic, edit @english, english_side, edit @parts)
  prove every k, part in @parts {
    identical(part.drafts[arabic_side], (old @parts)[k].drafts[arabic_side])
  }

  commit_while_coding(edit @english, edit @arabic, arabic_side, edit @parts)
  prove are_all_coded(@arabic) and are_all_coded(@english)
  for edit part in @parts { part.links.clear() }
  @current = 0
  @parts[0].firsts = [@arabic.size, @english.size]
}

fn commit_while_coding(edit ready: Column, edit other: Column, side: Side, edit parts: [Part]) {
  proved require parts.size > 0, other.coded.is_empty(), other.ledger.side == side
  proved require is_coded(ready)
  proved require keeps_links(other, parts, parts.size - 1)

  proved require are_looked_up(ready), are_looked_up(other)

  claim has_same_contents(ready, old ready), has_same_contents(other, old other)
  claim ready.coded.is_empty(),
    ready.coded_size() == (old ready).coded_size(),
    other.coded_size() == other.size
  claim is_coded(ready), is_coded(other), are_looked_up(ready), are_looked_up(other)
  claim every n in 0..ready.boundaries.size { not (old ready).has_coded(n) or ready.has_stored(n) }
  claim every n in 0..other.boundaries.size {
    not (old other).has_anywhere(n, old parts, parts.size - 1) or other.has_coded(n)
  }

  claim every k, part in parts { is_emptied(side, (old parts)[k], part) }

  (coded, _) = parallel.both_complete(() => other.code_all(edit parts, side), () => ready.commit())

  other.coded = coded
}

fn Column.code_all(self, edit parts: [Part], side: Side) -> List<Coded> {
  claim result.size == parts.size
  claim every k, part in old parts { is_coding_of(side, @link_table.anchors, part, result[k]) }
  claim every k, part in old parts { has_text_of(@tokens, part.drafts[side], result[k]) }
  claim every k, part in old parts { is_emptied(side, part, parts[k]) }

  each_part = List.filled_by(parts.size + 1, n => n)
  parallel.map_parts(edit parts, each_part, (_, edit one) => @code(edit one[0], side))
}

simd fn Column.code(self, edit part: Part, side: Side) -> Coded {
  claim is_coding_of(side, @link_table.anchors, old part, result), is_emptied(side, old part, part)

  claim has_text_of(@tokens, (old part).drafts[side], result)

  edit text = part.drafts[side]
  bounds = text.close()
  var items = List.filled(bounds.size - 1, u32(0))
  strangers = @tokens.look_up(text.text, bounds, cells.max_short_token, edit items)
  tokens: ProofOnly<List<List<u8>>> = proof_only(interner.pieces(text.text, bounds))
  proof sentences_are_their_tokens((old part).drafts[side], text.text, bounds)
  text.clear()

  for edit item in items { item = cells.of_token(item) }
  first = part.firsts[side]
  exceptions =
    @link_table.encode(first, links.reaches_of(part.links, side, first, items.size), edit items)
  Coded { first, cells: items, strangers, exceptions, tokens: Unseen.of(tokens) }
}

fn Column.commit(edit self) {
  proved require is_coded(self), are_looked_up(self)

  claim is_coded(self), are_looked_up(self), @coded.is_empty()
  claim has_same_contents(self, old self), @coded_size() == (old self).coded_size()
  claim every n in 0..@boundaries.size { not (old self).has_coded(n) or @has_stored(n) }

  for done, coded in @coded.take() {
    invariant is_committed(@ledger, @cells.items, @link_table)
    invariant @cells.items.size == (old self).start_of(done)

    @link_table.add_exceptions(coded.exceptions)
    store(coded, edit @cells, edit @tokens)
  }

  prove every n in 0..@boundaries.size { not (old self).has_coded(n) or @has_stored(n) } by {
    committing_keeps_sentence(old self, self, n)
  }
}

// Adds a coded part's cells, and numbers its strangers.
fn store(coded: Coded, edit all: Cells, edit tokens: Interner) {
  proved require coded.first == all.items.size, coded.is_looked_up_in(tokens)

  claim cells.have_same_codes(all.items, old all.items + coded.cells)
  claim keeps_tokens(old all, old tokens, all, tokens),
    (old tokens.stored).is_kept_in(tokens.stored)
  claim has_tokens_of(coded, all, tokens)

  all.extend(coded.cells)
  numbered = tokens.add(coded.strangers, coded.tokens.value())
  for done, each in numbered {
    invariant every place, token in coded.tokens.value() {
      tokens.has(all.token(coded.first + place), token)
        or any k in done..numbered.size { numbered[k].place == place }
    }

    all.set_token(coded.first + each.place, each.number)
  }
}

// Returns the Arabic corpus and the English one.
pub fn Writer.finish(take self) -> (Corpus, Corpus) {
  claim result.0.ledger.links() == (old self).links(), result.0.ledger.side == arabic_side
  claim corpus.are_paired(result.0, result.1)

  // The empty sentence is the last boundary.
  claim result.0.ledger.sentences() == (old @arabic.ledger).sentences() + [[]]
  claim result.1.ledger.sentences() == (old @english.ledger).sentences() + [[]]

  // This is the boundary after the last sentence.
  @push(sentences.split(""), sentences.split(""), [])
  @parts.truncate(@current + 1)
  @flush()
  @parts = []

  var arabic = take @arabic, english = take @english
  (arabic_words, english_words) =
    parallel.both_complete(() => arabic.take_vocabulary(), () => english.take_vocabulary())

  // Sorting uses every core, and doing one language at a time halves its memory.
  (arabic.finish(arabic_words), english.finish(english_words))
}

fn Column.take_vocabulary(edit self) -> Vocabulary {
  proved require is_coded(self), are_looked_up(self), are_bounded(self)
  proved require are_all_coded(self)

  claim is_committed(@ledger, @cells.items, @link_table), has_same_contents(self, old self)
  claim corpus.has_sentences(@cells, result.tokens, @boundaries, @ledger.sentences())

  @commit()
  count = min(@size, sample_size)
  sample = List.filled_by(count, i => @cells.token_at(i * @size / count))
  spec committed = self
  stored = replace(edit @tokens, Interner()).finish()
  proof finishing_keeps_sentences(committed, stored)
  Vocabulary(stored, sample)
}

fn Column.finish(take self, take words: Vocabulary) -> Corpus {
  proved require is_committed(@ledger, @cells.items, @link_table)
  proved require corpus.has_sentences(@cells, words.tokens, @boundaries, @ledger.sentences())

  claim identical(result.ledger, old @ledger)

  Corpus(words, take @cells, take @link_table, @boundaries, @ledger)
}
