// Turns sentence pairs into a Corpus for each language.
//
// Pairs come one at a time, which is too little to share among cores. So they're only copied into
// the *parts* of a batch. When that's full, each core takes some parts, numbers their words and
// codes their links.
import parallel
import ./cells { Cells }
import ./corpus { Corpus }
import ./draft { Draft }
import ./interner { Interner, Strangers }
import ./links { Ends, Link, Side }
import ./reaches { Exception, Position }
import ./sentences { Sentence }
import ./span { Span }
import ./vocabulary { Vocabulary }

// A part has about this many bytes of text, so that the work on it stays in a core's cache.
const usual_part_size = 1 << 17
const max_parts = 48

// The keys are ranked by how common they are at this many positions.
const sample_size = 1 << 14

// `firsts` has the position at which each draft starts. Arabic comes first.
type Part {
  drafts: [Draft; 2] = [Draft(), Draft()],
  firsts: [Size; 2] = [0, 0],
  links: List<Ends> = [],
}

// The parts before `current` are full, and those after it are empty.
pub type Writer {
  pub readonly arabic: Column,
  pub readonly english: Column,
  parts: List<Part>,
  current: Size,
  part_size: Size,
}

// One language so far. `size` counts its positions, including those that are waiting in a part, or
// in `coded` for their new words to be numbered.
pub type Column {
  pub readonly size: Size = 0,
  boundaries: List<u32> = [],
  link_table: reaches.Table = reaches.Table(),
  forms: Interner = Interner(),
  coded: List<Coded> = [],
  cells: Cells = Cells(),
}

// One language of a part. The strangers' cells don't have their forms yet.
type Coded { cells: List<u32>, strangers: Strangers, exceptions: List<Exception> }

pub fn Writer.new(part_size: Size = usual_part_size) -> Writer {
  Writer { arabic: Column {}, english: Column {}, parts: [Part {}], current: 0, part_size }
}

// Every link has to be within the sentences.
pub simd fn Writer.push(edit self, arabic: Sentence, english: Sentence, word_links: [Link]) {
  in_arabic = Span { start: @arabic.size, end: @arabic.size + 1 + arabic.word_count }
  in_english = Span { start: @english.size, end: @english.size + 1 + english.word_count }
  @arabic.add_sentence(in_arabic, in_english)
  @english.add_sentence(in_english, in_arabic)

  // Links are stored as positions in the whole of the other language, so that a search can follow
  // them without finding the sentence first.
  edit part = @parts[@current]
  part.drafts[0].push(arabic)
  part.drafts[1].push(english)
  for link in word_links {
    part.links.push([
      Position(in_arabic.start + 1 + link.arabic),
      Position(in_english.start + 1 + link.english),
    ])
  }

  if part.drafts[0].text.size + part.drafts[1].text.size + part.links.size >= @part_size {
    @start_part()
  }
}

inline fn Column.add_sentence(edit self, sentence: Span, other: Span) {
  @boundaries.push(u32(sentence.start))
  @link_table.add_sentence(sentence, other)
  @size = sentence.end
}

fn Writer.start_part(edit self) {
  @current += 1
  if @current == @parts.size {
    @flush()

    // At first most words are strangers, so the batches start small.
    @parts.grow_to(min(2 * @parts.size, max_parts), Part {})
    @current = 0
  }

  @parts[@current].firsts = [@arabic.size, @english.size]
}

// A language's strangers take one core, so the others work on the other language meanwhile.
fn Writer.flush(edit self) {
  commit_while_coding(edit @arabic, edit @english, 1, edit @parts)
  commit_while_coding(edit @english, edit @arabic, 0, edit @parts)
  for edit part in @parts { part.links.clear() }
}

fn commit_while_coding(edit ready: Column, edit other: Column, side: Side, edit parts: [Part]) {
  each_part = List.filled_by(parts.size + 1, n => n)
  (coded, _) = parallel.both_complete(
    () => parallel.map_parts(edit parts, each_part, (_, edit one) => other.code(edit one[0], side)),
    () => ready.commit(),
  )

  other.coded = coded
}

simd fn Column.code(self, edit part: Part, side: Side) -> Coded {
  edit text = part.drafts[side]
  bounds = text.close()
  var items = List.filled(bounds.size - 1, u32(0))
  strangers = @forms.look_up(text.text, bounds, cells.max_short_form, edit items)
  text.clear()

  for edit item in items { item = cells.of_form(item) }
  first = part.firsts[side]
  exceptions =
    @link_table.encode(first, links.reaches_of(part.links, side, first, items.size), edit items)
  Coded { cells: items, strangers, exceptions }
}

fn Column.commit(edit self) {
  for coded in @coded.take() {
    first = @cells.items.size
    @cells.extend(coded.cells)
    @link_table.add_exceptions(coded.exceptions)
    edit all = @cells
    @forms.add(coded.strangers, (place, form) => all.set_form(first + place, form))
  }
}

// Returns the Arabic corpus and the English one.
pub fn Writer.finish(take self) -> (Corpus, Corpus) {
  // This is the boundary after the last sentence.
  @push(sentences.split(""), sentences.split(""), [])
  @parts.truncate(@current + 1)
  @flush()
  @parts = []

  var arabic = take @arabic, english = take @english
  (arabic_words, english_words) =
    parallel.both_complete(() => arabic.take_vocabulary(), () => english.take_vocabulary())

  // Sorting uses every core, and doing one language at a time halves its memory.
  (arabic.finish(arabic_words), english.finish(english_words))
}

fn Column.take_vocabulary(edit self) -> Vocabulary {
  @commit()
  count = min(@size, sample_size)
  sample = List.filled_by(count, i => @cells.form_at(i * @size / count))
  Vocabulary(replace(edit @forms, Interner()).finish(), sample)
}

fn Column.finish(take self, take words: Vocabulary) -> Corpus {
  Corpus(words, take @cells, take @link_table, @boundaries)
}
