// All the sentences of one language, as one run of token numbers under a suffix array.
//
// A *boundary* comes before each sentence and after the last. Its token is a space and any
// whitespace that the sentence starts with, and its key is the empty one. No word has that key, so
// no phrase matches across it. Positions count boundaries as well as words.
import unicode
import ./cells { Cells }
import ./draft
import ./induced_sorting
import ./ledger { Ledger }
import ./links
import ./packed { Packed }
import ./passages { Passages }
import ./quote { Quote }
import ./reaches { Reaches }
import ./readings
import ./sketches { Keys }
import ./sortedness
import ./sorting
import ./span { Span }
import ./suffix_array { SuffixArray }
import ./texts { Texts }
import ./vocabulary { Vocabulary }
import ./words

// The last boundary takes a position too.
pub const max_positions = induced_sorting.max_size - 1

const page_size = 128

pub type Corpus {
  vocabulary: Vocabulary,
  cells: Cells,
  link_table: reaches.Table,
  suffixes: SuffixArray,
  boundaries: Packed,
  // The sentence that each page of positions starts in.
  page_sentences: List<u32>,
  pub readonly ledger: Ledger,
  // The number of the key of ال, if this is Arabic and has that as a word or a piece.
  pub readonly article_key: u32?,
}
  // The index holds exactly the links that were added.
  claim links.are_packed(
    @ledger.links(),
    @ledger.side,
    0,
    @cells.items,
    @link_table.anchors,
    @link_table.exceptions,
  )
  claim every n in 0..@boundaries.size {
    Keys { cells: @cells, of_tokens: @vocabulary.keys }.key(@boundaries.number(n)) == 0
  }
  // English has no article to take in.
  claim @ledger.is_arabic() or @article_key is none
  // It holds each sentence byte for byte. The ledger's last is the empty one that ends the corpus.
  claim @boundaries.size == @ledger.sentences().size,
    every n in 0..@boundaries.size - 1 {
      passages.published(
        @cells,
        @vocabulary.tokens,
        @boundaries.number(n),
        @boundaries.number(n + 1),
      ) == draft.boundary_mark.bytes + @ledger.sentences()[n]
    }

// The same, before the boundaries are packed.
pub spec fn has_sentences(
  cells: Cells,
  tokens: Texts,
  boundaries: [u32],
  sentences: [List<u8>],
) -> Bool {
  boundaries.size == sentences.size and every n in 0..boundaries.size - 1 {
    passages.published(cells, tokens, boundaries[n], boundaries[n + 1])
      == draft.boundary_mark.bytes + sentences[n]
  }
}

// Whether these are the two languages of one archive.
pub spec fn are_paired(first: Corpus, second: Corpus) -> Bool {
  first.ledger.links() == second.ledger.links() and first.ledger.side + second.ledger.side == 1
}

pub fn Corpus.new(
  take vocabulary: Vocabulary,
  take cells: Cells,
  take link_table: reaches.Table,
  boundaries: [u32],
  take ledger: Ledger,
) -> Corpus {
  proved require links.are_packed(
    ledger.links(),
    ledger.side,
    0,
    cells.items,
    link_table.anchors,
    link_table.exceptions,
  )
  proved require has_sentences(cells, vocabulary.tokens, boundaries, ledger.sentences())

  claim identical(result.ledger, old ledger)

  var page_sentences = List<u32>()
  for number, end in boundaries[1..] {
    page_sentences.grow_to(Int(end).ceil_div(page_size), u32(number))
  }

  keys = Keys { cells, of_tokens: vocabulary.keys }
  packed = Packed.of(boundaries.size, cells.items.size, n => boundaries[n])
  for n in 0..packed.size {
    if packed.at(n) != boundaries[n] { panic("a boundary doesn't read back") }
    if keys.at(packed.at(n)) != 0 {
      panic("a boundary has a word's key, so a phrase could cross it")
    }
  }

  suffixes = SuffixArray(sorting.sort(keys, vocabulary.key_count))
  article_key = if ledger.is_arabic() { vocabulary.find_key("ال") } else { none }
  Corpus {
    page_sentences,
    suffixes,
    boundaries: packed,
    vocabulary,
    cells,
    link_table,
    ledger,
    article_key,
  }
}

inline fn Corpus.keys(self) -> Keys { Keys { cells: @cells, of_tokens: @vocabulary.keys } }

// The claims about finding a phrase suppose this, which is only tested.
pub spec fn Corpus.is_sorted(self) -> Bool { sortedness.are_sorted(@keys(), @suffixes.buckets) }

// This is slow, and only for tests.
pub fn Corpus.check_sorted(self) -> Bool {
  claim if result { @is_sorted() }

  sortedness.check(@keys(), @suffixes.buckets)
}

// Returns the numbers of these words' keys. It's none if one is unknown.
pub fn Corpus.keys_of(self, phrase: [Str]) -> List<u32>? {
  claim if result is some(keys) { keys.size == phrase.size }

  var keys = List<u32>()
  for word in phrase { keys.push(try @vocabulary.find_key(word)) }
  keys
}

pub fn Corpus.key_count(self) -> Size { @vocabulary.key_count }

pub fn Corpus.number_of(self, key: [u8]) -> u32? { @vocabulary.number_of(key) }

// Returns each position at which these words come in a row, in no useful order.
pub fn Corpus.find(self, phrase: [Str]) -> List<u32> {
  // It misses no occurrence, gives none twice, and gives nothing else.
  claim if @is_sorted() and @keys_of(phrase) returns found {
    if found is some(keys) and not keys.is_empty() {
      suffix_array.are_occurrences(@keys(), keys, result)
    } else {
      result.is_empty()
    }
  }

  // No occurrence runs from one sentence into another.
  claim if @is_sorted() { @are_within_sentences(result, phrase.size) }

  keys = @keys_of(phrase) else return []
  if keys.is_empty() { [] } else { @find_keys(keys) }
}

// The same for the numbers of one or more keys.
pub fn Corpus.find_keys(self, keys: [u32]) -> List<u32> {
  claim if @is_sorted() {
    suffix_array.are_occurrences(@keys(), keys, result) and @are_within_sentences(result, keys.size)
  }

  @suffixes.find(@keys(), keys)
}

// Whether no run of `size` words from one of these positions has a boundary in it.
pub spec fn Corpus.are_within_sentences(self, starts: [u32], size: Int) -> Bool {
  every start in starts {
    every n in 0..@boundaries.size { not start <= @boundaries.number(n) < start + size }
  }
}

pub inline fn Corpus.token_at(self, position: Size) -> u32 {
  claim result == @token(position)

  @cells.token_at(position)
}

pub spec fn Corpus.token(self, position: Int) -> Int { @cells.token(position) }

// Returns the word at this position, with any whitespace that was published after it.
pub inline fn Corpus.text_at(self, position: Size) -> Str {
  @vocabulary.tokens.at(@token_at(position))
}

// Whether the word at this position was published with whitespace after it.
pub inline fn Corpus.is_spaced(self, position: Size) -> Bool { words.is_spaced(@text_at(position)) }

pub inline fn Corpus.key_at(self, position: Size) -> u32 {
  claim result == @key(position)

  @keys().at(position)
}

pub spec fn Corpus.key(self, position: Int) -> u32 { @keys().key(position) }

// Returns the key of the word that was cut into these pieces.
pub fn Corpus.published_key(self, pieces: Span) -> List<u8> {
  var word = ""
  for at in pieces.start..pieces.end { word.add(@text_at(at)) }
  words.key(unicode.trim(word))
}

pub proof fn same_tokens_have_same_text(corpus: Corpus, first: Int, second: Int, size: Int) {
  require every i in 0..size { corpus.token(first + i) == corpus.token(second + i) }
  decreases size

  claim corpus.text(first, first + size) == corpus.text(second, second + size)

  if size > 0 { same_tokens_have_same_text(corpus, first, second, size - 1) }
}

pub inline fn Corpus.links(self) -> Reaches {
  claim links.are_held(@ledger.links(), @ledger.side, result)

  Reaches { cells: @cells.items, table: @link_table }
}

inline fn Corpus.prefetch_keys(self, positions: Span) {
  for at in positions.start..positions.end { @vocabulary.keys.prefetch(@token_at(at)) }
}

pub inline fn Corpus.prefetch_sentence(self, number: Size) { @boundaries.prefetch(number) }

pub fn Corpus.position_count(self) -> Size { @cells.items.size }

// The text at some positions, with the whitespace after the last.
pub spec fn Corpus.text(self, start: Int, end: Int) -> [u8] {
  passages.published(@cells, @vocabulary.tokens, start, end)
}

// How a stretch is spelled. It depends only on its text, and not on how that was cut.
pub spec fn Corpus.spelling(self, stretch: Span) -> [u8] {
  words.spelling_of(@text(stretch.start, stretch.end))
}

pub spec fn Corpus.is_read_as(self, stretch: Span, text: [u8]) -> Bool {
  readings.are_same(@spelling(stretch), text)
}

// Decodes some stretches together. It also starts loading their keys, which are wanted next.
pub inline fn Corpus.decode(self, stretches: [Span]) -> Passages {
  claim @is_decoded(stretches, result)

  for stretch in stretches { @prefetch_keys(stretch) }
  Passages(@cells, @vocabulary.tokens, stretches)
}

pub spec fn Corpus.is_decoded(self, stretches: [Span], decoded: Passages) -> Bool {
  every i, stretch in stretches {
    decoded.has(passages.size_of_first(stretches, i), @cells, @vocabulary.tokens, stretch)
  }
}

// The stretch at position `start` was decoded as these `tokens`. Its spelling is `text`, which is
// this `part` of their bytes.
pub data SpelledStretch { start: Size, tokens: Span, part: Span, text: Str }

pub fn Corpus.spell(self, stretches: [Span], decoded: Passages) -> List<SpelledStretch> {
  from decoded
  proved require @is_decoded(stretches, decoded)

  claim result.size == stretches.size
  claim every i, spelled in result { spelled.text == @spelling(stretches[i]) }

  var all = List<SpelledStretch>(), done = 0
  all.reserve(stretches.size)
  for n, stretch in stretches {
    invariant all.size == n, done == passages.size_of_first(stretches, n)

    tokens = stretch.moved(done - stretch.start)
    done = tokens.end
    part = decoded.spelled_part(tokens)
    text = decoded.text_of(tokens)[part.start..part.end]
    all.push(SpelledStretch { start: stretch.start, tokens, part, text })
  }

  all
}

// Whether a quote is a sentence just as it was added, with the spelling at these positions in it
// marked.
pub spec fn Corpus.is_quote(self, number: Int, marked: Span?, quote: Quote) -> Bool {
  opaque

  start = @boundaries.number(number)
  end = @boundaries.number(number + 1)
  if not (@ledger.sentences().get(number) is some(added) and quote.text == added) { return false }
  part = marked else return quote.mark is none
  before = @text(start, part.start).size - draft.boundary_mark.size
  start < part.start <= part.end <= end
    and words.spelled_part_by_code(@text(part.start, part.end)) is some(kept)
    and quote.mark is some(mark)
    and mark.start == before + kept.start
    and mark.end == before + kept.end
}

// Returns whole sentences, each with the spelling at the positions marked_at(i) marked.
pub inline fn Corpus.quotes(self, numbers: [Size], marked_at: fn(Int) -> Span?) -> List<Quote> {
  claim result.size == numbers.size
  claim every i, quote in result { @is_quote(numbers[i], marked_at(i), quote) }

  wholes = numbers.map(number => @sentence(number))
  for whole in wholes {
    for offset in [0, 16, 32] {
      @cells.items.prefetch(min(whole.start + offset, whole.end - 1))
    }
  }

  decoded = Passages(@cells, @vocabulary.tokens, wholes)
  var found = List<Quote>(), done = 0
  found.reserve(wholes.size)
  for n, whole in wholes {
    invariant found.size == n, done == passages.size_of_first(wholes, n)

    found.push(@quote(decoded, done, numbers[n], whole, marked_at(n)))
    done += whole.size()
  }

  found
}

// The sentence's tokens are those of `decoded` from `first` on.
inline fn Corpus.quote(
  self,
  decoded: Passages,
  first: Int,
  number: Size,
  whole: Span,
  marked: Span?,
) -> Quote {
  proved require whole.start == @boundaries.number(number),
    whole.end == @boundaries.number(number + 1)
  proved require number + 1 < @boundaries.size
  proved require decoded.has(first, @cells, @vocabulary.tokens, whole)

  claim @is_quote(number, marked, result)

  shift = first - whole.start
  tokens = whole.moved(shift)
  mark = marked.map(part => {
    if not whole.start < part.start <= part.end <= whole.end {
      panic("a mark is outside its sentence")
    }

    before = decoded.text_of(Span { start: tokens.start, end: part.start + shift })
    decoded.spelled_part(part.moved(shift)).moved(before.size - draft.boundary_mark.size)
  })

  Quote { text: decoded.text_of(tokens)[draft.boundary_mark.size..], mark }
}

pub fn Corpus.sentence_count(self) -> Size { @boundaries.size - 1 }

// Returns the positions of a sentence's boundary and its words.
pub fn Corpus.sentence(self, number: Size) -> Span {
  claim number + 1 < @boundaries.size,
    result.start == @boundaries.number(number),
    result.end == @boundaries.number(number + 1)

  Span { start: @boundaries.at(number), end: @boundaries.at(number + 1) }
}

// Returns the number of the sentence at each of these positions.
pub fn Corpus.sentences_at(self, positions: [Size]) -> List<Size> {
  claim result.size == positions.size

  var numbers = positions.map(position => Size(@page_sentences[position / page_size]))
  for number in numbers { @boundaries.prefetch(number + 1) }
  for i, edit number in numbers {
    while @boundaries.at(number + 1) <= positions[i] { number += 1 }
  }

  numbers
}

pub fn Corpus.size_in_bytes(self) -> Size {
  @vocabulary.size_in_bytes()
    + @cells.size_in_bytes()
    + @link_table.size_in_bytes()
    + @suffixes.size_in_bytes()
    + @boundaries.size_in_bytes()
    + 4 * @page_sentences.size
}
