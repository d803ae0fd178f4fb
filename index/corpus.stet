// All the sentences of one language, as one run of form numbers under a suffix array.
//
// A *boundary* comes before each sentence and after the last. Its form is a space and any
// whitespace that the sentence starts with, and its key is the empty one. No word has that key, so
// no phrase matches across it. Positions count boundaries as well as words.
import unicode
import ./cells { Cells }
import ./draft
import ./packed { Packed }
import ./prefixes { Keys }
import ./quote { Quote }
import ./reaches { Reaches }
import ./span { Span }
import ./suffix_array { SuffixArray }
import ./suffixes
import ./vocabulary { Vocabulary }
import ./words

// The last boundary takes a position too.
pub const max_positions = suffixes.max_size - 1

pub type Corpus {
  vocabulary: Vocabulary,
  cells: Cells,
  link_table: reaches.Table,
  suffixes: SuffixArray,
  boundaries: Packed,
}

pub fn Corpus.new(
  take vocabulary: Vocabulary,
  take cells: Cells,
  take link_table: reaches.Table,
  boundaries: [u32],
) -> Corpus {
  Corpus {
    suffixes: SuffixArray(Keys { cells, of_forms: vocabulary.keys }, vocabulary.key_count),
    boundaries: Packed.of(boundaries.size, cells.items.size, n => boundaries[n]),
    vocabulary,
    cells,
    link_table,
  }
}

// Returns each position at which these words come in a row, in increasing order.
pub fn Corpus.find(self, phrase: [Str]) -> List<u32> {
  var keys = List<u32>()
  for word in phrase { keys.push(@vocabulary.find_key(word) else return []) }
  if keys.is_empty() { return [] }
  @suffixes.find(Keys { cells: @cells, of_forms: @vocabulary.keys }, keys).sorted()
}

pub inline fn Corpus.form_at(self, position: Size) -> u32 { @cells.form_at(position) }

pub inline fn Corpus.links(self) -> Reaches { Reaches { cells: @cells.items, table: @link_table } }

pub fn Corpus.key_of(self, form: u32) -> u32 { @vocabulary.keys[form] }

// Returns what was written at these positions, with the whitespace after the last word.
pub fn Corpus.text(self, positions: Span) -> Text {
  var text = ""
  @write(positions, edit text)
  text
}

fn Corpus.write(self, positions: Span, edit out: Text) {
  for at in positions.start..positions.end { out.add(@vocabulary.forms.at(@cells.form_at(at))) }
}

// A word's text is two dependent reads away. In separate passes, all the words wait together.
fn Corpus.prefetch_text(self, positions: Span) {
  for at in positions.start..positions.end { @vocabulary.forms.prefetch_bounds(@cells.form_at(at)) }
  for at in positions.start..positions.end {
    @vocabulary.forms.joined.bytes.prefetch(@vocabulary.forms.bytes_of(@cells.form_at(at)).start)
  }
}

// Returns the words at these positions, without the sentence's punctuation around them.
pub fn Corpus.wording(self, positions: Span) -> Text {
  text = @text(positions)
  bytes = @find_wording(positions, text)
  text[bytes.start..bytes.end]
}

// Returns a whole sentence, with the wording at these positions marked.
pub fn Corpus.quote(self, number: Size, marked: Span?) -> Quote {
  whole = @sentence(number)
  @prefetch_text(whole)
  positions = marked
    else return Quote { text: @text(whole)[draft.boundary_mark.size..], mark: none }
  var text: Text =
    @text(Span { start: whole.start, end: positions.start })[draft.boundary_mark.size..]
  offset = text.size
  @write(positions, edit text)
  mark = @find_wording(positions, text[offset..]).moved(offset)
  @write(Span { start: positions.end, end: whole.end }, edit text)
  Quote { text, mark }
}

// `text` is what was written at these positions.
fn Corpus.find_wording(self, positions: Span, text: Str) -> Span {
  words.wording(unicode.trim(text), @word(positions.start), @word(positions.end - 1))
}

fn Corpus.word(self, position: Size) -> Str {
  unicode.trim(@vocabulary.forms.at(@cells.form_at(position)))
}

pub fn Corpus.sentence_count(self) -> Size { @boundaries.size - 1 }

// Returns the positions of a sentence's boundary and its words.
pub fn Corpus.sentence(self, number: Size) -> Span {
  Span { start: @boundaries.at(number), end: @boundaries.at(number + 1) }
}

pub fn Corpus.sentence_at(self, position: Size) -> Size {
  packed.partition_point(0, @sentence_count(), number => @boundaries.at(number + 1) <= position)
}

pub fn Corpus.size_in_bytes(self) -> Size {
  @vocabulary.size_in_bytes()
    + @cells.size_in_bytes()
    + @link_table.size_in_bytes()
    + @suffixes.size_in_bytes()
    + @boundaries.size_in_bytes()
}
