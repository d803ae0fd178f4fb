// Turns runs of positions back into text.
//
// A word's text is two reads away, the first of which says where the second is. So many passages
// are decoded together, with a pass for each read, and all their words wait for memory at once.
import unicode
import ./cells { Cells }
import ./characters
import ./span { Span }
import ./texts { Texts, padding, unit_size }
import ./words

const lookahead = 64

// `text` has all the passages' forms, end to end. Form n is from bounds[n] to bounds[n + 1].
pub type Passages { text: Text, bounds: List<Size> }

pub simd fn Passages.new(cells: Cells, forms: Texts, passages: [Span]) -> Passages {
  count = passages.sum(passage => passage.size())
  units = forms.units.bytes
  var numbers = List.filled(count, u32(0)), done = 0
  for passage in passages {
    cells.read_forms(passage.start, edit numbers[done..done + passage.size()])
    done += passage.size()
  }

  for number in numbers.first_items(lookahead) { units.prefetch(Int(number) * unit_size) }
  var bounds = List.filled(count + 1, Size(0)), size: Size = 0
  for i, number in numbers {
    if numbers.get(i + lookahead) is some(later) { units.prefetch(Int(later) * unit_size) }
    source = Int(number) * unit_size
    units.prefetch(source + units[source])
    size += if units[source] == texts.long_mark { forms.at(number).size } else { units[source] }
    bounds[i + 1] = size
  }

  // Copying whole units is faster, and the next form replaces what's too much.
  var text = List.filled(size + padding, u8(0))
  for i, number in numbers {
    first = units.chunk(number, unit_size)
    edit out = text[bounds[i]..bounds[i] + padding]
    out.store_le64(0, first.load_le64(1))
    out.store_le64(7, first.load_le64(8))
    out[15..31].copy_from(units.chunk(Int(number) + texts.extra_units(first[0]), unit_size))
    if first[0] == texts.long_mark { text[bounds[i]..bounds[i + 1]].copy_from(forms.at(number)) }
  }

  text.truncate(size)
  Passages { text: text.into_text() else panic("forms are text"), bounds }
}

// Returns the text of these forms, which are counted from the start of the first passage.
pub inline fn Passages.text_of(self, forms: Span) -> Str {
  @text[@bounds[forms.start]..@bounds[forms.end]]
}

// Returns the part of text_of(forms) that's left without the sentence's punctuation around it.
pub fn Passages.wording(self, forms: Span) -> Span {
  text = @text_of(forms)
  if characters.is_unpunctuated(text) { return Span { start: 0, end: text.trim_end().size } }
  words.wording(unicode.trim(text), @word(forms.start), @word(forms.end - 1))
}

fn Passages.word(self, form: Size) -> Str {
  unicode.trim(@text_of(Span { start: form, end: form + 1 }))
}
