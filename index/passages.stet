// Turns runs of positions back into text.
//
// A word's text is two reads away, the first of which says where the second is. So many passages
// are decoded together, with a pass for each read, and all their words wait for memory at once.
import unicode
import ./cells { Cells }
import ./span { Span }
import ./texts { Texts, padding, unit_size }
import ./words

const lookahead = 48
const usual_form_size = 12

// `text` has all the passages' forms, end to end. Form n is from bounds[n] to bounds[n + 1].
pub type Passages { text: Text, bounds: List<Size> }

pub simd fn Passages.new(cells: Cells, forms: Texts, passages: [Span]) -> Passages {
  count = passages.sum(passage => passage.size())
  units = forms.units.bytes
  var numbers = List.filled(count + lookahead, u32(0)), done = 0
  for passage in passages {
    cells.read_forms(passage.start, edit numbers[done..done + passage.size()])
    done += passage.size()
  }

  for number in numbers[..min(count, lookahead)] { prefetch(units, number) }
  var bounds = List.filled(count + 1, Size(0)), size: Size = 0
  var text = List.filled(count * usual_form_size + padding, u8(0))
  done = 0
  loop {
    done = copy_short_forms(units, numbers, done, edit text, edit bounds)
    size = bounds[done]
    if done == count { break }
    form = forms.at(numbers[done])
    done += 1
    bounds[done] = size + form.size
    text.grow_to(bounds[done] + (count - done + 1) * padding, 0)
    text[size..bounds[done]].copy_from(form)
  }

  text.truncate(size)
  Passages { text: text.into_text() else panic("forms are text"), bounds }
}

// Copies forms from numbers[first] on, up to one that's long or that there may be no room for, and
// returns its position. `numbers` has `lookahead` spare ones at its end.
inline fn copy_short_forms(
  units: [u8],
  numbers: [u32],
  first: Size,
  edit text: [u8],
  edit bounds: [Size],
) -> Size {
  require numbers.size == bounds.size - 1 + lookahead

  var size = bounds[first]
  for i in first..bounds.size - 1 {
    prefetch(units, numbers[i + lookahead])
    source = Int(numbers[i]) * unit_size
    stored = units[source..source + padding + 1]
    if stored[0] == texts.long_mark or size + padding > text.size { return i }

    // Copying whole units is faster, and the next form replaces what's too much.
    edit out = text[size..size + padding]
    out.store_le64(0, stored.load_le64(1))
    out.store_le64(7, stored.load_le64(8))
    second = Int(stored[0] & unit_size)
    out[unit_size - 1..padding - 1].copy_from(stored[second..second + unit_size])
    size += stored[0]
    bounds[i + 1] = size
  }

  bounds.size - 1
}

inline fn prefetch(units: [u8], number: u32) {
  units.prefetch(Int(number) * unit_size)
  units.prefetch(Int(number) * unit_size + unit_size)
}

// Returns the text of these forms, which are counted from the start of the first passage.
pub inline fn Passages.text_of(self, forms: Span) -> Str {
  @text[@bounds[forms.start]..@bounds[forms.end]]
}

// Returns the part of text_of(forms) that's left without the sentence's punctuation around it.
pub fn Passages.wording(self, forms: Span) -> Span { words.wording(@text_of(forms)) }

// What whitespace separates. It's given as a form if it's sure to have that form's key.
pub type Word = form(Size) | text(Str)

// Calls `visit` with each word in the `wording` of these forms. Pieces that were cut apart are one
// word again, and the words at the ends have only the punctuation that the wording keeps.
pub inline fn Passages.visit_words(self, forms: Span, wording: Span, visit: fn(Word)) {
  kept = wording.moved(@bounds[forms.start])
  var first = forms.start
  for last in forms.start..forms.end {
    var word = Span { start: @bounds[first], end: @bounds[last + 1] }
    if last + 1 == forms.end {
      // A wording has the whitespace after each of its words but the last.
      word.end = word.start + unicode.trim(@text[word.start..word.end]).size
    } else if not @ends_with_space(last) {
      continue
    }

    if first == last
        and (kept.covers(word) or words.has_plain_letter(@text[word.start..word.end])) {
      visit(:form(last))
    } else {
      visit(:text(unicode.trim(@text[max(word.start, kept.start)..min(word.end, kept.end)])))
    }

    first = last + 1
  }
}

inline fn Passages.ends_with_space(self, form: Size) -> Bool {
  end = @bounds[form + 1]
  @text[end - 1] == ' ' or unicode.trim(@text[@bounds[form]..end]).size < end - @bounds[form]
}
