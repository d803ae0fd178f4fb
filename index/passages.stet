// Turns runs of positions back into text.
//
// A word's text is three reads away, each of which says where the next is. So many passages are
// decoded together, with a pass for each read, and all their words wait for memory at once.
import unicode
import ./cells { Cells }
import ./characters
import ./span { Span }
import ./texts { Texts, padding }
import ./words

// `text` has all the passages' forms, end to end. Form n is from bounds[n] to bounds[n + 1].
pub type Passages { text: Text, bounds: List<Size> }

pub simd fn Passages.new(cells: Cells, forms: Texts, passages: [Span]) -> Passages {
  count = passages.sum(passage => passage.size())
  var sources = List.filled(count, Size(0)), done = 0
  for passage in passages {
    for i, edit source in sources[done..done + passage.size()] {
      source = cells.form_at(passage.start + i)
      forms.prefetch_bounds(source)
    }

    done += passage.size()
  }

  joined = forms.joined.bytes
  var bounds = List.filled(count + 1, Size(0)), size: Size = 0
  for i, edit source in sources {
    bytes = forms.bytes_of(source)
    joined.prefetch(bytes.start)
    source = bytes.start
    size += bytes.size()
    bounds[i + 1] = size
  }

  // Copying a fixed number of bytes is faster, and the next form replaces what's too much.
  var text = List.filled(size + padding, u8(0))
  for i, source in sources {
    (start, end) = (bounds[i], bounds[i + 1])
    text[start..start + padding].copy_from(joined[source..source + padding])
    if end - start > padding {
      text[start..end].copy_from(joined[source..source + end - start])
    }
  }

  text.truncate(size)
  Passages { text: text.into_text() else panic("forms are text"), bounds }
}

// Returns the text of these forms, which are counted from the start of the first passage.
pub inline fn Passages.text_of(self, forms: Span) -> Str {
  @text[@bounds[forms.start]..@bounds[forms.end]]
}

// Returns the part of text_of(forms) that's left without the sentence's punctuation around it.
pub fn Passages.wording(self, forms: Span) -> Span {
  text = @text_of(forms)
  if characters.is_unpunctuated(text) { return Span { start: 0, end: text.trim_end().size } }
  words.wording(unicode.trim(text), @word(forms.start), @word(forms.end - 1))
}

fn Passages.word(self, form: Size) -> Str {
  unicode.trim(@text_of(Span { start: form, end: form + 1 }))
}
