// Numbers the forms of one language. A *form* is a word exactly as it was written, with the
// whitespace after it, so a sentence is just its forms joined together.
//
// Keys are numbered in sorted order, and forms in the order of their keys. So the forms that share
// a key have consecutive numbers, and a search can compare a form with a key without a lookup.
import unicode
import ./packed { Packed }
import ./span { Span }
import ./words

// Many short texts, end to end. Text n is from bounds[n] to bounds[n + 1].
type Texts { joined: Text, bounds: Packed }

fn Texts.of(texts: [Str]) -> Texts {
  var joined = "", bounds: List<Int> = [0]
  for text in texts {
    joined.add(text)
    bounds.push(joined.size)
  }

  Texts { joined, bounds: Packed.of_list(bounds) }
}

fn Texts.count(self) -> Size { @bounds.size - 1 }

fn Texts.at(self, number: Size) -> Str { @joined[@bounds.at(number)..@bounds.at(number + 1)] }

fn Texts.size_in_bytes(self) -> Size { @joined.size + @bounds.size_in_bytes() }

// Key k has the forms from first_forms[k] up to first_forms[k + 1].
pub type Vocabulary { forms: Texts, keys: Texts, form_keys: Packed, first_forms: Packed }

// Returns a vocabulary of these forms, and the number that each of them has in it.
pub fn number_forms(forms: [Str]) -> (Vocabulary, List<u32>) {
  key_texts = forms.map(form => words.key(unicode.trim(form)).into_text_lossy())
  order = List.filled_by(forms.size, i => i).sorted_by(i => key_texts[i][..])
  var numbers = List.filled(forms.size, u32(0))
  var keys = List<Str>(), form_keys = List<Int>(), first_forms = List<Int>()
  for number, i in order {
    numbers[i] = u32(number)
    if keys.last() != key_texts[i][..] {
      keys.push(key_texts[i])
      first_forms.push(number)
    }

    form_keys.push(keys.size - 1)
  }

  first_forms.push(forms.size)
  vocabulary = Vocabulary {
    forms: Texts.of(order.map(i => forms[i])),
    keys: Texts.of(keys),
    form_keys: Packed.of_list(form_keys),
    first_forms: Packed.of_list(first_forms),
  }

  (vocabulary, numbers)
}

pub fn Vocabulary.form_count(self) -> Size { @forms.count() }

pub fn Vocabulary.key_count(self) -> Size { @keys.count() }

pub fn Vocabulary.text(self, form: Size) -> Str { @forms.at(form) }

pub inline fn Vocabulary.prefetch_bounds(self, form: Size) { @forms.bounds.prefetch(form) }

pub inline fn Vocabulary.prefetch_text(self, form: Size) {
  @forms.joined.bytes.prefetch(@forms.bounds.at(form))
}

pub fn Vocabulary.key_of(self, form: Size) -> Size { @form_keys.at(form) }

pub fn Vocabulary.forms_of(self, key: Size) -> Span {
  Span { start: @first_forms.at(key), end: @first_forms.at(key + 1) }
}

// Returns the number of a word's key, or none if no form has that key.
pub fn Vocabulary.find_key(self, word: Str) -> Size? {
  wanted = words.key(word).into_text_lossy()
  key = packed.partition_point(0, @keys.count(), key => @keys.at(key) < wanted)
  if key < @keys.count() and @keys.at(key) == wanted { key } else { none }
}

pub fn Vocabulary.size_in_bytes(self) -> Size {
  @forms.size_in_bytes()
    + @keys.size_in_bytes()
    + @form_keys.size_in_bytes()
    + @first_forms.size_in_bytes()
}
