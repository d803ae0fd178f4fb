// A u32 for each position, with its form's number above the code of its links. A search needs both
// at every word of a translation, and this way waits for memory once.

pub const code_bits = 9
const form_bits = 32 - code_bits

// `high_forms` has the bits of each form that don't fit in its cell. It stays empty until there are
// more than eight million forms, and then reaches as far as the last position that needs it.
pub type Cells { pub readonly items: List<u32> = [], high_forms: List<u16> = [] }
  claim @high_forms.size <= @items.size

pub fn Cells.new() -> Cells { Cells {} }

pub inline fn code_of(cell: u32) -> u32 { cell & ((1 << code_bits) - 1) }

pub spec fn have_same_codes(first: [u32], second: [u32]) -> Bool {
  first.size == second.size and every i in 0..first.size { code_of(first[i]) == code_of(second[i]) }
}

// A cell has room for all of a form's number up to this one.
pub const max_short_form: u32 = (1 << form_bits) - 1

// Returns a cell with as much of this form as fits, and no code yet.
pub inline fn of_form(form: u32) -> u32 {
  claim code_of(result) == 0, form > max_short_form or result >> code_bits == form

  form <<% code_bits
}

pub fn Cells.extend(edit self, more: [u32]) {
  claim @items == old @items + more
  claim every position in 0..old @items.size { @form(position) == (old self).form(position) }
  claim every position in old @items.size..@items.size {
    @form(position) == more[position - old @items.size] >> code_bits
  }

  @items.extend(more)
}

pub inline fn Cells.set_form(edit self, position: Size, form: u32) {
  claim @form(position) == form, position < @items.size
  claim every other in 0..@items.size {
    other == position or @form(other) == (old self).form(other)
  }

  // Numbering a word changes no links.
  claim have_same_codes(@items, old @items)

  @items[position] = of_form(form) | code_of(@items[position])
  if form > max_short_form { @high_forms.grow_to(position + 1, 0) }
  if edit @high_forms.get(position) is some(high) { high = u16(form >> form_bits) }
}

// The number of the form at a position, or 0 if there's no such position.
pub spec fn Cells.form(self, position: Int) -> u32 {
  high = Int(@high_forms.get(position) else 0) % (1 << code_bits)
  u32(high * (1 << form_bits) + (@items.get(position) else 0) / (1 << code_bits))
}

pub inline fn Cells.form_at(self, position: Int) -> u32 {
  claim result == @form(position), 0 <= position < @items.size

  low = @items[position] >> code_bits
  if position >= @high_forms.size { return low }
  low | (u32(@high_forms[position]) << form_bits)
}

// Fills `out` with the forms from position `first` on.
pub inline fn Cells.read_forms(self, first: Size, edit out: [u32]) {
  claim every i, form in out { form == @form(first + i) }

  items = @items[first..first + out.size]
  for i in 0..out.size { out[i] = items[i] >> code_bits }
  for position in first..min(first + out.size, @high_forms.size) {
    out[position - first] = @form_at(position)
  }
}

pub fn Cells.size_in_bytes(self) -> Size { 4 * @items.size + 2 * @high_forms.size }
