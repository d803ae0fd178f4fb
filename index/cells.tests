pub fn of_forms(forms: [u32]) -> Cells {
  var cells = Cells { items: List.filled(forms.size, 0) }
  for position, form in forms { cells.set_form(position, form) }
  cells
}

test "forms of any size read back, and leave the codes alone" (changes: List<(u8, u32)>) {
  var cells = Cells { items: [0, 511, 1, 256] }, forms = [u32(0); 4]
  for (place, form) in changes + [(1, (1 << 23) - 1), (2, 1 << 23)] {
    cells.set_form(place % 4, form)
    forms[place % 4] = form
    for position in 0..4 { expect cells.form_at(position) == forms[position] }
  }

  var read_together = [u32(0); 3]
  cells.read_forms(1, edit read_together)
  expect read_together[..] == forms[1..]
  expect cells.items.map(code_of) == [0, 511, 1, 256]
}
