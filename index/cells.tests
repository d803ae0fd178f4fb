pub fn of_tokens(tokens: [u32]) -> Cells {
  var cells = Cells { items: List.filled(tokens.size, 0) }
  for position, token in tokens { cells.set_token(position, token) }
  cells
}

test "tokens of any size read back, and leave the codes alone" (changes: List<(u8, u32)>) {
  var cells = Cells { items: [0, 511, 1, 256] }, tokens = [u32(0); 4]
  for (place, token) in changes + [(1, (1 << 23) - 1), (2, 1 << 23)] {
    cells.set_token(place % 4, token)
    tokens[place % 4] = token
    for position in 0..4 { expect cells.token_at(position) == tokens[position] }
  }

  var read_together = [u32(0); 3]
  cells.read_tokens(1, edit read_together)
  expect read_together[..] == tokens[1..]
  expect cells.items.map(code_of) == [0, 511, 1, 256]
}
