// A u32 for each position, with its token's number above the code of its links. A search needs both
// at every word of a translation, and this way waits for memory once.

pub const code_bits = 9
const token_bits = 32 - code_bits

// `high_tokens` has the bits of each token that don't fit in its cell. It stays empty until there
// are more than eight million tokens, and then reaches as far as the last position that needs it.
pub type Cells { pub readonly items: List<u32> = [], high_tokens: List<u16> = [] }
  claim @high_tokens.size <= @items.size

pub fn Cells.new() -> Cells { Cells {} }

pub inline fn code_of(cell: u32) -> u32 { cell & ((1 << code_bits) - 1) }

pub spec fn have_same_codes(first: [u32], second: [u32]) -> Bool {
  first.size == second.size and every i in 0..first.size { code_of(first[i]) == code_of(second[i]) }
}

// A cell has room for all of a token's number up to this one.
pub const max_short_token: u32 = (1 << token_bits) - 1

// Returns a cell with as much of this token as fits, and no code yet.
pub inline fn of_token(token: u32) -> u32 {
  claim code_of(result) == 0, token > max_short_token or result >> code_bits == token

  token <<% code_bits
}

pub fn Cells.extend(edit self, more: [u32]) {
  claim @items == old @items + more
  claim every position in 0..old @items.size { @token(position) == (old self).token(position) }
  claim every position in old @items.size..@items.size {
    @token(position) == more[position - old @items.size] >> code_bits
  }

  @items.extend(more)
}

pub inline fn Cells.set_token(edit self, position: Size, token: u32) {
  claim @token(position) == token, position < @items.size
  claim every other in 0..@items.size {
    other == position or @token(other) == (old self).token(other)
  }

  // Numbering a word changes no links.
  claim have_same_codes(@items, old @items)

  @items[position] = of_token(token) | code_of(@items[position])
  if token > max_short_token { @high_tokens.grow_to(position + 1, 0) }
  if edit @high_tokens.get(position) is some(high) { high = u16(token >> token_bits) }
}

// The number of the token at a position, or 0 if there's no such position.
pub spec fn Cells.token(self, position: Int) -> u32 {
  high = Int(@high_tokens.get(position) else 0) % (1 << code_bits)
  u32(high * (1 << token_bits) + (@items.get(position) else 0) / (1 << code_bits))
}

pub inline fn Cells.token_at(self, position: Int) -> u32 {
  claim result == @token(position), 0 <= position < @items.size

  low = @items[position] >> code_bits
  if position >= @high_tokens.size { return low }
  low | (u32(@high_tokens[position]) << token_bits)
}

// Fills `out` with the tokens from position `first` on.
pub inline fn Cells.read_tokens(self, first: Size, edit out: [u32]) {
  claim every i, token in out { token == @token(first + i) }

  items = @items[first..first + out.size]
  for i in 0..out.size { out[i] = items[i] >> code_bits }
  for position in first..min(first + out.size, @high_tokens.size) {
    out[position - first] = @token_at(position)
  }
}

pub fn Cells.size_in_bytes(self) -> Size { 4 * @items.size + 2 * @high_tokens.size }
