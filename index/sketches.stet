// Squeezes the first few keys of a suffix into one number, its *sketch*, which sorts as they do.
//
// A key's code is its width in five bits, and then its bits after the leading 1. Common keys have
// small numbers, so the 36 bits of a sketch hold about three words, and tell most suffixes apart.
// A sketch is in the top bits of a u64. Key 0 ends a sentence, and only zeros follow it.
part proofs/sketches

import ./cells { Cells }

pub const size = 36
const width_bits = 5
pub const key_limit = 1 << 31

// No sketch depends on more keys than this.
pub const max_keys = size.ceil_div(width_bits)

// The key at each position of a language. The last has to be 0.
pub data Keys { cells: read Cells, of_tokens: [u32] }

pub inline fn Keys.at(self, position: Int) -> u32 {
  claim result == @key(position)

  @of_tokens[@cells.token_at(position)]
}

// The same for proofs, which take every position outside the language to end a sentence.
pub spec fn Keys.key(self, position: Int) -> u32 {
  if 0 <= position < @cells.items.size { @of_tokens.get(@cells.token(position)) else 0 } else { 0 }
}

// It's 0 if the suffix at `start` begins with the phrase, -1 if it sorts before it, and 1 if after.
pub spec fn Keys.order(self, start: Int, phrase: [u32]) -> Int {
  claim -1 <= result <= 1
  claim (result == 0) == every i, key in phrase { @key(start + i) == key }

  wanted = phrase.first() else return 0
  if @key(start) == wanted { return @order(start + 1, phrase[1..]) }
  if @key(start) < wanted { -1 } else { 1 }
}

// Whether the first suffix comes before the second, or they're the same to the end of a sentence.
pub spec fn Keys.are_in_order(self, first: Int, second: Int) -> Bool {
  decreases @cells.items.size - first

  if @key(first) != @key(second) { return @key(first) < @key(second) }
  @key(first) == 0 or @are_in_order(first + 1, second + 1)
}

// The sketch of the suffix at a position.
pub spec fn Keys.sketch(self, start: Int) -> u64 {
  decreases @cells.items.size - start

  if @key(start) == 0 { 0 } else { prepend(@key(start), @sketch(start + 1)) }
}

// The sketch of a phrase that ends its sentence.
pub spec fn of_phrase(phrase: [u32]) -> u64 {
  key = phrase.first() else return 0
  prepend(key, of_phrase(phrase[1..]))
}

pub spec fn bits_in(phrase: [u32]) -> Int {
  claim result >= 4 * phrase.size

  phrase.sum(key => code_size(key.bit_width()))
}

pub spec fn are_words(phrase: [u32]) -> Bool {
  every key in phrase { 0 < key < key_limit }
}

pub inline fn Keys.count(self) -> Size { @cells.items.size }

// Replaces each position with its key.
pub inline fn Keys.look_up(self, edit items: [u32]) {
  for i in 0..items.size {
    if items.get(i + 32) is some(upcoming) { @cells.items.prefetch(upcoming) }
    items[i] = @cells.token_at(items[i])
    @of_tokens.prefetch(items[i])
  }

  for edit item in items { item = @of_tokens[item] }
}

// Returns the sketch of a suffix that has this key and then `rest`. A key has at most 31 bits.
pub inline fn prepend(key: u32, rest: u64) -> u64 {
  width = key.bit_width()
  with_leading_one = u64(key).rotate_right(width) | (rest >> width)
  code = (u64(width) <<% (64 - width_bits)) | ((with_leading_one <<% 1) >> width_bits)
  code & (0 -% u64(key != 0))
}

// The number of bits in the code of a key of this width.
pub inline fn code_size(width: Int) -> Int { width_bits + width - 1 }

// Returns how many keys a sketch has all of, or none if it reaches the end of the sentence.
pub inline fn whole_keys(sketch: u64) -> Size? {
  var count = 0, used = 0
  while used + width_bits <= size {
    width = Int((sketch <<% used) >> (64 - width_bits))
    if width == 0 { return none }
    used += code_size(width)
    count += Int(used <= size)
  }

  count
}
