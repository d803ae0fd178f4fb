// Squeezes the first few keys of a suffix into one number, which sorts as those keys do.
//
// A key's code is its width in five bits, and then its bits after the leading 1. Common keys have
// small numbers, so the 36 bits of a *prefix* hold about three words, and tell most suffixes apart.
// A prefix is in the top bits of a u64. Key 0 ends a sentence, and only zeros follow it.
import ./cells { Cells }

pub const size = 36
const width_bits = 5

// No prefix depends on more keys than this.
pub const max_keys = size.ceil_div(width_bits)

// The key at each position of a language. The last has to be 0.
pub data Keys { cells: read Cells, of_forms: [u32] }

pub inline fn Keys.at(self, position: Int) -> u32 { @of_forms[@cells.form_at(position)] }

pub inline fn Keys.count(self) -> Size { @cells.items.size }

// Replaces each position with its key.
pub inline fn Keys.look_up(self, edit items: [u32]) {
  for i in 0..items.size {
    if items.get(i + 32) is some(upcoming) { @cells.items.prefetch(upcoming) }
    items[i] = @cells.form_at(items[i])
    @of_forms.prefetch(items[i])
  }

  for edit item in items { item = @of_forms[item] }
}

// Returns the prefix of a suffix that has this key and then `rest`. A key has at most 31 bits.
pub inline fn prepend(key: u32, rest: u64) -> u64 {
  width = key.bit_width()
  with_leading_one = u64(key).rotate_right(width) | (rest >> width)
  code = (u64(width) <<% (64 - width_bits)) | ((with_leading_one <<% 1) >> width_bits)
  code & (0 -% u64(key != 0))
}

// The number of bits in the code of a key of this width.
pub inline fn code_size(width: Int) -> Int { width_bits + width - 1 }

// Returns how many keys a prefix has all of, or none if it reaches the end of the sentence.
pub inline fn whole_keys(prefix: u64) -> Size? {
  var count = 0, used = 0
  while used + width_bits <= size {
    width = Int((prefix <<% used) >> (64 - width_bits))
    if width == 0 { return none }
    used += code_size(width)
    count += Int(used <= size)
  }

  count
}
