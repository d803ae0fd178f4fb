// A list of numbers that spends only as many bits on each as the largest one needs.

// One 64-bit load has to reach a whole number, wherever in a byte it starts.
const max_width = 56

pub type Number = Int where 0 <= it < 1 << max_width
type Width = Int where 0 <= it <= max_width

// The numbers are stored lowest bit first. Eight spare bytes follow them, so that even the last can
// be read with a single load.
pub type Packed { bytes: List<u8>, width: Width, pub readonly size: Size }

// Packs number_at(0) to number_at(size - 1), none of which may be above `largest`.
pub fn Packed.of(size: Size, largest: Number, number_at: fn(Int) -> Int) -> Packed {
  claim result.size == size

  width = u64(largest).bit_width()
  var bytes = List.filled(size * width / 8 + 8, u8(0))
  var pending = u64(0), pending_bits = 0, written = 0
  for i in 0..size {
    number = number_at(i)
    if not 0 <= number <= largest { panic("a number is outside the range that was promised") }
    pending |= u64(number) << pending_bits
    pending_bits += width
    bytes.store_le64(written, pending)
    whole_bytes = pending_bits / 8
    written += whole_bytes
    pending >>= 8 * whole_bytes
    pending_bits %= 8
  }

  Packed { bytes, width, size }
}

// The same as `at`, for proofs. It's 0 if there's no such number.
pub spec fn Packed.number(self, i: Int) -> Int {
  opaque

  if not 0 <= i < @size { return 0 }
  bit = i * @width
  word = @bytes.le64(bit / 8) else return 0
  (word >> (bit % 8)) & ((u64(1) << @width) - 1)
}

pub inline fn Packed.at(self, i: Int) -> Size {
  require 0 <= i < @size

  claim result == @number(i)

  bit = i * @width
  Int((@bytes.load_le64(bit / 8) >> (bit % 8)) & ((u64(1) << @width) - 1))
}

// Appends the numbers from `start` up to `end` to `out`.
pub inline fn Packed.unpack(self, start: Size, end: Size, edit out: List<u32>) {
  claim out.size == old out.size + max(end - start, 0), (old out).is_prefix_of(out)
  claim every i in old out.size..out.size { out[i] == @number(start + i - old out.size) }

  done = out.size
  out.grow_by(end - start, 0)
  for i, edit number in out[done..] { number = u32(@at(start + i)) }
}

// Starts loading a number that will be read soon. Any i will do.
pub inline fn Packed.prefetch(self, i: Size) { @bytes.prefetch(i * @width / 8) }

pub fn Packed.size_in_bytes(self) -> Size { @bytes.size }
