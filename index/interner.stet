// Numbers texts in the order that they're first seen.
//
// Nearly every word has been seen before, so several cores `look_up` words at once, and only the
// *strangers* that they don't find are then added by one. Both take many words together, so that
// their waits for memory overlap. The hash has no secret key, since the texts are the caller's own
// archive.
import masks
import xxh
import ./texts { Texts }

// A short text is hashed and compared all at once, along with whatever follows it.
const short_size = texts.padding
const number_size = 4
const tag_bits = 16
const group_size = 128
const lookahead = 16

// A slot has the offset of a text in `bytes`, above its tag.
const vacant = u64(0)

// `bytes` has each text after its number, and then padding. `bounds` says where they'd start and
// end without the numbers. At most half of the slots are in use.
pub type Interner { bytes: List<u8>, bounds: List<Size>, slots: List<u64> }

pub fn Interner.new() -> Interner {
  Interner { bytes: List.filled(texts.padding, 0), bounds: [0], slots: List.filled(16, vacant) }
}

// Text n is from bounds[n] to bounds[n + 1] in `bytes`, and was at places[n] among those looked up.
pub type Strangers {
  bytes: List<u8> = [],
  bounds: List<Size> = [0],
  hashes: List<u64> = [],
  places: List<Size> = [],
}

inline fn Strangers.push(edit self, text: [u8], hash: u64, place: Size) {
  @bytes.extend(text)
  @bounds.push(@bytes.size)
  @hashes.push(hash)
  @places.push(place)
}

// Sets numbers[n] for the text from bounds[n] to bounds[n + 1] in `padded`. It returns those that
// are new instead, and any that are long, numbered above max_number or otherwise slow to find.
pub simd fn Interner.look_up(
  self,
  padded: [u8],
  bounds: [Size],
  max_number: u32,
  edit numbers: [u32],
) -> Strangers {
  require bounds.size == numbers.size + 1

  slots = @slots[..]
  bytes = @bytes[..]
  var strangers = Strangers {}, hashes = [u64(0); group_size], offsets = [Size(0); group_size]
  for first in 0..numbers.size by group_size {
    count = min(group_size, numbers.size - first)
    group = bounds[first..first + count + 1]
    for i in 0..count {
      hashes[i] = hash_of(padded, group[i], group[i + 1])
      slots.prefetch(home(slots, hashes[i]))
    }

    for i in 0..count {
      offsets[i] = offset_of(slots[probe(slots, hashes[i], _ => true)])
      bytes.prefetch(offsets[i] - number_size)
      bytes.prefetch(offsets[i] + short_size - 1)
    }

    for i in 0..count {
      offset = offsets[i]
      size = group[i + 1] - group[i]
      if offset >= number_size and shared_size(padded, group[i], bytes, offset) >= size {
        number = bytes.load_le32(offset - number_size)
        if number <= max_number {
          numbers[first + i] = number
          continue
        }
      }

      strangers.push(padded[group[i]..group[i + 1]], hashes[i], first + i)
    }
  }

  strangers
}

// Returns how many bytes are the same from these two offsets on, up to short_size.
inline fn shared_size(left: [u8], left_start: Size, right: [u8], right_start: Size) -> Size {
  a = left[left_start..left_start + short_size]
  b = right[right_start..right_start + short_size]
  masks.bitmask_x32(k => a[k] != b[k]).trailing_zeros()
}

// Adds those that are new, and calls `found` with every one's place and number.
pub inline fn Interner.add(edit self, strangers: Strangers, found: fn(Size, u32)) {
  for i, hash in strangers.hashes {
    if strangers.hashes.get(i + lookahead) is some(upcoming) {
      @slots.prefetch(home(@slots, upcoming))
    }

    text = strangers.bytes[strangers.bounds[i]..strangers.bounds[i + 1]]
    found(strangers.places[i], @number(text, hash))
  }
}

inline fn Interner.number(edit self, text: [u8], hash: u64) -> u32 {
  at = probe(@slots, hash, offset => @text_at(offset) == text)
  if @slots[at] != vacant { return @number_at(offset_of(@slots[at])) }

  number = u32(@bounds.size - 1)
  offset = @bytes.size - texts.padding + number_size
  @slots[at] = slot_of(offset, hash)
  @bytes.truncate(offset - number_size)
  @bytes.put_le32(number)
  @bytes.extend(text)
  @bytes.extend([u8(0); texts.padding])
  @bounds.push(@bounds[number] + text.size)
  if 2 * @bounds.size > @slots.size { @grow() }
  number
}

inline fn Interner.number_at(self, offset: Size) -> u32 { @bytes.load_le32(offset - number_size) }

inline fn Interner.text_at(self, offset: Size) -> [u8] {
  number = Int(@number_at(offset))
  @bytes[offset..offset + @bounds[number + 1] - @bounds[number]]
}

// The texts go back in the order that they came, so that the common ones get their first choice.
simd fn Interner.grow(edit self) {
  size = replace(edit @slots, []).size
  var slots = List.filled(if size < 1 << 22 { 4 * size } else { 2 * size }, vacant)
  var hashes = [u64(0); group_size]
  for first in 0..@bounds.size - 1 by group_size {
    count = min(group_size, @bounds.size - 1 - first)
    for i in 0..count {
      hashes[i] = hash_of(@bytes, @offset(first + i), @offset(first + i + 1) - number_size)
      slots.prefetch(home(slots, hashes[i]))
    }

    for i in 0..count {
      slots[probe(slots, hashes[i], _ => false)] = slot_of(@offset(first + i), hashes[i])
    }
  }

  @slots = slots
}

inline fn Interner.offset(self, number: Size) -> Size {
  @bounds[number] + number_size * (number + 1)
}

// Returns the texts in the order of their numbers.
pub fn Interner.finish(take self) -> Texts {
  @slots = []
  count = @bounds.size - 1
  var joined = List.filled(@bounds[count] + texts.padding, u8(0))
  for number in 0..count {
    text = @bytes[@offset(number)..@offset(number + 1) - number_size]
    joined[@bounds[number]..@bounds[number + 1]].copy_from(text)
  }

  Texts(joined, @bounds)
}

// The first n bytes from short_size - n on are all ones.
const byte_masks = List.filled(short_size, u8(0xff)) + List.filled(short_size, u8(0))

// A hash's low 16 bits are its *tag*. Six of them are the size of the text, if that's short.
inline fn hash_of(padded: [u8], start: Size, end: Size) -> u64 {
  require start <= end

  size = end - start
  if size > short_size { return xxh.xxh64(padded[start..end]) | 63 }
  bytes = padded[start..start + short_size]
  mask = byte_masks[short_size - size..2 * short_size - size]
  mixed = mix(bytes, mask, 0, 0xa076_1d64_78bd_642f, 0xe703_7ed1_a0b4_28db)
    ^ mix(bytes, mask, 16, 0x8ebc_6af0_9c88_c6e3, 0x5899_65cc_7537_4cc3)

  (mixed & ~u64(63)) | u64(size)
}

inline fn mix(bytes: [u8], mask: [u8], at: Size, first_seed: u64, second_seed: u64) -> u64 {
  a = (bytes.load_le64(at) & mask.load_le64(at)) ^ first_seed
  b = (bytes.load_le64(at + 8) & mask.load_le64(at + 8)) ^ second_seed
  (a *% b) ^ a.mul_high(b)
}

inline fn slot_of(offset: Size, hash: u64) -> u64 {
  (u64(offset) << tag_bits) | u64(u16.wrap(hash))
}

inline fn offset_of(slot: u64) -> Size { Int(slot >> tag_bits) }

// The slots are a power of two in number.
inline fn home(slots: [u64], hash: u64) -> Int { Int(hash >> tag_bits) & (slots.size - 1) }

// Returns the position of the first slot with this tag whose offset matches, or else of a vacant
// one.
inline fn probe(slots: [u64], hash: u64, matches: fn(Size) -> Bool) -> Int {
  var at = home(slots, hash)
  loop {
    slot = slots[at]
    if u16.wrap(slot) == u16.wrap(hash) and slot != vacant and matches(offset_of(slot)) {
      return at
    }

    if slot == vacant { return at }
    at = (at + 1) & (slots.size - 1)
  }
}
