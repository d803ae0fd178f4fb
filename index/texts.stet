// Many short texts, each numbered by where it's stored, so that reading one waits for memory once.
//
// They're stored in *units* of 16 bytes, and a text's number is that of its first. A short text
// takes one or two, which hold a byte for its size, then the text, then zeros. A long one is kept
// in a list, and takes one unit, with long_mark and then its position there in decimal.

part proofs/texts

pub const unit_size = 16
pub const max_short_size = 2 * unit_size - 1
pub const long_mark = max_short_size + 1

// This many spare bytes after a text let it be read or written whole, whatever its size.
pub const padding = 2 * unit_size

pub type Texts { pub readonly units: Text, long: List<Text> }

// No text's number is as large as this.
pub fn Texts.limit(self) -> Size { (@units.size - padding) / unit_size }

// Returns the number of the next text.
pub inline fn Texts.after(self, number: Size) -> Size {
  number + 1 + extra_units(@units[number * unit_size])
}

// `size` is the first byte of a text's units.
pub inline fn extra_units(size: u8) -> Size { Int(size >> 4) & 1 }

pub spec fn Texts.text(self, number: Int) -> [u8] { text_in(@units, @long, number) }

spec fn text_in(units: [u8], long: [Text], number: Int) -> [u8] {
  start = number * unit_size
  size = units.get(start) else return []
  if size != long_mark { return units[start + 1..min(start + 1 + size, units.size)] }
  digits = units[start + 1..min(start + unit_size, units.size)]
  if parsed_int(digits) is some(at) and long.get(at) is some(text) { text } else { [] }
}

pub inline fn Texts.at(self, number: Size) -> Str {
  claim result == @text(number)

  start = number * unit_size
  size = Int(@units[start])
  if size != long_mark { return @units[start + 1..start + 1 + size] }
  @long[@units[start + 1..start + unit_size].to_int() else panic("push_long wrote a number")]
}

pub fn Texts.size_in_bytes(self) -> Size { @units.size + @long.sum(text => text.size) }

// A short text's two units, the second of which is all zeros if it isn't needed.
pub type Image = [u64; 4]

pub spec fn text_of(image: Image) -> [u8] {
  opaque

  claim result.size == min(byte_of(image, 0), max_short_size),
    every at, byte in result { byte == byte_of(image, at + 1) }

  range_list(0, min(byte_of(image, 0), max_short_size)).map(at => byte_of(image, at + 1))
}

pub spec fn is_short(image: Image) -> Bool { byte_of(image, 0) <= max_short_size }

// Row n keeps the size and n bytes of text.
const image_masks = List.filled_by(max_short_size + 1, size => {
  bytes = List.filled_by(padding, at => if at <= size { u8(0xff) } else { 0 })
  [bytes.load_le64(0), bytes.load_le64(8), bytes.load_le64(16), bytes.load_le64(24)]
})

// Returns the image of the first `size` of these bytes.
pub inline fn image_of(bytes: [u8], size: Size) -> Image {
  require bytes.size == padding, size <= max_short_size

  claim is_short(result), text_of(result) == bytes[..size]

  mask = image_masks[size]
  image: Image = [
    ((bytes.load_le64(0) <<% 8) | u64(size)) & mask[0],
    bytes.load_le64(7) & mask[1],
    bytes.load_le64(15) & mask[2],
    bytes.load_le64(23) & mask[3],
  ]

  proof image_has_bytes(bytes, size, mask, image)
  image
}

// Whether the text with this number has this image. It doesn't read a unit that it needn't.
inline fn has_image(units: [u8], number: u32, image: Image) -> Bool {
  claim if result and is_short(image) { starts_with_image(units, number, image) }

  first = units.chunk(number, unit_size)
  if (first.load_le64(0) ^ image[0]) | (first.load_le64(8) ^ image[1]) != 0 { return false }
  extra = extra_units(u8.wrap(image[0]))
  second = units.chunk(Int(number) + extra, unit_size)
  is_same = ((second.load_le64(0) ^ image[2]) | (second.load_le64(8) ^ image[3])) *% u64(extra) == 0
  prove if is_same and is_short(image) { starts_with_image(units, number, image) } by {
    words_are_bytes(units, number, image)
  }

  is_same
}

// Texts that are still being added to.
pub type Appender { pub readonly units: List<u8> = [], long: List<Text> = [] }
  claim @units.size % unit_size == 0

// Whether all of the text with this number has been written.
pub spec fn Appender.has(self, number: Int) -> Bool {
  start = number * unit_size
  size = @units.get(start) else return false
  if size != long_mark { return start + 1 + size <= @units.size }
  start + unit_size <= @units.size
    and parsed_int(@units[start + 1..start + unit_size]) is some(at)
    and 0 <= at < @long.size
}

pub spec fn Appender.text(self, number: Int) -> [u8] { text_in(@units, @long, number) }

// Whether every text that this has is still there, under the same number.
pub spec fn Appender.is_kept_in(self, later: Appender) -> Bool {
  every number: u32 {
    if @has(number) { later.has(number) and later.text(number) == @text(number) }
  }
}

pub fn Appender.new() -> Appender { Appender {} }

pub inline fn Appender.is_at(self, number: u32, image: Image) -> Bool {
  claim if result and is_short(image) { @has(number) and @text(number) == text_of(image) }

  has_image(@units, number, image)
}

// Adds a text, and returns its number.
pub inline fn Appender.push(edit self, image: Image) -> u32 {
  claim (old self).is_kept_in(self)
  claim if is_short(image) { @has(result) and @text(result) == text_of(image) }

  number = @units.size / unit_size
  @units.put_le64s(image, word => word)
  proof words_are_bytes(@units, number, image)
  @units.truncate((number + 1 + extra_units(u8.wrap(image[0]))) * unit_size)
  u32(number)
}

pub fn Appender.push_long(edit self, text: Str) -> u32 {
  claim (old self).is_kept_in(self), @has(result), @text(result) == text

  digits = @long.size.zero_pad(unit_size - 1)
  @units.push(long_mark)
  @units.extend(digits)
  @long.push(text)
  u32(@units.size / unit_size - 1)
}

pub fn Appender.finish(take self) -> Texts {
  claim every number: u32 {
    if (old self).has(number) { result.text(number) == (old self).text(number) }
  }

  @units.grow_by(padding, 0)
  Texts { units: (take @units).into_text() else panic("only text is stored"), long: take @long }
}
