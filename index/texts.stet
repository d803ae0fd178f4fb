// Many short texts, each numbered by where it's stored, so that reading one waits for memory once.
//
// They're stored in *units* of 16 bytes, and a text's number is that of its first. A short text
// takes one or two, which hold a byte for its size, then the text, then zeros. A long one is kept
// in a list, and takes one unit, with long_mark and then its position there in decimal.

pub const unit_size = 16
pub const max_short_size = 2 * unit_size - 1
pub const long_mark = max_short_size + 1

// This many spare bytes after a text let it be read or written whole, whatever its size.
pub const padding = 2 * unit_size

pub type Texts { pub readonly units: Text, long: List<Text> }

// No text's number is as large as this.
pub fn Texts.limit(self) -> Size { (@units.size - padding) / unit_size }

// Returns the number of the next text.
pub inline fn Texts.after(self, number: Size) -> Size {
  number + 1 + extra_units(@units[number * unit_size])
}

// `size` is the first byte of a text's units.
pub inline fn extra_units(size: u8) -> Size { Int(size >> 4) & 1 }

pub spec fn Texts.text(self, number: Int) -> [u8] { text_in(@units, @long, number) }

spec fn text_in(units: [u8], long: [Text], number: Int) -> [u8] {
  start = number * unit_size
  size = units.get(start) else return []
  if size != long_mark { return units[start + 1..min(start + 1 + size, units.size)] }
  digits = units[start + 1..min(start + unit_size, units.size)]
  if parsed_int(digits) is some(at) and long.get(at) is some(text) { text } else { [] }
}

pub inline fn Texts.at(self, number: Size) -> Str {
  claim result == @text(number)

  start = number * unit_size
  size = Int(@units[start])
  if size != long_mark { return @units[start + 1..start + 1 + size] }
  @long[@units[start + 1..start + unit_size].to_int() else panic("push_long wrote a number")]
}

pub fn Texts.size_in_bytes(self) -> Size { @units.size + @long.sum(text => text.size) }

// A short text's two units, the second of which is all zeros if it isn't needed.
pub type Image = [u64; 4]

// Row n keeps the size and n bytes of text.
const image_masks = List.filled_by(max_short_size + 1, size => {
  bytes = List.filled_by(padding, at => if at <= size { u8(0xff) } else { 0 })
  [bytes.load_le64(0), bytes.load_le64(8), bytes.load_le64(16), bytes.load_le64(24)]
})

// Returns the image of the first `size` of these bytes.
pub inline fn image_of(bytes: [u8], size: Size) -> Image {
  require bytes.size == padding, size <= max_short_size

  mask = image_masks[size]
  [
    ((bytes.load_le64(0) <<% 8) | u64(size)) & mask[0],
    bytes.load_le64(7) & mask[1],
    bytes.load_le64(15) & mask[2],
    bytes.load_le64(23) & mask[3],
  ]
}

// Whether the text with this number has this image. It doesn't read a unit that it needn't.
pub inline fn has_image(units: [u8], number: u32, image: Image) -> Bool {
  first = units.chunk(number, unit_size)
  if (first.load_le64(0) ^ image[0]) | (first.load_le64(8) ^ image[1]) != 0 { return false }
  extra = extra_units(u8.wrap(image[0]))
  second = units.chunk(Int(number) + extra, unit_size)
  ((second.load_le64(0) ^ image[2]) | (second.load_le64(8) ^ image[3])) *% u64(extra) == 0
}

pub type Writer { pub readonly units: List<u8> = [], long: List<Text> = [] }

pub fn Writer.new() -> Writer { Writer {} }

// Adds a text, and returns its number.
pub inline fn Writer.push(edit self, image: Image) -> u32 {
  number = @units.size / unit_size
  @units.put_le64s(image, word => word)
  @units.truncate((number + 1 + extra_units(u8.wrap(image[0]))) * unit_size)
  u32(number)
}

pub fn Writer.push_long(edit self, text: Str) -> u32 {
  @units.push(long_mark)
  @units.extend(@long.size.zero_pad(unit_size - 1))
  @long.push(text)
  u32(@units.size / unit_size - 1)
}

pub fn Writer.finish(take self) -> Texts {
  @units.grow_by(padding, 0)
  Texts { units: (take @units).into_text() else panic("only text is stored"), long: take @long }
}
