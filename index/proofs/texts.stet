// Shows that comparing and storing images a word at a time is the same as going by their bytes.
part of texts

spec fn byte_in(word: u64, at: Int) -> u8 { u8.wrap(word >> (8 * at.floor_mod(8))) }

spec fn byte_of(image: Image, at: Int) -> u8 {
  if 0 <= at < padding { byte_in(image[at / 8], at) } else { 0 }
}

spec fn starts_with_image(units: [u8], number: Int, image: Image) -> Bool {
  start = number * unit_size
  0 <= start
    and start + byte_of(image, 0) < units.size
    and every at in start..start + byte_of(image, 0) + 1 { units[at] == byte_of(image, at - start) }
}

proof fn load_has_bytes(bytes: [u8], start: Int) {
  require 0 <= start, start + 8 <= bytes.size

  claim every at in 0..8 { bytes[start + at] == byte_in(bytes.load_le64(start), at) }
}

proof fn words_are_bytes(units: [u8], number: Int, image: Image) {
  spec start = number * unit_size
  spec count = 2 + 2 * extra_units(u8.wrap(image[0]))

  require 0 <= start, start + 8 * count <= units.size
  require every n in 0..count { units.load_le64(start + 8 * n) == image[n] }

  claim if is_short(image) { starts_with_image(units, number, image) }

  prove every at in 0..8 * count { units[start + at] == byte_of(image, at) }
}

proof fn image_has_bytes(bytes: [u8], size: Size, mask: Image, image: Image) {
  require bytes.size == padding, size <= max_short_size, image_masks.get(size) == mask
  require image[0] == ((bytes.load_le64(0) <<% 8) | u64(size)) & mask[0]
  require every n in 1..4 { image[n] == bytes.load_le64(8 * n - 1) & mask[n] }

  claim byte_of(image, 0) == size, every at in 0..size { byte_of(image, at + 1) == bytes[at] }

  prove are_masks_wide_enough
  prove every at in 0..size + 1 { byte_of(mask, at) == 0xff }

  first = (bytes.load_le64(0) <<% 8) | u64(size)
  prove every at in 1..size + 1 { byte_of(image, at) == bytes[at - 1] } by {
    if at < 8 {
      load_has_bytes(bytes, 0)
      masking_keeps_byte(first, mask[0], at)
      prove byte_in(first, at) == byte_in(bytes.load_le64(0), at - 1)
    } else {
      load_has_bytes(bytes, at / 8 * 8 - 1)
      masking_keeps_byte(bytes.load_le64(at / 8 * 8 - 1), mask[at / 8], at)
    }
  }
}

proof fn masking_keeps_byte(word: u64, mask: u64, at: Int) {
  require byte_in(mask, at) == 0xff

  claim byte_in(word & mask, at) == byte_in(word, at)
}

// The build works this out, so that a proof can use it.
const are_masks_wide_enough: Bool = check_masks()

fn check_masks() -> Bool {
  every size in 0..max_short_size + 1 {
    every at in 0..size + 1 { u8.wrap(image_masks[size][at / 8] >> (8 * (at % 8))) == 0xff }
  }
}
