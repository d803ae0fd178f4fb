// Stores each different text once, in the order that they're first seen, and finds its number.
//
// Nearly every word has been seen before, so several cores `look_up` words at once, and only the
// *strangers* that they don't find are then added by one. Both take many words together, so that
// their waits for memory overlap. The hash has no secret key, since the texts are the caller's own
// archive.
import ./texts { Image, Texts, max_short_size, unit_size }

const group_size = 128
const lookahead = 16

// This stands for a text that's too long to have an image, and matches nothing.
const long_image: Image = [0xff, 0, 0, 0]

// No text's hash is 0, so that marks a slot as vacant.
type Slot { hash: u32 = 0, number: u32 = 0 }

// The slots are for the `count` short texts, and at most half are in use.
pub type Interner { stored: texts.Writer, slots: List<Slot>, count: Size, long: Map<Text, u32> }

pub fn Interner.new() -> Interner {
  Interner { stored: texts.Writer(), slots: List.filled(16, Slot {}), count: 0, long: Map() }
}

// Each has the place that it had among the texts that were looked up. `long` has the texts of those
// whose image is long_image.
pub type Strangers { all: List<Stranger> = [], long: List<Text> = [] }
type Stranger { image: Image, hash: u32, place: u32 }

// Sets numbers[n] for the text from bounds[n] to bounds[n + 1] in `padded`. It returns those that
// are new instead, and any that are numbered above max_number or share another's hash.
pub simd fn Interner.look_up(
  self,
  padded: [u8],
  bounds: [Size],
  max_number: u32,
  edit numbers: [u32],
) -> Strangers {
  require bounds.size == numbers.size + 1, bounds[numbers.size] + texts.padding <= padded.size

  slots = @slots[..]
  units = @stored.units[..]
  var strangers = Strangers {}, images = [[u64(0); 4]; group_size], hashes = [u32(0); group_size]
  for first in 0..numbers.size by group_size {
    count = min(group_size, numbers.size - first)
    group = bounds[first..first + count + 1]
    edit found = numbers[first..first + count]
    for i in 0..count {
      images[i] = image_at(padded, group[i], group[i + 1])
      hashes[i] = hash_of(images[i])
      slots.prefetch(home(slots, hashes[i]))
    }

    for i in 0..count {
      found[i] = slots[probe(slots, hashes[i], _ => true)].number
      units.prefetch(Int(found[i]) * unit_size)
      units.prefetch(Int(found[i]) * unit_size + u8.wrap(images[i][0]))
    }

    for i in 0..count {
      if found[i] <= max_number and units.size > 0 and texts.has_image(units, found[i], images[i]) {
        continue
      }

      found[i] = 0
      if group[i + 1] - group[i] > max_short_size {
        text = padded[group[i]..group[i + 1]].utf8() else panic("forms are text")
        if @long.get(text) is some(number) and number <= max_number {
          found[i] = number
          continue
        }

        strangers.long.push(text)
      }

      strangers.all.push(Stranger { image: images[i], hash: hashes[i], place: u32(first + i) })
    }
  }

  strangers
}

inline fn image_at(padded: [u8], start: Size, end: Size) -> Image {
  if end - start > max_short_size { return long_image }
  texts.image_of(padded[start..start + texts.padding], end - start)
}

// Adds those that are new, and calls `found` with every one's place and number.
pub inline fn Interner.add(edit self, strangers: Strangers, found: fn(Size, u32)) {
  var long_count = 0
  for i, stranger in strangers.all {
    if strangers.all.get(i + lookahead) is some(later) { @slots.prefetch(home(@slots, later.hash)) }
    if stranger.image[0] == long_image[0] {
      found(stranger.place, @long_number(strangers.long[long_count]))
      long_count += 1
    } else {
      found(stranger.place, @number(stranger.image, stranger.hash))
    }
  }
}

fn Interner.long_number(edit self, text: Str) -> u32 {
  edit stored = @stored
  @long.get_or_insert_by(text, () => stored.push_long(text))
}

inline fn Interner.number(edit self, image: Image, hash: u32) -> u32 {
  at = probe(@slots, hash, number => texts.has_image(@stored.units, number, image))
  if @slots[at].hash != 0 { return @slots[at].number }

  number = @stored.push(image)
  @slots[at] = Slot { hash, number }
  @count += 1
  if 2 * @count > @slots.size { @grow() }
  number
}

fn Interner.grow(edit self) {
  size = @slots.size * (if @slots.size < 1 << 22 { 4 } else { 2 })
  for slot in replace(edit @slots, List.filled(size, Slot {})) {
    if slot.hash != 0 { @slots[probe(@slots, slot.hash, _ => false)] = slot }
  }
}

pub fn Interner.finish(take self) -> Texts { (take @stored).finish() }

inline fn hash_of(image: Image) -> u32 {
  mixed = mix(image[0] ^ 0xa076_1d64_78bd_642f, image[1] ^ 0xe703_7ed1_a0b4_28db)
    ^ mix(image[2], image[3] ^ 0x5899_65cc_7537_4cc3)

  u32(mixed >> 32) | 1
}

inline fn mix(a: u64, b: u64) -> u64 { (a *% b) ^ a.mul_high(b) }

inline fn home(slots: [Slot], hash: u32) -> Int { Int((u64(hash) << 32).mul_high(u64(slots.size))) }

// Returns the position of the first slot with this hash whose number matches, or else of a vacant
// one.
inline fn probe(slots: [Slot], hash: u32, matches: fn(u32) -> Bool) -> Int {
  var at = home(slots, hash)
  while not (slots[at].hash == hash and matches(slots[at].number)) and slots[at].hash != 0 {
    at = if at + 1 == slots.size { 0 } else { at + 1 }
  }

  at
}
