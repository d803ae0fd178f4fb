// Stores each different text once, in the order that they're first seen, and finds its number.
//
// Nearly every word has been seen before, so several cores `look_up` words at once, and only the
// *strangers* that they don't find are then added by one. Both take many words together, so that
// their waits for memory overlap. The hash has no secret key, since the texts are the caller's own
// archive.
import ./texts { Image, Texts, max_short_size, unit_size }

const group_size = 128
const lookahead = 16

// This stands for a text that's too long to have an image, and matches nothing. A stranger's has
// the text's position among the long ones in its second word.
const long_image: Image = [0xff, 0, 0, 0]

// No text's hash is 0, so that marks a slot as vacant.
type Slot { hash: u32 = 0, number: u32 = 0 }

// The slots are for the `count` short texts, and at most half are in use.
pub type Interner {
  pub readonly stored: texts.Appender,
  slots: List<Slot>,
  count: Size,
  long: Map<Text, u32>,
}
  claim every text, number in @long { @stored.has(number) and @stored.text(number) == text }

pub fn Interner.new() -> Interner {
  Interner { stored: texts.Appender(), slots: List.filled(16, Slot {}), count: 0, long: Map() }
}

// Each has the place that it had among the texts that were looked up. `long` has the texts of those
// that have no image.
pub type Strangers { all: List<Stranger> = [], long: List<Text> = [] }
type Stranger { image: Image, hash: u32, place: u32 }

// Whether each is the text at its place in `list`.
pub spec fn Strangers.are_from(self, list: [List<u8>]) -> Bool {
  every stranger in @all {
    stranger.place < list.size
      and if stranger.image[0] == long_image[0] {
        @long.get(Int(u32.wrap(stranger.image[1]))) is some(text) and text == list[stranger.place]
      } else {
        texts.is_short(stranger.image) and texts.text_of(stranger.image) == list[stranger.place]
      }
  }
}

pub spec fn Strangers.has(self, place: Int) -> Bool {
  any stranger in @all { stranger.place == place }
}

// The texts between these bounds.
pub spec fn pieces(bytes: [u8], bounds: [Size]) -> [List<u8>] {
  opaque

  claim result.size == max(bounds.size - 1, 0)
  claim every n, piece in result {
    if bounds[n] <= bounds[n + 1] <= bytes.size { piece == bytes[bounds[n]..bounds[n + 1]] }
  }

  range_list(0, max(bounds.size - 1, 0)).map(n => if bounds[n] <= bounds[n + 1] <= bytes.size {
    bytes[bounds[n]..bounds[n + 1]]
  } else {
    []
  })
}

// Whether this number reads back as this text.
pub spec fn Interner.has(self, number: Int, text: [u8]) -> Bool {
  @stored.has(number) and @stored.text(number) == text
}

// Sets numbers[n] for the text from bounds[n] to bounds[n + 1] in `padded`. It returns those that
// are new instead, and any that are numbered above max_number or share another's hash.
pub simd fn Interner.look_up(
  self,
  padded: [u8],
  bounds: [Size],
  max_number: u32,
  edit numbers: [u32],
) -> Strangers {
  require bounds.size == numbers.size + 1, bounds[numbers.size] + texts.padding <= padded.size

  spec list = pieces(padded, bounds)

  // No text is taken for another, even if they have the same hash.
  claim result.are_from(list),
    every n in 0..numbers.size {
      @is_settled(padded, bounds, max_number, result, n, numbers[n])
    }

  slots = @slots[..]
  units = @stored.units[..]
  var strangers = Strangers {}, images = [[u64(0); 4]; group_size], hashes = [u32(0); group_size]
  var first: Size = 0
  while first < numbers.size {
    count = min(group_size, numbers.size - first)
    group = bounds[first..first + count + 1]
    edit found = numbers[first..first + count]
    for i in 0..count {
      invariant every k in 0..i { is_image_at(padded, group[k], group[k + 1], images[k]) }

      images[i] = image_at(padded, group[i], group[i + 1])
      hashes[i] = hash_of(images[i])
      slots.prefetch(home(slots, hashes[i]))
    }

    for i in 0..count {
      found[i] = slots[probe(slots, hashes[i], _ => true)].number
      units.prefetch(Int(found[i]) * unit_size)
      units.prefetch(Int(found[i]) * unit_size + u8.wrap(images[i][0]))
    }

    for i in 0..count {
      invariant every k in 0..i {
        @is_settled(padded, bounds, max_number, strangers, first + k, found[k])
      }

      is_known = found[i] <= max_number
        and units.size > 0
        and images[i][0] != long_image[0]
        and @stored.is_at(found[i], images[i])
      if is_known { continue }
      stranger = Stranger { image: images[i], hash: hashes[i], place: u32(first + i) }
      found[i] = @look_further(padded, bounds, max_number, stranger, edit strangers)
    }

    first += count
  }

  strangers
}

pub spec fn Interner.is_settled(
  self,
  padded: [u8],
  bounds: [Size],
  max_number: u32,
  strangers: Strangers,
  n: Int,
  number: u32,
) -> Bool {
  0 <= n < bounds.size - 1
    and bounds[n] <= bounds[n + 1]
    and number <= max_number
    and (strangers.has(n) or @has(number, pieces(padded, bounds)[n]))
}

// Returns the number of a long text that's known. Any other is added to the strangers.
inline fn Interner.look_further(
  self,
  padded: [u8],
  bounds: [Size],
  max_number: u32,
  take stranger: Stranger,
  edit strangers: Strangers,
) -> u32 {
  spec list = pieces(padded, bounds)
  spec place = old stranger.place

  proved require strangers.are_from(list), stranger.place + 1 < bounds.size
  proved require is_image_at(
    padded,
    bounds[stranger.place],
    bounds[stranger.place + 1],
    stranger.image,
  )

  claim strangers.are_from(list), (old strangers.all).is_prefix_of(strangers.all)
  claim @is_settled(padded, bounds, max_number, strangers, place, result)

  if stranger.image[0] == long_image[0] {
    text = padded[bounds[stranger.place]..bounds[stranger.place + 1]].utf8()
      else panic("tokens are text")
    if @long.get(text) is some(number) and number <= max_number { return number }
    stranger.image[1] = u64(u32(strangers.long.size))
    strangers.long.push(text)
  }

  strangers.all.push(stranger)
  0
}

spec fn is_image_at(padded: [u8], start: Size, end: Size, image: Image) -> Bool {
  start <= end
    and (image[0] == long_image[0]
      or end <= padded.size
        and texts.is_short(image)
        and texts.text_of(image) == padded[start..end])
}

inline fn image_at(padded: [u8], start: Size, end: Size) -> Image {
  claim is_image_at(padded, start, end, result)

  if end - start > max_short_size { return long_image }
  texts.image_of(padded[start..start + texts.padding], end - start)
}

pub data Numbered { place: u32, number: u32 }

// Adds those that are new, and returns every one's number. `list` has the texts that were looked
// up.
pub inline fn Interner.add(
  edit self,
  strangers: Strangers,
  list: ProofOnly<List<List<u8>>>,
) -> List<Numbered> {
  proved require strangers.are_from(list)

  claim (old @stored).is_kept_in(@stored)
  claim every each in result {
    each.place < list.size and @has(each.number, list[each.place])
  }

  claim every place in 0..list.size {
    if strangers.has(place) {
      any each in result { each.place == place }
    }
  }

  var numbered = List<Numbered>()
  numbered.reserve(strangers.all.size)
  for i, stranger in strangers.all {
    if strangers.all.get(i + lookahead) is some(later) { @slots.prefetch(home(@slots, later.hash)) }
    number = if stranger.image[0] == long_image[0] {
      @long_number(strangers.long[u32.wrap(stranger.image[1])])
    } else {
      @number(stranger.image, stranger.hash)
    }

    numbered.push(Numbered { place: stranger.place, number })
  }

  numbered
}

fn Interner.long_number(edit self, text: Str) -> u32 {
  claim (old @stored).is_kept_in(@stored), @has(result, text)

  if @long.get(text) is some(number) { return number }
  number = @stored.push_long(text)
  @long[text] = number
  number
}

inline fn Interner.number(edit self, image: Image, hash: u32) -> u32 {
  claim (old @stored).is_kept_in(@stored)
  claim if texts.is_short(image) { @has(result, texts.text_of(image)) }

  at = probe(@slots, hash, number => @stored.is_at(number, image))
  if @slots[at].hash != 0 { return @slots[at].number }

  number = @stored.push(image)
  @slots[at] = Slot { hash, number }
  @count += 1
  if 2 * @count > @slots.size { @grow() }
  number
}

fn Interner.grow(edit self) {
  claim identical(@stored, old @stored)

  size = @slots.size * (if @slots.size < 1 << 22 { 4 } else { 2 })
  for slot in replace(edit @slots, List.filled(size, Slot {})) {
    if slot.hash != 0 { @slots[probe(@slots, slot.hash, _ => false)] = slot }
  }
}

pub fn Interner.finish(take self) -> Texts {
  claim every number: u32 {
    if (old @stored).has(number) { result.text(number) == (old @stored).text(number) }
  }

  (take @stored).finish()
}

// Each factor is masked, since the halves of a product by a run of one byte nearly cancel. The last
// round spreads the few bits in which similar texts differ.
inline fn hash_of(image: Image) -> u32 {
  mixed = mix(image[0] ^ 0xa076_1d64_78bd_642f, image[1] ^ 0xe703_7ed1_a0b4_28db)
    ^ mix(image[2] ^ 0x8ebc_6af0_9c88_c6e3, image[3] ^ 0x5899_65cc_7537_4cc3)

  u32(mix(mixed, 0x9e37_79b9_7f4a_7c15) >> 32) | 1
}

inline fn mix(a: u64, b: u64) -> u64 { (a *% b) ^ a.mul_high(b) }

inline fn home(slots: [Slot], hash: u32) -> Int { Int((u64(hash) << 32).mul_high(u64(slots.size))) }

// Returns the position of the first slot with this hash whose number matches, or else of a vacant
// one.
inline fn probe(slots: [Slot], hash: u32, matches: fn(u32) -> Bool) -> Int {
  var at = home(slots, hash)
  while not (slots[at].hash == hash and matches(slots[at].number)) and slots[at].hash != 0 {
    at = if at + 1 == slots.size { 0 } else { at + 1 }
  }

  at
}
