// Numbers texts in the order that they're first seen.
//
// A Map would do, but a large one waits for memory three times in each lookup. This table takes a
// sentence's words together, so that their waits overlap. Its hash has no secret key, since the
// texts are the caller's own archive.
import xxh
import ./texts { Texts }

// UTF-8 never has this byte.
const terminator: u8 = 0xff
const vacant = u32.max_value()

// `start` is where the text is in `bytes`.
type Slot { hash: u32 = 0, number: u32 = vacant, start: Size = 0 }

// `bytes` has each text and then a terminator. The slots are a power of two in number, and at most
// half are in use. `hashes` is scratch space.
pub type Interner { bytes: List<u8>, slots: List<Slot>, count: Size, hashes: List<u32> }

pub fn Interner.new() -> Interner {
  Interner { bytes: [], slots: List.filled(16, Slot {}), count: 0, hashes: [] }
}

// Appends each text's number to `out`.
pub fn Interner.number_all(edit self, batch: [[u8]], edit out: List<u32>) {
  @hashes.clear()
  for text in batch {
    hash = u32.wrap(xxh.xxh64(text))
    @hashes.push(hash)
    @slots.prefetch(@home(hash))
  }

  for hash in @hashes { @bytes.prefetch(@slots[@home(hash)].start) }
  for i, text in batch { out.push(@number(text, @hashes[i])) }
}

inline fn Interner.home(self, hash: u32) -> Size { Int(hash) & (@slots.size - 1) }

inline fn Interner.after(self, at: Size) -> Size { (at + 1) & (@slots.size - 1) }

inline fn Interner.number(edit self, text: [u8], hash: u32) -> u32 {
  var at = @home(hash)
  while @slots[at].number != vacant {
    slot = @slots[at]
    if slot.hash == hash and @has_at(slot.start, text) { return slot.number }
    at = @after(at)
  }

  number = u32(@count)
  @slots[at] = Slot { hash, number, start: @bytes.size }
  @bytes.extend(text)
  @bytes.push(terminator)
  @count += 1
  if 2 * @count > @slots.size { @grow() }
  number
}

inline fn Interner.has_at(self, start: Size, text: [u8]) -> Bool {
  @bytes[start..].starts_with(text) and @bytes[start + text.size] == terminator
}

fn Interner.grow(edit self) {
  for slot in replace(edit @slots, List.filled(2 * @slots.size, Slot {})) {
    if slot.number == vacant { continue }
    var at = @home(slot.hash)
    while @slots[at].number != vacant { at = @after(at) }
    @slots[at] = slot
  }
}

// Returns the texts in the order of their numbers.
pub fn Interner.finish(take self) -> Texts {
  var joined = List<u8>(), bounds: List<Int> = [0], rest = @bytes[..]
  while rest.find(terminator) is some(end) {
    joined.extend(rest[..end])
    bounds.push(joined.size)
    rest = rest[end + 1..]
  }

  Texts(joined, bounds)
}
