// Numbers short runs of forms or keys, in the order that they're first seen. Unlike a Map of Lists,
// it allocates nothing for each.

const vacant = u32.max_value()

// The run is in `items` from `start` up to `end`.
type Slot { hash: u32 = 0, number: u32 = vacant, start: Size = 0, end: Size = 0 }

// The slots are a power of two in number, and at most half are in use.
pub type Runs { items: List<u32>, slots: List<Slot>, count: Size }

// It starts with room for about `expected` runs, and grows if there are more.
pub fn Runs.new(expected: Size) -> Runs {
  var items = List<u32>()
  items.reserve(4 * expected)
  Runs { items, slots: List.filled(2 << u64(expected).bit_width(), Slot {}), count: 0 }
}

// Returns the number of the run item_at(0) to item_at(size - 1).
pub inline fn Runs.number(edit self, size: Size, item_at: fn(Int) -> u32) -> Size {
  var mixed = u64(size)
  for i in 0..size {
    mixed = (mixed.rotate_left(23) ^ u64(item_at(i))) *% 0x9e37_79b9_7f4a_7c15
  }

  hash = u32(mixed >> 32)
  at = probe(@slots, hash, slot => {
    if slot.hash != hash or slot.end - slot.start != size { return false }
    var differences = u32(0)
    for i, item in @items[slot.start..slot.end] { differences |= item ^ item_at(i) }
    differences == 0
  })

  if @slots[at].number != vacant { return @slots[at].number }
  @slots[at] = Slot { hash, number: u32(@count), start: @items.size, end: @items.size + size }
  for i in 0..size { @items.push(item_at(i)) }
  @count += 1
  if 2 * @count > @slots.size { @grow() }
  @count - 1
}

fn Runs.grow(edit self) {
  for slot in replace(edit @slots, List.filled(4 * @slots.size, Slot {})) {
    if slot.number != vacant { @slots[probe(@slots, slot.hash, _ => false)] = slot }
  }
}

inline fn probe(slots: [Slot], hash: u32, matches: fn(Slot) -> Bool) -> Int {
  var at = Int(hash) & (slots.size - 1)
  while slots[at].number != vacant and not matches(slots[at]) { at = (at + 1) & (slots.size - 1) }
  at
}
