// Numbers short runs of tokens or keys, in the order that they're first seen. Unlike a Map of
// Lists, it allocates nothing for each.

const vacant = u32.max_value()

// The run is in `items` from `start` up to `end`.
type Slot { hash: u32 = 0, number: u32 = vacant, start: Size = 0, end: Size = 0 }

// The slots are a power of two in number, and at most half are in use.
pub type Runs {
  items: List<u32>,
  slots: List<Slot>,
  count: Size,
  // The runs so far, by number.
  pub readonly all: ProofOnly<List<List<u32>>> = proof_only([]),
}
  claim @count == @all.size, every slot in @slots { is_slot_of(@items, @all, slot) }

spec fn is_slot_of(items: [u32], all: [List<u32>], slot: Slot) -> Bool {
  slot.number == vacant
    or slot.number < all.size
      and slot.start <= slot.end <= items.size
      and items[slot.start..slot.end] == all[slot.number]
}

// It starts with room for about `expected` runs, and grows if there are more.
pub fn Runs.new(expected: Size) -> Runs {
  claim result.all.is_empty()

  var items = List<u32>()
  items.reserve(4 * expected)
  Runs { items, slots: List.filled(2 << u64(expected).bit_width(), Slot {}), count: 0 }
}

// Returns the number of the run item_at(0) to item_at(size - 1).
pub inline fn Runs.number(edit self, size: Size, item_at: fn(Int) -> u32) -> Size {
  // Different runs never share a number, even if they have the same hash.
  claim result <= old @all.size,
    @all.size == max(old @all.size, result + 1),
    (old @all).is_prefix_of(@all)
  claim @all[result].size == size, every i in 0..size { @all[result][i] == item_at(i) }

  var mixed = u64(size)
  for i in 0..size {
    mixed = (mixed.rotate_left(23) ^ u64(item_at(i))) *% 0x9e37_79b9_7f4a_7c15
  }

  hash = u32(mixed >> 32)
  at = probe(
    @slots,
    hash,
    slot => slot.hash == hash and is_run(@items[slot.start..slot.end], size, item_at),
  )
  if @slots[at].number != vacant { return @slots[at].number }

  start = @items.size
  for i in 0..size {
    invariant @items.size == start + i, (old @items).is_prefix_of(@items)
    invariant every k in 0..i { @items[start + k] == item_at(k) }

    @items.push(item_at(i))
  }

  @slots[at] = Slot { hash, number: u32(@count), start, end: start + size }
  @all = proof_only(@all + [@items[start..].list()])
  @count += 1
  if 2 * @count > @slots.size { @grow() }
  @count - 1
}

inline fn is_run(items: [u32], size: Size, item_at: fn(Int) -> u32) -> Bool {
  claim result == (items.size == size and every i, item in items { item == item_at(i) })

  if items.size != size { return false }
  var differences = u32(0)
  for i, item in items {
    wanted = item_at(i)
    prove (differences | (item ^ wanted) == 0) == (differences == 0 and item == wanted) by bits
    differences |= item ^ wanted
  }

  differences == 0
}

fn Runs.grow(edit self) {
  claim @all == old @all

  for slot in replace(edit @slots, List.filled(4 * @slots.size, Slot {})) {
    if slot.number != vacant { @slots[probe(@slots, slot.hash, _ => false)] = slot }
  }
}

inline fn probe(slots: [Slot], hash: u32, matches: fn(Slot) -> Bool) -> Int {
  var at = Int(hash) & (slots.size - 1)
  while slots[at].number != vacant and not matches(slots[at]) { at = (at + 1) & (slots.size - 1) }
  at
}
