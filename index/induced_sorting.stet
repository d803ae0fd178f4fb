// Sorts the suffixes of a list of numbers by induced sorting (SA-IS, by Nong, Zhang and Chan). It
// takes linear time even if the list repeats itself, so sorting.stet falls back on it.
//
// A suffix *rises* if it sorts before the one that starts a place later, and otherwise *falls*. A
// *valley* is a suffix that rises after one that falls. Once the valleys are in order, two passes
// put all the others in order, and there are at most half as many valleys as suffixes.

// A symbol has to leave one bit of a u32 free, and the recursion has a symbol for each valley.
pub const max_size = (1 << 31) - 1

// No suffix is placed on account of suffix 0, so 0 can stand for an empty slot too.
const empty: u32 = 0

// A pass over the order reads the text at random, so it asks for it this many suffixes early.
const lookahead = 32

// Returns where each suffix starts, in sorted order. Every symbol has to be below alphabet_size.
pub fn sort(take symbols: List<u32>, alphabet_size: Size) -> List<u32> {
  require symbols.size <= max_size, alphabet_size <= max_size

  var order = List.filled(symbols.size, empty)
  sort_into(edit symbols, alphabet_size, edit order)
  order
}

// `order` has to start out empty. `text` is used as scratch space.
// allow(may-not-terminate): each level has at most half as many symbols as the one above.
fn sort_into(edit text: [u32], alphabet_size: Size, edit order: [u32]) {
  require order.size == text.size

  size = text.size
  if size == 0 { return }
  bounds = bucket_bounds(text, alphabet_size)
  mark_rises(edit text)

  // Starting from valleys in any order sorts them by their text up to the next valley.
  var tails = copy bounds[1..]
  for at in 1..size {
    if is_valley(text, at) { push_front(edit order, edit tails[text[at] >> 1], u32(at)) }
  }

  induce(text, bounds, edit order)
  valley_count = keep_valleys(text, edit order)
  sort_valleys(text, valley_count, edit order)

  // Starting from valleys in the right order sorts everything.
  order[valley_count..].fill(empty)
  tails.copy_from(bounds[1..])
  for rank in reverse 0..valley_count {
    prefetch_suffix(text, order, rank - lookahead)
    at = replace(edit order[rank], empty)
    push_front(edit order, edit tails[text[at] >> 1], at)
  }

  induce(text, bounds, edit order)
}

// The suffixes that start with symbol s belong in result[s]..result[s + 1], which is its bucket.
fn bucket_bounds(symbols: [u32], alphabet_size: Size) -> List<u32> {
  var bounds = List.filled(alphabet_size + 1, u32(0))
  for symbol in symbols { bounds[symbol + 1] += 1 }
  for symbol in 0..alphabet_size { bounds[symbol + 1] += bounds[symbol] }
  bounds
}

// Doubles each symbol, and adds 1 if its suffix rises, so that one read from memory gives both.
fn mark_rises(edit text: [u32]) {
  var next: u32 = 0  // The last suffix falls, to the empty one.
  for at in reverse 0..text.size {
    doubled = text[at] << 1
    next = doubled | u32(doubled < next)
    text[at] = next
  }
}

inline fn rises(marked: u32) -> Bool { marked & 1 == 1 }

inline fn is_valley(text: [u32], at: Int) -> Bool {
  at > 0 and (rises(text[at]) & (not rises(text[at - 1])))
}

inline fn prefetch_suffix(text: [u32], order: [u32], rank: Int) {
  if order.get(rank) is some(at) { text.prefetch(Int(at) - 1) }
}

inline fn push_front(edit order: [u32], edit tail: u32, at: u32) {
  tail -= 1
  order[tail] = at
}

inline fn push_back(edit order: [u32], edit head: u32, at: u32) {
  order[head] = at
  head += 1
}

// Given the valleys at the ends of their buckets, places the falling suffixes from left to right,
// and then the rising ones from right to left.
fn induce(text: [u32], bounds: [u32], edit order: [u32]) {
  require order.size == text.size, text.size > 0

  last = text.size - 1
  var cursors = copy bounds[..bounds.size - 1]
  push_back(edit order, edit cursors[text[last] >> 1], u32(last))
  for rank in 0..order.size {
    prefetch_suffix(text, order, rank + lookahead)
    if order[rank] == empty { continue }
    at = order[rank] - 1
    if not rises(text[at]) { push_back(edit order, edit cursors[text[at] >> 1], at) }
  }

  cursors.copy_from(bounds[1..])
  for rank in reverse 0..order.size {
    prefetch_suffix(text, order, rank - lookahead)
    if order[rank] == empty { continue }
    at = order[rank] - 1
    if rises(text[at]) { push_front(edit order, edit cursors[text[at] >> 1], at) }
  }
}

// Moves the valleys to the front of `order`, and returns how many there are.
fn keep_valleys(text: [u32], edit order: [u32]) -> Size {
  var count = 0
  for rank in 0..order.size {
    prefetch_suffix(text, order, rank + lookahead)
    at = order[rank]
    order[count] = at
    count += Int(is_valley(text, at))
  }

  count
}

// The first `count` items of `order` are the valleys, sorted by their text up to the next valley.
// This finishes sorting them, by naming each such text and sorting the suffixes of the names.
fn sort_valleys(text: [u32], count: Size, edit order: [u32]) {
  // Valleys are at least two apart, so each has its own slot at half of its position.
  order[count..].fill(empty)
  var name_count: u32 = 0
  for rank in 0..count {
    prefetch_suffix(text, order[..count], rank + lookahead)
    if rank == 0 or not same_to_next_valley(text, order[rank - 1], order[rank]) { name_count += 1 }
    order[count + Int(order[rank]) / 2] = name_count
  }

  if name_count == count { return }
  var names_start = order.size
  for slot in reverse count..order.size {
    if order[slot] != empty {
      names_start -= 1
      order[names_start] = order[slot] - 1
    }
  }

  order[..count].fill(empty)
  order.edit_split(names_start, (edit front, edit names) => {
    sort_into(edit names, name_count, edit front[..count])

    // That sorted the valleys' numbers, which have to become positions again.
    var number = 0
    for at in 1..text.size {
      if is_valley(text, at) {
        names[number] = u32(at)
        number += 1
      }
    }

    for edit valley in front[..count] { valley = names[valley] }
  })
}

fn same_to_next_valley(text: [u32], first: Size, second: Size) -> Bool {
  for offset in 0..text.size - max(first, second) {
    if text[first + offset] != text[second + offset] { return false }
    if offset > 0 and is_valley(text, first + offset) { return true }
  }

  false
}
