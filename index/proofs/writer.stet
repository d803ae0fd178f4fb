// Says where a language's links are while it's being written: first the words that have their
// cells, then those that are coded, and then those that are waiting in parts.
part of writer

// Whether every word's links are kept in one of those places, and nothing else is.
spec fn keeps_links(column: Column, parts: [Part], current: Int) -> Bool {
  all = column.ledger.links()
  side = column.ledger.side
  0 <= current < parts.size
    and (every link in all { link[side] < column.size })
    and is_coded(column)
    and parts[0].firsts[side] == column.coded_size()
    and column.coded_size() <= column.size
    and parts[current].end(side) == column.size
    and (every k in 0..current { parts[k].end(side) == parts[k + 1].firsts[side] })
    and (every k in 0..current + 1 {
      parts[k].end(side) <= column.size and has_its_links(all, side, parts[k])
    })
    and (every link in parts[current].links { link[side] < column.size })
    and every k in current + 1..parts.size {
      parts[k].drafts[side].token_count == 0 and parts[k].links.is_empty()
    }
}

spec fn Part.end(self, side: Side) -> Int { @firsts[side] + @drafts[side].token_count }

spec fn has_its_links(all: [Ends], side: Side, part: Part) -> Bool {
  every word in part.firsts[side]..part.end(side) {
    links.reach_of(part.links, side, word) == links.reach_of(all, side, word)
  }
}

spec fn is_coded(column: Column) -> Bool {
  is_committed(column.ledger, column.cells.items, column.link_table)
    and column.cells.items.size <= column.coded_size()
    and every k, coded in column.coded {
      coded.first == column.start_of(k)
        and coded.end() <= column.coded_size()
        and coded.is_of(column.ledger.links(), column.ledger.side, column.link_table.anchors)
    }
}

// The position after the cells and the first `count` coded parts.
spec fn Column.start_of(self, count: Int) -> Int {
  if @coded.get(count - 1) is some(coded) { coded.end() } else { @cells.items.size }
}

spec fn Column.coded_size(self) -> Int { @start_of(@coded.size) }

spec fn Coded.end(self) -> Int { @first + @cells.size }

spec fn Coded.is_of(self, all: [Ends], side: Side, anchors: [Position]) -> Bool {
  links.are_packed(all, side, @first, @cells, anchors, @exceptions)
    and reaches.are_in_order(@exceptions)
    and every exception in @exceptions { @first <= exception.position < @end() }
}

spec fn is_committed(ledger: Ledger, items: [u32], table: reaches.Table) -> Bool {
  links.are_packed(ledger.links(), ledger.side, 0, items, table.anchors, table.exceptions)
    and every exception in table.exceptions { exception.position < items.size }
}

spec fn is_coding_of(side: Side, anchors: [Position], part: Part, coded: Coded) -> Bool {
  coded.first == part.firsts[side]
    and coded.end() == part.end(side)
    and coded.is_of(part.links, side, anchors)
}

// Whether all that has happened to a part is that one language's draft was cleared.
spec fn is_emptied(side: Side, before: Part, after: Part) -> Bool {
  after.drafts[side].token_count == 0
    and identical(after.drafts[1 - side], before.drafts[1 - side])
    and after.firsts == before.firsts
    and after.links == before.links
}

// A new pair's links are all at new positions, so they change no earlier word's reach.
proof fn pushing_keeps_links(
  added: [Ends],
  column: Column,
  grown: Column,
  parts: [Part],
  filled: [Part],
  current: Int,
) {
  spec all = column.ledger.links()
  spec side = column.ledger.side

  require keeps_links(column, parts, current)
  require grown.ledger.links() == all + added, grown.ledger.side == side
  require column.size <= grown.size, every link in added { column.size <= link[side] < grown.size }
  require grown.cells.items == column.cells.items, identical(grown.coded, column.coded)
  require column.link_table.anchors.is_prefix_of(grown.link_table.anchors)
  require grown.link_table.exceptions == column.link_table.exceptions
  require filled.size == parts.size,
    every k in 0..parts.size { k == current or identical(filled[k], parts[k]) }
  require filled[current].firsts == parts[current].firsts, filled[current].end(side) == grown.size
  require filled[current].links == parts[current].links + added

  claim keeps_links(grown, filled, current)

  prove every word in 0..column.size {
    links.reach_of(all + added, side, word) == links.reach_of(all, side, word)
  }

  prove has_its_links(all + added, side, filled[current])
}
