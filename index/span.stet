// The positions from `start` up to, but not including, `end`.
pub data Span { start: Size, end: Size }

pub fn Span.size(self) -> Int { @end - @start }

pub spec fn Span.has(self, position: Int) -> Bool { @start <= position < @end }

pub fn Span.covers(self, other: Span) -> Bool { @start <= other.start and other.end <= @end }

// Returns the shortest span that covers this one, and `other` too if there is one.
pub fn Span.joined(self, other: Span?) -> Span {
  more = other else return self
  Span { start: min(@start, more.start), end: max(@end, more.end) }
}

pub fn Span.moved(self, offset: Int) -> Span { Span { start: @start + offset, end: @end + offset } }
