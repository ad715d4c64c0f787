// A stretch of the story, counted in whole letters, so that it can't part a letter from its accent.
// One that's empty is a point between two letters.
pub data Span { start: Size, end: Size } where start <= end

pub fn Span.size(self) -> Size { @end - @start }

pub fn Span.is_point(self) -> Bool { @start == @end }

pub spec fn Span.holds(self, other: Span) -> Bool { @start <= other.start and other.end <= @end }

// The point has letters of the span on both sides.
pub spec fn Span.surrounds(self, point: Int) -> Bool { @start < point < @end }

// Returns the smallest span that holds both.
pub fn Span.hull(self, other: Span) -> Span {
  Span { start: min(@start, other.start), end: max(@end, other.end) }
}

// Returns true if two suggestions on these spans couldn't both stand: they share a letter, one is
// an insertion inside the other, or both are insertions at the same point.
pub fn Span.clashes_with(self, other: Span) -> Bool {
  self == other or (@start < other.end and other.start < @end)
}

// Returns true if a mark on this span belongs on that piece of the story. A point only holds the
// marks that are on that very point.
pub fn Span.covers(self, piece: Span) -> Bool {
  if piece.is_point() { self == piece } else { @start <= piece.start and piece.end <= @end }
}
