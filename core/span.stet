// A stretch of a document, in whatever unit its nodes' positions use.
pub data Span { start: Int, end: Int } where start <= end

// Spans that only touch don't overlap. Those that end together always do, so that even a span of no
// length overlaps itself.
pub fn Span.overlaps(self, other: Span) -> Bool {
  (@start < other.end and other.start < @end) or @end == other.end
}

// Whether they overlap, and share at least half of the shorter one's length.
internal fn Span.covers_same_place(self, other: Span) -> Bool {
  @overlaps(other) and 2 * @shared_length(other) >= min(@length(), other.length())
}

internal fn Span.length(self) -> i128 { i128(@end) - i128(@start) }

// The length that two overlapping spans have in common.
internal fn Span.shared_length(self, other: Span) -> i128 {
  i128(min(@end, other.end)) - i128(max(@start, other.start))
}
