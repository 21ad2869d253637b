// Whether they overlap, which has to be the same either way round.
fn overlap(start: Int, end: Int, other_start: Int, other_end: Int) -> Bool {
  (span, other) = (Span { start, end }, Span { start: other_start, end: other_end })
  expect span.overlaps(other) == other.overlaps(span)
  span.overlaps(other)
}

test overlap {
  0, 300, 290, 600   => true
  0, 300, 300, 300   => true
  0, 300, 300, 600   => false
  300, 300, 300, 600 => false
  5, 5, 5, 5         => true
}
