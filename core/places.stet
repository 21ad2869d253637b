// Combines the readings of a phrase that cover the same place.
//
// Joining all that overlap would let one long, unlikely reading chain separate mentions into one.
// So the best readings mark the places first, and each of the others joins a place that it
// overlaps.

import sorted { SortedMap }
import ./span { Span }

// A node where the phrase can end, with the span of the best reading that ends there, and how far
// the best whole path with that reading falls short of the best path of all.
pub data Ending { node: u32, span: Span, shortfall: F64 }

// Its span is that of its best ending, and it has the nodes of all of them, in order.
pub data Place { span: Span, nodes: List<u32> }

// Takes endings in their nodes' order, and returns places in the order of their positions.
pub fn combine(endings: [Ending]) -> List<Place> {
  spans = mark_places(endings)
  var places = spans.map(span => Place { span, nodes: [] })
  for ending in endings {
    places[place_for(ending.span, spans)].nodes.push(ending.node)
  }

  places
}

// Takes each ending's span, best first, unless it overlaps one that's already taken.
fn mark_places(endings: [Ending]) -> List<Span> {
  var by_end = SortedMap<Int, Span>.new()
  for ending in endings.sorted_by(ending => ending.shortfall) {
    span = ending.span
    var later = by_end.iter().greater_than(span.start)
    is_taken = by_end.has(span.end) or (later.next() is some(next) and next.value.overlaps(span))
    if not is_taken { _ = by_end.put(span.end, span) }
  }

  by_end.values()
}

// Of the places on either side of a span's end, chooses the one that it overlaps more. If it
// overlaps any place, it overlaps one of those.
fn place_for(span: Span, places: [Span]) -> Int {
  after = places.partition_point(place => place.end < span.end)
  if after == 0 or not span.overlaps(places[after - 1]) { return after }
  if after == places.size or not span.overlaps(places[after]) { return after - 1 }

  is_more_after = span.shared_length(places[after]) > span.shared_length(places[after - 1])
  if is_more_after { after } else { after - 1 }
}
