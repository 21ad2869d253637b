// Combines the readings of a phrase that cover the same place.
//
// Joining all that overlap would let one long, unlikely reading chain separate mentions into one.
// So the best readings mark the places first, and each of the others joins a place that it
// overlaps.

import sorted { SortedMap }
import ./meaning { is_same_place }
import ./span { Span }

// A node where the phrase can end, with the span of the best reading that ends there, and how far
// the best whole path with that reading falls short of the best path of all.
pub data Ending { node: u32, span: Span, shortfall: F64 }

// Its span is that of its best ending, and it has the nodes of all of them, in order.
pub data Place { span: Span, nodes: List<u32> }

// Takes endings in their nodes' order, and returns places in the order of their positions.
pub fn combine(endings: [Ending]) -> List<Place> {
  claim every place in result {
    any ending in endings { ending.span == place.span }
  }

  claim every i in 0..result.size {
    every j in 0..i { not result[i].span.overlaps(result[j].span) }
  }

  // No ending is lost, and none adds its weight to a place where it wasn't said.
  claim every ending in endings {
    any place in result {
      place.nodes.has(ending.node) and is_same_place(place.span, ending.span)
    }
  }

  claim every place in result {
    every node in place.nodes {
      any ending in endings {
        ending.node == node and is_same_place(place.span, ending.span)
      }
    }
  }

  claim endings.is_empty() or not result.is_empty()

  spans = mark_places(endings)
  var places = spans.map(span => Place { span, nodes: [] })
  for ending in endings {
    places[place_for(ending.span, spans)].nodes.push(ending.node)
  }

  places
}

// Takes each ending's span, best first, unless it overlaps one that's already taken.
fn mark_places(endings: [Ending]) -> List<Span> {
  claim every span in result {
    any ending in endings { ending.span == span }
  }

  claim every i in 0..result.size {
    every j in 0..i { not result[i].overlaps(result[j]) }
  }

  claim endings.is_empty() or not result.is_empty()

  var by_end = SortedMap<Int, Span>.new()
  for ending in endings.sorted_by(ending => ending.shortfall) {
    invariant every entry in by_end.entries() {
      any each in endings { each.span == entry.value }
    }

    if is_free(ending.span, by_end) { _ = by_end.put(ending.span.end, ending.span) }
  }

  by_end.values()
}

// Since the spans that are taken are apart, only the first to end after this one starts can be in
// its way.
fn is_free(span: Span, by_end: SortedMap<Int, Span>) -> Bool {
  proved require are_apart(by_end)

  claim result == every entry in by_end.entries() { not entry.value.overlaps(span) }

  if by_end.has(span.end) { return false }
  var later = by_end.iter().greater_than(span.start)
  next = later.next() else return true
  not next.value.overlaps(span)
}

spec fn are_apart(by_end: SortedMap<Int, Span>) -> Bool {
  by_end.is_valid() and every a in by_end.entries() {
    a.key == a.value.end
      and every b in by_end.entries() { a.key == b.key or not a.value.overlaps(b.value) }
  }
}

// Of the places on either side of a span's end, chooses the one that it overlaps more. If it
// overlaps any place, it overlaps one of those.
fn place_for(span: Span, places: [Span]) -> Int {
  after = places.partition_point(place => place.end < span.end)
  if after == 0 or not span.overlaps(places[after - 1]) { return after }
  if after == places.size or not span.overlaps(places[after]) { return after - 1 }

  is_more_after = span.shared_length(places[after]) > span.shared_length(places[after - 1])
  if is_more_after { after } else { after - 1 }
}
