// Combines the readings of a phrase that cover the same place.
//
// Joining all such readings would let a long, unlikely one chain separate mentions together. So the
// best readings mark the places first, and each of the others joins a place that it covers.

import sorted { SortedMap }
import ./meaning { is_same_place }
import ./span { Span }

// A node where the phrase can end, with the span of the best reading that ends there, and how far
// the best whole path with that reading falls short of the best path of all.
pub data Ending { node: u32, span: Span, shortfall: F64 }

// Its span is that of the ending that marked it, and it has the nodes of all its endings, in order.
pub data Place { span: Span, nodes: List<u32> }

// Takes endings in their nodes' order, and returns places in the order of their positions.
pub fn combine(endings: [Ending]) -> List<Place> {
  claim every place in result {
    any ending in endings { ending.span == place.span }
  }

  claim every i in 0..result.size {
    every j in 0..i {
      result[j].span.end < result[i].span.end and not is_same_place(result[i].span, result[j].span)
    }
  }

  // No ending is lost, and none adds its weight to a place where it wasn't said.
  claim every ending in endings {
    any place in result {
      place.nodes.has(ending.node) and is_same_place(place.span, ending.span)
    }
  }

  claim every place in result {
    every node in place.nodes {
      any ending in endings {
        ending.node == node and is_same_place(place.span, ending.span)
      }
    }
  }

  claim if are_in_order(endings) {
    every ending in endings {
      ending.shortfall != 0.0 or any place in result { covers_from_behind(place.span, ending.span) }
    }
  }

  claim endings.is_empty() or not result.is_empty()
  claim every place in result { not place.nodes.is_empty() }

  spans = mark_places(endings)
  var places = spans.map(span => Place { span, nodes: [] })
  for ending in endings {
    places[place_for(ending.span, spans)].nodes.push(ending.node)
  }

  places
}

// Takes each ending's span, best first, unless it covers the same place as one that's already
// taken.
fn mark_places(endings: [Ending]) -> List<Span> {
  claim every span in result {
    any ending in endings { ending.span == span }
  }

  claim every i in 0..result.size {
    every j in 0..i {
      result[j].end < result[i].end and not is_same_place(result[i], result[j])
    }
  }

  claim every ending in endings {
    any span in result { is_same_place(span, ending.span) }
  }

  claim if are_in_order(endings) {
    every ending in endings {
      ending.shortfall != 0.0 or any span in result { covers_from_behind(span, ending.span) }
    }
  }

  var by_end = SortedMap<Int, Span>.new()
  best_first = best_first_of(endings)
  for done, ending in best_first {
    invariant are_apart(by_end)
    invariant every earlier in best_first[..done] {
      any entry in by_end.entries() { is_same_place(entry.value, earlier.span) }
    }

    invariant every entry in by_end.entries() {
      any earlier in 0..done { best_first[earlier].span == entry.value }
    }

    invariant if are_in_order(endings) {
      every earlier in best_first[..done] {
        earlier.shortfall != 0.0
          or any entry in by_end.entries() { covers_from_behind(entry.value, earlier.span) }
      }
    }

    if is_free(ending.span, by_end) { _ = by_end.put(ending.span.end, ending.span) }
  }

  // A caller's release doesn't find the proof without this.
  proof ends_are_in_order(by_end)
  by_end.values()
}

proof fn ends_are_in_order(by_end: SortedMap<Int, Span>) {
  require are_apart(by_end)

  spec entries = by_end.entries()

  claim every i in 0..entries.size {
    every j in 0..i {
      entries[j].value.end < entries[i].value.end
        and not is_same_place(entries[i].value, entries[j].value)
    }
  }

  // Each span's key is its end.
  by_end.is_ascending_when_valid()
}

// In a tie, the one that ends first has to come first. An ending may have a shorter span than the
// best transcript does, and a place that ended later could cover the one without covering the
// other. Of those that end together, the shortest comes first, as it does at one node.
fn best_first_of(endings: [Ending]) -> List<Ending> {
  claim every ending in endings {
    any moved in result { identical(moved, ending) }
  }

  claim every ending in result {
    any given in endings { identical(given, ending) }
  }

  claim if are_in_order(endings) {
    every i in 0..result.size {
      every j in 0..i {
        if result[i].shortfall == 0.0 { result[j].span.end <= result[i].span.end }
      }
    }
  }

  endings.sorted_by(ending => (ending.shortfall, ending.span.end, ending.span.length()))
}

// They're in order of where they end, and no shortfall is negative or NaN.
pub spec fn are_in_order(endings: [Ending]) -> Bool {
  every i in 0..endings.size {
    endings[i].shortfall >= 0.0 and every j in 0..i { endings[j].span.end <= endings[i].span.end }
  }
}

// Such a place also covers any longer span that has the same end.
pub spec fn covers_from_behind(place: Span, span: Span) -> Bool {
  is_same_place(place, span) and place.end <= span.end
}

// No span that's taken lies inside another, so if this one covers the same place as any, it does as
// the nearest on one side of its end.
fn is_free(span: Span, by_end: SortedMap<Int, Span>) -> Bool {
  proved require are_apart(by_end)

  claim result == every entry in by_end.entries() { not is_same_place(entry.value, span) }

  var later = by_end.iter().at_least(span.end)
  if later.next() is some(next) and span.covers_same_place(next.value) { return false }
  var earlier = by_end.iter().less_than(span.end).descending()
  previous = earlier.next() else return true
  not span.covers_same_place(previous.value)
}

spec fn are_apart(by_end: SortedMap<Int, Span>) -> Bool {
  by_end.is_valid() and every a in by_end.entries() {
    a.key == a.value.end
      and every b in by_end.entries() { a.key == b.key or not is_same_place(a.value, b.value) }
  }
}

// Of the places on either side of a span's end, chooses the one that it covers, or if it covers
// both, the one that it overlaps more. If it covers any place, it covers one of those.
fn place_for(span: Span, places: [Span]) -> Int {
  after = places.partition_point(place => place.end < span.end)
  if after == 0 or not span.covers_same_place(places[after - 1]) { return after }
  if after == places.size or not span.covers_same_place(places[after]) { return after - 1 }

  is_more_after = span.shared_length(places[after]) > span.shared_length(places[after - 1])
  if is_more_after { after } else { after - 1 }
}
