import ../tests/model { are_one_place, in_common }

// Each row has a start, an end and a shortfall. Its index is its node.
fn endings_of(rows: [(Int, Int, F64)]) -> List<Ending> {
  var endings = List<Ending>()
  for node, (start, end, shortfall) in rows {
    endings.push(Ending { node: u32(node), span: Span { start, end }, shortfall })
  }

  endings
}

fn combined(rows: [(Int, Int, F64)]) -> List<Text> {
  combine(endings_of(rows)).map(place => "{place.span.start}-{place.span.end} {place.nodes}")
}

test "overlapping readings are one place, where the best of them is" {
  expect combined([(0, 9, 2.0), (1, 10, 0.0), (8, 12, 1.0)]) == ["1-10 [0, 1, 2]"]
}

test "readings that only touch are separate places" {
  expect combined([(0, 5, 0.0), (5, 9, 1.0)]) == ["0-5 [0]", "5-9 [1]"]
}

test "an unlikely reading doesn't join two mentions, and goes to the one that it overlaps more" {
  rows = [(0, 10, 0.0), (9, 11, 3.0), (2, 12, 3.0), (8, 19, 3.0), (10, 20, 0.0)]
  expect combined(rows) == ["0-10 [0, 1, 2]", "10-20 [3, 4]"]
}

test "a reading joins a place that it covers, even if it overlaps another more" {
  expect combined([(20, 24, 0.0), (0, 70, 1.0), (50, 200, 0.0)]) == ["20-24 [0, 1]", "50-200 [2]"]
}

test "a reading that covers several places chooses between those on either side of its end" {
  expect combined([(0, 50, 0.0), (50, 60, 0.0), (0, 75, 1.0), (60, 80, 0.0)])
    == ["0-50 [0]", "50-60 [1]", "60-80 [2, 3]"]
}

test "a reading of no length only touches a place that starts there" {
  expect combined([(5, 5, each(0.0, 2.0)), (5, 9, 1.0)]) == ["5-5 [0]", "5-9 [1]"]
}

test "readings of no length are combined with those around them, and with each other" {
  expect combined([(5, 5, 1.0), (0, 9, 0.0), (20, 20, 0.0), (20, 20, 1.0)])
    == ["0-9 [0, 1]", "20-20 [2, 3]"]
}

test "positions can be as far apart as an Int allows" {
  (low, high) = (Int.min_value(), Int.max_value())
  places = combine(endings_of([(low, 9, 0.0), (low, high - 1, 1.0), (9, high, 0.0)]))
  expect places.map(place => place.nodes.size) == [2, 1]
}

test "half of a span is exact, however long it is" {
  (low, high) = (Int.min_value(), Int.max_value())
  half = 1 << 62
  expect combine(endings_of([(low, 0, 0.0), (-half, high, 1.0)])).size == 1
  expect combine(endings_of([(low, 0, 0.0), (1 - half, high, 1.0)])).size == 2
}

type Small = Int where 0 <= it <= 8

test "places are apart, and each ending is in one that it covers" (
  rows: List<(Small, Small, Small)>,
) {
  spans = rows.map(((a, b, shortfall)) => (Int(min(a, b)), Int(max(a, b)), F64(shortfall)))
  endings = endings_of(spans.sorted_by(row => row.1))
  places = combine(endings)
  for i, place in places {
    expect places[..i].all(earlier => not are_one_place(earlier.span, place.span))
    expect place.nodes.any(node => endings[node].span == place.span)
  }

  for ending in endings {
    homes = places.filter(place => place.nodes.has(ending.node))
    expect homes.size == 1 and are_one_place(homes[0].span, ending.span)
  }
}

test "places are those that comparing every pair of spans gives" (
  rows: List<(Small, Small, Small)>,
) {
  spans = rows.map(((a, b, shortfall)) => (Int(min(a, b)), Int(max(a, b)), F64(shortfall)))
  endings = endings_of(spans.sorted_by(row => row.1))
  var places = List<Place>()
  for ending in endings.sorted_by(one => (one.shortfall, one.span.end, -one.span.start)) {
    if not places.any(place => are_one_place(place.span, ending.span)) {
      places.push(Place { span: ending.span, nodes: [] })
    }
  }

  places.sort_by(place => place.span.end)
  for Ending { node, span, .. } in endings {
    before = places.find_last_where(at => at.span.end < span.end and are_one_place(at.span, span))
    after = places.find_where(at => at.span.end >= span.end and are_one_place(at.span, span))
    choices = [before, after].filter_map(choice => choice)
    home = choices.min_by(i => (-in_common(places[i].span, span), i)) else panic("it has a place")
    places[home].nodes.push(node)
  }

  expect combine(endings) == places
}
