// The steps by which `find_any` turns a search's readings into ranked hits.

part of lattices

fn Lattice.places_of(self, readings: [Reading]) -> List<Place> {
  proved require every reading in readings { reading.from < reading.to < @trellis.positions.size }
  proved require are_in_node_order(readings)

  claim @covers_the_best(result, readings)
  claim every place in result {
    any reading in readings { place.span == @trellis.span(reading.from, reading.to) }
  }

  claim every i in 0..result.size {
    every j in 0..i {
      result[j].span.end < result[i].span.end and not is_same_place(result[i].span, result[j].span)
    }
  }

  claim every reading in readings {
    any place in result {
      is_same_place(place.span, @trellis.span(reading.from, reading.to))
    }
  }

  claim every place in result {
    not place.nodes.is_empty() and every node in place.nodes {
      any reading in readings { reading.to == node }
    }
  }

  endings = readings.map(reading => Ending {
    node: reading.to,
    span: @trellis.span(reading.from, reading.to),
    shortfall: reading.shortfall + @trellis.shortfalls[reading.to],
  })

  prove every ending in endings { ending.shortfall >= 0.0 }
  prove every i, reading in readings {
    if reading.shortfall == 0.0 and @trellis.shortfalls[reading.to] == 0.0 {
      endings[i].shortfall == 0.0
    }
  }

  combine(endings)
}

spec fn Lattice.covers_the_best(self, places: [Place], readings: [Reading]) -> Bool {
  every reading in readings {
    reading.from < reading.to < @trellis.positions.size
      and if reading.shortfall == 0.0 and @trellis.shortfalls[reading.to] == 0.0 {
        any place in places {
          covers_from_behind(place.span, @trellis.span(reading.from, reading.to))
        }
      }
  }
}

fn Lattice.hits_at(self, places: [Place], search: Search) -> List<Hit> {
  proved require every words in search.spellings { words.size > 0 }
  proved require every node in search.reached { node < @trellis.positions.size }
  proved require every place in places {
    not place.nodes.is_empty() and every node in place.nodes { search.reached.has(node) }
  }

  claim result.size == places.size, every i, hit in result { hit.span == places[i].span }
  claim every hit in result { 0.0 <= hit.probability <= 1.0 and hit.expected_count >= 0.0 }

  counter = Counter.new(@trellis, @flow, search.spellings, search.reached)
  places.map(place => Hit {
    span: place.span,
    probability: counter.probability(place.nodes),
    expected_count: counter.expected_count(place.nodes),
  })
}

fn likeliest_first(take hits: List<Hit>) -> List<Hit> {
  proved require every hit in hits { not hit.probability.is_nan() }
  proved require every i in 0..hits.size {
    every j in 0..i { hits[j].span.end < hits[i].span.end }
  }

  claim is_permutation(result, old hits)
  claim every hit in old hits {
    any moved in result { identical(moved, hit) }
  }

  claim every hit in result {
    any given in old hits { identical(given, hit) }
  }

  claim every i in 0..result.size {
    every j in 0..i { ranks_above(result[j], result[i]) }
  }

  hits.sort_with((a, b) => a.probability > b.probability)
  hits
}
