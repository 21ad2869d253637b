// Works out a phrase's hits from the list of all the paths, and compares them with `find`'s.

import lattices { Hit, Span }
import random
import ./answers { check_same }
import ./fixtures { lattice_from, lattice_of, phrases, random_sample, random_spellings, word }
import ./model { Route, Sample, are_one_place, in_common, is_close }

// One time that a path says the phrase, with the node where it finishes.
data Occurrence { node: Int, span: Span, log_weight: F64 }

fn occurrences_on(sample: Sample, route: Route, spellings: [List<Text>]) -> List<Occurrence> {
  sample.runs_of_any(route, spellings).map(run => {
    node = run[run.size - 1].to
    span = Span { start: sample.positions[run[0].from], end: sample.positions[node] }
    Occurrence { node, span, log_weight: route.log_weight }
  })
}

// For each node where the phrase can end, the occurrence on the heaviest path, or in a tie the
// shortest.
fn best_endings(all: [Occurrence]) -> List<Occurrence> {
  Set.of(all.map(one => one.node)).filter_map(node => {
    all.filter(one => one.node == node).min_by(one => (-one.log_weight, -one.span.start))
  })
}

// The places' spans, in order of position.
fn places_of(endings: [Occurrence]) -> List<Span> {
  var places = List<Span>()
  for ending in endings.sorted_by(one => (-one.log_weight, one.span.end, -one.span.start)) {
    if not places.any(place => are_one_place(place, ending.span)) { places.push(ending.span) }
  }

  places.sorted_by(place => place.end)
}

fn home_of(span: Span, places: [Span]) -> Span {
  covered = places.filter(place => are_one_place(place, span))
  before = covered.last_where(place => place.end < span.end)
  after = covered.first_where(place => place.end >= span.end)
  [before, after].filter_map(place => place).min_by(place => -in_common(place, span))
    else panic("each ending covers a place")
}

// The hits in order of position.
fn plain_hits(sample: Sample, spellings: [List<Text>]) -> List<Hit> {
  routes = sample.routes()
  endings = best_endings(routes.flat_map(route => occurrences_on(sample, route, spellings)))
  places = places_of(endings)
  places.map(span => {
    nodes = endings.filter(ending => home_of(ending.span, places) == span).map(end => end.node)
    var hit = Hit { span, probability: 0.0, expected_count: 0.0 }
    for route in routes {
      count = occurrences_on(sample, route, spellings).count(one => nodes.has(one.node))
      if count > 0 { hit.probability += route.probability }
      hit.expected_count += route.probability * F64(count)
    }

    hit
  })
}

fn check_against_paths(hits: [Hit], sample: Sample, spellings: [List<Text>]) {
  expect hits.map(hit => (-hit.probability, hit.span.end)).is_sorted()
  check_same(hits, plain_hits(sample, spellings))
}

// Only `:log` weights tie exactly. With the others, rounding would decide which reading is best.
test "each hit has the span, probability and count that the list of paths gives" {
  var crowded = 0
  for seed in 0..2000 {
    sample = random_sample(seed, :log)
    lattice = lattice_from(sample)
    for phrase in phrases {
      hits = lattice.find(phrase)
      check_against_paths(hits, sample, [phrase])
      if hits.size > 1 { crowded += 1 }
    }
  }

  expect crowded > 1000  // Or else the samples have become too simple to test this.
}

test "each hit for several spellings is what the list of paths gives too" {
  var rng = random.new(1), merged = 0
  for seed in 0..2000 {
    sample = random_sample(seed, :log)
    lattice = lattice_from(sample)
    for _ in 0..6 {
      spellings = random_spellings(edit rng)
      hits = lattice.find_any(spellings)
      check_against_paths(hits, sample, spellings)
      if not hits.is_empty() and spellings.all(phrase => lattice.find(phrase) != hits) {
        merged += 1
      }
    }
  }

  expect merged > 1000  // Or else one spelling nearly always gives the whole answer.
}

test "an unlikely reading doesn't mark the place, even if the best path passes its end" {
  arcs = [
    word(0, 1, "no", 0.1),
    word(0, 1, "oh", 0.9),
    word(0, 2, "no", 0.5),
    word(1, 3, "way"),
    word(2, 3, "way"),
  ]

  hits = lattice_of([0, 280, 300, 600], arcs).find(["no"])
  expect hits.map(hit => hit.span) == [Span { start: 0, end: 300 }]
  expect is_close(hits[0].probability, 0.4)
}

test "a likely reading doesn't mark the place if what follows it is unlikely" {
  arcs = [word(0, 1, "no", 0.9), word(0, 2, "no", 0.5), word(1, 3, "way", 0.1), word(2, 3, "way")]
  hits = lattice_of([0, 280, 300, 600], arcs).find(["no"])
  expect hits.map(hit => hit.span) == [Span { start: 0, end: 300 }]
}
