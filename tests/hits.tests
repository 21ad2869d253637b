import lattices { Arc, Span }
import random
import ./answers { described, hits_of }
import ./fixtures {
  Scale, lattice_from, lattice_of, lattice_with, phrases, random_sample, silence, word,
}
import ./model { Sample, are_one_place, is_close, probability_of }

fn hits_on(paths: [(F64, Str)], phrase: [Text]) -> List<Text> {
  described(lattice_with(paths).find(phrase))
}

test "readings with different boundaries add up to one hit" {
  arcs = [
    word(0, 1, "new", 0.3),
    word(1, 4, "york"),
    word(0, 2, "new", 0.25),
    silence(2, 3),
    word(3, 4, "york"),
    word(0, 4, "newark", 0.45),
  ]

  lattice = lattice_of([0, 20, 15, 25, 60], arcs)
  expect lattice.best_transcript().map(found => found.text) == ["newark"]
  expect described(lattice.find(["new", "york"])) == ["0-60 0.5500 0.5500"]
}

test "a path that says a word twice in one place is counted once" {
  arcs = [word(0, 2, "no", 0.5), word(0, 1, "no", 0.3), word(1, 2, "no"), word(0, 2, "know", 0.2)]
  expect described(lattice_of([0, 5, 10], arcs).find(["no"])) == ["0-10 0.8000 1.1000"]
}

test "a phrase that overlaps itself is counted once" {
  arcs = [word(0, 1, "very"), word(1, 2, "very"), word(2, 3, "very"), word(2, 3, "vary")]
  expect described(lattice_of([0, 1, 2, 3], arcs).find(["very", "very"])) == ["0-2 1.0000 1.5000"]
}

test "a repeated word is two hits, even if the boundary between them is in doubt" {
  arcs = [word(0, 1, "no", 0.6), word(1, 3, "no"), word(0, 2, "no", 0.4), word(2, 3, "no")]
  hits = lattice_of([0, 10, each(8, 12), 20], arcs).find(["no"])
  expect described(hits) == ["0-10 1.0000 1.0000", "10-20 1.0000 1.0000"]
}

test "readings that end at one node stay together, and go where the best of them does" {
  arcs = [
    word(0, 2, "no", 0.5),
    word(2, 4, "way"),
    word(0, 1, "oh", 0.3),
    word(1, 4, "no"),
    word(0, 3, "well", 0.2),
    word(3, 4, "no"),
  ]
  expect described(lattice_of([0, 5, 10, 12, 20], arcs).find(["no"])) == ["0-10 1.0000 1.0000"]
}

test "a sliver of overlap doesn't join a mention to the one before it" {
  paths = [(0.55, "0 five 300 nine 600"), (0.45, "0 nine 290 five 600")]
  expect hits_on(paths, ["five"]) == ["0-300 0.5500 0.5500", "290-600 0.4500 0.4500"]
}

test "a sliver of overlap doesn't join a mention to the one after it" {
  paths = [(0.55, "0 nine 300 five 600"), (0.45, "0 five 310 nine 600")]
  expect hits_on(paths, ["five"]) == ["300-600 0.5500 0.5500", "0-310 0.4500 0.4500"]
}

test "a repeat that the best guess missed has its own hit" {
  paths = [(0.55, "0 five 300 nine 600"), (0.45, "0 five 290 five 600")]
  expect hits_on(paths, ["five"]) == ["0-300 1.0000 1.0000", "290-600 0.4500 0.4500"]
}

test "sharing exactly half of the shorter span is enough, and less isn't" {
  best = (0.55, "0 five 300 nine 600")
  expect hits_on([best, (0.45, "0 oh 150 five 600")], ["five"]) == ["0-300 1.0000 1.0000"]
  expect hits_on([best, (0.45, "0 oh 151 five 600")], ["five"])
    == ["0-300 0.5500 0.5500", "151-600 0.4500 0.4500"]
}

test "phrases of several words can overlap a little too" {
  paths = [(0.6, "0 new 200 york 500 newark 1000"), (0.4, "0 newark 480 new 700 - 750 york 1000")]
  expect hits_on(paths, ["new", "york"]) == ["0-500 0.6000 0.6000", "480-1000 0.4000 0.4000"]
}

test "a reading that grazes a mention on each side marks its own place" {
  paths = [(0.7, "0 no 300 way 600 no 900"), (0.3, "0 oh 280 no 620 oh 900")]
  expect hits_on(paths, ["no"])
    == ["0-300 0.7000 0.7000", "600-900 0.7000 0.7000", "280-620 0.3000 0.3000"]
}

test "a short reading inside a long one is in the same place" {
  paths = [(0.5, "0 no 600"), (0.3, "0 no 100 no 600"), (0.2, "0 know 600")]
  expect hits_on(paths, ["no"]) == ["0-600 0.8000 1.1000"]
}

test "a reading that shares as much with each of two places joins the earlier" {
  paths = [(0.7, "0 no 300 no 600"), (0.3, "0 oh 200 no 400 oh 600")]
  expect hits_on(paths, ["no"]) == ["0-300 1.0000 1.0000", "300-600 0.7000 0.7000"]
}

test "a reading that ends after two places joins the later, even if it overlaps the other more" {
  best = (0.6, "0 no 500 no 600 - 900")
  expect hits_on([best, (0.4, "0 no 600 - 900")], ["no"])
    == ["0-500 1.0000 1.0000", "500-600 0.6000 0.6000"]
  expect hits_on([best, (0.4, "0 no 601 - 900")], ["no"])
    == ["500-600 1.0000 1.0000", "0-500 0.6000 0.6000"]
}

test "a very unlikely reading can mark a place that a likely one then joins" {
  likely: List<(F64, Str)> = [(0.51, "0 five 300 - 900"), (0.49, "0 oh 150 five 600 - 900")]
  expect hits_on(likely, ["five"]) == ["0-300 1.0000 1.0000"]
  expect hits_on(likely + [(1e-12, "0 oh 290 five 610 - 900")], ["five"])
    == ["0-300 0.5100 0.5100", "290-610 0.4900 0.4900"]
}

test "an arc of almost no weight can split a good hit in two, and pruning can join it again" {
  likely: List<(F64, Str)> = [
    (0.45, "0 w 300 - 500"),
    (0.44, "0 - 100 w 400 - 500"),
    (0.11, "0 x 500"),
  ]
  expect hits_of(lattice_with(likely), ["w"]) == ["0-300 0.8900"]

  split = lattice_with(likely + [(1e-9, "0 - 170 w 450 - 500")])
  expect hits_of(split, ["w"]) == ["0-300 0.4500", "170-450 0.4400"]
  expect hits_of(split.pruned(beam: 10.0), ["w"]) == ["0-300 0.8900"]
}

test "one reading across a long silence can hide separate mentions inside it" {
  var arcs: List<Arc> = [word(0, 1, "new"), silence(2, 3), silence(5, 6), word(6, 7, "york")]
  for (from, text) in [(1, "york"), (3, "new"), (4, "york")] {
    arcs.extend([word(from, from + 1, text, 0.4), silence(from, from + 1, 0.6)])
  }

  lattice = lattice_of([0, 300, 600, 20_000, 20_300, 20_600, 60_000, 60_300], arcs)
  expect described(lattice.find(["new", "york"])) == ["0-60300 1.0000 1.1600"]
}

test "the best transcript keeps its hit when it ties with a shorter reading and a later one" {
  arcs = [
    word(0, 3, "no"),
    word(0, 1, "oh"),
    word(1, 3, "no"),
    silence(3, 4),
    word(0, 2, "oh"),
    word(2, 4, "no"),
  ]

  // 92-200 is the same place as 90-100, but not as 0-100, so it mustn't be the one to mark it.
  lattice = lattice_of([0, 90, 92, 100, 200], arcs)
  expect lattice.best_transcript().map(found => found.span) == [Span { start: 0, end: 100 }]
  expect described(lattice.find(["no"])) == ["90-100 1.0000 1.0000"]
}

test "of two readings that tie and end together, the shorter marks the place, at any node" {
  // Nodes 3 and 4 are both at 600.
  positions = [0, 300, 400, 600, 600, 900]
  arcs = [
    word(0, 3, "no", 0.4),
    word(3, 5, "way"),
    word(0, 2, "oh", 0.4),
    word(2, 4, "no"),
    word(4, 5, "way"),
    word(0, 1, "no", 0.2),
    word(1, 5, "way"),
  ]

  for lattice in [
    lattice_of(positions, arcs),
    lattice_of(positions, arcs + [silence(3, 4, 0.0)]),
    lattice_of(positions, arcs + [silence(4, 3, 0.0)]),
    lattice_of(positions, arcs.reversed()),
    lattice_of(positions, arcs).pruned(F64.infinity()),
  ] {
    expect described(lattice.find(["no"])) == ["0-300 0.6000 0.6000", "400-600 0.4000 0.4000"]
  }
}

test "the likeliest hit comes first" {
  arcs = [word(0, 1, "tea"), word(0, 1, "tee", 3.0), word(1, 2, "tea", 3.0), word(1, 2, "t")]
  expect described(lattice_of([0, 1, 2], arcs).find(["tea"]))
    == ["1-2 0.7500 0.7500", "0-1 0.2500 0.2500"]
}

test "a reading too unlikely for a float is still found" {
  arcs = [word(0, 1, "likely"), Arc { ..word(0, 1, "remote"), weight: :log(-5000.0) }]
  expect lattice_of([0, 1], arcs).find(["remote"]).map(hit => hit.probability) == [0.0]
}

test "hits too unlikely for a float tie at 0, so the earlier comes first" {
  arcs = [
    word(0, 1, "likely"),
    Arc { ..word(0, 1, "remote"), weight: :log(-5000.0) },
    word(1, 2, "likely"),
    Arc { ..word(1, 2, "remote"), weight: :log(-800.0) },
  ]

  expect lattice_of([0, 1, 2], arcs).find(["remote"]).map(hit => (hit.span.start, hit.probability))
    == [(0, 0.0), (1, 0.0)]
}

test "hits are real readings, ranked and apart, and account for every occurrence" {
  scale = each(Scale.all)
  for seed in 0..500 {
    sample = random_sample(seed, scale)
    routes = sample.routes()
    lattice = lattice_from(sample)
    for phrase in phrases {
      hits = lattice.find(phrase)
      var found = 0.0, expected = 0.0
      for i, hit in hits {
        expect routes.any(route => sample.occurrences(route, phrase).has(hit.span))
        expect 0.0 < hit.probability <= 1.0
        expect hits[..i].all(earlier => earlier.probability >= hit.probability)
        expect hits[..i].all(earlier => not are_one_place(earlier.span, hit.span))
        found += hit.expected_count
      }

      for route in routes {
        expected += route.probability * F64(sample.occurrences(route, phrase).size)
      }

      expect is_close(found, expected)
    }
  }
}

test "however boundaries shift, each digit has one hit, with just the paths that hear it there" {
  digits = ["one", "five", "nine"]
  for seed in 0..300 {
    // Each path hears a digit in each of ten slots of 300 ms, whose edges are up to 50 ms off.
    var rng = random.new(seed), paths = List<(F64, Text)>()
    var weights = Map<(Int, Int), F64>(), total = 0.0
    for _ in 0..2 + rng.below(3) {
      weight = 0.1 + rng.float()
      var text = "0"
      for slot in 0..10 {
        digit = rng.below(digits.size)
        text.add(" {digits[digit]} {300 * slot + 250 + rng.below(101)}")
        weights.get_or_insert((digit, slot), 0.0) += weight
      }

      paths.push((weight, "{text} - 3100"))
      total += weight
    }

    lattice = lattice_with(paths.map(path => (path.0, path.1[..])))
    for digit, text in digits {
      hits = lattice.find([text])
      for slot in 0..10 {
        here = hits.filter(hit => hit.span.start < 300 * slot + 150 < hit.span.end)
        weight = weights.get((digit, slot)) else 0.0
        expect here.size == Int(weight > 0.0)
        expect here.all(hit => is_close(hit.probability, weight / total))
      }
    }
  }
}

test "with all its nodes at one position, a lattice's hit has the paths that say the phrase" {
  scale = each(Scale.all)
  for seed in 0..500 {
    placed = random_sample(seed, scale)
    sample = Sample { ..placed, positions: placed.positions.map(_ => 0) }
    routes = sample.routes()
    for phrase in phrases {
      saying = routes.filter(route => not sample.occurrences(route, phrase).is_empty())
      hits = lattice_from(sample).find(phrase)
      expect hits.size == min(saying.size, 1)
      expect hits.all(hit => is_close(hit.probability, probability_of(saying)))
    }
  }
}

test "every phrase in the best transcript is found where it was said" {
  scale = each(Scale.all)
  for seed in 0..500 {
    lattice = lattice_from(random_sample(seed, scale))
    best = lattice.best_transcript()
    for last in 0..best.size {
      for first in 0..=last {
        span = Span { start: best[first].span.start, end: best[last].span.end }
        hits = lattice.find(best[first..=last].map(found => found.text))
        expect hits.any(hit => are_one_place(hit.span, span))
      }
    }
  }
}
