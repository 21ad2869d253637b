import lattices { Span }
import sim
import tasks
import ./answers { hits_of }
import ./fixtures { Scale, lattice_from, lattice_of, phrases, random_sample, word }
import ./model { Sample, best_log_weight, is_close, probability_of }

test "pruning drops unlikely words, and shares their weight among the rest" {
  arcs = [word(0, 1, "tail", 0.05), word(0, 1, "sail", 0.6), word(0, 1, "sale", 0.2)]
  pruned = lattice_of([0, 1], arcs).pruned(beam: 2.0)
  expect pruned.words().map(found => "{found.arc} {found.text} {found.probability.to_fixed(2)}")
    == ["1 sail 0.75", "2 sale 0.25"]
  expect pruned.find(["tail"]).is_empty() and pruned.find(["sale"]).size == 1
}

test "pruning can remove a likely word whose weight is spread over many arcs" {
  lattice = lattice_of([0, 300], List.filled(90, word(0, 1, "w", 0.01)) + [word(0, 1, "x", 0.1)])
  expect hits_of(lattice, ["w"]) == ["0-300 0.9000"]

  pruned = lattice.pruned(beam: 2.0)
  expect hits_of(pruned, ["w"]) == [] and hits_of(pruned, ["x"]) == ["0-300 1.0000"]
}

test "no beam is narrow enough to change the best transcript" {
  scale = each(Scale.all)
  for seed in 0..1000 {
    lattice = lattice_from(random_sample(seed, scale))
    best = lattice.best_transcript().map(found => found.arc)
    for beam in [0.0, 1.0] {
      expect lattice.pruned(beam).best_transcript().map(found => found.arc) == best
    }
  }
}

test "pruning keeps the arcs of the paths within the beam, in the same proportions" {
  scale = each(Scale.all)
  beam = each(0.01, 1.0, 3.0, F64.infinity())
  for seed in 0..500 {
    sample = random_sample(seed, scale)
    routes = sample.routes()
    least = best_log_weight(routes) - beam
    kept = routes.filter(route => route.log_weight >= least).flat_map(route => route.arcs)
    left = routes.filter(route => route.arcs.all(arc => kept.has(arc)))

    words = lattice_from(sample).pruned(beam).words()
    expect Set.of(words.map(found => found.arc)) == Set.of(left.flat_map(r => sample.spoken(r)))
    for found in words {
      through = left.filter(route => route.arcs.has(found.arc))
      expect is_close(found.probability, probability_of(through) / probability_of(left))
    }
  }
}

// Taking an arc's weight away removes it, and leaves the others with the indexes that they had.
fn within(sample: Sample, beam: F64) -> Sample {
  routes = sample.routes()
  least = best_log_weight(routes) - beam
  var narrowed = sample
  for index, edit arc in narrowed.arcs {
    is_kept = routes.any(route => route.log_weight >= least and route.arcs.has(index))
    if not is_kept { arc.weight = :linear(0.0) }
  }

  narrowed
}

test "a lattice that's pruned twice has the words and counts of the paths that are left" {
  (first, second) = each((3.0, 1.0), (1.0, 3.0), (0.5, 0.5), (F64.infinity(), 0.0))
  for seed in 0..500 {
    sample = random_sample(seed, :log)
    pruned = lattice_from(sample).pruned(first).pruned(second)
    left = within(within(sample, first), second)
    routes = left.routes()
    words = pruned.words()
    expect Set.of(words.map(found => found.arc)) == Set.of(routes.flat_map(r => left.spoken(r)))
    for found in words {
      arc = sample.arcs[found.arc]
      expect found.text == arc.word
      expect found.span == Span { start: sample.positions[arc.from], end: sample.positions[arc.to] }
    }

    for phrase in phrases {
      var expected = 0.0
      for route in routes {
        expected += route.probability * F64(left.occurrences(route, phrase).size)
      }

      expect is_close(pruned.find(phrase).sum(hit => hit.expected_count), expected)
    }
  }
}

test "a negative or NaN beam panics" {
  beam = each(-1e-300, F64.nan())
  lattice = lattice_of([0, 1], [word(0, 1, "only")])
  sim.allow_panics(1)
  expect tasks.isolated(() => lattice.pruned(beam).words().size) fails tasks.StopReport { .. }
}
