import ./model { Sample, Scale, best_log_weight, is_close, lattice_of, probability_of, word }

test "pruning drops unlikely words, and shares their weight among the rest" {
  arcs = [word(0, 1, "tail", 0.05), word(0, 1, "sail", 0.6), word(0, 1, "sale", 0.2)]
  pruned = lattice_of([0, 1], arcs).pruned(beam: 2.0)
  expect pruned.words().map(found => "{found.arc} {found.text} {found.probability.to_fixed(2)}")
    == ["1 sail 0.75", "2 sale 0.25"]
  expect pruned.find(["tail"]).is_empty() and pruned.find(["sale"]).size == 1
}

test "no beam is narrow enough to change the best transcript" {
  scale = each(Scale.all)
  for seed in 0..1000 {
    lattice = Sample.random(seed, scale).lattice()
    best = lattice.best_transcript().map(found => found.arc)
    for beam in [0.0, 1.0] {
      expect lattice.pruned(beam).best_transcript().map(found => found.arc) == best
    }
  }
}

test "pruning keeps the arcs of the paths within the beam, in the same proportions" {
  scale = each(Scale.all)
  beam = each(0.01, 1.0, 3.0, F64.infinity())
  for seed in 0..500 {
    sample = Sample.random(seed, scale)
    routes = sample.routes()
    least = best_log_weight(routes) - beam
    kept = routes.filter(route => route.log_weight >= least).flat_map(route => route.arcs)
    left = routes.filter(route => route.arcs.all(arc => kept.has(arc)))

    words = sample.lattice().pruned(beam).words()
    expect Set.of(words.map(found => found.arc)) == Set.of(left.flat_map(r => sample.spoken(r)))
    for found in words {
      through = left.filter(route => route.arcs.has(found.arc))
      expect is_close(found.probability, probability_of(through) / probability_of(left))
    }
  }
}
