import lattices { Arc, Span }
import ./fixtures { Scale, lattice_from, lattice_of, random_sample, silence, word }
import ./model { best_log_weight, best_probability, is_close, probability_of }

test "a word's probability depends on the rest of its paths" {
  arcs = [word(0, 1, "ice", 3.0), word(0, 2, "I"), word(1, 3, "cream"), word(2, 3, "scream", 9.0)]
  words = lattice_of([0, 30, 20, 70], arcs).words()
  expect words.map(found => "{found.text} {found.probability.to_fixed(2)}")
    == ["I 0.75", "ice 0.25", "cream 0.25", "scream 0.75"]
  expect words[3].span == Span { start: 20, end: 70 }
}

test "each word has the weight of the paths that pass through it" {
  scale = each(Scale.all)
  for seed in 0..1000 {
    sample = random_sample(seed, scale)
    routes = sample.routes()
    words = lattice_from(sample).words()
    for index, arc in sample.arcs {
      through = routes.filter(route => route.arcs.has(index))
      found = words.filter(each_word => each_word.arc == index)
      if arc.word is some(text) and not through.is_empty() {
        expect found.size == 1 and found[0].text == text
        expect found[0].span.start == sample.positions[arc.from]
        expect found[0].span.end == sample.positions[arc.to]
        expect is_close(found[0].probability, probability_of(through))
      } else {
        expect found.is_empty()
      }
    }
  }
}

test "scores far too small for a float's exponent keep their proportions" {
  var arcs = List<Arc>()
  for node in 0..2000 {
    arcs.push(Arc { ..word(node, node + 1, "yes"), weight: :log(-5000.0 + F64(3).ln()) })
    arcs.push(Arc { ..silence(node, node + 1), weight: :log(-5000.0) })
  }

  words = lattice_of(List.filled_by(2001, node => node), arcs).words()
  expect words.size == 2000 and words.all(found => found.probability.is_near(0.75, 1e-9))
}

test "log weights whose sum overflows are refused" {
  weight = each(1e308, -1e308)
  arcs = [0, 1].map(node => Arc { ..word(node, node + 1, "far"), weight: :log(weight) })
  expect lattice_of([0, 1, 2], arcs) fails :bad_weight(1)
}

test "the best transcript follows the heaviest path, and not the likeliest words" {
  arcs = [
    word(0, 1, "a", 0.6),
    word(1, 3, "nice", 0.5),
    word(1, 3, "mice", 0.5),
    word(0, 2, "an", 0.4),
    word(2, 3, "ice"),
    silence(3, 4),
  ]

  expect lattice_of([0, 1, 2, 5, 6], arcs).best_transcript().map(w => w.text) == ["an", "ice"]
  expect lattice_of([0], []).best_transcript().is_empty()
}

test "no path is heavier than the best transcript's" {
  scale = each(Scale.all)
  for seed in 0..1000 {
    sample = random_sample(seed, scale)
    routes = sample.routes()
    best = lattice_from(sample).best_transcript().map(found => found.arc)
    heaviest = routes.filter(route => is_close(route.probability, best_probability(routes)))
    expect heaviest.any(route => sample.spoken(route) == best)
  }
}

test "where paths tie for best, the arc that was listed first wins, working back from the end" {
  var tied = 0
  for seed in 0..2000 {
    sample = random_sample(seed, :log)
    routes = sample.routes()
    heaviest = routes.filter(route => route.log_weight == best_log_weight(routes))
    winner = heaviest.min_by(route => route.arcs.reversed()) else panic("a sample has a path")
    expect lattice_from(sample).best_transcript().map(found => found.arc) == sample.spoken(winner)
    if heaviest.size > 1 { tied += 1 }
  }

  expect tied > 100  // Or else the samples have become too simple to test this.
}

test "words are in order of where they end, and the best transcript's are among them" {
  scale = each(Scale.all)
  for seed in 0..500 {
    lattice = lattice_from(random_sample(seed, scale))
    words = lattice.words()
    expect words.map(found => found.span.end).is_sorted()
    expect lattice.best_transcript().all(found => words.has(found))
  }
}

test "more equal paths than a float can count keep their proportions" {
  var arcs = List<Arc>()
  for node in 0..2000 {
    arcs.extend([word(node, node + 1, "yes"), silence(node, node + 1)])
  }

  words = lattice_of(List.filled_by(2001, node => node), arcs).words()
  expect words.size == 2000 and words.all(found => found.probability.is_near(0.5, 1e-9))
}
