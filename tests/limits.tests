// Log weights so large that they drown the choices around them.

import lattices { Arc }
import math
import random
import ./model { Route, Sample, best_probability, lattice_of, probability_of, word }

fn scored(from: Int, to: Int, text: Str, log_weight: F64) -> Arc {
  Arc { ..word(from, to, text), weight: :log(log_weight) }
}

// "a" with this log weight, and then "b" or the likelier "c".
fn choice_after(log_weight: F64) -> List<Arc> {
  [scored(0, 1, "a", log_weight), scored(1, 2, "b", -3.0), scored(1, 2, "c", -1.0)]
}

test "a huge cost on every path is refused, whether it's before a choice or after it" {
  expect lattice_of([0, 100, 200], choice_after(-1e30)) fails

  choice_first = [scored(0, 1, "b", -3.0), scored(0, 1, "c", -1.0), scored(1, 2, "a", -1e17)]
  expect lattice_of([0, 100, 200], choice_first) fails
}

// A random lattice, some of whose arcs have log weights near the limits or far past them. It has
// few such sizes, so that they often cancel and leave the choice to the small weights.
fn with_huge_weights(seed: Int) -> Sample {
  var sample = Sample.random(seed, :mixed), rng = random.new(-seed)
  sizes = [2.5e10, 5e10, 1e11, 1e11 + 1.0, 1e12, 1e14, 1e17, 1e30]
  size = sizes[rng.below(sizes.size)]
  for edit arc in sample.arcs {
    if rng.chance(0.3) {
      arc.weight = :log(size * [-2.0, -1.0, -1.0, 1.0][rng.below(4)])
    }
  }

  sample
}

// The routes, with probabilities that come from exact sums, so that no weight can drown another.
fn exact_routes(sample: Sample) -> List<Route> {
  routes = sample.routes()
  routes.map(route => {
    negated = sample.log_weights(route).map(log_weight => -log_weight)
    ratios = routes.map(other => math.exact_sum(sample.log_weights(other) + negated).exp())
    Route { ..route, probability: 1.0 / math.sum(ratios) }
  })
}

test "whatever its weights, a lattice that's accepted has the right answers, to four places" {
  var accepted = 0
  for seed in 0..3000 {
    sample = with_huge_weights(seed)
    lattice = sample.lattice() catch _ { continue }
    routes = exact_routes(sample)
    for found in lattice.words() {
      through = routes.filter(route => route.arcs.has(found.arc))
      expect found.probability.is_near(probability_of(through), 1e-4)
    }

    best = lattice.best_transcript().map(found => found.arc)
    likeliest = routes.filter(route => route.probability > best_probability(routes) - 1e-4)
    expect likeliest.any(route => sample.spoken(route) == best)
    accepted += 1
  }

  expect accepted > 1000
}
