// Log weights so large that they drown the choices around them.

import lattices { Arc, Lattice, Problem, Span }
import math
import random
import ./answers { hits_of }
import ./fixtures { lattice_from, lattice_of, random_sample, silence, word }
import ./model { Route, Sample, best_probability, probability_of }

fn scored(from: Int, to: Int, text: Str, log_weight: F64) -> Arc {
  Arc { ..word(from, to, text), weight: :log(log_weight) }
}

// "a" with this log weight, and then "b" or the likelier "c".
fn choice_after(log_weight: F64) -> List<Arc> {
  [scored(0, 1, "a", log_weight), scored(1, 2, "b", -3.0), scored(1, 2, "c", -1.0)]
}

test "a huge cost on every path is refused, whether it's before a choice or after it" {
  expect lattice_of([0, 100, 200], choice_after(-1e30)) fails :huge_weight(0)

  choice_first = [scored(0, 1, "b", -3.0), scored(0, 1, "c", -1.0), scored(1, 2, "a", -1e17)]
  expect lattice_of([0, 100, 200], choice_first) fails :huge_weight(2)
}

test "the problem says what's wrong, where to look and what to do" {
  expect "{Problem.huge_weight(7)}"
    == "the log weights are too large to add up accurately, as at arc 7 "
      + "(an impossible arc should be given zero weight)"
}

test "a large cost within the limit keeps the choice after it" {
  lattice = lattice_of([0, 100, 200], choice_after(-1e10))
  expect hits_of(lattice, ["b"]) == ["100-200 0.1192"]
  expect hits_of(lattice, ["c"]) == ["100-200 0.8808"]
  expect lattice.best_transcript().map(found => found.text) == ["a", "c"]
}

test "a huge cost that some path avoids is accepted, and its word is still found" {
  lattice = lattice_of([0, 100, 200], choice_after(-1e30) + [scored(0, 1, "x", -2.0)])
  expect lattice.best_transcript().map(found => found.text) == ["x", "c"]
  expect hits_of(lattice, ["c"]) == ["100-200 0.8808"]
  expect lattice.find(["a", "c"]).map(hit => (hit.span, hit.probability))
    == [(Span { start: 0, end: 200 }, 0.0)]
  expect hits_of(lattice.pruned(0.0), ["x", "c"]) == ["0-200 1.0000"]
}

test "huge costs that some path avoids are refused only if their sum overflows" {
  lowest = -F64.max_value()
  expect beside_a_good_path(lowest, lowest) fails :bad_weight(2)

  (a, b) = each((lowest, -1.0), (-3.4e38, -3.4e38))
  expect beside_a_good_path(a, b).words().map(found => "{found.text} {found.probability}").sorted()
    == ["a 0", "b 0", "x 1"]
}

fn beside_a_good_path(a: F64, b: F64) -> Lattice {
  lattice_of([0, 100, 200], [scored(0, 2, "x", -1.0), scored(0, 1, "a", a), scored(1, 2, "b", b)])
}

test "a path may add up to exactly a limit, and no further" {
  sign = each(-1.0, 1.0)
  first = scored(0, 1, "a", sign * 4e10)
  second = scored(1, 2, "b", sign * 6e10)
  expect hits_of(lattice_of([0, 100, 200], [first, second]), ["a", "b"]) == ["0-200 1.0000"]

  further = scored(0, 1, "a", sign * each(5e10, 4e10 + 2e-5))
  expect lattice_of([0, 100, 200], [further, second]) fails :huge_weight(1)
}

test "a path that's too high is refused, even if it adds up to 0 and isn't the best" {
  arcs = [scored(0, 1, "a", 1e17), scored(1, 2, "b", -1e17), scored(0, 2, "c", 1.0)]
  expect lattice_of([0, 100, 200], arcs) fails :huge_weight(0)
}

test "a path is too high even if its positive log weights overflow, and its total doesn't" {
  arcs = [scored(0, 1, "a", 1e308), scored(1, 2, "b", -1e308), scored(2, 3, "c", 1.5e308)]
  expect lattice_of([0, 1, 2, 3], arcs) fails :huge_weight(2)
}

test "the arc that's named is on a path that's too high, even if another arc is higher" {
  arcs = [scored(0, 2, "c", 9e10), scored(0, 1, "a", 5e10), scored(1, 2, "b", 6e10)]
  expect lattice_of([0, 100, 200], arcs) fails :huge_weight(2)
}

test "a linear weight counts as its logarithm" {
  (limit, further, back) = each((-1e11, 0.5, 2.0), (1e11, 2.0, 0.5))
  first = scored(0, 1, "a", limit)
  expect lattice_of([0, 1, 2], [first, word(1, 2, "b", further)]) fails :huge_weight(0)
  expect lattice_of([0, 1, 2], [first, word(1, 2, "b", back)]) succeeds
}

test "an arc that's on no path plays no part in the limits" {
  arcs = [scored(0, 2, "b", -3.0), scored(0, 2, "c", -1.0), scored(0, 1, "a", 1e300)]
  expect hits_of(lattice_of([0, 50, 100], arcs), ["c"]) == ["0-100 0.8808"]
  expect hits_of(lattice_of([0, 50, 100], arcs + [silence(1, 2, 0.0)]), ["c"]) == ["0-100 0.8808"]

  // Nor does one of zero weight give a way around a huge cost, or get named for it.
  expect lattice_of([0, 100, 200], choice_after(-1e30) + [silence(0, 1, 0.0)]) fails :huge_weight(0)
}

test "any other problem comes first" {
  arcs = choice_after(-1e30)
  expect lattice_of([0, 100, 200], arcs + [silence(1, 1, 0.5)]) fails :cycle([1])
  expect lattice_of([0, 100, 50], arcs) fails :goes_backward(1)

  overflowing = [scored(0, 1, "d", -1e308), scored(1, 2, "e", -1e308)]
  expect lattice_of([0, 100, 200], overflowing) fails :bad_weight(1)
}

test "near the limits, a probability loses a digit for each tenfold in the arcs where paths differ" {
  (length, error) = each((10, 1e-4), (100, 1e-3), (1000, 1e-2))

  // This is the worst case. The sums are almost -2e11, where each of these steps is rounded away.
  step = 1.5e-5
  (joined, end) = (2 * length, 2 * length + 1)
  var arcs: List<Arc> = [scored(0, 1, "down", -1.98e11), scored(joined, end, "up", 0.99e11)]
  for side, log_weight in [step, -step] {
    var from = 1
    for done in 1..=length {
      to = if done == length { joined } else { 2 * done + side }
      arcs.push(scored(from, to, "side{side}", log_weight))
      from = to
    }
  }

  hits = lattice_of(List.filled(end + 1, 0), arcs).find(["side0"])
  exact = 1.0 / (1.0 + (-2.0 * step * F64(length)).exp())
  expect hits.size == 1 and hits[0].probability.is_near(exact, error)
}

// A random lattice, some of whose arcs have log weights near the limits or far past them. It has
// few such sizes, so that they often cancel and leave the choice to the small weights.
fn with_huge_weights(seed: Int) -> Sample {
  var sample = random_sample(seed, :mixed), rng = random.new(-seed)
  sizes = [2.5e10, 5e10, 1e11, 1e11 + 1.0, 1e12, 1e14, 1e17, 1e30]
  size = sizes[rng.below(sizes.size)]
  for edit arc in sample.arcs {
    if rng.chance(0.3) {
      arc.weight = :log(size * [-2.0, -1.0, -1.0, 1.0][rng.below(4)])
    }
  }

  sample
}

// The routes, with probabilities that come from exact sums, so that no weight can drown another.
fn exact_routes(sample: Sample) -> List<Route> {
  routes = sample.routes()
  routes.map(route => {
    negated = sample.log_weights(route).map(log_weight => -log_weight)
    ratios = routes.map(other => math.exact_sum(sample.log_weights(other) + negated).exp())
    Route { ..route, probability: 1.0 / math.sum(ratios) }
  })
}

test "whatever its weights, a lattice that's accepted has the right answers, to four places" {
  var accepted = 0
  for seed in 0..3000 {
    sample = with_huge_weights(seed)
    lattice = lattice_from(sample) catch :huge_weight(_) { continue }
    routes = exact_routes(sample)
    for found in lattice.words() {
      through = routes.filter(route => route.arcs.has(found.arc))
      expect found.probability.is_near(probability_of(through), 1e-4)
    }

    best = lattice.best_transcript().map(found => found.arc)
    likeliest = routes.filter(route => route.probability > best_probability(routes) - 1e-4)
    expect likeliest.any(route => sample.spoken(route) == best)
    accepted += 1
  }

  expect accepted > 1000
}

test "a lattice is refused just when it's past a limit, and otherwise any beam can prune it" {
  var accepted = 0, refused = 0
  for seed in 0..3000 {
    sample = with_huge_weights(seed)
    lattice = lattice_from(sample) catch :huge_weight(arc) {
      expect sample.is_to_blame(arc)
      refused += 1
      continue
    }

    expect not sample.is_past_a_limit()
    best = lattice.best_transcript().map(found => found.arc)
    for beam in [0.0, 1.0, 1e11, 1e30, F64.infinity()] {
      expect lattice.pruned(beam).best_transcript().map(found => found.arc) == best
    }

    accepted += 1
  }

  expect accepted > 1000 and refused > 500
}
