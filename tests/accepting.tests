// Hands Lattice.new whatever a caller could, and checks what it accepts and what it then answers.

import lattices { Arc, Lattice, Problem, Weight }
import random
import ./fixtures { lattice_from, lattice_of, phrases, random_sample, word }
import ./model { Sample, are_one_place }

const bad_weights: List<Weight> = [
  :linear(-0.5),
  :linear(-5e-324),
  :linear(F64.infinity()),
  :linear(-F64.infinity()),
  :linear(F64.nan()),
  :log(F64.infinity()),
  :log(F64.nan()),
]

const zero_weights: List<Weight> = [:linear(0.0), :linear(-0.0), :log(-F64.infinity())]

const extreme_weights: List<Weight> = [
  :linear(5e-324),
  :linear(F64.max_value()),
  :log(-0.0),
  :log(5e-324),
  :log(-1e10),
  :log(1e17),
  :log(-1e30),
]

// Makes a change that may or may not spoil the lattice.
fn disturb(edit sample: Sample, edit rng: random.Rng) {
  size = sample.positions.size
  node = rng.below(size + 2) - 1
  var arc = word(rng.below(size), rng.below(size), "a")
  if rng.chance(0.7) and sample.arcs.pop() is some(last) { arc = last }
  match rng.below(9) {
    0 => sample.start = node
    1 => sample.end = node
    2 => sample.positions[rng.below(size)] = rng.below(10)
    3 => arc.from = node
    4 => arc.to = node
    5 => arc.word = ""
    6 => arc.weight = bad_weights[rng.below(bad_weights.size)]
    7 => arc.weight = zero_weights[rng.below(zero_weights.size)]
    else => arc.weight = extreme_weights[rng.below(extreme_weights.size)]
  }

  sample.arcs.insert(rng.below(sample.arcs.size + 1), arc)
}

// Whether the lattice really has this fault.
fn has(sample: Sample, problem: Problem) -> Bool {
  Sample { positions, arcs, start, end } = sample
  match problem {
    :no_such_node(node) => named_nodes(sample).has(node) and positions.get(node) is none
    :empty_word(index) => arcs[index].word == ""
    :bad_weight(index) => bad_weights.any(bad => "{bad}" == "{arcs[index].weight}")
    :goes_backward(index) => positions[arcs[index].to] < positions[arcs[index].from]
    :cycle(nodes) => not nodes.is_empty() and List.filled_by(nodes.size, i => i).all(i => {
      arcs.any(arc => arc.from == nodes[i] and arc.to == nodes[(i + 1) % nodes.size])
    })
    :no_path => {
      var reached = Set.of([start])
      for _ in positions {
        for arc in arcs {
          if reached.has(arc.from) and not zero_weights.has(arc.weight) { reached.add(arc.to) }
        }
      }

      not reached.has(end)
    }
    :too_large => false
    :huge_weight(index) => not has_long_walk(sample) and sample.is_to_blame(index)
  }
}

fn named_nodes(sample: Sample) -> List<Int> {
  sample.arcs.flat_map(arc => [arc.from, arc.to]) + [sample.start, sample.end]
}

// Only a graph with a cycle has a walk with more arcs than there are nodes.
fn has_long_walk(sample: Sample) -> Bool {
  var ends = sample.arcs.map(arc => arc.to)
  for _ in sample.positions {
    ends = sample.arcs.filter(arc => ends.has(arc.from)).map(arc => arc.to)
  }

  not ends.is_empty()
}

test "a lattice is refused just when it has a fault, and the problem names a real one" {
  var accepted = 0, refused = 0
  for seed in 0..5000 {
    var sample = random_sample(seed, :mixed), rng = random.new(-seed)
    for _ in 0..=rng.below(2) { disturb(edit sample, edit rng) }

    _ = lattice_from(sample) catch problem {
      expect has(sample, problem)
      refused += 1
      continue
    }

    expect not named_nodes(sample).any(node => has(sample, :no_such_node(node)))
    for index in 0..sample.arcs.size {
      expect not has(sample, :empty_word(index)) and not has(sample, :bad_weight(index))
      expect not has(sample, :goes_backward(index))
    }

    expect not has_long_walk(sample) and not has(sample, :no_path) and not sample.is_past_a_limit()
    accepted += 1
  }

  expect accepted > 1000 and refused > 1000
}

test "however extreme the weights, probabilities are probabilities, and the best path stays" {
  weights = extreme_weights + [:log(1e308), :log(-1e308), :log(F64.min_value())]
  var accepted = 0
  for seed in 0..2000 {
    var sample = random_sample(seed, :linear), rng = random.new(-seed)
    for edit arc in sample.arcs {
      if rng.chance(0.4) { arc.weight = weights[rng.below(weights.size)] }
    }

    whole = lattice_from(sample) catch problem {
      if problem is :huge_weight(_) {
        expect has(sample, problem)
      } else {
        expect problem is :bad_weight(_)
        expect sample.arcs.any(arc => arc.weight is :log(score) and score.abs() >= 1e308)
      }

      continue
    }

    best = whole.best_transcript()
    for lattice in [whole, whole.pruned(0.0), whole.pruned(1e308), whole.pruned(F64.infinity())] {
      expect lattice.best_transcript().map(found => found.arc) == best.map(found => found.arc)
      expect lattice.words().all(found => 0.0 <= found.probability <= 1.0)
      for found in best {
        expect lattice.find([found.text]).any(hit => are_one_place(hit.span, found.span))
      }

      for hit in phrases.flat_map(phrase => lattice.find(phrase)) {
        expect 0.0 <= hit.probability <= 1.0
        expect hit.probability - 1e-12 <= hit.expected_count <= F64(sample.positions.size)
      }
    }

    accepted += 1
  }

  expect accepted > 1000
}

test "the largest and smallest linear weights are accepted, and keep their proportions" {
  weight = each(5e-324, F64.max_value() / 4.0)
  arcs = [word(0, 1, "yes", 3.0 * weight), word(0, 1, "no", weight), word(1, 2, "sir", weight)]
  expect lattice_of([0, 1, 2], arcs).words().map(found => found.probability.to_fixed(9))
    == ["0.750000000", "0.250000000", "1.000000000"]
}

fn message(arcs: [Arc]) -> Text {
  _ = lattice_of([0, 100], arcs) catch problem { return "{problem}" }
  "accepted"
}

test message {
  [word(0, 1, "a")]                  => "accepted"
  [word(0, 7, "a")]                  => "node 7 has no position"
  [word(0, 1, "")]                   => "arc 0 has an empty word (for a silence, use none)"
  [word(0, 1, "a", -1.0)]            => "arc 0 has a weight that is negative, too large or not a number"
  [word(0, 1, "a", 0.0)]             => "no path with any weight leads from the start to the end"
  [word(0, 1, "a"), word(1, 1, "a")] => "the lattice has a cycle through nodes [1]"
}
