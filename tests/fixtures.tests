// The lattices and phrases that several tests use, and short ways to write others.

import lattices { Arc, Lattice, Weight }
import random
import ./model { Sample }

// How a random lattice's weights are written. `:log` is like a recognizer's scores, whose
// exponentials are too small for a float. They're multiples of a half, so their sums are exact, and
// so are the ties between them.
pub type Scale = linear | log | mixed

pub fn word(from: Int, to: Int, text: Str, weight: F64 = 1.0) -> Arc {
  Arc { from, to, word: text, weight: :linear(weight) }
}

pub fn silence(from: Int, to: Int, weight: F64 = 1.0) -> Arc {
  Arc { from, to, word: none, weight: :linear(weight) }
}

// A lattice that runs from its first node to its last.
pub fn lattice_of(positions: [Int], arcs: [Arc]) -> Lattice {
  Lattice.new(positions, arcs, start: 0, end: positions.size - 1)
}

pub fn lattice_from(sample: Sample) -> Lattice {
  Lattice.new(sample.positions, sample.arcs, sample.start, sample.end)
}

// Paths that share only the start and the end. Each has a weight, and its words between their
// positions, as in "0 new 200 - 250 york 500", where the dash is a silence.
pub fn lattice_with(paths: [(F64, Str)]) -> Lattice {
  var sample = Sample { positions: [0, 0], arcs: [], start: 0, end: 1 }
  for (weight, text) in paths {
    parts = text.words().list()
    var from = sample.start
    for at in 0..parts.size by 2 {
      position = parts[at].to_int() else panic("a position is a number")
      if at == 0 {
        sample.positions[from] = position
        continue
      }

      to = if at == parts.size - 1 { sample.end } else { sample.positions.size }
      sample.positions.grow_to(to + 1, 0)
      sample.positions[to] = position
      arc = word(from, to, parts[at - 1], if from == sample.start { weight } else { 1.0 })
      sample.arcs.push(if arc.word == "-" { Arc { ..arc, word: none } } else { arc })
      from = to
    }
  }

  lattice_from(sample)
}

// Hears "email" or "e mail" with these weights, or else "female".
pub fn email_lattice(joined: F64, split: F64) -> Lattice {
  paths = [
    (joined, "0 send 300 email 800 - 900"),
    (split, "0 send 300 e 420 - 450 mail 820 - 900"),
    (0.4, "0 send 300 female 800 - 900"),
  ]

  lattice_with(paths)
}

pub fn okay_lattice() -> Lattice {
  arcs = [
    word(0, 1, "okay", 0.5),
    word(0, 1, "ok", 0.2),
    word(0, 1, "oak", 0.3),
    word(1, 2, "then"),
    word(2, 3, "ok", 0.9),
    word(2, 3, "oh", 0.1),
  ]

  lattice_of([0, 400, 700, 1000], arcs)
}

// A small lattice with few words and few weights, so that repeats and ties are common. It may have
// silences, words of no length, parallel arcs, dead ends and arcs of no weight, in any order.
pub fn random_sample(seed: Int, scale: Scale) -> Sample {
  var rng = random.new(seed)
  size = 1 + rng.below(9)
  var nodes = List.filled_by(size, i => i)
  rng.shuffle(edit nodes)

  var positions = List.filled(size, 0), position = -3
  for node in nodes {
    position += rng.below(4)
    positions[node] = position
  }

  // One path is sure to get through, and the other arcs fall where they may.
  var steps = List<(Int, Int, F64)>(), at = 0
  while at < size - 1 {
    next = min(at + 1 + rng.below(4) / 3, size - 1)
    steps.push((at, next, 0.5))
    at = next
  }

  for _ in 0..rng.below(2 * size - 1) {
    from = rng.below(size - 1)
    to = min(from + 1 + rng.below(3), size - 1)
    steps.push((from, to, [0.0, 0.1, 0.5, 1.0, 3.0, rng.float()][rng.below(6)]))
  }

  rng.shuffle(edit steps)
  var arcs = List<Arc>()
  for (from, to, weight) in steps {
    text: Text? = match rng.below(7) {
      0..=2 => "a"
      3..=4 => "b"
      else => none
    }

    written: Weight = match scale {
      :linear => :linear(weight)
      :log => :log((2.0 * weight.ln()).round() / 2.0 - 900.0 * F64(to - from))
      :mixed => if rng.chance(0.5) { :linear(weight) } else { :log(weight.ln()) }
    }

    arcs.push(Arc { from: nodes[from], to: nodes[to], word: text, weight: written })
  }

  Sample { positions, arcs, start: nodes[0], end: nodes[size - 1] }
}

// Every path is equally good, and many nodes share a position.
pub fn full_of_ties(sample: Sample) -> Sample {
  Sample {
    ..sample,
    positions: sample.positions.map(position => position.floor_div(3)),
    arcs: sample.arcs.map(arc => Arc { ..arc, weight: :linear(1.0) }),
  }
}

// Some of these overlap themselves, and some begin again partway through.
pub const phrases: List<List<Text>> = [
  ["a"],
  ["b"],
  ["c"],
  ["a", "a"],
  ["a", "b"],
  ["b", "a"],
  ["a", "a", "a"],
  ["a", "a", "b"],
  ["a", "b", "a"],
  ["b", "a", "a"],
  ["a", "b", "a", "b"],
  ["a", "a", "b", "a", "a"],
]

// Up to five spellings, which are often empty, repeated or part of one another.
pub fn random_spellings(edit rng: random.Rng) -> List<List<Text>> {
  List.filled_by(rng.below(6), _ => {
    List<Text>.filled_by([0, 1, 1, 2, 2, 2, 3, 3, 4][rng.below(9)], _ => {
      if rng.chance(0.05) { "c" } else if rng.chance(0.6) { "a" } else { "b" }
    })
  })
}
