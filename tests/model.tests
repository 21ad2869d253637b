// A slow, plain account of a lattice: the list of all its paths. It calls nothing of the package's.

import lattices { Arc, Lattice, Span, Weight }
import random

pub data Sample { positions: List<Int>, arcs: List<Arc>, start: Int, end: Int }

// The arcs that it follows, by index, the log of its weight, and its share of all the paths'
// weight.
pub data Route { arcs: List<Int>, log_weight: F64, probability: F64 }

// How a random lattice's weights are written. `:log` is like a recognizer's scores, whose
// exponentials are too small for a float. They're multiples of a half, so their sums are exact, and
// so are the ties between them.
pub type Scale = linear | log | mixed

pub fn word(from: Int, to: Int, text: Str, weight: F64 = 1.0) -> Arc {
  Arc { from, to, word: text, weight: :linear(weight) }
}

pub fn silence(from: Int, to: Int, weight: F64 = 1.0) -> Arc {
  Arc { from, to, word: none, weight: :linear(weight) }
}

// A lattice that runs from its first node to its last.
pub fn lattice_of(positions: [Int], arcs: [Arc]) -> Lattice {
  Lattice.new(positions, arcs, start: 0, end: positions.size - 1)
}

// Paths that share only the start and the end. Each has a weight, and its words between their
// positions, as in "0 new 200 - 250 york 500", where the dash is a silence.
pub fn Sample.of_paths(paths: [(F64, Str)]) -> Sample {
  var sample = Sample { positions: [0, 0], arcs: [], start: 0, end: 1 }
  for (weight, text) in paths {
    parts = text.words().list()
    var from = sample.start
    for at in 0..parts.size by 2 {
      position = parts[at].to_int() else panic("a position is a number")
      if at == 0 {
        sample.positions[from] = position
        continue
      }

      to = if at == parts.size - 1 { sample.end } else { sample.positions.size }
      sample.positions.grow_to(to + 1, 0)
      sample.positions[to] = position
      arc = word(from, to, parts[at - 1], if from == sample.start { weight } else { 1.0 })
      sample.arcs.push(if arc.word == "-" { Arc { ..arc, word: none } } else { arc })
      from = to
    }
  }

  sample
}

// Hears "email" or "e mail" with these weights, or else "female".
pub fn email_lattice(joined: F64, split: F64) -> Lattice {
  paths = [
    (joined, "0 send 300 email 800 - 900"),
    (split, "0 send 300 e 420 - 450 mail 820 - 900"),
    (0.4, "0 send 300 female 800 - 900"),
  ]

  Sample.of_paths(paths).lattice()
}

pub fn okay_lattice() -> Lattice {
  arcs = [
    word(0, 1, "okay", 0.5),
    word(0, 1, "ok", 0.2),
    word(0, 1, "oak", 0.3),
    word(1, 2, "then"),
    word(2, 3, "ok", 0.9),
    word(2, 3, "oh", 0.1),
  ]

  lattice_of([0, 400, 700, 1000], arcs)
}

// A small lattice with few words and few weights, so that repeats and ties are common. It may have
// silences, words of no length, parallel arcs, dead ends and arcs of no weight, in any order.
pub fn Sample.random(seed: Int, scale: Scale) -> Sample {
  var rng = random.new(seed)
  size = 1 + rng.below(9)
  var nodes = List.filled_by(size, i => i)
  rng.shuffle(edit nodes)

  var positions = List.filled(size, 0), position = -3
  for node in nodes {
    position += rng.below(4)
    positions[node] = position
  }

  // One path is sure to get through, and the other arcs fall where they may.
  var steps = List<(Int, Int, F64)>(), at = 0
  while at < size - 1 {
    next = min(at + 1 + rng.below(4) / 3, size - 1)
    steps.push((at, next, 0.5))
    at = next
  }

  for _ in 0..rng.below(2 * size - 1) {
    from = rng.below(size - 1)
    to = min(from + 1 + rng.below(3), size - 1)
    steps.push((from, to, [0.0, 0.1, 0.5, 1.0, 3.0, rng.float()][rng.below(6)]))
  }

  rng.shuffle(edit steps)
  var arcs = List<Arc>()
  for (from, to, weight) in steps {
    text: Text? = match rng.below(7) {
      0..=2 => "a"
      3..=4 => "b"
      else => none
    }

    written: Weight = match scale {
      :linear => :linear(weight)
      :log => :log((2.0 * weight.ln()).round() / 2.0 - 900.0 * F64(to - from))
      :mixed => if rng.chance(0.5) { :linear(weight) } else { :log(weight.ln()) }
    }

    arcs.push(Arc { from: nodes[from], to: nodes[to], word: text, weight: written })
  }

  Sample { positions, arcs, start: nodes[0], end: nodes[size - 1] }
}

pub fn Sample.lattice(self) -> Lattice { Lattice.new(@positions, @arcs, @start, @end) }

pub fn Sample.routes(self) -> List<Route> {
  var found = List<Route>()
  var unfinished: List<Route> = [Route { arcs: [], log_weight: 0.0, probability: 0.0 }]
  while unfinished.pop() is some(route) {
    node = route.arcs.last().map(last => @arcs[last].to) else @start
    if node == @end { found.push(route) }
    for index, arc in @arcs {
      log_weight = route.log_weight + log_of(arc.weight)
      if arc.from == node and log_weight > -F64.infinity() {
        unfinished.push(Route { ..route, arcs: route.arcs + [index], log_weight })
      }
    }
  }

  best = best_log_weight(found)
  for edit route in found { route.probability = (route.log_weight - best).exp() }
  total = probability_of(found)
  found.map(route => Route { ..route, probability: route.probability / total })
}

fn log_of(weight: Weight) -> F64 {
  match weight {
    :linear(plain) => plain.ln()
    :log(logarithm) => logarithm
  }
}

pub fn Sample.log_weights(self, route: Route) -> List<F64> {
  route.arcs.map(index => log_of(@arcs[index].weight))
}

fn is_too_low(route: Route) -> Bool { route.log_weight < -1e11 }

fn Sample.is_too_high(self, route: Route) -> Bool {
  var sum = 0.0
  for log_weight in @log_weights(route) {
    if log_weight > 0.0 { sum += log_weight }
  }

  sum > 1e11
}

pub fn Sample.is_past_a_limit(self) -> Bool {
  routes = @routes()
  routes.all(route => is_too_low(route)) or routes.any(route => @is_too_high(route))
}

// Whether the lattice is past a limit, and this is an arc to name for it.
pub fn Sample.is_to_blame(self, index: Int) -> Bool {
  routes = @routes()
  are_all_low = routes.all(route => is_too_low(route))
  log_weight = log_of(@arcs[index].weight)
  routes.filter(route => route.arcs.has(index)).any(route => {
    (are_all_low and @log_weights(route).min() == log_weight)
      or (@is_too_high(route) and @log_weights(route).max() == log_weight)
  })
}

// The indexes of a route's arcs that aren't silences.
pub fn Sample.spoken(self, route: Route) -> List<Int> {
  route.arcs.filter(index => @arcs[index].word is not none)
}

// The arcs with which a route says a phrase, once for each time, even if those share words.
pub fn Sample.runs(self, route: Route, phrase: [Text]) -> List<List<Arc>> {
  spoken = @spoken(route).map(index => @arcs[index])
  var runs = List<List<Arc>>()
  for first in 0..=spoken.size - phrase.size {
    run = spoken[first..first + phrase.size]
    if run.filter_map(arc => arc.word) == phrase { runs.push(run) }
  }

  runs
}

// The same for any of the spellings. One that's listed twice has no more runs for that.
pub fn Sample.runs_of_any(self, route: Route, spellings: [List<Text>]) -> List<List<Arc>> {
  spoken = @spoken(route).map(index => @arcs[index])
  var runs = List<List<Arc>>()
  for last in 0..spoken.size {
    for first in 0..=last {
      run = spoken[first..=last]
      if spellings.has(run.filter_map(arc => arc.word)) { runs.push(run) }
    }
  }

  runs
}

pub fn Sample.occurrences(self, route: Route, phrase: [Text]) -> List<Span> {
  @runs(route, phrase).map(run => {
    Span { start: @positions[run[0].from], end: @positions[run[run.size - 1].to] }
  })
}

// The length that two spans share, found by counting it.
pub fn in_common(a: Span, b: Span) -> Int {
  var count = 0
  for unit in a.start..a.end {
    if b.start <= unit < b.end { count += 1 }
  }

  count
}

pub fn are_one_place(a: Span, b: Span) -> Bool {
  do_overlap = a.end == b.end or (a.start < b.end and b.start < a.end)
  do_overlap and 2 * in_common(a, b) >= min(in_common(a, a), in_common(b, b))
}

// Some of these overlap themselves, and some begin again partway through.
pub const phrases: List<List<Text>> = [
  ["a"],
  ["b"],
  ["c"],
  ["a", "a"],
  ["a", "b"],
  ["b", "a"],
  ["a", "a", "a"],
  ["a", "a", "b"],
  ["a", "b", "a"],
  ["b", "a", "a"],
  ["a", "b", "a", "b"],
  ["a", "a", "b", "a", "a"],
]

// Up to five spellings, which are often empty, repeated or part of one another.
pub fn random_spellings(edit rng: random.Rng) -> List<List<Text>> {
  List.filled_by(rng.below(6), _ => {
    List<Text>.filled_by([0, 1, 1, 2, 2, 2, 3, 3, 4][rng.below(9)], _ => {
      if rng.chance(0.05) { "c" } else if rng.chance(0.6) { "a" } else { "b" }
    })
  })
}

pub fn best_probability(routes: [Route]) -> F64 {
  routes.max_by(route => route.probability)?.probability else panic("a sample has a path")
}

pub fn best_log_weight(routes: [Route]) -> F64 {
  routes.map(route => route.log_weight).max() else panic("a sample has a path")
}

pub fn probability_of(routes: [Route]) -> F64 {
  var sum = 0.0
  for route in routes { sum += route.probability }
  sum
}

// The tolerance is relative, so that it doesn't excuse a wrong answer that's small.
pub fn is_close(actual: F64, expected: F64) -> Bool { actual.is_near(expected, 1e-12 * expected) }
