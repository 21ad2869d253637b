// A slow, plain account of a lattice: the list of all its paths. It calls nothing of the package's.

import lattices { Arc, Span, Weight }

pub data Sample { positions: List<Int>, arcs: List<Arc>, start: Int, end: Int }

// The arcs that it follows, by index, the log of its weight, and its share of all the paths'
// weight.
pub data Route { arcs: List<Int>, log_weight: F64, probability: F64 }

pub fn Sample.routes(self) -> List<Route> {
  var found = List<Route>()
  var unfinished: List<Route> = [Route { arcs: [], log_weight: 0.0, probability: 0.0 }]
  while unfinished.pop() is some(route) {
    node = route.arcs.last().map(last => @arcs[last].to) else @start
    if node == @end { found.push(route) }
    for index, arc in @arcs {
      log_weight = route.log_weight + log_of(arc.weight)
      if arc.from == node and log_weight > -F64.infinity() {
        unfinished.push(Route { ..route, arcs: route.arcs + [index], log_weight })
      }
    }
  }

  best = best_log_weight(found)
  for edit route in found { route.probability = (route.log_weight - best).exp() }
  total = probability_of(found)
  found.map(route => Route { ..route, probability: route.probability / total })
}

fn log_of(weight: Weight) -> F64 {
  match weight {
    :linear(plain) => plain.ln()
    :log(logarithm) => logarithm
  }
}

pub fn Sample.log_weights(self, route: Route) -> List<F64> {
  route.arcs.map(index => log_of(@arcs[index].weight))
}

fn is_too_low(route: Route) -> Bool { route.log_weight < -1e11 }

fn Sample.is_too_high(self, route: Route) -> Bool {
  var sum = 0.0
  for log_weight in @log_weights(route) {
    if log_weight > 0.0 { sum += log_weight }
  }

  sum > 1e11
}

pub fn Sample.is_past_a_limit(self) -> Bool {
  routes = @routes()
  routes.all(route => is_too_low(route)) or routes.any(route => @is_too_high(route))
}

// Whether the lattice is past a limit, and this is an arc to name for it.
pub fn Sample.is_to_blame(self, index: Int) -> Bool {
  routes = @routes()
  are_all_low = routes.all(route => is_too_low(route))
  log_weight = log_of(@arcs[index].weight)
  routes.filter(route => route.arcs.has(index)).any(route => {
    (are_all_low and @log_weights(route).min() == log_weight)
      or (@is_too_high(route) and @log_weights(route).max() == log_weight)
  })
}

// The indexes of a route's arcs that aren't silences.
pub fn Sample.spoken(self, route: Route) -> List<Int> {
  route.arcs.filter(index => @arcs[index].word is not none)
}

// The arcs with which a route says a phrase, once for each time, even if those share words.
pub fn Sample.runs(self, route: Route, phrase: [Text]) -> List<List<Arc>> {
  spoken = @spoken(route).map(index => @arcs[index])
  var runs = List<List<Arc>>()
  for first in 0..=spoken.size - phrase.size {
    run = spoken[first..first + phrase.size]
    if run.filter_map(arc => arc.word) == phrase { runs.push(run) }
  }

  runs
}

// The same for any of the spellings. One that's listed twice has no more runs for that.
pub fn Sample.runs_of_any(self, route: Route, spellings: [List<Text>]) -> List<List<Arc>> {
  spoken = @spoken(route).map(index => @arcs[index])
  var runs = List<List<Arc>>()
  for last in 0..spoken.size {
    for first in 0..=last {
      run = spoken[first..=last]
      if spellings.has(run.filter_map(arc => arc.word)) { runs.push(run) }
    }
  }

  runs
}

pub fn Sample.occurrences(self, route: Route, phrase: [Text]) -> List<Span> {
  @runs(route, phrase).map(run => {
    Span { start: @positions[run[0].from], end: @positions[run[run.size - 1].to] }
  })
}

// The length that two spans share, found by counting it.
pub fn in_common(a: Span, b: Span) -> Int {
  var count = 0
  for unit in a.start..a.end {
    if b.start <= unit < b.end { count += 1 }
  }

  count
}

pub fn are_one_place(a: Span, b: Span) -> Bool {
  do_overlap = a.end == b.end or (a.start < b.end and b.start < a.end)
  do_overlap and 2 * in_common(a, b) >= min(in_common(a, a), in_common(b, b))
}

pub fn best_probability(routes: [Route]) -> F64 {
  routes.max_by(route => route.probability)?.probability else panic("a sample has a path")
}

pub fn best_log_weight(routes: [Route]) -> F64 {
  routes.map(route => route.log_weight).max() else panic("a sample has a path")
}

pub fn probability_of(routes: [Route]) -> F64 {
  var sum = 0.0
  for route in routes { sum += route.probability }
  sum
}

// The tolerance is relative, so that it doesn't excuse a wrong answer that's small.
pub fn is_close(actual: F64, expected: F64) -> Bool { actual.is_near(expected, 1e-12 * expected) }
