// Adds up the weight of the paths that say a phrase, in any of its spellings.
//
// Adding up the readings at a place gives the expected number of occurrences there. That isn't a
// probability, since a path may say the phrase there twice. For that, the paths are followed across
// the place, and each is set aside as soon as it has been counted.

import ./flow { Flow, Probability, both, either }
import ./matcher { Matcher }
import ./trellis { Trellis }

// Of the paths through some node, the fraction that reach it with the matcher in one state.
data Portion { state: Size, fraction: Probability }

// The paths through a node that no reading reaches.
const unmatched: List<Portion> = [Portion { state: 0, fraction: 1.0 }]

pub type Counter {
  trellis: read Trellis,
  flow: read Flow,
  matcher: Matcher,

  // How all the paths divide among the states, at each node that isn't `unmatched`.
  portions: Map<u32, List<Portion>>,
}
  claim @flow.fits(@trellis)
  claim every node, listed in @portions {
    node < @trellis.positions.size and have_states(listed, @matcher)
  }

pub spec fn Counter.has_reached(self, node: u32) -> Bool { @portions.has(node) }

spec fn have_states(portions: [Portion], matcher: Matcher) -> Bool {
  every portion in portions { portion.state < matcher.state_count() }
}

// `reached` has to list, in order, each node that a reading of any start of a spelling reaches.
pub fn Counter.new(
  trellis: Trellis,
  flow: Flow,
  spellings: [List<u32>],
  reached: [u32],
) -> Counter {
  proved require flow.fits(trellis), every words in spellings { words.size > 0 }
  proved require every node in reached { node < trellis.positions.size }

  claim every node in reached { result.has_reached(node) }

  var counter = Counter { trellis, flow, matcher: Matcher.new(spellings), portions: Map() }
  none_counted = Map<u32, List<Portion>>()
  for node in reached {
    arrivals = counter.arrivals(node, none_counted)
    counter.portions[node] = arrivals
  }

  counter
}

// The mean number of times that a path finishes a spelling at one of these nodes.
pub fn Counter.expected_count(self, ends: [u32]) -> F64 {
  proved require every node in ends { @has_reached(node) }

  claim result >= 0.0

  var sum = 0.0
  for node in ends {
    for portion in @portions[node] {
      finished = @matcher.finished(portion.state)
      if finished > 0 {
        sum += times(finished, both(portion.fraction, @flow.through[node]))
      }
    }
  }

  sum
}

fn times(count: Size, weight: Probability) -> F64 {
  claim result >= 0.0

  F64(count) * weight
}

// The probability that a path finishes a spelling at any of these nodes, which are in order.
pub fn Counter.probability(self, ends: [u32]) -> Probability {
  require not ends.is_empty()
  proved require every node in ends { @has_reached(node) }

  var uncounted = Map<u32, List<Portion>>(), sum: Probability = 0.0, next_end = 0
  for node in ends[0]..=ends[ends.size - 1] {
    // A caller's release doesn't work this out for itself.
    invariant every _, listed in uncounted { have_states(listed, @matcher) }

    var arrivals = @arrivals(node, uncounted)
    if node == ends[next_end] {
      sum = either(sum, @weight_finishing(node, arrivals))
      @drop_finishing(edit arrivals)
      next_end += 1
    }

    uncounted[node] = arrivals
  }

  sum
}

fn Counter.weight_finishing(self, node: u32, portions: [Portion]) -> Probability {
  proved require node < @trellis.positions.size, have_states(portions, @matcher)

  var finishing: Probability = 0.0
  for portion in portions {
    if @matcher.finished(portion.state) > 0 { finishing = either(finishing, portion.fraction) }
  }

  both(finishing, @flow.through[node])
}

// A caller's release can only follow this `retain` in a function of its own.
fn Counter.drop_finishing(self, edit portions: List<Portion>) {
  proved require have_states(portions, @matcher)

  claim have_states(portions, @matcher)

  portions.retain(portion => @matcher.finished(portion.state) == 0)
}

// Divides the paths that reach a node among the states. From a node in `uncounted`, it only follows
// the paths that are listed there.
fn Counter.arrivals(self, node: u32, uncounted: Map<u32, List<Portion>>) -> List<Portion> {
  proved require node < @trellis.positions.size
  proved require every _, listed in uncounted { have_states(listed, @matcher) }

  claim have_states(result, @matcher)

  var arrivals = List<Portion>()
  for id in @trellis.links_into(node) {
    link = @trellis.links[id]
    for portion in uncounted.get(link.from) else @portions.get(link.from) else unmatched {
      state = @matcher.step(portion.state, link.word)
      arrivals.push(Portion { state, fraction: both(portion.fraction, @flow.shares[id]) })
    }
  }

  by_state(arrivals)
}

// Returns one portion for each state, which is the sum of those that have it.
fn by_state(take portions: List<Portion>) -> List<Portion> {
  claim every sum in result {
    any portion in old portions { portion.state == sum.state }
  }

  portions.sort_by_int(portion => portion.state)
  var sums = List<Portion>()
  for portion in portions {
    if edit sums.last() is some(sum) and sum.state == portion.state {
      sum.fraction = either(sum.fraction, portion.fraction)
    } else {
      sums.push(portion)
    }
  }

  sums
}
