// What a recognizer hands over, and what can be wrong with it.

// How much an arc counts. A path's weight is the product of its arcs' weights, and they needn't add
// up to 1. `:log` is a natural logarithm, so a cost or a negated log likelihood is `:log(-cost)`.
pub type Weight = linear(F64) | log(F64)

// One alternative between two nodes. An arc with no word is a silence.
pub data Arc { from: Int, to: Int, word: Text?, weight: Weight }

// Why a lattice was refused. Arcs and nodes are named by their indexes in the caller's lists.
pub type Problem =
  | no_such_node(Int)
  | empty_word(Int)
  | bad_weight(Int)
  | cycle(List<Int>)  // Each node has an arc to the next, and the last has one to the first.
  | goes_backward(Int)
  | no_path
  | too_large
  | huge_weight(Int)  // The lowest arc on a path that's too low, or the highest on one too high.

pub Problem is Shown {
  fn text(self) -> Text {
    match self {
      :no_such_node(node) => "node {node} has no position"
      :empty_word(arc) => "arc {arc} has an empty word (for a silence, use none)"
      :bad_weight(arc) => "arc {arc} has a weight that is negative, too large or not a number"
      :cycle(nodes) => "the lattice has a cycle through nodes {nodes}"
      :goes_backward(arc) => "arc {arc} ends at an earlier position than it starts"
      :no_path => "no path with any weight leads from the start to the end"
      :too_large => "the lattice has more than 2^30 nodes or arcs"
      :huge_weight(arc) => "the log weights are too large to add up accurately, as at arc {arc} "
        + "(an impossible arc should be given zero weight)"
    }
  }
}

// This is minus infinity for a weight of zero, and NaN for a negative one.
internal fn Arc.log_weight(self) -> F64 {
  match @weight {
    :linear(weight) => weight.ln()
    :log(logarithm) => logarithm
  }
}

internal fn Arc.is_possible(self) -> Bool {
  claim result == has_weight(self)

  match @weight {
    :linear(weight) => weight > 0.0
    :log(logarithm) => logarithm > -F64.infinity()
  }
}

pub fn check_node(node: Int, node_count: Size) fails Problem {
  if not 0 <= node < node_count { fail :no_such_node(node) }
}

// Checks what can be seen by looking at one arc at a time.
pub fn check_arcs(arcs: [Arc], node_count: Size) fails Problem {
  claim succeeds == every arc in arcs { is_well_formed(arc, node_count) }

  for index, arc in arcs { check_arc(arc, index, node_count) }
}

pub fn check_arc(arc: Arc, index: Int, node_count: Size) fails Problem {
  claim succeeds == is_well_formed(arc, node_count)

  check_node(arc.from, node_count)
  check_node(arc.to, node_count)
  if arc.word == "" { fail :empty_word(index) }

  is_usable = match arc.weight {
    :linear(weight) => weight >= 0.0 and weight.is_finite()
    :log(logarithm) => logarithm < F64.infinity()
  }

  if not is_usable { fail :bad_weight(index) }
}

// Its nodes exist, its word isn't empty, and its weight isn't negative, infinite or NaN.
pub spec fn is_well_formed(arc: Arc, node_count: Int) -> Bool {
  0 <= arc.from < node_count
    and 0 <= arc.to < node_count
    and arc.word != ""
    and (if arc.weight is :linear(weight) { 0.0 <= weight <= F64.max_value() })
    and if arc.weight is :log(logarithm) { logarithm <= F64.max_value() }
}

pub spec fn has_weight(arc: Arc) -> Bool {
  (arc.weight is :linear(weight) and weight > 0.0)
    or (arc.weight is :log(logarithm) and logarithm >= F64.min_value())
}

// Whether the log weights are small enough that no sum of them can overflow.
pub spec fn has_moderate_weights(arcs: [Arc]) -> Bool {
  every arc in arcs {
    if has_weight(arc) { -1e30 <= arc.log_weight() <= 1e30 }
  }
}

// Whether there's a way to follow one or more arcs and come back to the same node.
pub spec fn has_cycle(arcs: [Arc]) -> Bool {
  any walk: List<Size> { is_cycle(arcs, walk) }
}

// A walk is a list of indexes into `arcs`.
pub spec fn is_cycle(arcs: [Arc], walk: [Size]) -> Bool {
  walk.size > 0
    and (every index in walk { index < arcs.size })
    and (every i in 1..walk.size { arcs[walk[i - 1]].to == arcs[walk[i]].from })
    and arcs[walk[walk.size - 1]].to == arcs[walk[0]].from
}
