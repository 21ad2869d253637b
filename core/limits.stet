// The limits on a lattice's log weights. Past them, floats lose the differences between paths.

import ./heaviest { log_weight_of }
import ./input { Arc }
import ./walks { Walk, is_walk }

// Whether some path isn't too low, and no path is too high.
pub spec fn is_within_limits(arcs: [Arc], start: Int, end: Int) -> Bool {
  (any path: Walk { is_walk(arcs, path.steps, start, end) and not is_too_low(arcs, path.steps) })
    and every path: Walk {
      if is_walk(arcs, path.steps, start, end) { not is_too_high(arcs, path.steps) }
    }
}

spec fn is_too_low(arcs: [Arc], steps: [Int]) -> Bool { log_weight_of(arcs, steps) < -1e11 }

spec fn is_too_high(arcs: [Arc], steps: [Int]) -> Bool { gain_of(arcs, steps) > 1e11 }

// A walk's positive log weights alone, added up from its start as floats are.
spec fn gain_of(arcs: [Arc], steps: [Int]) -> F64 {
  last = steps.last() else return 0.0
  arc = arcs.get(last) else return 0.0
  before = gain_of(arcs, steps[..steps.size - 1])
  if arc.log_weight() > 0.0 { before + arc.log_weight() } else { before }
}
