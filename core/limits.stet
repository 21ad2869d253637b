// The limits on a lattice's log weights. Past them, floats lose the differences between paths.

part limits_proof

import ./heaviest {
  adding_keeps_order, best_path_is_heaviest, is_heaviest, log_weight_of, steps_of,
}
import ./input { Arc }
import ./saying { Copied, last_step_has_link }
import ./trellis { Link, Trellis }
import ./walks { Walk, is_walk }

// Within this, the sums along the best path stay inside ±2e11, and keep four decimal places.
const limit = 1e11

// Returns the index of an arc to look at, or none if the log weights are within both limits.
pub fn find_huge_weight(trellis: Trellis, arcs: [Arc]) -> Int? {
  proved require trellis.is_weighed_by(arcs)

  claim every copied: Copied {
    if is_copy_of(copied, trellis, arcs) { is_verdict(result, arcs, copied.start, copied.end) }
  }

  // If the best path is too low, they all are.
  best = trellis.best_path()
  steps = arcs_along(trellis, best)
  if total_log_weight(arcs, steps) < -limit {
    lowest = steps.min_by(step => arcs[step].log_weight()) else never
    prove every copied: Copied {
      if is_copy_of(copied, trellis, arcs) { is_verdict(lowest, arcs, copied.start, copied.end) }
    } by {
      best_path_is_heaviest(copied, best)
      low_path_settles_it(copied, Walk { steps }, lowest)
    }

    return lowest
  }

  gains = best_gains(trellis, arcs)
  if gains[trellis.node_count() - 1] > limit {
    path = path_with_best_gain(trellis, arcs, gains)
    highest = arcs_along(trellis, path).max_by(step => arcs[step].log_weight()) else never
    prove every copied: Copied {
      if is_copy_of(copied, trellis, arcs) { is_verdict(highest, arcs, copied.start, copied.end) }
    } by {
      path_gains_as_much(copied, gains, path, trellis.positions.size - 1)
      prove is_walk(arcs, steps_of(trellis.links, path), copied.start, copied.end)
      prove is_too_high(arcs, steps_of(trellis.links, path))
      prove stands_out(arcs, highest, steps_of(trellis.links, path))
      high_path_settles_it(copied, Walk { steps: steps_of(trellis.links, path) }, highest)
    }

    return highest
  }

  prove every copied: Copied {
    if is_copy_of(copied, trellis, arcs) { is_verdict(none, arcs, copied.start, copied.end) }
  } by {
    best_path_is_heaviest(copied, best)
    neither_is_past(copied, Walk { steps }, gains)
  }

  none
}

fn arcs_along(trellis: Trellis, path: [u32]) -> List<Int> {
  proved require every id in path { id < trellis.links.size }

  claim result == steps_of(trellis.links, path)

  path.map(id => Int(trellis.links[id].arc))
}

fn total_log_weight(arcs: [Arc], steps: [Int]) -> F64 {
  proved require every step in steps { 0 <= step < arcs.size }

  claim identical(result, log_weight_of(arcs, steps))

  var total = 0.0
  for step in steps { total += arcs[step].log_weight() }

  total
}

// A walk's gain is the sum of its positive log weights. This returns the most that a walk from the
// start to each node has, which is infinite if the sum overflows.
fn best_gains(trellis: Trellis, arcs: [Arc]) -> List<F64> {
  proved require trellis.is_weighed_by(arcs)

  claim are_best_gains(result, trellis.positions.size, trellis.links, arcs)

  var gains = List.filled(trellis.node_count(), 0.0)
  for id, link in trellis.links {
    invariant are_best_gains(gains, trellis.positions.size, trellis.links[..id], arcs)

    gains[link.to] = max(gains[link.to], gain_after(gains[link.from], arcs[link.arc]))
  }

  gains
}

fn gain_after(before: F64, arc: Arc) -> F64 { before + max(arc.log_weight(), 0.0) }

fn path_with_best_gain(trellis: Trellis, arcs: [Arc], gains: [F64]) -> List<u32> {
  proved require are_best_gains(gains, trellis.positions.size, trellis.links, arcs)

  claim has_best_gain(result, trellis.positions.size - 1, gains, trellis.links, arcs)

  links = trellis.links
  var path = List<u32>(), node = trellis.node_count() - 1
  while node > 0 {
    decreases node
    invariant every id in path { id < links.size and gives_best_gain(links[id], gains, arcs) }
    invariant every i in 1..path.size { links[path[i]].to == links[path[i - 1]].from }
    invariant if path.size == 0 {
      node == trellis.positions.size - 1
    } else {
      links[path[0]].to == trellis.positions.size - 1 and links[path[path.size - 1]].from == node
    }

    prove any link in links { link.to == node and gives_best_gain(link, gains, arcs) } by {
      prove any link in links { link.to == node }
      cases gains[node] == 0.0
    }

    id = trellis.links_into(node).first_where(id => {
      gain_after(gains[links[id].from], arcs[links[id].arc]) == gains[node]
    }) else never

    path.push(id)
    node = links[id].from
  }

  path.reverse()
  path
}

// Whether some path isn't too low, and no path is too high.
pub spec fn is_within_limits(arcs: [Arc], start: Int, end: Int) -> Bool {
  (any path: Walk {
    is_walk(arcs, path.steps, start, end) and not is_too_low(arcs, path.steps)
  })
    and every path: Walk {
      if is_walk(arcs, path.steps, start, end) { not is_too_high(arcs, path.steps) }
    }
}

// Whether the arc is the lowest on a path that's too low, or the highest on one that's too high.
pub spec fn is_to_blame(arcs: [Arc], index: Int, start: Int, end: Int) -> Bool {
  any path: Walk {
    is_walk(arcs, path.steps, start, end) and stands_out(arcs, index, path.steps)
  }
}

spec fn stands_out(arcs: [Arc], index: Int, steps: [Int]) -> Bool {
  arc = arcs.get(index) else return false
  is_lowest = every step in steps {
    arcs.get(step) is some(other) and arc.log_weight() <= other.log_weight()
  }

  is_highest = every step in steps {
    arcs.get(step) is some(other) and arc.log_weight() >= other.log_weight()
  }

  steps.has(index)
    and ((is_lowest and is_too_low(arcs, steps)) or (is_highest and is_too_high(arcs, steps)))
}

spec fn is_too_low(arcs: [Arc], steps: [Int]) -> Bool { log_weight_of(arcs, steps) < -1e11 }

spec fn is_too_high(arcs: [Arc], steps: [Int]) -> Bool { gain_of(arcs, steps) > 1e11 }

// A walk's positive log weights alone, added up from its start as floats are.
spec fn gain_of(arcs: [Arc], steps: [Int]) -> F64 {
  last = steps.last() else return 0.0
  arc = arcs.get(last) else return 0.0
  before = gain_of(arcs, steps[..steps.size - 1])
  if arc.log_weight() > 0.0 { before + arc.log_weight() } else { before }
}
