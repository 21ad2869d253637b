// The proof that the links with no shortfall make up a heaviest path. None of this is compiled.

import ./input { Arc }
import ./saying { Copied, last_step_has_link }
import ./trellis { Link, are_best_weights }
import ./walks { Walk, is_walk }

// A walk's log weights, added up from its start as floats are.
pub spec fn log_weight_of(arcs: [Arc], steps: [Int]) -> F64 {
  last = steps.last() else return 0.0
  arc = arcs.get(last) else return 0.0
  log_weight_of(arcs, steps[..steps.size - 1]) + arc.log_weight()
}

pub spec fn is_heaviest(arcs: [Arc], steps: [Int], start: Int, end: Int) -> Bool {
  is_walk(arcs, steps, start, end) and every other: Walk {
    if is_walk(arcs, other.steps, start, end) {
      log_weight_of(arcs, other.steps) <= log_weight_of(arcs, steps)
    }
  }
}

// The caller's indexes for a path's links.
pub spec fn steps_of(links: [Link], path: [u32]) -> [Int] {
  path.map(id => Int(links.get(id)?.arc else 0))
}

pub proof fn best_path_is_heaviest(copied: Copied, path: [u32]) {
  require copied.has_same_shape(), copied.trellis.is_weighed_by(copied.arcs)
  require copied.trellis.is_best_way(path, 0, copied.nodes.size - 1)

  claim is_heaviest(copied.arcs, steps_of(copied.trellis.links, path), copied.start, copied.end)

  Copied { arcs, start, end, trellis, nodes, .. } = copied
  steps = steps_of(trellis.links, path)
  prove is_walk(arcs, steps, start, end)
  prove every best: List<F64> {
    every other: Walk {
      if are_best_weights(best, trellis.links, arcs) and is_walk(arcs, other.steps, start, end) {
        log_weight_of(arcs, other.steps) <= log_weight_of(arcs, steps)
      }
    }
  } by {
    no_walk_is_heavier(copied, best, other.steps, nodes.size - 1)
    best_way_is_as_heavy(copied, best, path, nodes.size - 1)
  }
}

proof fn no_walk_is_heavier(copied: Copied, best: [F64], steps: [Int], to: Int) {
  require copied.has_same_shape(), are_best_weights(best, copied.trellis.links, copied.arcs)
  require 0 <= to < copied.nodes.size, is_walk(copied.arcs, steps, copied.start, copied.nodes[to])

  decreases steps.size

  claim to < best.size and log_weight_of(copied.arcs, steps) <= best[to]

  last = steps.last() else return
  last_step_has_link(copied, steps, 0, to)
  link = copied.trellis.links.first_where(link => link.arc == last) else return
  earlier = steps[..steps.size - 1]
  no_walk_is_heavier(copied, best, earlier, link.from)
  adding_keeps_order(
    log_weight_of(copied.arcs, earlier),
    best[link.from],
    copied.arcs[last].log_weight(),
  )
}

proof fn best_way_is_as_heavy(copied: Copied, best: [F64], path: [u32], to: Int) {
  require are_best_weights(best, copied.trellis.links, copied.arcs),
    copied.trellis.is_best_way(path, 0, to)

  decreases path.size

  claim 0 <= to < best.size
    and best[to] <= log_weight_of(copied.arcs, steps_of(copied.trellis.links, path))

  links = copied.trellis.links
  last = path.last() else return
  link = links[last]
  earlier = path[..path.size - 1]
  best_way_is_as_heavy(copied, best, earlier, link.from)
  adding_keeps_order(
    best[link.from],
    log_weight_of(copied.arcs, steps_of(links, earlier)),
    copied.arcs[link.arc].log_weight(),
  )
}

pub proof fn adding_keeps_order(lower: F64, higher: F64, weight: F64) {
  require lower <= higher, weight.is_finite()

  claim lower + weight <= higher + weight
}
