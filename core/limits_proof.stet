// The invariants and lemmas which show that two of a trellis's paths settle the limits for all.

part of limits

spec fn is_copy_of(copied: Copied, trellis: Trellis, arcs: [Arc]) -> Bool {
  copied.has_same_shape() and identical(copied.trellis, trellis) and identical(copied.arcs, arcs)
}

// Whether an arc was found just if a limit is passed, and it's one to blame.
spec fn is_verdict(found: Int?, arcs: [Arc], start: Int, end: Int) -> Bool {
  (found is none) == is_within_limits(arcs, start, end)
    and if found is some(index) { is_to_blame(arcs, index, start, end) }
}

// No link offers its end more than that node's gain, and some link offers as much.
spec fn are_best_gains(gains: [F64], node_count: Int, links: [Link], arcs: [Arc]) -> Bool {
  0 < gains.size == node_count
    and gains[0] == 0.0
    and (every gain in gains { gain >= 0.0 })
    and (every link in links {
      link.to < gains.size
        and link.arc < arcs.size
        and gain_after(gains[link.from], arcs[link.arc]) <= gains[link.to]
    })
    and every node in 1..gains.size {
      gains[node] == 0.0
        or any link in links { link.to == node and gives_best_gain(link, gains, arcs) }
    }
}

spec fn gives_best_gain(link: Link, gains: [F64], arcs: [Arc]) -> Bool {
  link.to < gains.size
    and link.arc < arcs.size
    and gain_after(gains[link.from], arcs[link.arc]) == gains[link.to]
}

// Whether the path's links lead from the start to the node, and each gives its end's best gain.
spec fn has_best_gain(path: [u32], to: Int, gains: [F64], links: [Link], arcs: [Arc]) -> Bool {
  if path.size == 0 { return to == 0 }
  (every id in path { id < links.size and gives_best_gain(links[id], gains, arcs) })
    and links[path[0]].from == 0
    and (every i in 1..path.size { links[path[i - 1]].to == links[path[i]].from })
    and links[path[path.size - 1]].to == to
}

proof fn low_path_settles_it(copied: Copied, best: Walk, index: Int) {
  require is_heaviest(copied.arcs, best.steps, copied.start, copied.end)
  require is_too_low(copied.arcs, best.steps), stands_out(copied.arcs, index, best.steps)

  claim is_verdict(index, copied.arcs, copied.start, copied.end)
}

proof fn high_path_settles_it(copied: Copied, path: Walk, index: Int) {
  require is_walk(copied.arcs, path.steps, copied.start, copied.end)
  require is_too_high(copied.arcs, path.steps), stands_out(copied.arcs, index, path.steps)

  claim is_verdict(index, copied.arcs, copied.start, copied.end)
}

proof fn neither_is_past(copied: Copied, best: Walk, gains: [F64]) {
  require copied.has_same_shape(), copied.trellis.is_weighed_by(copied.arcs)
  require is_walk(copied.arcs, best.steps, copied.start, copied.end)
  require not is_too_low(copied.arcs, best.steps)
  require are_best_gains(gains, copied.nodes.size, copied.trellis.links, copied.arcs)
  require gains[gains.size - 1] <= 1e11

  claim is_within_limits(copied.arcs, copied.start, copied.end)

  prove every path: Walk {
    if is_walk(copied.arcs, path.steps, copied.start, copied.end) {
      not is_too_high(copied.arcs, path.steps)
    }
  } by {
    no_walk_gains_more(copied, gains, path.steps, gains.size - 1)
  }
}

proof fn no_walk_gains_more(copied: Copied, gains: [F64], steps: [Int], to: Int) {
  require copied.has_same_shape(), copied.trellis.is_weighed_by(copied.arcs)
  require are_best_gains(gains, copied.nodes.size, copied.trellis.links, copied.arcs)
  require 0 <= to < copied.nodes.size, is_walk(copied.arcs, steps, copied.start, copied.nodes[to])

  decreases steps.size

  claim gain_of(copied.arcs, steps) <= gains[to]

  last = steps.last() else return
  last_step_has_link(copied, steps, 0, to)
  link = copied.trellis.links.first_where(link => link.arc == last) else return
  earlier = steps[..steps.size - 1]
  no_walk_gains_more(copied, gains, earlier, link.from)
  gaining_keeps_order(
    gain_of(copied.arcs, earlier),
    gains[link.from],
    copied.arcs[last].log_weight(),
  )
}

proof fn path_gains_as_much(copied: Copied, gains: [F64], path: [u32], to: Int) {
  require copied.trellis.is_weighed_by(copied.arcs), gains.first() == 0.0
  require has_best_gain(path, to, gains, copied.trellis.links, copied.arcs)

  decreases path.size

  claim 0 <= to < gains.size
    and gains[to] <= gain_of(copied.arcs, steps_of(copied.trellis.links, path))

  links = copied.trellis.links
  last = path.last() else return
  link = links[last]
  earlier = path[..path.size - 1]
  path_gains_as_much(copied, gains, earlier, link.from)
  gaining_keeps_order(
    gains[link.from],
    gain_of(copied.arcs, steps_of(links, earlier)),
    copied.arcs[link.arc].log_weight(),
  )
}

proof fn gaining_keeps_order(lower: F64, higher: F64, weight: F64) {
  require lower <= higher, weight.is_finite()

  claim if weight > 0.0 {
    lower + max(weight, 0.0) <= higher + weight and lower + weight <= higher + max(weight, 0.0)
  } else {
    lower + max(weight, 0.0) <= higher and lower <= higher + max(weight, 0.0)
  }

  adding_keeps_order(lower, higher, weight)
}
