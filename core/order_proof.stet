// The lemmas which show that the order is right, and that just the cycles are refused.

part of order

spec fn next_of(nodes: [u32], i: Int) -> u32 {
  if i + 1 < nodes.size { nodes[i + 1] } else { nodes[0] }
}

spec fn arc_between(arcs: [Arc], from: Int, to: Int) -> Size {
  Size.of(arcs.find_where(arc => arc.from == from and arc.to == to) else 0) else 0
}

proof fn round_is_cycle(arcs: [Arc], nodes: [u32]) {
  require 0 < nodes.size <= 1 << 48, arcs.size <= 1 << 30
  require every i in 0..nodes.size {
    any arc in arcs { arc.from == nodes[i] and arc.to == next_of(nodes, i) }
  }

  claim has_cycle(arcs)

  walk = range_list(0, nodes.size).map(i => arc_between(arcs, nodes[i], next_of(nodes, i)))
  prove every i in 0..nodes.size {
    walk[i] < arcs.size and arcs[walk[i]].from == nodes[i] and arcs[walk[i]].to == next_of(nodes, i)
  }

  prove is_cycle(arcs, walk)
}

spec fn rank(order: [u32], node: Int) -> Int {
  order.find_where(each => each == node) else order.size
}

// If every arc leads to a lower rank then so does every walk, which therefore can't come back.
proof fn ranks_fall(arcs: [Arc], order: [u32], walk: [Size], last: Int) {
  require every arc in arcs { rank(order, arc.to) < rank(order, arc.from) }
  require is_cycle(arcs, walk), 0 <= last < walk.size

  claim rank(order, arcs[walk[last]].to) < rank(order, arcs[walk[0]].from)

  if last > 0 { ranks_fall(arcs, order, walk, last - 1) }
}

// No node is listed twice, and none has an arc to itself or to an earlier one.
spec fn runs_forward(order: [u32], arcs: [Arc]) -> Bool {
  every j in 0..order.size {
    every i in 0..=j {
      not has_arc(arcs, order[j], order[i]) and (i == j or order[i] != order[j])
    }
  }
}

spec fn runs_backward(order: [u32], arcs: [Arc]) -> Bool {
  every j in 0..order.size {
    every i in 0..=j {
      not has_arc(arcs, order[i], order[j]) and (i == j or order[i] != order[j])
    }
  }
}

spec fn has_arc(arcs: [Arc], from: Int, to: Int) -> Bool {
  any arc in arcs { arc.from == from and arc.to == to }
}

// A list of every node has no room for a repeat.
proof fn has_no_repeats(order: [u32]) {
  require order.size <= 1 << 30, every node in 0..order.size { order.has(u32(node)) }

  claim every j in 0..order.size {
    every i in 0..j { order[i] != order[j] }
  }

  pigeonhole(range_list(0, order.size), node => u32.wrap(node), order)
}

// Any node but the start comes after another on its path, and any but the end comes before one.
proof fn ends_are_outermost(order: [u32], arcs: [Arc], node_count: Size, start: Int, end: Int) {
  require order.size > 0, node_count <= 1 << 30, runs_forward(order, arcs)
  require every arc in arcs { 0 <= arc.from < node_count and 0 <= arc.to < node_count }
  require has_path_nodes(order, arcs, node_count, start, end)

  claim order[0] == start and order[order.size - 1] == end

  has_arc_into(arcs, start, order[0], end)
  has_arc_out_of(arcs, start, order[order.size - 1], end)
}
