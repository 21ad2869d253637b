// Puts a lattice's nodes in reading order.

import graph
import ./input { Arc, Problem, check_arcs, check_node, has_cycle, is_cycle }
import ./reach { reached }
import ./walks { is_on_path, is_valid }

// Returns the nodes that lie on some path from start to end, sorted by position, and so that every
// arc leads to a later one. A path can't use an arc whose weight is zero.
pub fn reading_order(positions: [Int], arcs: [Arc], start: Int, end: Int) -> List<u32>
    fails Problem {
  claim if has_cycle(arcs) { fails }
  claim succeeds == is_valid(positions, arcs, start, end)
  claim if succeeds {
    every node in result { node < positions.size and is_on_path(arcs, start, node, end) }
  }

  claim if succeeds {
    every node in 0..positions.size {
      if is_on_path(arcs, start, node, end) { result.has(u32(node)) }
    }
  }

  check_node(start, positions.size)
  check_node(end, positions.size)
  check_arcs(arcs, positions.size)

  // A cycle usually has an arc that goes backward too, so it's looked for first.
  var order = reverse_toposort(positions.size, arcs)
  if arcs.find_where(arc => positions[arc.to] < positions[arc.from]) is some(index) {
    fail :goes_backward(index)
  }

  is_after_start = reached(arcs, positions.size, start, :forward)
  is_before_end = reached(arcs, positions.size, end, :backward)
  if not is_after_start[end] { fail :no_path }

  order.retain(node => is_after_start[node] and is_before_end[node])
  order.reverse()
  order.sort_by_int(node => positions[node])  // It's stable, so arcs of no length stay in order.
  order
}

// Returns all the nodes, each after those that it leads to.
fn reverse_toposort(node_count: Size, arcs: [Arc]) -> List<u32> fails Problem {
  proved require every arc in arcs { 0 <= arc.from < node_count and 0 <= arc.to < node_count }

  claim succeeds == (node_count <= 1 << 30 and arcs.size <= 1 << 30 and not has_cycle(arcs))

  edges = arcs.map(arc => (arc.from, arc.to))
  all = graph.Graph.from_edges(node_count, edges) else fail :too_large
  order = all.reverse_toposort() catch found {
    // The graph package doesn't prove this, and no lattice should be refused for a cycle it lacks.
    if not goes_round(all, found.nodes) { panic("the cycle that was found is real") }
    proof round_is_cycle(arcs, found.nodes)
    fail :cycle(found.nodes.map(node => Int(node)))
  }

  prove every n in 0..all.node_count {
    any k in 0..order.size { order[k] == u32(n) }
  }

  // Every node is in the order, after those that it leads to, so every arc leads to a lower rank.
  prove every i in 0..arcs.size { rank(order, arcs[i].to) < rank(order, arcs[i].from) }
  prove every walk: List<Size> { not is_cycle(arcs, walk) } by {
    if is_cycle(arcs, walk) { ranks_fall(arcs, order, walk, walk.size - 1) }
  }

  order
}

// Whether each node has an edge to the next, and the last has one to the first.
fn goes_round(all: graph.Graph, nodes: [u32]) -> Bool {
  claim if result {
    nodes.size > 0 and every i in 0..nodes.size { all.has_edge(nodes[i], next_of(nodes, i)) }
  }

  for i, node in nodes {
    invariant every j in 0..i { all.has_edge(nodes[j], next_of(nodes, j)) }

    next = nodes.get(i + 1) else nodes[0]
    if node >= all.node_count or not all.successors(node).has(next) { return false }
  }

  not nodes.is_empty()
}

spec fn next_of(nodes: [u32], i: Int) -> u32 {
  if i + 1 < nodes.size { nodes[i + 1] } else { nodes[0] }
}

spec fn arc_between(arcs: [Arc], from: Int, to: Int) -> Size {
  Size.of(arcs.find_where(arc => arc.from == from and arc.to == to) else 0) else 0
}

proof fn round_is_cycle(arcs: [Arc], nodes: [u32]) {
  require 0 < nodes.size <= 1 << 48, arcs.size <= 1 << 30
  require every i in 0..nodes.size {
    any arc in arcs { arc.from == nodes[i] and arc.to == next_of(nodes, i) }
  }

  claim has_cycle(arcs)

  walk = range_list(0, nodes.size).map(i => arc_between(arcs, nodes[i], next_of(nodes, i)))
  prove every i in 0..nodes.size {
    walk[i] < arcs.size and arcs[walk[i]].from == nodes[i] and arcs[walk[i]].to == next_of(nodes, i)
  }

  prove is_cycle(arcs, walk)
}

spec fn rank(order: [u32], node: Int) -> Int {
  order.find_where(each => each == node) else order.size
}

// If every arc leads to a lower rank then so does every walk, which therefore can't come back.
proof fn ranks_fall(arcs: [Arc], order: [u32], walk: [Size], last: Int) {
  require every arc in arcs { rank(order, arc.to) < rank(order, arc.from) }
  require is_cycle(arcs, walk), 0 <= last < walk.size

  claim rank(order, arcs[walk[last]].to) < rank(order, arcs[walk[0]].from)

  if last > 0 { ranks_fall(arcs, order, walk, last - 1) }
}
