// Puts a lattice's nodes in reading order.

import graph
import ./input { Arc, Problem, check_arcs, check_node }

// Returns the nodes that lie on some path from start to end, sorted by position, and so that every
// arc leads to a later one. A path can't use an arc whose weight is zero.
pub fn reading_order(positions: [Int], arcs: [Arc], start: Int, end: Int) -> List<u32>
    fails Problem {
  check_node(start, positions.size)
  check_node(end, positions.size)
  check_arcs(arcs, positions.size)

  // A cycle usually has an arc that goes backward too, so it's looked for first.
  var order = reverse_toposort(positions.size, arcs)
  if arcs.find_where(arc => positions[arc.to] < positions[arc.from]) is some(index) {
    fail :goes_backward(index)
  }

  possible = graph_of(positions.size, arcs, arc => arc.is_possible())
  is_after_start = possible.reached([start])          // allow(slow-guard): the list has one item
  is_before_end = possible.reversed().reached([end])  // allow(slow-guard): so has this one
  if not is_after_start[end] { fail :no_path }

  order.retain(node => is_after_start[node] and is_before_end[node])
  order.reverse()
  order.sort_by_int(node => positions[node])  // It's stable, so arcs of no length stay in order.
  order
}

// Returns all the nodes, each after those that it leads to.
fn reverse_toposort(node_count: Size, arcs: [Arc]) -> List<u32> fails Problem {
  graph_of(node_count, arcs, _ => true).reverse_toposort() catch graph.Cycle(found) {
    fail :cycle(found.nodes.map(node => Int(node)))
  }
}

fn graph_of(node_count: Size, arcs: [Arc], should_keep: fn(Arc) -> Bool) -> graph.Graph
    fails Problem {
  edges = arcs.filter_map(arc => if should_keep(arc) { (arc.from, arc.to) } else { none })
  graph.Graph.from_edges(node_count, edges) else fail :too_large
}
