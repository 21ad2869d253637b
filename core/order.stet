// Puts a lattice's nodes in reading order.

part order_proof

import graph
import ./input { Arc, Problem, check_arcs, check_node, has_cycle, is_cycle }
import ./reach { reached }
import ./walks { has_arc_into, has_arc_out_of, is_on_path, is_valid, leads_to_itself }

// Returns the nodes that lie on some path from start to end, sorted by position, and so that every
// arc leads to a later one. A path can't use an arc whose weight is zero.
pub fn reading_order(positions: [Int], arcs: [Arc], start: Int, end: Int) -> List<u32>
    fails Problem {
  claim if has_cycle(arcs) { fails }
  claim succeeds == is_valid(positions, arcs, start, end)
  claim if succeeds { is_reading_order(result, positions, arcs, start, end) }

  check_node(start, positions.size)
  check_node(end, positions.size)
  check_arcs(arcs, positions.size)

  // A cycle usually has an arc that goes backward too, so it's looked for first.
  var order = reverse_toposort(positions.size, arcs)
  if arcs.find_where(arc => positions[arc.to] < positions[arc.from]) is some(index) {
    fail :goes_backward(index)
  }

  is_after_start = reached(arcs, positions.size, start, :forward)
  is_before_end = reached(arcs, positions.size, end, :backward)
  if not is_after_start[end] { fail :no_path }

  order.retain(node => is_after_start[node] and is_before_end[node])
  prove runs_backward(order, arcs)
  order.reverse()
  prove has_path_nodes(order, arcs, positions.size, start, end)
  order.sort_by_int(node => positions[node])  // It's stable, so arcs of no length stay in order.

  proof leads_to_itself(arcs, start)
  proof ends_are_outermost(order, arcs, positions.size, start, end)
  order
}

pub spec fn is_reading_order(
  order: [u32],
  positions: [Int],
  arcs: [Arc],
  start: Int,
  end: Int,
) -> Bool {
  0 < order.size <= positions.size <= 1 << 30
    and order[0] == start
    and order[order.size - 1] == end
    and has_path_nodes(order, arcs, positions.size, start, end)
    and runs_forward(order, arcs)
    and every j in 0..order.size {
      every i in 0..j { positions[order[i]] <= positions[order[j]] }
    }
}

// Whether it lists just the nodes that are on a path.
spec fn has_path_nodes(order: [u32], arcs: [Arc], node_count: Size, start: Int, end: Int) -> Bool {
  (every node in order { node < node_count and is_on_path(arcs, start, node, end) })
    and every node in 0..node_count {
      if is_on_path(arcs, start, node, end) {
        any listed in order { listed == node }
      }
    }
}

// Returns all the nodes, each after those that it leads to.
fn reverse_toposort(node_count: Size, arcs: [Arc]) -> List<u32> fails Problem {
  proved require every arc in arcs { 0 <= arc.from < node_count and 0 <= arc.to < node_count }

  claim succeeds == (node_count <= 1 << 30 and arcs.size <= 1 << 30 and not has_cycle(arcs))
  claim if succeeds { result.size == node_count and runs_backward(result, arcs) }
  claim if succeeds {
    every node in result { node < node_count }
  }

  claim if succeeds {
    every node in 0..node_count {
      any listed in result { listed == node }
    }
  }

  edges = arcs.map(arc => (arc.from, arc.to))
  all = graph.Graph.from_edges(node_count, edges) else fail :too_large
  order = all.reverse_toposort() catch found {
    // The graph package doesn't prove this, and no lattice should be refused for a cycle it lacks.
    if not goes_round(all, found.nodes) { panic("the cycle that was found is real") }
    proof round_is_cycle(arcs, found.nodes)
    fail :cycle(found.nodes.map(node => Int(node)))
  }

  prove every n in 0..all.node_count {
    any k in 0..order.size { order[k] == u32(n) }
  }

  proof has_no_repeats(order)

  // Every node is in the order, after those that it leads to, so every arc leads to a lower rank.
  prove every i in 0..arcs.size { rank(order, arcs[i].to) < rank(order, arcs[i].from) }
  prove every walk: List<Size> { not is_cycle(arcs, walk) } by {
    if is_cycle(arcs, walk) { ranks_fall(arcs, order, walk, walk.size - 1) }
  }

  order
}

// Whether each node has an edge to the next, and the last has one to the first.
fn goes_round(all: graph.Graph, nodes: [u32]) -> Bool {
  claim if result {
    nodes.size > 0 and every i in 0..nodes.size { all.has_edge(nodes[i], next_of(nodes, i)) }
  }

  for i, node in nodes {
    next = nodes.get(i + 1) else nodes[0]
    if node >= all.node_count or not all.successors(node).has(next) { return false }
  }

  not nodes.is_empty()
}
