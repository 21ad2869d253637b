// Finds the nodes that lie on a path from start to end.

import graph
import ./input { Arc, has_weight }
import ./walks { arc_leads, is_closed, leads, leads_on, leads_to_itself, stays_inside }

pub type Direction = forward | backward

// Returns a flag for each node, which says whether it can be reached by following arcs from the
// origin. A walk can't use an arc whose weight is zero.
pub fn reached(arcs: [Arc], node_count: Size, origin: Int, direction: Direction) -> List<Bool> {
  proved require node_count <= 1 << 30, arcs.size <= 1 << 30, 0 <= origin < node_count
  proved require every arc in arcs { 0 <= arc.from < node_count and 0 <= arc.to < node_count }

  claim result.size == node_count
  claim every node in 0..node_count { result[node] == reaches(arcs, origin, node, direction) }

  edges = arcs.filter_map(arc => if arc.is_possible() { edge_of(arc, direction) } else { none })
  possible = graph.Graph.from_edges(node_count, edges) else never
  var flags = List.filled(node_count, false)

  // allow(slow-guard): the list has one item
  marked = possible.mark_reached(edit flags, [origin], (_, _) => true)

  prove every edge in edges {
    if flags[edge.0] { flags[edge.1] }
  }

  prove every node in 0..node_count {
    if reaches(arcs, origin, node, direction) { flags[node] }
  } by {
    stays_inside(arcs, flags, direction == :forward, origin, node)

    // Going backward, it's the unmarked nodes that no arc leads out of.
    stays_inside(arcs, flags, direction == :forward, node, origin)
  }

  prove every i in 0..marked.size {
    marked[i] == origin or any j in 0..i { edges.has((Int(marked[j]), Int(marked[i]))) }
  }

  prove every i in 0..marked.size { reaches(arcs, origin, marked[i], direction) } by {
    marked_are_reached(arcs, marked, origin, direction, i)
  }

  flags
}

fn edge_of(arc: Arc, direction: Direction) -> (Int, Int) {
  if direction is :forward { (arc.from, arc.to) } else { (arc.to, arc.from) }
}

pub spec fn reaches(arcs: [Arc], origin: Int, node: Int, direction: Direction) -> Bool {
  if direction is :forward { leads(arcs, origin, node) } else { leads(arcs, node, origin) }
}

// If each node is the origin, or one step from an earlier one, then they can all be reached.
proof fn marked_are_reached(
  arcs: [Arc],
  marked: [u32],
  origin: Int,
  direction: Direction,
  at: Int,
) {
  require 0 <= at < marked.size
  require every i in 0..marked.size {
    marked[i] == origin or any j in 0..i { is_step(arcs, marked[j], marked[i], direction) }
  }

  decreases at

  claim reaches(arcs, origin, marked[at], direction)

  prove every j in 0..at {
    every index, arc in arcs {
      if has_weight(arc) and edge_of(arc, direction) == (Int(marked[j]), Int(marked[at])) {
        reaches(arcs, origin, marked[at], direction)
      }
    }
  } by {
    marked_are_reached(arcs, marked, origin, direction, j)
    arc_leads(arcs, index)
    if direction is :forward {
      leads_on(arcs, origin, arc.from, arc.to)
    } else {
      // Going backward, the arc joins the front of the walk.
      leads_on(arcs, arc.from, arc.to, origin)
    }
  }
}

spec fn is_step(arcs: [Arc], from: Int, to: Int, direction: Direction) -> Bool {
  any arc in arcs { has_weight(arc) and edge_of(arc, direction) == (from, to) }
}
