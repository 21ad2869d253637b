// What it means to follow the caller's arcs, and for them to make a valid lattice. The claims are
// written in these terms, and none of this is compiled.

import ./input { Arc, has_cycle, has_weight, is_well_formed }

// Each step is an index into the arcs.
pub spec data Walk { steps: List<Int> }

// Whether the steps are connected arcs of some weight, which lead from one node to the other.
pub spec fn is_walk(arcs: [Arc], steps: [Int], from: Int, to: Int) -> Bool {
  if steps.size == 0 { return from == to }
  (every step in steps { 0 <= step < arcs.size and has_weight(arcs[step]) })
    and arcs[steps[0]].from == from
    and (every i in 1..steps.size { arcs[steps[i - 1]].to == arcs[steps[i]].from })
    and arcs[steps[steps.size - 1]].to == to
}

pub spec fn leads(arcs: [Arc], from: Int, to: Int) -> Bool {
  opaque

  any walk: Walk { is_walk(arcs, walk.steps, from, to) }
}

pub spec fn is_on_path(arcs: [Arc], start: Int, node: Int, end: Int) -> Bool {
  leads(arcs, start, node) and leads(arcs, node, end)
}

// All that a lattice needs, except that its log weights mustn't be too large to add up.
pub spec fn is_valid(positions: [Int], arcs: [Arc], start: Int, end: Int) -> Bool {
  positions.size <= 1 << 30
    and arcs.size <= 1 << 30
    and 0 <= start < positions.size
    and 0 <= end < positions.size
    and (every arc in arcs {
      is_well_formed(arc, positions.size) and positions[arc.from] <= positions[arc.to]
    })
    and not has_cycle(arcs)
    and leads(arcs, start, end)
}

pub proof fn walk_leads(arcs: [Arc], walk: Walk, from: Int, to: Int) {
  require is_walk(arcs, walk.steps, from, to)

  claim leads(arcs, from, to)
}

pub proof fn leads_to_itself(arcs: [Arc], node: Int) { claim leads(arcs, node, node) }

pub proof fn arc_leads(arcs: [Arc], index: Int) {
  require 0 <= index < arcs.size, has_weight(arcs[index])

  claim leads(arcs, arcs[index].from, arcs[index].to)

  walk_leads(arcs, Walk { steps: [index] }, arcs[index].from, arcs[index].to)
}

pub proof fn walks_join(arcs: [Arc], first: [Int], second: [Int], from: Int, via: Int, to: Int) {
  require is_walk(arcs, first, from, via), is_walk(arcs, second, via, to)

  claim is_walk(arcs, first + second, from, to)
}

pub proof fn leads_on(arcs: [Arc], from: Int, via: Int, to: Int) {
  require leads(arcs, from, via), leads(arcs, via, to)

  claim leads(arcs, from, to)

  prove every first: Walk {
    every second: Walk {
      if is_walk(arcs, first.steps, from, via) and is_walk(arcs, second.steps, via, to) {
        leads(arcs, from, to)
      }
    }
  } by {
    walks_join(arcs, first.steps, second.steps, from, via, to)
    walk_leads(arcs, Walk { steps: first.steps + second.steps }, from, to)
  }
}

pub spec fn is_arc_on_path(arcs: [Arc], start: Int, arc: Arc, end: Int) -> Bool {
  has_weight(arc)
    and is_on_path(arcs, start, arc.from, end)
    and is_on_path(arcs, start, arc.to, end)
}

pub proof fn has_arc_into(arcs: [Arc], start: Int, node: Int, end: Int) {
  require is_on_path(arcs, start, node, end)

  claim node == start
    or any arc in arcs { arc.to == node and is_arc_on_path(arcs, start, arc, end) }

  prove every walk: Walk {
    if walk.steps.size > 0 and is_walk(arcs, walk.steps, start, node) {
      is_arc_on_path(arcs, start, arcs[walk.steps[walk.steps.size - 1]], end)
    }
  } by {
    last = walk.steps.size - 1
    before = arcs[walk.steps[last]].from
    walk_leads(arcs, Walk { steps: walk.steps[..last] }, start, before)
    arc_leads(arcs, walk.steps[last])
    leads_on(arcs, before, node, end)
  }
}

pub proof fn has_arc_out_of(arcs: [Arc], start: Int, node: Int, end: Int) {
  require is_on_path(arcs, start, node, end)

  claim node == end
    or any arc in arcs { arc.from == node and is_arc_on_path(arcs, start, arc, end) }

  prove every walk: Walk {
    if walk.steps.size > 0 and is_walk(arcs, walk.steps, node, end) {
      is_arc_on_path(arcs, start, arcs[walk.steps[0]], end)
    }
  } by {
    after = arcs[walk.steps[0]].to
    walk_leads(arcs, Walk { steps: walk.steps[1..] }, after, end)
    arc_leads(arcs, walk.steps[0])
    leads_on(arcs, start, node, after)
  }
}

// Whether no arc leads from a node whose flag is `inside` to one whose flag isn't.
pub spec fn is_closed(arcs: [Arc], flags: [Bool], inside: Bool) -> Bool {
  every arc in arcs {
    0 <= arc.from < flags.size
      and 0 <= arc.to < flags.size
      and if has_weight(arc) and flags[arc.from] == inside { flags[arc.to] == inside }
  }
}

// If no one arc leads out of a set of nodes, then no walk does.
pub proof fn stays_inside(arcs: [Arc], flags: [Bool], inside: Bool, from: Int, to: Int) {
  require is_closed(arcs, flags, inside), 0 <= from < flags.size, 0 <= to < flags.size

  claim if flags[from] == inside and leads(arcs, from, to) { flags[to] == inside }

  prove every walk: Walk {
    if flags[from] == inside and is_walk(arcs, walk.steps, from, to) { flags[to] == inside }
  } by {
    walk_stays_inside(arcs, flags, inside, walk.steps, from, to)
  }
}

proof fn walk_stays_inside(
  arcs: [Arc],
  flags: [Bool],
  inside: Bool,
  steps: [Int],
  from: Int,
  to: Int,
) {
  require is_closed(arcs, flags, inside), 0 <= from < flags.size, 0 <= to < flags.size
  require flags[from] == inside, is_walk(arcs, steps, from, to)

  decreases steps.size

  claim flags[to] == inside

  if steps.last() is some(last) {
    walk_stays_inside(arcs, flags, inside, steps[..steps.size - 1], from, arcs[last].from)
  }
}
