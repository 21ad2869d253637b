// The invariants and lemmas which show that a trellis is a faithful copy of the caller's paths.

part of trellis

// Whether the links are just the arcs that lie on a path, once each. Node n is the caller's
// `nodes[n]`.
spec fn are_path_arcs(links: [Link], nodes: [u32], arcs: [Arc], start: Int, end: Int) -> Bool {
  (every link in links { stands_for_arc(link, nodes, arcs) })
    and (every index, arc in arcs {
      if is_arc_on_path(arcs, start, arc, end) {
        any link in links { link.arc == index }
      }
    })
    and every j in 0..links.size {
      every i in 0..j { links[i].arc != links[j].arc }
    }
}

spec fn stands_for_arc(link: Link, nodes: [u32], arcs: [Arc]) -> Bool {
  link.arc < arcs.size
    and link.to < nodes.size
    and has_weight(arcs[link.arc])
    and arcs[link.arc].from == nodes[link.from]
    and arcs[link.arc].to == nodes[link.to]
}

spec fn has_text(link: Link, vocabulary: Map<Text, List<u32>>, text: Text?) -> Bool {
  if link.word is some(word) {
    word < vocabulary.size and text == vocabulary.key_at(word)
  } else {
    text is none
  }
}

spec fn has_owners_text(
  link: Link,
  vocabulary: Map<Text, List<u32>>,
  arcs: [Arc],
  owners: [Size],
) -> Bool {
  owner = if link.arc < owners.size { owners[link.arc] } else { Int(link.arc) }
  owner < arcs.size and has_text(link, vocabulary, arcs[owner].word)
}

// The links are in order of where they end, and no node is a dead end in either direction.
spec fn join_the_nodes(links: [Link], node_count: Int) -> Bool {
  (every link in links { link.to < node_count })
    and (every j in 0..links.size {
      every i in 0..j { links[i].to <= links[j].to }
    })
    and (every node in 1..node_count {
      any link in links { link.to == node }
    })
    and every node in 0..node_count - 1 {
      any link in links { link.from == node }
    }
}

spec fn have_same_ends(links: [Link], before: [Link]) -> Bool {
  links.size == before.size and every id in 0..links.size {
    links[id].from == before[id].from
      and links[id].to == before[id].to
      and links[id].arc == before[id].arc
  }
}

proof fn no_node_is_a_dead_end(
  links: [Link],
  nodes: [u32],
  positions: [Int],
  arcs: [Arc],
  start: Int,
  end: Int,
) {
  require is_reading_order(nodes, positions, arcs, start, end)
  require are_path_arcs(links, nodes, arcs, start, end)

  claim every node in 1..nodes.size {
    any link in links { link.to == node }
  } by {
    has_arc_into(arcs, start, nodes[node], end)
  }

  claim every node in 0..nodes.size - 1 {
    any link in links { link.from == node }
  } by {
    has_arc_out_of(arcs, start, nodes[node], end)
  }
}

spec fn lists_links_by_start(outgoing: graph.Network, links: [Link]) -> Bool {
  (every node in 0..outgoing.graph.node_count {
    every id in outgoing.out_edges(node) { id < links.size and links[id].from == node }
  })
    and every id, link in links {
      link.from < outgoing.graph.node_count
        and any listed in outgoing.out_edges(link.from) { listed == id }
    }
}

spec fn lists_links_by_word(vocabulary: Map<Text, List<u32>>, links: [Link]) -> Bool {
  (every word in 0..vocabulary.size {
    every id in vocabulary.value_at(word) {
      id < links.size and links[id].word is some(own) and own == word
    }
  })
    and every id, link in links {
      if link.word is some(word) {
        word < vocabulary.size and any listed in vocabulary.value_at(word) { listed == id }
      }
    }
}

// No link is better than the best way to its end, and some link is that way.
spec fn have_shortfalls(links: [Link], node_count: Int) -> Bool {
  (every link in links { 0.0 <= link.shortfall <= F64.max_value() })
    and every node in 1..node_count {
      any link in links { link.to == node and link.shortfall == 0.0 }
    }
}

// No link offers its end more than that node's best, and one with no shortfall offers as much.
pub spec fn are_best_weights(best: [F64], links: [Link], arcs: [Arc]) -> Bool {
  best.size > 0 and best[0] == 0.0 and every link in links {
    link.to < best.size
      and link.arc < arcs.size
      and arcs[link.arc].log_weight().is_finite()
      and best[link.from] + arcs[link.arc].log_weight() <= best[link.to]
      and if link.shortfall == 0.0 {
        best[link.from] + arcs[link.arc].log_weight() == best[link.to]
      }
  }
}

// The end has no shortfall, and no other node's is more than a link out of it would give.
spec fn bound_the_rest(shortfalls: [F64], links: [Link]) -> Bool {
  shortfalls.last() == 0.0
    and (every shortfall in shortfalls { shortfall >= 0.0 })
    and every link in links {
      link.to < shortfalls.size and shortfalls[link.from] <= link.shortfall + shortfalls[link.to]
    }
}

spec fn are_moderate(log_weights: [F64]) -> Bool {
  every weight in log_weights { -1e30 <= weight <= 1e30 }
}

// A walk to a node has no more links than the node's number. The extra is room for rounding.
spec fn is_in_reach(log_weight: F64, node: u32) -> Bool { log_weight.abs() <= F64(node) * 2e30 }

proof fn stays_in_reach(total: F64, weight: F64, from: u32, to: u32) {
  require is_in_reach(total, from), -1e30 <= weight <= 1e30, from < to

  claim is_in_reach(total + weight, to)
}

proof fn shortfall_is_sound(best: F64, offered: F64) {
  claim if (best - offered).is_finite() {
    best.is_finite()
      and offered.is_finite()
      and (best < offered or best - offered >= 0.0)
      and (best - offered == 0.0) == (best == offered)
  }
}

proof fn gap_is_finite(best: F64, total: F64, weight: F64, from: u32, to: u32) {
  require is_in_reach(best, to), is_in_reach(total, from), -1e30 <= weight <= 1e30

  claim (best - (total + weight)).is_finite()
}

spec fn lists_links_by_end(incoming: graph.Network, links: [Link]) -> Bool {
  (every node in 0..incoming.graph.node_count {
    every id in incoming.out_edges(node) { id < links.size and links[id].to == node }
  })
    and every id, link in links {
      link.to < incoming.graph.node_count
        and any listed in incoming.out_edges(link.to) { listed == id }
    }
}

spec fn fit_a_network(links: [Link], node_count: Int) -> Bool {
  node_count <= 1 << 30 and links.size <= 1 << 30 and every link in links { link.to < node_count }
}

pub proof fn Trellis.best_link_starts_on_best_path(self, id: u32) {
  require id < @links.size, @links[id].shortfall == 0.0, @shortfalls[@links[id].to] == 0.0

  claim @shortfalls[@links[id].from] == 0.0

  link = @links[id]
  prove link.shortfall + @shortfalls[link.to] == 0.0
}
