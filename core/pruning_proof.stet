// The lemmas which show that pruning adds no reading, and keeps the best path.

part of trellis

// Whether each of its links is one of the other's. Its node n is the other's `nodes[n]`.
pub spec fn Trellis.is_part_of(self, whole: Trellis, nodes: [u32]) -> Bool {
  nodes.size == @positions.size
    and (every number, node in nodes { whole.positions.get(node) == @positions[number] })
    and every link in @links {
      any original in whole.links {
        original.from == nodes[link.from]
          and original.to == nodes[link.to]
          and @copies(link, whole, original)
      }
    }
}

// Whether the links have the same arc, span and word.
pub spec fn Trellis.copies(self, link: Link, whole: Trellis, original: Link) -> Bool {
  link.arc == original.arc
    and @positions.get(link.from) == whole.positions.get(original.from)
    and @positions.get(link.to) == whole.positions.get(original.to)
    and (link.word is none) == (original.word is none)
    and if link.word is some(word) and original.word is some(same) {
      word < @vocabulary.size
        and same < whole.vocabulary.size
        and @vocabulary.key_at(word) == whole.vocabulary.key_at(same)
    }
}

pub spec fn Trellis.has_path_of(self, whole: Trellis, path: [u32]) -> Bool {
  every id in path {
    id < whole.links.size and any link in @links { @copies(link, whole, whole.links[id]) }
  }
}

spec fn are_arcs_of(arcs: [Arc], kept: [Link], trellis: Trellis) -> Bool {
  arcs.size == kept.size and every i, link in kept {
    arcs[i].from == link.from
      and arcs[i].to == link.to
      and has_weight(arcs[i])
      and has_text(link, trellis.vocabulary, arcs[i].word)
  }
}

spec fn has_best_links(kept: [Link], trellis: Trellis) -> Bool {
  every link in trellis.links {
    if link.shortfall == 0.0 and trellis.shortfalls[link.to] == 0.0 {
      any same in kept { identical(same, link) }
    }
  }
}

spec fn stay_on_path(path: [u32], trellis: Trellis, kept: [Link], arcs: [Arc]) -> Bool {
  every id in path {
    id < trellis.links.size and any i, link in kept {
      identical(link, trellis.links[id])
        and i < arcs.size
        and is_arc_on_path(arcs, 0, arcs[i], trellis.positions.size - 1)
    }
  }
}

proof fn best_way_stays(trellis: Trellis, kept: [Link], arcs: [Arc], path: [u32], to: Int) {
  require are_arcs_of(arcs, kept, trellis), has_best_links(kept, trellis)
  require trellis.is_best_way(path, 0, to), trellis.shortfalls.get(to) == 0.0
  require leads(arcs, to, trellis.positions.size - 1)

  decreases path.size

  claim leads(arcs, 0, to), stay_on_path(path, trellis, kept, arcs)

  leads_to_itself(arcs, 0)
  last = path.last() else return
  link = trellis.links[last]
  index = kept.find_where(same => identical(same, link)) else return
  arc_leads(arcs, index)
  leads_on(arcs, link.from, to, trellis.positions.size - 1)
  trellis.best_link_starts_on_best_path(last)
  best_way_stays(trellis, kept, arcs, path[..path.size - 1], link.from)
}

// A part of a trellis has no reading that the whole lacks.
pub proof fn part_reads_less(
  smaller: Trellis,
  whole: Trellis,
  nodes: [u32],
  phrase: [Text],
  count: Int,
  from: u32,
  to: u32,
) {
  require smaller.is_part_of(whole, nodes), reads(smaller, phrase, count, from, to)

  decreases count

  claim from < nodes.size
    and to < nodes.size
    and reads(whole, phrase, count, nodes[from], nodes[to])

  word = smaller.vocabulary.position(phrase[count - 1]) else return
  if count > 1 {
    prove every middle: u32 {
      every link in smaller.links {
        if reads(smaller, phrase, count - 1, from, middle)
            and link.to == to
            and has_word(link, word)
            and is_silent(smaller.links, middle, link.from) {
          from < nodes.size and reads(whole, phrase, count, nodes[from], nodes[to])
        }
      }
    } by {
      part_reads_less(smaller, whole, nodes, phrase, count - 1, from, middle)
      part_is_less_silent(smaller, whole, nodes, middle, link.from)
    }
  }
}

proof fn part_is_less_silent(smaller: Trellis, whole: Trellis, nodes: [u32], from: u32, to: u32) {
  require smaller.is_part_of(whole, nodes),
    from < nodes.size,
    to < nodes.size,
    is_silent(smaller.links, from, to)

  decreases to

  claim is_silent(whole.links, nodes[from], nodes[to])

  last = smaller.links.first_where(
    link => link.to == to and link.word is none and is_silent(smaller.links, from, link.from)
  )
  if last is some(link) { part_is_less_silent(smaller, whole, nodes, from, link.from) }
}
