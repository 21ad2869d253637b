// A lattice in the form that's searched. Its nodes are numbered in reading order, so the first is
// the start and the last is the end, and every node and link lies on a path between those two.

part pruning_proof, trellis_proof

import graph
import ./input { Arc, Problem, has_cycle, has_moderate_weights, has_weight }
import ./meaning { has_word, is_silent, reads }
import ./order { is_reading_order, reading_order }
import ./span { Span }
import ./walks {
  arc_leads, has_arc_into, has_arc_out_of, is_arc_on_path, is_valid, leads, leads_on,
  leads_to_itself,
}

// An arc that some path uses.
pub data Link {
  from: u32,
  to: u32,
  word: u32?,  // A position in the vocabulary.
  arc: u32,    // Its index among the caller's arcs.

  // How much log weight is lost by reaching `to` along this link, and not in the best way. A path's
  // shortfalls add up to its distance from the best path, and unlike the recognizer's own scores,
  // they're exactly 0 along that one, whatever the rounding.
  shortfall: F64,
} where from < to

pub type Trellis {
  pub readonly positions: List<Int>,
  pub readonly links: List<Link>,  // Sorted by `to`, so each is after all that can come before it.
  pub readonly vocabulary: Map<Text, List<u32>>,  // Each word, and the links that have it.

  // For each node, how far the best path through it falls short of the best path of all.
  pub readonly shortfalls: List<F64>,
  incoming: graph.Network,
  outgoing: graph.Network,
}
  claim 0 < @positions.size <= 1 << 30, @links.size <= 1 << 30
  claim every j in 0..@positions.size {
    every i in 0..j { @positions[i] <= @positions[j] }
  }
  claim join_the_nodes(@links, @positions.size)
  claim have_shortfalls(@links, @positions.size)
  claim @shortfalls.size == @positions.size, bound_the_rest(@shortfalls, @links)
  claim @incoming.graph.node_count == @positions.size, @outgoing.graph.node_count == @positions.size
  claim @vocabulary.size <= @links.size
  claim lists_links_by_end(@incoming, @links)
  claim lists_links_by_start(@outgoing, @links)
  claim lists_links_by_word(@vocabulary, @links)

// Arcs can share a word, so that a long one needn't be copied for each. Arc n then has the word of
// arc `owners[n]`. If `owners` is empty, each has its own.
pub fn Trellis.new(
  positions: [Int],
  arcs: [Arc],
  start: Int,
  end: Int,
  owners: [Size] = [],
) -> Trellis fails Problem {
  proved require every owner in owners { owner < arcs.size }

  claim if has_cycle(arcs) { fails }
  claim if succeeds { is_valid(positions, arcs, start, end) }
  claim if is_valid(positions, arcs, start, end) and has_moderate_weights(arcs) { succeeds }
  claim never fails :huge_weight(_)
  claim if succeeds {
    result.is_weighed_by(arcs) and result.has_words_of(arcs, owners)
  }

  claim if succeeds {
    any nodes: List<u32> { result.has_shape_of(nodes, positions, arcs, start, end) }
  }

  order = reading_order(positions, arcs, start, end)
  var links = links_between(order, positions, arcs, start, end)
  set_shortfalls(edit links, arcs, order.size)
  vocabulary = set_words(edit links, arcs, owners)

  // Setting the shortfalls and the words left each link's ends alone.
  prove join_the_nodes(links, order.size)
  prove are_path_arcs(links, order, arcs, start, end)
  trellis = Trellis {
    positions: order.map(node => positions[node]),
    shortfalls: node_shortfalls(links, order.size),
    incoming: group_by_end(links, order.size),
    outgoing: group_by_start(links, order.size),
    links,
    vocabulary,
  }

  trellis
}

// Whether it has just the nodes and arcs that lie on a path, with their positions and words. Its
// node n is the caller's `nodes[n]`.
pub spec fn Trellis.is_made_from(
  self,
  nodes: [u32],
  positions: [Int],
  arcs: [Arc],
  start: Int,
  end: Int,
) -> Bool {
  @has_shape_of(nodes, positions, arcs, start, end)
    and every link in @links { has_text(link, @vocabulary, arcs[link.arc].word) }
}

// The same, whatever its words are.
pub spec fn Trellis.has_shape_of(
  self,
  nodes: [u32],
  positions: [Int],
  arcs: [Arc],
  start: Int,
  end: Int,
) -> Bool {
  is_reading_order(nodes, positions, arcs, start, end)
    and @positions.size == nodes.size
    and (every number, node in nodes { @positions[number] == positions[node] })
    and are_path_arcs(@links, nodes, arcs, start, end)
}

pub spec fn Trellis.has_words_of(self, arcs: [Arc], owners: [Size]) -> Bool {
  every link in @links { has_owners_text(link, @vocabulary, arcs, owners) }
}

// Whether its shortfalls come from these arcs' weights.
pub spec fn Trellis.is_weighed_by(self, arcs: [Arc]) -> Bool {
  any best: List<F64> { are_best_weights(best, @links, arcs) }
}

// Whether the path's links are connected, and each is the best way to reach its end.
pub spec fn Trellis.is_best_way(self, path: [u32], from: Int, to: Int) -> Bool {
  if path.size == 0 { return from == to }
  (every id in path { id < @links.size and @links[id].shortfall == 0.0 })
    and @links[path[0]].from == from
    and (every i in 1..path.size { @links[path[i - 1]].to == @links[path[i]].from })
    and @links[path[path.size - 1]].to == to
}

// Makes a link for each arc that's on a path, and leaves its word and shortfall to be set.
fn links_between(order: [u32], positions: [Int], arcs: [Arc], start: Int, end: Int) -> List<Link> {
  proved require is_valid(positions, arcs, start, end)
  proved require is_reading_order(order, positions, arcs, start, end)

  claim result.size <= arcs.size
  claim are_path_arcs(result, order, arcs, start, end)
  claim join_the_nodes(result, order.size)

  var numbers = List<u32?>.filled(positions.size, none)
  for number, node in order {
    invariant every earlier in 0..number { numbers[order[earlier]] == u32(earlier) }
    invariant every each in 0..numbers.size {
      if numbers[each] is some(given) { given < number and order[given] == each }
    }

    numbers[node] = u32(number)
  }

  var links = List<Link>()
  for index, arc in arcs {
    invariant every link in links { link.arc < index and stands_for_arc(link, order, arcs) }
    invariant every j in 0..links.size {
      every i in 0..j { links[i].arc != links[j].arc }
    }

    invariant every earlier in 0..index {
      if is_arc_on_path(arcs, start, arcs[earlier], end) {
        any link in links { link.arc == earlier }
      }
    }

    if numbers[arc.from] is some(from) and numbers[arc.to] is some(to) and arc.is_possible() {
      links.push(Link { from, to, word: none, arc: u32(index), shortfall: 0.0 })
    }
  }

  links.sort_by_int(link => link.to)
  proof no_node_is_a_dead_end(links, order, positions, arcs, start, end)
  links
}

fn set_shortfalls(edit links: [Link], arcs: [Arc], node_count: Size) fails Problem {
  proved require node_count > 0, join_the_nodes(links, node_count)
  proved require every link in links { link.arc < arcs.size and has_weight(arcs[link.arc]) }

  claim have_same_ends(links, old links)
  claim if succeeds { have_shortfalls(links, node_count) }
  claim if succeeds {
    any best: List<F64> { are_best_weights(best, links, arcs) }
  }

  claim if has_moderate_weights(arcs) { succeeds }

  log_weights = log_weights_of(links, arcs)
  best = best_log_weights(links, log_weights, node_count)
  for id, edit link in links {
    invariant every done in 0..id {
      0.0 <= links[done].shortfall <= F64.max_value()
        and best[links[done].to].is_finite()
        and (best[links[done].from] + log_weights[done]).is_finite()
        and (links[done].shortfall == 0.0)
          == (best[links[done].to] == best[links[done].from] + log_weights[done])
    }

    proof shortfall_is_sound(best[link.to], best[link.from] + log_weights[id])
    prove if are_moderate(log_weights) {
      (best[link.to] - (best[link.from] + log_weights[id])).is_finite()
    } by {
      prove link.from == 0 or any other in old links { other.to == link.from }
      gap_is_finite(best[link.to], best[link.from], log_weights[id], link.from, link.to)
    }

    link.shortfall = best[link.to] - (best[link.from] + log_weights[id])
    if not link.shortfall.is_finite() { fail :bad_weight(link.arc) }
  }

  prove every weight in log_weights { weight.is_finite() }
  prove are_best_weights(best, links, arcs)
}

fn log_weights_of(links: [Link], arcs: [Arc]) -> List<F64> {
  proved require every link in links { link.arc < arcs.size }

  links.map(link => arcs[link.arc].log_weight())
}

// Returns the log weight of the heaviest walk from the start to each node. If a sum overflows, some
// of them aren't finite.
fn best_log_weights(links: [Link], log_weights: [F64], node_count: Size) -> List<F64> {
  proved require node_count > 0, join_the_nodes(links, node_count), log_weights.size == links.size

  claim result.size == node_count and result[0] == 0.0
  claim every id, link in links { not result[link.to] < result[link.from] + log_weights[id] }
  claim every node in 1..node_count {
    not result[node].is_finite() or any id, link in links {
      link.to == node and result[node] == result[link.from] + log_weights[id]
    }
  }

  claim if are_moderate(log_weights) {
    every link in links { is_in_reach(result[link.to], link.to) }
  }

  var best = List.filled(node_count, -F64.infinity())
  best[0] = 0.0
  for id, link in links {
    invariant best.size == node_count and best[0] == 0.0

    // The links are sorted by their ends, so a node's best is final before any link leaves it.
    invariant every done in 0..id {
      not best[links[done].to] < best[links[done].from] + log_weights[done]
    }

    invariant every node in 1..node_count {
      not best[node].is_finite() or any done in 0..id {
        links[done].to == node and best[node] == best[links[done].from] + log_weights[done]
      }
    }

    invariant if are_moderate(log_weights) {
      (every done in 0..id { is_in_reach(best[links[done].to], links[done].to) })
        and every node in 1..node_count {
          best[node] == -F64.infinity() or is_in_reach(best[node], u32.wrap(node))
        }
    }

    prove if are_moderate(log_weights) {
      is_in_reach(best[link.from] + log_weights[id], link.to)
    } by {
      prove link.from == 0 or any done in 0..id { links[done].to == link.from }
      stays_in_reach(best[link.from], log_weights[id], link.from, link.to)
    }

    best[link.to] = max(best[link.to], best[link.from] + log_weights[id])
  }

  best
}

fn node_shortfalls(links: [Link], node_count: Size) -> List<F64> {
  proved require node_count > 0, join_the_nodes(links, node_count)
  proved require every link in links { link.shortfall >= 0.0 }

  claim result.size == node_count, bound_the_rest(result, links)

  var shortfalls = List.filled(node_count, F64.infinity())
  shortfalls[node_count - 1] = 0.0
  for at, link in reverse links {
    invariant shortfalls.size == node_count and bound_the_rest(shortfalls, links[at..])

    prove link.shortfall + shortfalls[link.to] >= 0.0
    shortfalls[link.from] = min(shortfalls[link.from], link.shortfall + shortfalls[link.to])
  }

  shortfalls
}

// Each owner's word is looked up only once, however many links share it.
fn set_words(edit links: [Link], arcs: [Arc], owners: [Size]) -> Map<Text, List<u32>> {
  proved require links.size <= 1 << 30, every link in links { link.arc < arcs.size }
  proved require every owner in owners { owner < arcs.size }

  claim result.size <= links.size
  claim lists_links_by_word(result, links)
  claim have_same_ends(links, old links)
  claim every id, link in links { identical(link.shortfall, (old links)[id].shortfall) }
  claim every link in links { has_owners_text(link, result, arcs, owners) }

  var vocabulary = Map<Text, List<u32>>(), known = List<u32?>.filled(arcs.size, none)
  for id in 0..links.size {
    invariant lists_links_by_word(vocabulary, links[..id])

    // The links so far have their owners' words, and `known` says where each such word is.
    invariant every link in links[..id] { has_owners_text(link, vocabulary, arcs, owners) }
    invariant every arc, entry in known {
      if entry is some(word) {
        word < vocabulary.size and arcs[arc].word == vocabulary.key_at(word)
      }
    }

    owner = owners.get(links[id].arc) else links[id].arc
    if arcs[owner].word is some(text) {
      word = known[owner] else u32(vocabulary.position_or_insert(text, []))
      known[owner] = word
      vocabulary.value_at(word).push(u32(id))
      links[id].word = word
    } else {
      links[id].word = none
    }
  }

  vocabulary
}

fn group_by_start(links: [Link], node_count: Size) -> graph.Network {
  proved require fit_a_network(links, node_count)

  claim result.graph.node_count == node_count, lists_links_by_start(result, links)

  graph.Network.from_edges(node_count, links.map(link => (Int(link.from), Int(link.to)))) else never
}

fn group_by_end(links: [Link], node_count: Size) -> graph.Network {
  proved require fit_a_network(links, node_count)

  claim result.graph.node_count == node_count, lists_links_by_end(result, links)

  graph.Network.from_edges(node_count, links.map(link => (Int(link.to), Int(link.from)))) else never
}

// Keeps the links that lie on a path which falls short of the best by no more than `beam`.
pub fn Trellis.pruned(self, beam: F64) -> Trellis {
  require beam >= 0.0

  claim any nodes: List<u32> { result.is_part_of(self, nodes) }
  claim every path: List<u32> {
    if @is_best_way(path, 0, @positions.size - 1) { result.has_path_of(self, path) }
  }

  kept = @links.filter(link => link.shortfall + @shortfalls[link.to] <= beam)
  prove has_best_links(kept, self)

  // Shortfalls give every path the same proportions that the original weights did.
  arcs = kept.map(link => Arc {
    from: link.from,
    to: link.to,
    word: @text_of(link),
    weight: :log(-link.shortfall),
  })

  prove are_arcs_of(arcs, kept, self)
  prove every path: List<u32> {
    if @is_best_way(path, 0, @positions.size - 1) { stay_on_path(path, self, kept, arcs) }
  } by {
    leads_to_itself(arcs, @positions.size - 1)
    best_way_stays(self, kept, arcs, path, @positions.size - 1)
  }

  var pruned = Trellis.new(@positions, arcs, 0, @node_count() - 1) catch problem {
    panic("the best path has no shortfall, so it's always kept, but {problem}")
  }

  spec made = pruned
  for edit link in pruned.links { link.arc = kept[link.arc].arc }
  prove every id, link in made.links { pruned.copies(pruned.links[id], self, kept[link.arc]) }
  prove every nodes: List<u32> {
    if made.is_made_from(nodes, @positions, arcs, 0, @positions.size - 1) {
      pruned.is_part_of(self, nodes)
    }
  }

  prove every i, original in kept {
    if is_arc_on_path(arcs, 0, arcs[i], @positions.size - 1) {
      any link in pruned.links { pruned.copies(link, self, original) }
    }
  }

  pruned
}

pub fn Trellis.text_of(self, link: Link) -> Str? {
  proved require if link.word is some(word) { word < @vocabulary.size }

  @vocabulary.key_at(try link.word)
}

pub fn Trellis.node_count(self) -> Size { @positions.size }

pub fn Trellis.span(self, from: Size, to: Size) -> Span {
  proved require from <= to < @positions.size

  Span { start: @positions[from], end: @positions[to] }
}

// Returns the indexes in `links` of those that end at a node.
pub fn Trellis.links_into(self, node: Size) -> [u32] {
  proved require node < @positions.size

  claim every id in result { id < @links.size and @links[id].to == node }
  claim every id, link in @links {
    if link.to == node {
      any listed in result { listed == id }
    }
  }

  @incoming.out_edges(node)
}

// Returns the indexes in `links` of those that start at a node.
pub fn Trellis.links_from(self, node: Size) -> [u32] {
  proved require node < @positions.size

  claim every id in result { id < @links.size and @links[id].from == node }
  claim every id, link in @links {
    if link.from == node {
      any listed in result { listed == id }
    }
  }

  @outgoing.out_edges(node)
}

// Returns the indexes in `links` of those that have a word.
pub fn Trellis.links_with(self, word: u32) -> [u32] {
  proved require word < @vocabulary.size

  claim every id in result { id < @links.size and @links[id].word == word }
  claim every id, link in @links {
    if link.word == word {
      any listed in result { listed == id }
    }
  }

  @vocabulary.value_at(word)
}

// Returns each word's position in the vocabulary, or none if the phrase can't be here, because it
// has a word that no link has, or no words at all.
pub fn Trellis.look_up(self, phrase: [Text]) -> List<u32>? {
  claim (result is none) == (phrase.size == 0 or any text in phrase { not @vocabulary.has(text) })
  claim if result is some(words) { @are_words_of(words, phrase) }

  if phrase.is_empty() { return none }
  var words = List<u32>()
  for text in phrase { words.push(u32(try @vocabulary.position(text))) }

  words
}

// Returns the links of the heaviest path. Where several tie, it prefers arcs that were listed
// first, working back from the end.
pub fn Trellis.best_path(self) -> List<u32> {
  claim @is_best_way(result, 0, @positions.size - 1)

  var path = List<u32>(), node = @node_count() - 1
  while node > 0 {
    decreases node
    invariant every id in path { id < @links.size and @links[id].shortfall == 0.0 }
    invariant every i in 1..path.size { @links[path[i]].to == @links[path[i - 1]].from }
    invariant if path.size == 0 {
      node == @positions.size - 1
    } else {
      @links[path[0]].to == @positions.size - 1 and @links[path[path.size - 1]].from == node
    }

    id = @links_into(node).first_where(id => @links[id].shortfall == 0.0) else never
    path.push(id)
    node = @links[id].from
  }

  path.reverse()
  path
}

pub spec fn Trellis.are_words_of(self, words: [u32], phrase: [Text]) -> Bool {
  words.size == phrase.size
    and every i, text in phrase { @vocabulary.position(text) == Int(words[i]) }
}
