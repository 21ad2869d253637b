// Turns SLF text into what a lattice is made from.

import ../core/input { Arc, Problem }
import ./listing { Listing }
import ./options { SlfOptions }
import ./problem { SlfProblem }
import ./scoring { Scoring }

internal const null_word = "!NULL"

pub type Contents {
  pub readonly positions: List<Int>,
  pub readonly arcs: List<Arc>,
  pub readonly start: Int,
  pub readonly end: Int,
  lines: List<Int>,  // Where each arc's link is in the text.
}

pub fn Contents.read(text: Str, options: SlfOptions) -> Contents fails SlfProblem {
  listing = Listing.read(text)
  scoring = Scoring.new(listing.header, options)
  markers = Set.of(options.markers)
  nodes = listing.nodes

  var arcs = List<Arc>()
  for entry in listing.links {
    link = entry.item
    from = node_at(link.from, nodes.size, entry.line)
    to = node_at(link.to, nodes.size, entry.line)
    word = link.word else nodes[to].item.word
    log_weight = scoring.log_weight(link, has_word: word is not none and word != null_word)
      else fail SlfProblem { line: entry.line, reason: :lattice(:bad_weight(entry.number)) }

    spoken = if is_silence(word, markers) { none } else { word }
    arcs.push(Arc { from, to, word: spoken, weight: :log(log_weight) })
  }

  start = find_terminal(listing, :start)
  end = find_terminal(listing, :end)
  if start is some(node) and not is_silence(nodes[node].item.word, markers) {
    fail SlfProblem { line: nodes[node].line, reason: :word_on_start }
  }

  // Without a start or an end, there's a cycle or no node at all, and `Lattice.new` says which.
  Contents {
    positions: nodes.map(node => node.item.position),
    arcs,
    start: start else 0,
    end: end else 0,
    lines: listing.links.map(link => link.line),
  }
}

fn is_silence(word: Text?, markers: Set<Text>) -> Bool {
  text = word else return true
  text == null_word or markers.has(text)
}

fn node_at(number: Int, node_count: Size, line: Int) -> Size fails SlfProblem {
  claim if succeeds { result == number and result < node_count }

  if not 0 <= number < node_count {
    fail SlfProblem { line, reason: :lattice(:no_such_node(number)) }
  }

  number
}

// Their names are those of the header's fields.
type Terminal = start | end

// Returns the node that the header names, or else the only one that could be the start or the end.
// It's none if no node could.
fn find_terminal(listing: Listing, terminal: Terminal) -> Size? fails SlfProblem {
  claim if succeeds and result is some(node) { node < listing.nodes.size }

  node_count = listing.nodes.size
  if listing.header.get(terminal.name) is some(field) {
    return node_at(field.int(), node_count, field.line)
  }

  var could_be = List.filled(node_count, true)
  for link in listing.links {
    inner = if terminal is :start { link.item.to } else { link.item.from }
    could_be[node_at(inner, node_count, link.line)] = false
  }

  first = try could_be.find(true)
  gap = could_be[first + 1..].find(true) else return first
  second = first + 1 + gap
  match terminal {
    :start => fail SlfProblem { line: none, reason: :several_starts(first, second) }
    :end => fail SlfProblem { line: none, reason: :several_ends(first, second) }
  }
}

// Gives a problem that `Lattice.new` found the line of the arc that it names, if it names one.
pub fn Contents.locate(self, take problem: Problem) -> SlfProblem {
  line = match problem {
    :empty_word(arc) | :bad_weight(arc) | :goes_backward(arc) | :huge_weight(arc) => @lines.get(arc)
    :no_such_node(_) | :cycle(_) | :no_path | :too_large => none
  }

  SlfProblem { line, reason: :lattice(problem) }
}
