// Turns SLF text into what a lattice is made from.

import ../core/input { Arc, Problem, check_arc }
import ./fields { null_word }
import ./listing { Listing, Numbered, has_body, is_complete }
import ./options { SlfOptions }
import ./problem { SlfProblem }
import ./scoring { Scoring }

// Arc n has the word of arc `owners[n]`. Of the links that take their word from one node, only the
// first has it in its own arc, since a copy for each could be far larger than the text.
pub type Contents {
  pub readonly positions: List<Int>,
  pub readonly arcs: List<Arc>,
  pub readonly start: Int,
  pub readonly end: Int,
  pub readonly owners: List<Size>,
  lines: List<Int>,  // Where each arc's link is in the text.
}
  claim @owners.size == @arcs.size
  claim every owner in @owners { owner < @arcs.size }

// What a `W` field means. A marker is a silence, but it pays the word penalty.
type Label = null | marker | word(Str)

pub fn Contents.read(text: Str, options: SlfOptions) -> Contents fails SlfProblem {
  claim if succeeds {
    is_complete(text) and (result.positions.is_empty() or has_body(text))
  }

  listing = Listing.read(text)
  scoring = Scoring.new(listing.header, options)
  markers = Set.of(options.markers)
  nodes = listing.nodes
  node_labels = nodes.map(node => label_of(node.item.word else null_word, markers))

  var arcs = List<Arc>(), owners = List<Size>(), first_takers = List<Size?>.filled(nodes.size, none)
  for number, entry in listing.links {
    invariant every taker in first_takers {
      if taker is some(earlier) { earlier < number }
    }

    Numbered { line, item: link, .. } = entry
    from = node_at(link.from, nodes.size, line)
    to = node_at(link.to, nodes.size, line)
    (label, owner) = if link.word is some(own) {
      (label_of(own, markers), number)
    } else {
      first = first_takers[to] else number
      first_takers[to] = first
      (node_labels[to], first)
    }

    word: Text? = if owner == number and label is :word(written) { written } else { none }

    // A score that overflows is no number, which is a bad weight.
    log_weight = scoring.log_weight(link, has_word: label is not :null) else F64.nan()
    arc = Arc { from, to, word, weight: :log(log_weight) }

    // Left to the lattice, this link's fault would be hidden by any that's found below.
    check_arc(arc, number, nodes.size) catch problem {
      fail SlfProblem { line, reason: :lattice(problem) }
    }

    arcs.push(arc)
    owners.push(owner)
  }

  start = find_terminal(listing, :start)
  end = find_terminal(listing, :end)
  if start is some(node) and node_labels[node] is :word(_) {
    fail SlfProblem { line: nodes[node].line, reason: :word_on_start }
  }

  // Without a start or an end, there's a cycle or no node at all, and the lattice says which.
  Contents {
    positions: nodes.map(node => node.item.position),
    arcs,
    start: start else 0,
    end: end else 0,
    owners,
    lines: listing.links.map(link => link.line),
  }
}

fn label_of(word: Str, markers: Set<Text>) -> Label {
  from word

  if word == null_word { :null } else if markers.has(word) { :marker } else { :word(word) }
}

fn node_at(number: Int, node_count: Size, line: Int) -> Size fails SlfProblem {
  claim if succeeds { result == number and result < node_count }

  if not 0 <= number < node_count {
    fail SlfProblem { line, reason: :lattice(:no_such_node(number)) }
  }

  number
}

// Their names are those of the header's fields.
type Terminal = start | end

// Returns the node that the header names, or else the only one that could be the start or the end.
// It's none if no node could.
fn find_terminal(listing: Listing, terminal: Terminal) -> Size? fails SlfProblem {
  claim if succeeds and result is some(node) { node < listing.nodes.size }

  node_count = listing.nodes.size
  if listing.header.get(terminal.name) is some(field) {
    return node_at(field.int(), node_count, field.line)
  }

  var could_be = List.filled(node_count, true)
  for link in listing.links {
    inner = if terminal is :start { link.item.to } else { link.item.from }
    could_be[node_at(inner, node_count, link.line)] = false
  }

  first = try could_be.find(true)
  gap = could_be[first + 1..].find(true) else return first
  second = first + 1 + gap
  match terminal {
    :start => fail SlfProblem { line: none, reason: :several_starts(first, second) }
    :end => fail SlfProblem { line: none, reason: :several_ends(first, second) }
  }
}

// Gives a problem with the lattice the line of the arc that it names, if it names one.
pub fn Contents.locate(self, take problem: Problem) -> SlfProblem {
  line = match problem {
    :empty_word(arc) | :bad_weight(arc) | :goes_backward(arc) | :huge_weight(arc) => @lines.get(arc)
    :no_such_node(_) | :cycle(_) | :no_path | :too_large => none
  }

  SlfProblem { line, reason: :lattice(problem) }
}
