// Turns SLF text into what a lattice is made from.

import ../core/input { Arc, Problem }
import ./fields { null_word }
import ./listing { Listing, Numbered, has_body, is_complete }
import ./options { SlfOptions }
import ./problem { SlfProblem }
import ./scoring { Scoring }

// Its arcs have no words, since a copy of a node's word for each link that takes it could be far
// larger than the text. Arc n's word is `texts[choices[n]]`, and a silence has no choice.
pub type Contents {
  pub readonly positions: List<Int>,
  pub readonly arcs: List<Arc>,
  pub readonly start: Int,
  pub readonly end: Int,
  pub readonly texts: List<Text>,
  pub readonly choices: List<Size?>,
  lines: List<Int>,  // Where each arc's link is in the text.
}
  claim @choices.size == @arcs.size
  claim every choice in @choices {
    if choice is some(index) { index < @texts.size and @texts[index] != "" }
  }

// What a `W` field means. A marker is a silence, but it pays the word penalty.
type Label = null | marker | word(Size)

pub fn Contents.read(text: Str, options: SlfOptions) -> Contents fails SlfProblem {
  claim if succeeds {
    is_complete(text) and (result.positions.is_empty() or has_body(text))
  }

  listing = Listing.read(text)
  scoring = Scoring.new(listing.header, options)
  markers = Set.of(options.markers)
  nodes = listing.nodes

  var texts = List<Text>(), node_labels = List<Label>()
  for node in nodes {
    invariant every label in node_labels {
      if label is :word(index) { index < texts.size }
    }

    node_labels.push(label_of(node.item.word else null_word, markers, edit texts))
  }

  var arcs = List<Arc>(), choices = List<Size?>()
  for entry in listing.links {
    invariant every label in node_labels {
      if label is :word(index) { index < texts.size }
    }

    Numbered { number, line, item: link } = entry
    from = node_at(link.from, nodes.size, line)
    to = node_at(link.to, nodes.size, line)
    label = if link.word is some(own) {
      label_of(own, markers, edit texts)
    } else {
      node_labels[to]
    }

    if label is :word(index) and texts[index].is_empty() {
      fail SlfProblem { line, reason: :lattice(:empty_word(number)) }
    }

    log_weight = scoring.log_weight(link, has_word: label is not :null)
      else fail SlfProblem { line, reason: :lattice(:bad_weight(number)) }

    arcs.push(Arc { from, to, word: none, weight: :log(log_weight) })
    choices.push(if label is :word(index) { index } else { none })
  }

  start = find_terminal(listing, :start)
  end = find_terminal(listing, :end)
  if start is some(node) and node_labels[node] is :word(_) {
    fail SlfProblem { line: nodes[node].line, reason: :word_on_start }
  }

  // Without a start or an end, there's a cycle or no node at all, and `Lattice.new` says which.
  Contents {
    positions: nodes.map(node => node.item.position),
    arcs,
    start: start else 0,
    end: end else 0,
    texts,
    choices,
    lines: listing.links.map(link => link.line),
  }
}

fn label_of(word: Str, markers: Set<Text>, edit texts: List<Text>) -> Label {
  claim texts.starts_with(old texts)
  claim if result is :word(index) { index < texts.size }

  if word == null_word { return :null }
  if markers.has(word) { return :marker }
  texts.push(word)
  :word(texts.size - 1)
}

fn node_at(number: Int, node_count: Size, line: Int) -> Size fails SlfProblem {
  claim if succeeds { result == number and result < node_count }

  if not 0 <= number < node_count {
    fail SlfProblem { line, reason: :lattice(:no_such_node(number)) }
  }

  number
}

// Their names are those of the header's fields.
type Terminal = start | end

// Returns the node that the header names, or else the only one that could be the start or the end.
// It's none if no node could.
fn find_terminal(listing: Listing, terminal: Terminal) -> Size? fails SlfProblem {
  claim if succeeds and result is some(node) { node < listing.nodes.size }

  node_count = listing.nodes.size
  if listing.header.get(terminal.name) is some(field) {
    return node_at(field.int(), node_count, field.line)
  }

  var could_be = List.filled(node_count, true)
  for link in listing.links {
    inner = if terminal is :start { link.item.to } else { link.item.from }
    could_be[node_at(inner, node_count, link.line)] = false
  }

  first = try could_be.find(true)
  gap = could_be[first + 1..].find(true) else return first
  second = first + 1 + gap
  match terminal {
    :start => fail SlfProblem { line: none, reason: :several_starts(first, second) }
    :end => fail SlfProblem { line: none, reason: :several_ends(first, second) }
  }
}

// Gives a problem that `Lattice.new` found the line of the arc that it names, if it names one.
pub fn Contents.locate(self, take problem: Problem) -> SlfProblem {
  line = match problem {
    :empty_word(arc) | :bad_weight(arc) | :goes_backward(arc) | :huge_weight(arc) => @lines.get(arc)
    :no_such_node(_) | :cycle(_) | :no_path | :too_large => none
  }

  SlfProblem { line, reason: :lattice(problem) }
}
