// Searches the graphs of alternative readings that speech and handwriting recognizers produce.

pub module

import ./core/flow { Flow, at_most_one }
import ./core/input
import ./core/readings { find_readings }
import ./core/span
import ./core/trellis { Trellis }

pub type Arc = input.Arc
pub type Weight = input.Weight
pub type Problem = input.Problem
pub type Span = span.Span

// A word that the recognizer considered, with the share of all the weight that passes through its
// arc. `arc` is an index into the arcs that the lattice was made from.
pub data Word { text: Text, span: Span, probability: F64, arc: Int }

// One document's alternative readings. Each path from its start to its end is a transcript.
pub type Lattice { trellis: Trellis, flow: Flow }

// Node n is at `positions[n]`, in any unit, such as milliseconds or pixels along a line. Nodes and
// arcs can be in any order, and those that are on no path from start to end are ignored.
pub fn Lattice.new(positions: [Int], arcs: [Arc], start: Int, end: Int) -> Lattice fails Problem {
  trellis = Trellis.new(positions, arcs, start, end)
  Lattice { flow: Flow.new(trellis), trellis }
}

// Returns every word that's on some path, in order of where it ends.
pub fn Lattice.words(self) -> List<Word> {
  var words = List<Word>()
  for id in 0..@trellis.links.size {
    if @word_on(id) is some(word) { words.push(word) }
  }

  words
}

// Returns the words on the heaviest path, which is the recognizer's best guess.
pub fn Lattice.best_transcript(self) -> List<Word> {
  @trellis.best_path().filter_map(id => @word_on(id))
}

// Whether some path has the phrase's words in a row, with nothing but silence between them.
pub fn Lattice.contains(self, phrase: [Text]) -> Bool {
  words = @trellis.look_up(phrase) else return false
  not find_readings(@trellis, words).is_empty()
}

fn Lattice.word_on(self, id: Size) -> Word? {
  link = @trellis.links[id]
  Word {
    text: @trellis.vocabulary.key_at(try link.word),
    span: Span { start: @trellis.positions[link.from], end: @trellis.positions[link.to] },
    probability: at_most_one(@flow.through[link.to] * @flow.shares[id]),
    arc: link.arc,
  }
}
