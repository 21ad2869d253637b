// Searches the graphs of alternative readings that speech and handwriting recognizers produce.
//
// This file has the calls on one lattice, and index.stet has those on many.

pub module

must only panic explicitly
must terminate

part index, core/hits, core/index_terms, core/lattice_terms, core/laws, core/laws_proof

import unicode
import ./core/counting { Counter }
import ./core/flow { Flow, both }
import ./core/frontier { Reading, are_in_node_order }
import ./core/heaviest { best_path_is_heaviest, is_heaviest, steps_of }
import ./core/input { has_moderate_weights }
import ./core/limits { find_huge_weight, is_to_blame, is_within_limits }
import ./core/meaning {
  best_is_read, is_best_silence, is_same_place, needs_every_word, reads, reads_any, reads_at,
  reads_best,
}
import ./core/places { Ending, Place, combine, covers_from_behind }
import ./core/readings { Search, follow_any }
import ./core/saying { Copied, is_said, says_the_same }
import ./core/span
import ./core/trellis { Link, Trellis, part_reads_less }
import ./core/walks { Walk, is_arc_on_path, is_valid }
import ./slf/listing { complete_start_keeps_the_body, has_body, is_complete, keeps_the_body }
import ./slf/options as slf_options
import ./slf/problem as slf_problem
import ./slf/reader { Contents }
import ./slf/writer

pub type Arc = input.Arc
pub type Weight = input.Weight
pub type Problem = input.Problem
pub type Span = span.Span
pub type SlfOptions = slf_options.SlfOptions
pub type SlfProblem = slf_problem.SlfProblem
pub type SlfReason = slf_problem.SlfReason
pub type SlfPart = slf_problem.SlfPart
pub type ReservedWord = slf_problem.ReservedWord

// A word that the recognizer considered, with the share of all the weight that passes through its
// arc. `arc` is an index into the arcs that the lattice was made from.
pub data Word { text: Text, span: Span, probability: F64, arc: Int }

// A place where a phrase may have been said.
pub data Hit {
  // Where the phrase lies in the reading that marks the place.
  span: Span,

  // The share of all the weight that's on paths which have the phrase here at least once.
  probability: F64,

  // The mean number of occurrences here. It's more than the probability if some path has several.
  expected_count: F64,
}

// One document's alternative readings. Each path from its start to its end is a transcript.
pub type Lattice { trellis: Trellis, flow: Flow }
  claim @flow.fits(@trellis)

// Node n is at `positions[n]`, in any unit, such as milliseconds or pixels along a line. Nodes and
// arcs can be in any order, and those that are on no path from start to end are ignored.
//
// It fails with `:huge_weight` if the log weights add up to less than -1e11 on every path, or the
// positive ones add up to more than 1e11 on any.
pub fn Lattice.new(positions: [Int], arcs: [Arc], start: Int, end: Int) -> Lattice fails Problem {
  claim if input.has_cycle(arcs) { fails }
  claim if succeeds { is_valid(positions, arcs, start, end) }
  claim if succeeds { is_within_limits(arcs, start, end) }
  claim if is_valid(positions, arcs, start, end)
      and has_moderate_weights(arcs)
      and is_within_limits(arcs, start, end) {
    succeeds
  }

  claim if fails :huge_weight(arc) {
    is_valid(positions, arcs, start, end)
      and not is_within_limits(arcs, start, end)
      and is_to_blame(arcs, arc, start, end)
  }

  // It has just the arcs that lie on a path, with their words, positions and weights.
  claim if succeeds {
    result.trellis.is_weighed_by(arcs) and any nodes: List<u32> {
      result.trellis.is_made_from(nodes, positions, arcs, start, end)
    }
  }

  // The lattice says just what the paths from start to end do, and in the same places.
  claim if succeeds {
    every phrase: List<Text> {
      every span: Span {
        result.says_at(phrase, span) == is_said(positions, arcs, start, end, phrase, span)
      }
    }
  }

  lattice = Lattice.build(positions, arcs, start, end, owners: [])
  spec trellis = lattice.trellis
  prove every nodes: List<u32> {
    every phrase: List<Text> {
      every span: Span {
        if trellis.is_made_from(nodes, positions, arcs, start, end) {
          reads_at(trellis, phrase, span) == is_said(positions, arcs, start, end, phrase, span)
        }
      }
    }
  } by {
    says_the_same(Copied { positions, arcs, start, end, trellis, nodes }, phrase, span)
  }

  lattice
}

// Reads text in HTK's Standard Lattice Format. Positions are in milliseconds, and each arc has its
// link's number.
pub fn Lattice.from_slf(text: Str, options: SlfOptions = SlfOptions {}) -> Lattice
    fails SlfProblem {
  contents = Contents.read(text, options)

  // Many links may take one long word from a node, so their arcs share it.
  Lattice.build(
    contents.positions, contents.arcs, contents.start, contents.end, contents.owners,
  ) catch problem {
    fail contents.locate(problem)
  }
}

// Writes it in HTK's Standard Lattice Format, taking positions as milliseconds. Nodes and arcs get
// new numbers, and the scores give each path the share of the weight that it has here.
pub fn Lattice.to_slf(self) -> Text fails ReservedWord {
  claim fails == any link in @trellis.links { @trellis.text_of(link) == "!NULL" }

  writer.write(@trellis)
}

// Returns a smaller lattice, with just the arcs that lie on a path whose log weight is within
// `beam` of the best path's. The best transcript always stays. Probabilities become shares of
// what's left.
pub fn Lattice.pruned(self, beam: F64) -> Lattice {
  require beam >= 0.0

  // It says nothing that this one doesn't, and still has the best path.
  claim every phrase: List<Text> {
    every span: Span {
      if result.says_at(phrase, span) { @says_at(phrase, span) }
    }
  }

  claim every path: List<u32> {
    if @trellis.is_best_way(path, 0, @trellis.positions.size - 1) {
      result.trellis.has_path_of(@trellis, path)
    }
  }

  trellis = @trellis.pruned(beam)
  prove every nodes: List<u32> {
    every phrase: List<Text> {
      every from: u32 {
        every to: u32 {
          if trellis.is_part_of(@trellis, nodes) and reads(trellis, phrase, phrase.size, from, to) {
            from < nodes.size
              and to < nodes.size
              and reads(@trellis, phrase, phrase.size, nodes[from], nodes[to])
          }
        }
      }
    }
  } by {
    part_reads_less(trellis, @trellis, nodes, phrase, phrase.size, from, to)
  }

  Lattice { flow: Flow.new(trellis), trellis }
}

// Returns every word that's on some path, in order of where it ends.
pub fn Lattice.words(self) -> List<Word> {
  claim every word in result {
    any link in @trellis.links { is_word_on(word, @trellis, link) }
  }

  claim every link in @trellis.links {
    link.word is none or any word in result { is_word_on(word, @trellis, link) }
  }

  claim every word in result { 0.0 <= word.probability <= 1.0 }
  claim every i in 0..result.size {
    every j in 0..i { result[j].span.end <= result[i].span.end }
  }

  var words = List<Word>()
  for id in 0..@trellis.links.size {
    invariant every word in words {
      id > 0 and word.span.end <= @trellis.positions[@trellis.links[id - 1].to]
    }

    if @word_on(id) is some(word) { words.push(word) }
  }

  words
}

// Returns the words on the heaviest path, which is the recognizer's best guess.
pub fn Lattice.best_transcript(self) -> List<Word> {
  claim every word in result { 0.0 <= word.probability <= 1.0 }
  claim any path: List<u32> { @is_best_transcript(result, path) }

  var words = List<Word>()
  path = @trellis.best_path()
  for done, id in path {
    invariant are_words_on(words, @trellis, path[..done])

    if @word_on(id) is some(word) { words.push(word) }
  }

  words
}

// Whether some path has the phrase's words in a row, with nothing but silence between them.
pub fn Lattice.contains(self, phrase: [Text]) -> Bool {
  claim result == @says(phrase)

  @contains_any([copy phrase])
}

// Whether it contains any of these spellings, each of which is a phrase.
pub fn Lattice.contains_any(self, spellings: [List<Text>]) -> Bool {
  claim result == @says_any(spellings)

  follow_any(@trellis, spellings) is not none
}

// Returns the places where a phrase may have been said, likeliest first, and then earliest first.
pub fn Lattice.find(self, phrase: [Text]) -> List<Hit> {
  claim identical(result, @find_any([copy phrase]))
  claim result.is_empty() == not @says(phrase)
  claim every hit in result { @says_at(phrase, hit.span) }
  claim every i in 0..result.size {
    every j in 0..i { not is_same_place(result[i].span, result[j].span) }
  }

  claim every hit in result { 0.0 <= hit.probability <= 1.0 and hit.expected_count >= 0.0 }
  claim every i in 0..result.size {
    every j in 0..i { ranks_above(result[j], result[i]) }
  }

  // No mention is lost: wherever the phrase can end, a reading that ends there has a hit.
  claim every from: u32 {
    every to: u32 {
      if reads(@trellis, phrase, phrase.size, from, to) {
        any hit in result { @says_around(phrase, hit.span, to) }
      }
    }
  }

  // Nor is any that a best path has, even where a shorter reading ties with it.
  claim every span: Span {
    if @says_best_at(phrase, span) {
      any hit in result { is_same_place(hit.span, span) }
    }
  }

  @find_any([copy phrase])
}

// Like `find`, but a reading of any of the spellings is a reading of the search. So a place has one
// hit, with the weight of them all.
pub fn Lattice.find_any(self, spellings: [List<Text>]) -> List<Hit> {
  claim result.is_empty() == not @says_any(spellings)
  claim every hit in result { @says_any_at(spellings, hit.span) }
  claim every i in 0..result.size {
    every j in 0..i { not is_same_place(result[i].span, result[j].span) }
  }

  claim every hit in result { 0.0 <= hit.probability <= 1.0 and hit.expected_count >= 0.0 }
  claim every i in 0..result.size {
    every j in 0..i { ranks_above(result[j], result[i]) }
  }

  // No mention is lost: wherever a spelling can end, a reading that ends there has a hit.
  claim every from: u32 {
    every to: u32 {
      if reads_any(@trellis, spellings, from, to) {
        any hit in result { @says_any_around(spellings, hit.span, to) }
      }
    }
  }

  // Nor is any that a best path has, even where a shorter reading ties with it.
  claim every phrase in spellings {
    every span: Span {
      if @says_best_at(phrase, span) {
        any hit in result { is_same_place(hit.span, span) }
      }
    }
  }

  search = follow_any(@trellis, spellings) else {
    prove every phrase in spellings {
      every span: Span { not @says_best_at(phrase, span) }
    } by {
      best_is_read(@trellis, phrase, phrase.size)
    }

    return []
  }

  places = @places_of(search.readings)
  prove every phrase in spellings {
    every span: Span {
      if @says_best_at(phrase, span) {
        any place in places { is_same_place(place.span, span) }
      }
    }
  }

  hits = @hits_at(places, search)
  prove every reading in search.readings {
    any hit in hits { @says_any_around(spellings, hit.span, reading.to) }
  }

  prove every i in 0..hits.size {
    every j in 0..i { not is_same_place(hits[i].span, hits[j].span) }
  }

  likeliest_first(hits)
}

// The rest has the helpers of those calls.

// Like `Lattice.new`, but arcs can share their words, as `Trellis.new` describes.
fn Lattice.build(positions: [Int], arcs: [Arc], start: Int, end: Int, owners: [Size]) -> Lattice
    fails Problem {
  proved require every owner in owners { owner < arcs.size }

  // Sharing makes no difference to which lattices are refused.
  claim if input.has_cycle(arcs) { fails }
  claim if succeeds { is_valid(positions, arcs, start, end) }
  claim if succeeds { is_within_limits(arcs, start, end) }
  claim if is_valid(positions, arcs, start, end)
      and has_moderate_weights(arcs)
      and is_within_limits(arcs, start, end) {
    succeeds
  }

  claim if fails :huge_weight(arc) {
    is_valid(positions, arcs, start, end)
      and not is_within_limits(arcs, start, end)
      and is_to_blame(arcs, arc, start, end)
  }

  claim if succeeds {
    result.trellis.is_weighed_by(arcs)
      and result.trellis.has_words_of(arcs, owners)
      and any nodes: List<u32> {
        result.trellis.has_shape_of(nodes, positions, arcs, start, end)
      }
  }

  trellis = Trellis.new(positions, arcs, start, end, owners)
  if find_huge_weight(trellis, arcs) is some(arc) { fail :huge_weight(arc) }
  Lattice { flow: Flow.new(trellis), trellis }
}

fn Lattice.word_on(self, id: Size) -> Word? {
  proved require id < @trellis.links.size

  claim (result is none) == (@trellis.links[id].word is none)
  claim if result is some(word) {
    is_word_on(word, @trellis, @trellis.links[id]) and 0.0 <= word.probability <= 1.0
  }

  link = @trellis.links[id]
  Word {
    text: try @trellis.text_of(link),
    span: @trellis.span(link.from, link.to),
    probability: both(@flow.through[link.to], @flow.shares[id]),
    arc: link.arc,
  }
}
