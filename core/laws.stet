// Rules that span several calls. Each is proved for all arguments, and none of this is compiled.

part of lattices

// The best transcript is the words of a path from start to end, and no path is heavier.
pub proof fn best_transcript_is_heaviest(positions: [Int], arcs: [Arc], start: Int, end: Int) {
  claim if Lattice.new(positions, arcs, start, end) returns lattice {
    if lattice.best_transcript() returns words {
      any best: Walk {
        is_heaviest(arcs, best.steps, start, end)
          and are_words_along(words, positions, arcs, best.steps)
      }
    }
  }

  if Lattice.new(positions, arcs, start, end) returns lattice {
    if lattice.best_transcript() returns words {
      trellis = lattice.trellis
      prove every nodes: List<u32> {
        every path: List<u32> {
          if trellis.is_made_from(nodes, positions, arcs, start, end)
              and lattice.is_best_transcript(words, path) {
            any best: Walk {
              is_heaviest(arcs, best.steps, start, end)
                and are_words_along(words, positions, arcs, best.steps)
            }
          }
        }
      } by {
        copied = Copied { positions, arcs, start, end, trellis, nodes }
        best = Walk { steps: steps_of(trellis.links, path) }
        best_path_is_heaviest(copied, path)
        words_are_the_arcs(copied, words, path)
        prove is_heaviest(arcs, best.steps, start, end)
          and are_words_along(words, positions, arcs, best.steps)
      }
    }
  }
}

// The words are just those of the arcs that lie on a path, with their own positions.
pub proof fn words_are_those_on_paths(positions: [Int], arcs: [Arc], start: Int, end: Int) {
  claim if Lattice.new(positions, arcs, start, end) returns lattice {
    if lattice.words() returns words {
      (every word in words {
        is_word_of(word, positions, arcs) and is_arc_on_path(arcs, start, arcs[word.arc], end)
      })
        and every index, arc in arcs {
          if arc.word is not none and is_arc_on_path(arcs, start, arc, end) {
            any word in words { word.arc == index }
          }
        }
    }
  }
}

spec fn is_word_of(word: Word, positions: [Int], arcs: [Arc]) -> Bool {
  arcs.get(word.arc) is some(arc)
    and arc.word == word.text
    and positions.get(arc.from) == word.span.start
    and positions.get(arc.to) == word.span.end
}

// Whether there's a word for each step that isn't a silence, in order, and no other.
spec fn are_words_along(words: [Word], positions: [Int], arcs: [Arc], steps: [Int]) -> Bool {
  decreases steps.size

  last = steps.last() else return words.size == 0
  earlier = steps[..steps.size - 1]
  if arcs.get(last)?.word is none { return are_words_along(words, positions, arcs, earlier) }
  word = words.last() else return false
  word.arc == last
    and is_word_of(word, positions, arcs)
    and are_words_along(words[..words.size - 1], positions, arcs, earlier)
}

// The same, in terms of a trellis's links.
spec fn are_words_on(words: [Word], trellis: Trellis, path: [u32]) -> Bool {
  decreases path.size

  last = path.last() else return words.size == 0
  link = trellis.links.get(last) else return false
  earlier = path[..path.size - 1]
  if link.word is none { return are_words_on(words, trellis, earlier) }
  word = words.last() else return false
  is_word_on(word, trellis, link) and are_words_on(words[..words.size - 1], trellis, earlier)
}

spec fn is_word_on(word: Word, trellis: Trellis, link: Link) -> Bool {
  word.arc == link.arc
    and link.word is some(own)
    and trellis.vocabulary.position(word.text) == Int(own)
    and trellis.positions.get(link.from) == word.span.start
    and trellis.positions.get(link.to) == word.span.end
}

spec fn Lattice.is_best_transcript(self, words: [Word], path: [u32]) -> Bool {
  @trellis.is_best_way(path, 0, @trellis.positions.size - 1) and are_words_on(words, @trellis, path)
}

proof fn words_are_the_arcs(copied: Copied, words: [Word], path: [u32]) {
  require copied.is_faithful(), are_words_on(words, copied.trellis, path)

  decreases path.size

  claim are_words_along(words, copied.positions, copied.arcs, steps_of(copied.trellis.links, path))

  links = copied.trellis.links
  last = path.last() else return
  link = links[last]
  earlier = path[..path.size - 1]
  prove steps_of(links, path)[..earlier.size] == steps_of(links, earlier)
  words_are_the_arcs(
    copied,
    if link.word is none { words } else { words[..words.size - 1] },
    earlier,
  )
}
