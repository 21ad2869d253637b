// Rules that span several calls. Each is proved for all arguments, and none of this is compiled.

part of lattices

// A phrase is found just when its words lie along one real path, and each hit is where they do.
pub proof fn hits_lie_on_real_paths(
  positions: [Int],
  arcs: [Arc],
  start: Int,
  end: Int,
  phrase: List<Text>,
) {
  claim if Lattice.new(positions, arcs, start, end) returns lattice {
    if lattice.find(phrase) returns hits {
      (every hit in hits { is_said(positions, arcs, start, end, phrase, hit.span) })
        and (hits.size > 0) == any span: Span { is_said(positions, arcs, start, end, phrase, span) }
    }
  }
}

// Spellings are never mixed: each hit is where one real path has all the words of one of them.
pub proof fn spellings_lie_on_real_paths(
  positions: [Int],
  arcs: [Arc],
  start: Int,
  end: Int,
  spellings: [List<Text>],
) {
  claim if Lattice.new(positions, arcs, start, end) returns lattice {
    if lattice.find_any(spellings) returns hits {
      every hit in hits {
        any phrase in spellings { is_said(positions, arcs, start, end, phrase, hit.span) }
      }
    }
  }
}

// A lattice has a hit just when one of the spellings, searched alone, has a hit in it.
pub proof fn spellings_are_found_as_they_are_alone(lattice: Lattice, spellings: [List<Text>]) {
  claim if lattice.find_any(spellings) returns hits {
    every phrase in spellings {
      if lattice.find(phrase) returns alone { alone.is_empty() or not hits.is_empty() }
    }
  }

  claim if lattice.find_any(spellings) returns hits {
    hits.is_empty() or any phrase in spellings {
      if lattice.find(phrase) returns alone { not alone.is_empty() }
    }
  }
}

// The best transcript is the words of a path from start to end, and no path is heavier.
pub proof fn best_transcript_is_heaviest(positions: [Int], arcs: [Arc], start: Int, end: Int) {
  claim if Lattice.new(positions, arcs, start, end) returns lattice {
    if lattice.best_transcript() returns words {
      any best: Walk {
        is_heaviest(arcs, best.steps, start, end)
          and are_words_along(words, positions, arcs, best.steps)
      }
    }
  }

  if Lattice.new(positions, arcs, start, end) returns lattice {
    if lattice.best_transcript() returns words {
      trellis = lattice.trellis
      prove every nodes: List<u32> {
        every path: List<u32> {
          if trellis.is_made_from(nodes, positions, arcs, start, end)
              and lattice.is_best_transcript(words, path) {
            any best: Walk {
              is_heaviest(arcs, best.steps, start, end)
                and are_words_along(words, positions, arcs, best.steps)
            }
          }
        }
      } by {
        copied = Copied { positions, arcs, start, end, trellis, nodes }
        best_path_is_heaviest(copied, path)
        words_are_the_arcs(copied, words, path)
      }
    }
  }
}

// Wherever the best transcript has a phrase, `find` has a hit that covers the same place.
pub proof fn best_transcript_is_found(lattice: Lattice, phrase: [Text], first: Int, span: Span) {
  claim if lattice.best_transcript() returns words {
    if lattice.find(phrase) returns hits {
      if has_phrase(words, first, phrase, span) {
        any hit in hits { is_same_place(hit.span, span) }
      }
    }
  }

  best_transcript_is_found_among(lattice, [phrase], phrase, first, span)
}

// So does `find_any`, for each of its spellings, whatever the others are.
pub proof fn best_transcript_is_found_among(
  lattice: Lattice,
  spellings: [List<Text>],
  phrase: List<Text>,
  first: Int,
  span: Span,
) {
  require spellings.has(phrase)

  claim if lattice.best_transcript() returns words {
    if lattice.find_any(spellings) returns hits {
      if has_phrase(words, first, phrase, span) {
        any hit in hits { is_same_place(hit.span, span) }
      }
    }
  }

  if lattice.best_transcript() returns words {
    prove every path: List<u32> {
      if lattice.is_best_transcript(words, path) and has_phrase(words, first, phrase, span) {
        lattice.says_best_at(phrase, span)
      }
    } by {
      last_node = u32(lattice.trellis.positions.size - 1)
      best_way_reads(lattice.trellis, words, path, last_node, first, phrase, phrase.size)
    }
  }
}

// No beam is narrow enough to lose a word of the best transcript.
pub proof fn pruning_keeps_the_best_words(lattice: Lattice, beam: F64) {
  require beam >= 0.0

  claim if lattice.best_transcript() returns best {
    if lattice.pruned(beam) returns pruned {
      if pruned.words() returns left {
        every word in best {
          any kept in left {
            kept.arc == word.arc and kept.text == word.text and kept.span == word.span
          }
        }
      }
    }
  }

  if lattice.best_transcript() returns best {
    prove every path: List<u32> {
      if are_words_on(best, lattice.trellis, path) { lie_along(best, lattice.trellis, path) }
    } by {
      words_lie_along(best, lattice.trellis, path)
    }
  }
}

// The words are just those of the arcs that lie on a path, with their own positions.
pub proof fn words_are_those_on_paths(positions: [Int], arcs: [Arc], start: Int, end: Int) {
  claim if Lattice.new(positions, arcs, start, end) returns lattice {
    if lattice.words() returns words {
      (every word in words {
        is_word_of(word, positions, arcs) and is_arc_on_path(arcs, start, arcs[word.arc], end)
      })
        and every index, arc in arcs {
          if arc.word is not none and is_arc_on_path(arcs, start, arc, end) {
            any word in words { word.arc == index }
          }
        }
    }
  }
}

// This isn't a claim on `from_slf`, since there it stops the release of any program that calls it.
pub proof fn accepted_text_is_complete(text: Str, options: SlfOptions) {
  claim if Lattice.from_slf(text, options) returns _ { is_complete(text) and has_body(text) }
}

// SLF text that's cut short is accepted only if it has lost no part of any node or link line.
pub proof fn cut_text_keeps_every_node_and_link(
  text: Str,
  options: SlfOptions,
  cut: Str,
  cut_options: SlfOptions,
) {
  require text.bytes.starts_with(cut)

  claim if Lattice.from_slf(text, options) returns _ {
    if Lattice.from_slf(cut, cut_options) returns _ { keeps_the_body(cut, text) }
  }

  if Lattice.from_slf(text, options) returns _ {
    if Lattice.from_slf(cut, cut_options) returns _ { complete_start_keeps_the_body(cut, text) }
  }
}

// The rest has the terms that only those rules use. Their lemmas are in laws_proof.stet.

spec fn is_word_of(word: Word, positions: [Int], arcs: [Arc]) -> Bool {
  arcs.get(word.arc) is some(arc)
    and arc.word == word.text
    and positions.get(arc.from) == word.span.start
    and positions.get(arc.to) == word.span.end
}

// Whether there's a word for each step that isn't a silence, in order, and no other.
spec fn are_words_along(words: [Word], positions: [Int], arcs: [Arc], steps: [Int]) -> Bool {
  decreases steps.size

  last = steps.last() else return words.size == 0
  earlier = steps[..steps.size - 1]
  if arcs.get(last)?.word is none { return are_words_along(words, positions, arcs, earlier) }
  word = words.last() else return false
  word.arc == last
    and is_word_of(word, positions, arcs)
    and are_words_along(words[..words.size - 1], positions, arcs, earlier)
}

// Whether the words from `first` on begin with the phrase, and it has this span.
spec fn has_phrase(words: [Word], first: Int, phrase: [Text], span: Span) -> Bool {
  phrase.size > 0
    and 0 <= first <= words.size - phrase.size
    and (every i, text in phrase { words[first + i].text == text })
    and words[first].span.start == span.start
    and words[first + phrase.size - 1].span.end == span.end
}
