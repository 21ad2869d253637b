// Searches an index for long lists of spellings, within a limit on memory.

import lattices { Arc, Index, Lattice, Results }
import random
import tasks
import ./helpers { timed }

fn main() {
  for seed in 0..12 { drawn_search(seed) }
  one_word_repeated()
  pairs_that_are_not_said()
}

// With few words, most spellings are repeats, and lead to most documents. With many, few do.
fn drawn_search(seed: Int) {
  var rng = random.new(seed)
  vocabulary = [1, 4, 12, 200][seed % 4]
  longest = 1 + seed / 4
  paths = List.filled_by(2000, _ => drawn_words(1 + rng.below(6), vocabulary, edit rng))
  spellings = List.filled_by(1000, _ => {
    drawn_words(1 + rng.below(longest), vocabulary, edit rng).join(" ")
  })

  _ = search("{vocabulary} words, up to {longest} at a time", paths, spellings)
}

fn drawn_words(count: Int, vocabulary: Int, edit rng: random.Rng) -> List<Text> {
  List.filled_by(count, _ => "w{rng.below(vocabulary)}")
}

fn one_word_repeated() {
  paths = List<List<Text>>.filled(10_000, ["w"])
  results = search("one word, repeated", paths, List.filled(10_000, "w"))
  if results != index_of(paths).search("w") { panic("repeats should change nothing") }
}

fn pairs_that_are_not_said() {
  words = List.filled_by(100, number => "w{number}")
  var backward = List<Text>()
  for later in 0..words.size {
    for earlier in 0..later { backward.push("{words[later]} {words[earlier]}") }
  }

  results = search("pairs that aren't said", List.filled(10_000, words), backward)
  if not results.locations.is_empty() { panic("nothing should be found") }
}

// Each document has just one path.
fn index_of(paths: [List<Text>]) -> Index {
  var index = Index.new()
  for number, words in paths {
    var arcs = List<Arc>()
    for from, word in words {
      arcs.push(Arc { from, to: from + 1, word, weight: :linear(1.0) })
    }

    positions = List.filled_by(words.size + 1, node => node)
    index.add("{number}", Lattice.new(positions, arcs, start: 0, end: words.size))
  }

  index
}

// The limit is a sum, with room for one small document, the list, and each document's results. So
// nothing may be kept for each pair of a spelling and a document.
fn search(job: Str, paths: [List<Text>], spellings: [Text]) -> Results {
  index = index_of(paths)
  memory = 1_000_000 + 400 * spellings.size + 1000 * paths.size
  timed("{job}, {spellings.size} spellings", () => {
    tasks.isolated(limits: tasks.Limits { memory }, () => index.search_any(spellings))
  })
}
