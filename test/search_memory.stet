// Searches an index for long lists of spellings, within a limit on memory.

import lattices { Arc, Index, Lattice, Results }
import tasks

const documents = 10_000
const memory_limit = 15 << 20

fn main() {
  one_word = index_of(["w"])
  results = search("one word, repeated", one_word, List.filled(10_000, "w"))
  if results != one_word.search("w") { panic("repeats should change nothing") }

  words = List.filled_by(100, number => "w{number}")
  var backward = List<Text>()
  for later in 0..words.size {
    for earlier in 0..later { backward.push("{words[later]} {words[earlier]}") }
  }

  if not search("pairs that aren't said", index_of(words), backward).locations.is_empty() {
    panic("nothing should be found")
  }
}

// Each document's only path has these words.
fn index_of(words: [Text]) -> Index {
  arcs = List.filled_by(words.size, from => Arc {
    from,
    to: from + 1,
    word: words[from],
    weight: :linear(1.0),
  })

  lattice = Lattice.new(List.filled_by(words.size + 1, node => node), arcs, 0, words.size)
  var index = Index.new()
  for number in 0..documents { index.add("{number}", lattice) }
  index
}

fn search(job: Str, index: Index, spellings: [Text]) -> Results {
  start = Clock.monotonic()
  results =
    tasks.isolated(limits: tasks.Limits { memory: memory_limit }, () => index.search_any(spellings))
  Console.print("{job}, {spellings.size} spellings: {(Clock.monotonic() - start).ms()} ms")
  results
}
