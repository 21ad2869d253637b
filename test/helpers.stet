// What the scripts in this folder share. It has no `main`, so it isn't a script itself.

import lattices { Arc, Lattice }

pub fn check(is_right: Bool, what: Str) {
  if not is_right { panic("wrong: {what}") }
}

// Prints how long a job took.
pub fn timed<T: Owned, E>(job: Str, run: fn() -> T fails E) -> T fails E {
  start = Clock.monotonic()
  answer = run()
  Console.print("{job}: {(Clock.monotonic() - start).ms()} ms")
  answer
}

// In each slot, the best guess is one of these words, with a weight of 0.9. The rest goes to a
// silence, if it's given any, and to another word.
pub fn doubtful(words: [Text], silence: F64 = 0.0) -> Lattice {
  var arcs = List<Arc>()
  for from, word in words {
    to = from + 1
    arcs.push(Arc { from, to, word, weight: :linear(0.9) })
    arcs.push(Arc { from, to, word: "other", weight: :linear(0.1 - silence) })
    if silence > 0.0 {
      arcs.push(Arc { from, to, word: none, weight: :linear(silence) })
    }
  }

  Lattice.new(List.filled_by(words.size + 1, node => node), arcs, start: 0, end: words.size)
}
