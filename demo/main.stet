// Indexes two voice messages, and finds a phrase that the recognizer's best guess missed.

import lattices { Arc, Index, Lattice }

// Positions are in milliseconds, and these weights are plain probabilities.
fn monday() -> Lattice {
  arcs = [
    Arc { from: 0, to: 1, word: "wreck", weight: :linear(0.4) },
    Arc { from: 1, to: 2, word: "a", weight: :linear(1.0) },
    Arc { from: 2, to: 4, word: "nice", weight: :linear(1.0) },
    Arc { from: 4, to: 6, word: "beach", weight: :linear(1.0) },

    // These two ways to hear "recognize speech" are each less likely than that, but not together.
    Arc { from: 0, to: 3, word: "recognize", weight: :linear(0.25) },
    Arc { from: 3, to: 5, word: none, weight: :linear(1.0) },
    Arc { from: 0, to: 5, word: "recognize", weight: :linear(0.35) },
    Arc { from: 5, to: 6, word: "speech", weight: :linear(1.0) },
  ]

  Lattice.new([0, 250, 330, 640, 720, 700, 1200], arcs, start: 0, end: 6)
}

// These weights are log likelihoods, as most recognizers give them.
fn tuesday() -> Lattice {
  arcs = [
    Arc { from: 0, to: 1, word: "we", weight: :log(-212.0) },
    Arc { from: 1, to: 2, word: "recognize", weight: :log(-840.5) },
    Arc { from: 2, to: 3, word: "each", weight: :log(-401.0) },
    Arc { from: 2, to: 3, word: "speech", weight: :log(-402.5) },
  ]

  Lattice.new([0, 180, 900, 1350], arcs, start: 0, end: 3)
}

fn main() {
  var index = Index.new()
  for (name, lattice) in [("monday", monday()), ("tuesday", tuesday())] {
    words = lattice.best_transcript().map(word => word.text)
    Console.print("{name} was heard as: {words.join(" ")}")
    index.add(name, lattice)
  }

  results = index.search("recognize speech")
  Console.print("\nWhere \"recognize speech\" may have been said:")
  for at in results.locations {
    Console.print("  {at.probability.to_fixed(2)}  {at.document}, {at.span.start}-{at.span.end} ms")
  }

  Console.print("\nExpected occurrences:")
  for count in results.counts {
    Console.print("  {count.expected_count.to_fixed(2)}  {count.document}")
  }
}
