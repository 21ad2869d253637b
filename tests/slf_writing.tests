// Writes lattices as SLF text, and reads them back.

import lattices { Arc, Lattice, ReservedWord, SlfOptions, Word }
import random
import ./answers { described_words, hits_of }
import ./fixtures {
  Scale, full_of_ties, lattice_from, lattice_of, phrases, random_sample, silence, word,
}
import ./model { Sample }
import ./slf_samples { edited, expect_answers_of_a, expect_answers_of_b, text_a, text_b }

fn read_back(lattice: Lattice) -> Lattice {
  Lattice.from_slf(lattice.to_slf(), SlfOptions { markers: [] })
}

fn placed(words: [Word]) -> List<(Text, Int, Int)> {
  words.map(found => (found.text, found.span.start, found.span.end))
}

test "the text has the words on its links, and scores that are relative to the best" {
  arcs = [
    Arc { from: 2, to: 0, word: "it's a\tcafé", weight: :log(-7.0) },
    Arc { from: 2, to: 0, word: none, weight: :log(-9.5) },
    word(2, 1, "dead end"),
  ]

  expect Lattice.new([1005, 20, -5], arcs, start: 2, end: 0).to_slf() == """
    VERSION=1.0
    start=1 end=0
    N=2 L=2
    I=0 t=1.005
    I=1 t=-0.005
    J=0 S=1 E=0 W=it\\'s\\040a\\011café l=0
    J=1 S=1 E=0 W=!NULL l=-2.5

    """
}

test "a lattice that was read answers the same once it's written and read back" {
  expect_answers_of_a(Lattice.from_slf(Lattice.from_slf(text_a).to_slf()))
  expect_answers_of_b(Lattice.from_slf(Lattice.from_slf(text_b).to_slf()))

  lopsided = read_back(Lattice.from_slf(edited(text_a, "a=-585", "a=-1e30")))
  expect hits_of(lopsided, ["new", "york"]) == ["100-1005 1.0000"]
  expect hits_of(lopsided, ["newark"]) == ["100-1005 0.0000"]
}

test "the scales that a caller gives don't change what was written" {
  options = SlfOptions { acscale: 0.1, lmscale: 15.0, prscale: 2.0 }
  expect_answers_of_a(Lattice.from_slf(Lattice.from_slf(text_a).to_slf(), options))
}

test "a pruned lattice is written without what it lost" {
  pruned = Lattice.from_slf(text_a).pruned(beam: 0.4)
  expect described_words(read_back(pruned).words()) == ["newark 100-1005 1.0000"]
}

fn made_by_hand(third: Str) -> Lattice {
  arcs = [word(0, 1, `"hi" there`), word(1, 2, `a\101=b`), word(2, 3, third), word(3, 4, "x\ny")]
  lattice_of([-5, 0, 1, 1, 9_007_199_254_740_993], arcs)
}

test "awkward words and positions come back exactly" {
  expect placed(read_back(made_by_hand("<s>")).words())
    == [(`"hi" there`, -5, 0), (`a\101=b`, 0, 1), ("<s>", 1, 1), ("x\ny", 1, 9_007_199_254_740_993)]
}

test "the word !NULL can't be written, unless its arc was ignored or pruned" {
  expect made_by_hand("!NULL").to_slf() fails ReservedWord { arc: 2 }
  expect "{ReservedWord { arc: 2 }}"
    == "arc 2 has the word !NULL, which SLF would read as a silence"

  lattice = lattice_of([0, 1], [word(0, 1, "!NULL", 0.0), silence(0, 1), word(0, 1, "!NULL", 0.1)])
  expect lattice.to_slf() fails ReservedWord { arc: 2 }
  expect read_back(lattice.pruned(beam: 1.0)).words() == []
}

fn expect_comes_back(text: Str, start: Int, end: Int) {
  lattice = lattice_of([start, end], [word(0, 1, text)])
  expect placed(read_back(lattice).words()) == [(text, start, end)]
}

test "any other word comes back, at any position" (text: Text, a: Int, b: Int) {
  if text != "" and text != "!NULL" { expect_comes_back(text, min(a, b), max(a, b)) }
}

test "so does any pair of ASCII characters, or of others that are easily lost" {
  chars = List.filled_by(128, code => Char(u8(code))) + "\u{85}\u{a0}\u{2028}\u{feff}😀".char_list()
  for first in chars {
    for second in chars {
      expect_comes_back("{first}{second}", Int.min_value(), Int.max_value())
    }
  }
}

fn unnumbered(words: [Word]) -> List<Word> { words.map(found => Word { ..found, arc: 0 }) }

// Not even a probability's last digit changes, so hits that tie keep their ranks.
fn expect_same_answers(lattice: Lattice, other: Lattice) {
  expect unnumbered(other.words()) == unnumbered(lattice.words())
  expect unnumbered(other.best_transcript()) == unnumbered(lattice.best_transcript())
  for phrase in phrases { expect other.find(phrase) == lattice.find(phrase) }
}

type Shape = as_drawn | full_of_ties | huge_weights

fn shaped(seed: Int, shape: Shape) -> Sample {
  var rng = random.new(-seed)
  var sample = random_sample(seed, Scale.all[rng.below(Scale.all.size)])
  match shape {
    :as_drawn => {}
    :full_of_ties => return full_of_ties(sample)
    :huge_weights => for edit arc in sample.arcs {
      if rng.chance(0.3) {
        arc.weight = :log([-1e300, -1e30, -1e11, 5e10, 5e-324][rng.below(5)])
      }
    }
  }

  sample
}

test "a random lattice, pruned or not, gives the same answers when it's read back" {
  shape = each(Shape.all)
  var compared = 0
  for seed in 0..1000 {
    lattice = lattice_from(shaped(seed, shape)) catch :huge_weight(_) { continue }
    expect_same_answers(lattice, read_back(lattice))
    pruned = lattice.pruned(beam: 1.0)
    expect_same_answers(pruned, read_back(pruned))
    compared += 1
  }

  expect compared > 500
}
