// Recognizers differ in their unit of time and in where they put scores. Whichever a text uses, it
// has to give the numbers that were meant, or be refused.

import lattices { Lattice }
import ./answers { described_words }

// Where a word's score is written. A word that has none has a log weight of 0.
type Home = nowhere | link(Text) | node(Text)

const homes: List<Home> = [
  :nowhere,
  :link("a"),
  :link("acoustic"),
  :link("l"),
  :link("language"),
  :link("r"),
  :link("p"),
  :link("n"),
  :link("ngram"),
  :node("a"),
  :node("acoustic"),
  :node("l"),
  :node("language"),
  :node("r"),
]

// One of two words that compete for the same 900 ms, each on a node of its own.
data Rival { word: Text, home: Home, score: F64 }

fn Rival.weight(self) -> F64 {
  if @home is :nowhere { 1.0 } else { @score.exp() }
}

fn Rival.on_node(self) -> Text {
  if @home is :node(name) { "{name}={@score}" } else { "" }
}

fn Rival.on_link(self) -> Text {
  :link(name) = @home else return ""
  "{name}={if name == "p" { @weight() } else { @score }}"
}

fn Rival.is_read(self) -> Bool { @home is :link("a" | "acoustic" | "l" | "language" | "r") }

fn Rival.is_extra(self) -> Bool { @home is :link(_) and not @is_read() }

test "a text gives the times and probabilities that were meant, or is refused" {
  (tscale, time) =
    each(("", "0.9"), ("tscale=1", "0.9"), ("tscale=0.01", "90"), ("tscale=3", "0.3"))
  yes = Rival { word: "yes", home: each(homes), score: -1.0 }
  no = Rival { word: "no", home: each(homes), score: -3.0 }
  text = """
    N=4 L=4 {tscale}
    I=0 t=0
    I=1 t={time} W={yes.word} {yes.on_node()}
    I=2 t={time} W={no.word} {no.on_node()}
    I=3 t={time}
    J=0 S=0 E=1 {yes.on_link()}
    J=1 S=0 E=2 {no.on_link()}
    J=2 S=1 E=3
    J=3 S=2 E=3

    """

  rivals = [yes, no]
  lattice = Lattice.from_slf(text) catch problem {
    // The line that's blamed has something that would have been lost.
    match problem.line {
      some(1) => expect time != "0.9"
      some(3) => expect yes.home is :node(_)
      some(4) => expect no.home is :node(_)
      some(6) => expect yes.is_extra() and not no.is_read()
      else => expect problem.line == 7 and no.is_extra() and yes.home is not :link(_)
    }

    return
  }

  // README.md's one exception: beside a score that's read, `p`, `n` and `ngram` are ignored.
  is_any_read = rivals.any(rival => rival.is_read())
  weights = rivals.map(rival => if is_any_read and rival.is_extra() { 1.0 } else { rival.weight() })
  expect described_words(lattice.words()).sorted() == [
    "no 0-900 {(weights[1] / weights.sum()).to_fixed(4)}",
    "yes 0-900 {(weights[0] / weights.sum()).to_fixed(4)}",
  ]
}
