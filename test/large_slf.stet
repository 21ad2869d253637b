// Reads and writes SLF of real sizes and awkward shapes, checks the answers, and prints the times.

import lattices { Lattice, SlfProblem }
import random
import tasks
import ./helpers { check, timed }

// Each job takes a second or two at most, and would take minutes if its time weren't in proportion.
const time_limit = 30s

fn main() {
  million_links()
  one_long_word_for_every_link()
  many_unknown_fields()
  long_numbers()
  huge_counts()
}

// Each of 250,000 slots has four words, and the lines are shuffled.
fn million_links() {
  slots = 250_000
  var lines = List.filled_by(slots + 1, node => "I={node} t={node}.25\n")
  for link in 0..4 * slots {
    lines.push("J={link} S={link / 4} E={link / 4 + 1} W=w{link % 50_000} a=-812.5 l=-{link % 4}\n")
  }

  var rng = random.new(1)
  rng.shuffle(edit lines)
  text = "lmscale=12\nN={slots + 1} L={4 * slots}\n{lines.join("")}"
  lattice = read("a million links", text)
  written = timed("write them", () => lattice.to_slf())

  for found in [lattice, read("them back", written)] {
    hits = found.find(["w0", "w4"])
    check(hits.size == 20 and hits.all(hit => hit.probability.is_near(0.414626, 1e-6)), "the hits")
  }
}

// A copy of the word for each link would take 800 GB.
fn one_long_word_for_every_link() {
  links = 200_000
  word = "la".repeat(2_000_000)
  var text = "N=2 L={links}\nI=0 t=0\nI=1 t=1 W={word}\n"
  for link in 0..links { text.add("J={link} S=0 E=1\n") }
  hits = read("a long word that 200,000 links take", text).find([word])
  check(hits.size == 1 and hits[0].probability.is_near(1.0, 1e-9), "the long word is found")
}

fn many_unknown_fields() {
  unknown = List.filled_by(500_000, number => "x{number}=\\101")
  text = "{unknown.join("\n")}\nN=2 L=1\nI=0 t=0\nI=1 t=1\nJ=0 {unknown.join(" ")} S=0 E=1 W=a\n"
  check(read("a million unknown fields", text).contains(["a"]), "the known fields are found")
}

fn long_numbers() {
  (zeros, threes) = ("0".repeat(4_000_000), "\\063".repeat(1_000_000))
  text = "N=2 L=1\nI={zeros} t=0e{threes}\nI=1 t={zeros}.{threes}\nJ=0 S=0 E=1 W=a a=-.{threes}\n"
  words = read("numbers of millions of digits", text).words()
  check(words.size == 1 and words[0].span.end == 333, "the time is rounded")
}

fn huge_counts() {
  text = "N=1000000000 L=1000000000\nI=999999999 t=0\nJ=999999999 S=0 E=999999999\n"
  _ = read("counts of a billion", text) catch SlfProblem(problem) {
    check(problem.reason == :missing(:node, 0), "the missing node is named")
    return
  }

  panic("wrong: counts of a billion are accepted")
}

fn read(job: Str, text: Str) -> Lattice {
  timed("read {job}, {text.size / 1_000_000} MB", () => {
    tasks.isolated(limits: tasks.Limits { cpu: :total(time_limit) }, () => Lattice.from_slf(text))
  })
}
