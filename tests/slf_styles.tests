// Writes random lattices down as different recognizers might, without the package's own writer.

import lattices { Arc, Lattice, SlfOptions }
import random
import ./fixtures { random_sample }
import ./model { Sample, probability_of }

// The text, which ends with its last node or link line, and the lattice that it means.
data Written { text: Text, sample: Sample }

data Header { acscale: F64, lmscale: F64, prscale: F64, wdpenalty: F64, base: F64 }

// An empty word stands for no `W` at all.
const words: List<Text> = ["", "", "", "!NULL", "<sil>", "a", "a", "b", "é \"c\\"]

fn pick<T: Copy + Owned>(choices: [T], edit rng: random.Rng) -> T {
  choices[rng.below(choices.size)]
}

// Each character is plain or escaped, in either way, and the whole may be in quotes.
fn field(names: [Str], value: Str, edit rng: random.Rng) -> Text {
  quote = pick(["", "\""], edit rng)
  var text = "{names[rng.below(names.size)]}={quote}"
  for char in value.chars {
    if rng.chance(0.05) {
      for byte in "{char}".bytes { text.add("\\{Int(byte).to_radix(8, width: 3)}") }
    } else {
      must_escape = char is '"' | '\\' or (char == ' ' and quote == "")
      if must_escape or (not char.is_digit() and rng.chance(0.05)) { text.add("\\") }
      text.push_char(char)
    }
  }

  text + quote
}

fn line(first: Str, take others: List<Text>, edit rng: random.Rng) -> Text {
  if rng.chance(0.2) { others.push(`v="W=x a=1"`) }
  rng.shuffle(edit others)
  var text = "{pick(["", "", "\n", "# I=0 \"\r\n"], edit rng)}{first}"
  for other in others { text.add("{pick([" ", "\t", " \t "], edit rng)}{other}") }
  text + pick(["\n", "\r\n", " \n"], edit rng)
}

fn header_lines(sample: Sample, header: Header, edit rng: random.Rng) -> List<Text> {
  fields: List<Text> = [
    field(["N", "NODES"], "{sample.positions.size}", edit rng),
    field(["L", "LINKS"], "{sample.arcs.size}", edit rng),
    "start={sample.start} end={sample.end}",
    "acscale={header.acscale} lmscale={header.lmscale} prscale={header.prscale}",
    "wdpenalty={header.wdpenalty} base={header.base}",
  ]

  fields.map(text => line(text, [], edit rng))
}

fn written(seed: Int) -> Written {
  var sample = random_sample(seed, :linear), rng = random.new(-seed)
  header = Header {
    acscale: 2.0 * rng.float(),
    lmscale: 0.5 + 9.0 * rng.float(),
    prscale: rng.float(),
    wdpenalty: 4.0 * rng.float() - 2.0,
    base: pick([2.0, 10.0, 1.0001], edit rng),
  }

  var body = List<Text>(), node_words = List<Text>()
  for node, position in sample.positions {
    word = pick(if node == sample.start { words[..5] } else { words }, edit rng)
    var fields: List<Text> = [field(["t", "time"], "{F64(position) / 1000.0}", edit rng)]
    if word != "" { fields.push(field(["W", "WORD"], word, edit rng)) }
    body.push(line("I={node}", fields, edit rng))
    node_words.push(word)
  }

  for number, edit arc in sample.arcs {
    var fields: List<Text> = [
      field(["S", "START"], "{arc.from}", edit rng),
      field(["E", "END"], "{arc.to}", edit rng),
    ]

    own = pick(words, edit rng)
    if own != "" { fields.push(field(["W", "WORD"], own, edit rng)) }
    word = if own == "" { node_words[arc.to] } else { own }

    var score = if word == "" or word == "!NULL" { 0.0 } else { header.wdpenalty }
    terms = [
      (["a", "acoustic"], header.acscale),
      (["l", "language"], header.lmscale),
      (["r", "r"], header.prscale),
    ]

    for (names, scale) in terms {
      if rng.chance(0.3) { continue }
      term = 1.0 - 4.0 * rng.float()
      fields.push(field(names, "{term}", edit rng))
      score += scale * term
    }

    arc.weight = :linear(header.base.pow(score / header.lmscale))
    arc.word = if word == "" or word == "!NULL" or word == "<sil>" { none } else { word }
    body.push(line("J={number}", fields, edit rng))
  }

  var top = header_lines(sample, header, edit rng)
  rng.shuffle(edit top)
  rng.shuffle(edit body)
  Written { text: (top + body).join(""), sample }
}

test "however it's written, a text has the words, spans and probabilities of its paths" {
  for seed in 0..2000 {
    Written { text, sample } = written(seed)
    routes = sample.routes()
    found = Lattice.from_slf(text).words()
    expect Set.of(found.map(word => word.arc)) == Set.of(routes.flat_map(r => sample.spoken(r)))
    for word in found {
      arc = sample.arcs[word.arc]
      expect word.text == arc.word
      expect word.span.start == sample.positions[arc.from]
      expect word.span.end == sample.positions[arc.to]

      expected = probability_of(routes.filter(route => route.arcs.has(word.arc)))
      expect word.probability.is_near(expected, 1e-9 * expected)
    }
  }
}

test "however it's written, a text that's cut short is refused" {
  for seed in 0..60 {
    text = written(seed).text
    for size in 0..text.size { expect Lattice.from_slf(text.first_bytes(size)) fails }
  }
}
