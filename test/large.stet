// Searches lattices of real sizes and awkward shapes, checks the answers, and prints the times.

import lattices { Arc, Index, Lattice }
import random
import ./helpers { check, timed }

fn main() {
  many_documents()
  long_phrase()
  silence_everywhere()
  one_crowded_place()
  slivers_everywhere()
  long_cycle()
  long_path_past_a_limit(-1.0)
  long_path_past_a_limit(1.0)
}

// An archive of 10,000 utterances, with 3 million arcs and a few very common words.
fn many_documents() {
  var rng = random.new(1), index = Index.new(), expected = 0.0
  timed("index 10,000 lattices of 300 arcs", () => {
    for number in 0..10_000 {
      lattice = utterance(edit rng, 60)
      for word in lattice.words() {
        if word.text == "w1" { expected += word.probability }
      }

      index.add("utterance {number}", lattice)
    }
  })

  results = timed("search them for the commonest word", () => index.search("w1"))
  check(results.counts.sum(count => count.expected_count).is_near(expected, 1e-6), "total count")
  _ = timed("search them for three common words", () => index.search("w1 w2 w1"))

  timed("search them for 1,000 phrases from their best transcripts", () => {
    for number in 0..1000 {
      name = "utterance {number}"
      best = index.get(name)?.best_transcript() else panic("it was added")
      found = index.search_words(best[..4].map(word => word.text))
      check(found.locations.any(at => at.document == name), "best transcript of {name}")
    }
  })
}

// An hour of speech, searched for the whole of its own best transcript.
fn long_phrase() {
  var rng = random.new(2)
  lattice = utterance(edit rng, 24_000)
  best = lattice.best_transcript().map(word => word.text)
  hits = timed("search for a phrase of {best.size} words", () => lattice.find(best))
  check(hits.size == 1, "the whole transcript is found once")
}

fn utterance(edit rng: random.Rng, last: Size) -> Lattice {
  var arcs = List<Arc>()
  for from in 0..last {
    for choice in 0..5 {
      rank = F64(50_000).pow(rng.float()).floor()  // Zipf's law
      word: Text? = if choice == 4 and rng.chance(0.5) { none } else { "w{rank}" }
      to = min(from + 1 + rng.below(choice + 1), last)
      arcs.push(Arc { from, to, word, weight: :log(-F64(to - from) * (80.0 + 3.0 * rng.float())) })
    }
  }

  Lattice.new(List.filled_by(last + 1, node => node * 150), arcs, start: 0, end: last)
}

// Every slot can be silent, so each "a" forms the phrase with each later "b", in 45 billion spans.
fn silence_everywhere() {
  slots = 300_000
  var arcs = List<Arc>()
  for from in 0..slots {
    (a, b) = if from % 2 == 0 { (0.5, 0.25) } else { (0.25, 0.5) }
    arcs.push(Arc { from, to: from + 1, word: "a", weight: :linear(a) })
    arcs.push(Arc { from, to: from + 1, word: "b", weight: :linear(b) })
    arcs.push(Arc { from, to: from + 1, word: none, weight: :linear(0.25) })
  }

  positions = List.filled_by(slots + 1, node => node)
  lattice = timed("make one lattice of 900,000 arcs", () => Lattice.new(positions, arcs, 0, slots))
  hits = timed("search it for two words", () => lattice.find(["a", "b"]))
  check(hits.size == slots / 2, "a hit for each time that the best transcript has the phrase")

  // Far from the start, the last word so far is "a" with probability 0.6 after an even slot, and
  // 0.4 after an odd one. So each two slots finish the phrase 0.6 * 0.5 + 0.4 * 0.25 times.
  check(hits.sum(hit => hit.expected_count).is_near(0.4 * F64(slots / 2), 1.0), "total count")

  pruned = timed("prune it", () => lattice.pruned(beam: 0.5))
  check(pruned.words().size == slots, "only the best path is left")
}

// A million arcs at one position make a single place, which half of the paths reach many times.
fn one_crowded_place() {
  slots = 500_000
  var arcs: List<Arc> = [Arc { from: 0, to: slots, word: "other", weight: :linear(1.0) }]
  for from in 0..slots {
    arcs.push(Arc { from, to: from + 1, word: "a", weight: :linear(0.5) })
    arcs.push(Arc { from, to: from + 1, word: "b", weight: :linear(0.5) })
  }

  lattice = Lattice.new(List.filled(slots + 1, 0), arcs, 0, slots)
  hits = timed("search a million arcs in one place", () => lattice.find(["a", "b", "a"]))
  check(hits.size == 1 and hits[0].probability.is_near(0.5, 1e-9), "each path is counted once")
}

// Two paths take turns to hear "five", and each mention overlaps both of its neighbors by 10 ms.
fn slivers_everywhere() {
  slots = 500_000
  end = 2 * slots - 1
  var positions = List.filled(end + 1, 0), arcs = List<Arc>()
  positions[end] = 300 * slots
  for path, share in [0.55, 0.45] {
    var from = 0
    for slot in 0..slots {
      is_five = slot % 2 == path
      to = if slot == slots - 1 { end } else { 2 * slot + 1 + path }
      if to != end {
        positions[to] = 300 * (slot + 1) + if is_five { 5 } else { -5 }
      }

      word = if is_five { "five" } else { "nine" }
      arcs.push(Arc { from, to, word, weight: :linear(if slot == 0 { share } else { 1.0 }) })
      from = to
    }
  }

  lattice = Lattice.new(positions, arcs, 0, end)
  hits = timed("search a million arcs that overlap by slivers", () => lattice.find(["five"]))
  check(hits.size == slots, "a hit for each mention")
  check(hits[..slots / 2].all(hit => hit.probability.is_near(0.55, 1e-9)), "the best path's hits")
  check(hits[slots / 2..].all(hit => hit.probability.is_near(0.45, 1e-9)), "the other path's hits")
}

// The only cycle passes through every one of a million nodes.
fn long_cycle() {
  size = 1_000_000
  arcs = List.filled_by(size, from => {
    Arc { from, to: (from + 1) % size, word: "again", weight: :log(-1.0) }
  })

  length = timed("refuse a cycle of a million arcs", () => {
    _ = Lattice.new(List.filled(size, 0), arcs, 0, size - 1) catch problem {
      return if problem is :cycle(nodes) { nodes.size } else { 0 }
    }

    0
  })

  check(length == size, "the whole cycle is reported")
}

// No one of a million arcs is near a limit, but together they're past it.
fn long_path_past_a_limit(sign: F64) {
  size = 1_000_000
  arcs = List.filled_by(size, from => {
    log_weight = sign * if from == 1234 { 3e5 } else { 2e5 }
    Arc { from, to: from + 1, word: "far", weight: :log(log_weight) }
  })

  named = timed("refuse a path of a million arcs that adds up to {sign * 2e11}", () => {
    _ = Lattice.new(List.filled(size + 1, 0), arcs, 0, size) catch problem {
      return problem == :huge_weight(1234)
    }

    false
  })

  check(named, "the arc that stands out is named")
}
