// Follows a phrase, or several spellings of one, through a trellis.
//
// A reading is a chain of links that has the phrase's words in order, with any number of silences
// between them. There can be exponentially many, so just the best one to each node is kept.

part readings_proof

import ./frontier { Frontier, Reading, are_in_node_order }
import ./meaning {
  best_is_read, has_word, is_best_silence, is_silent, needs_every_word, reads, reads_any,
  reads_best, says_next, says_next_best,
}
import ./trellis { Link, Trellis }

pub data Search {
  spellings: List<List<u32>>,  // Those that have a reading, as positions in the vocabulary.

  // The best reading of a whole spelling to each node where one ends, in the nodes' order.
  readings: List<Reading>,

  // Every node that a reading of any start of those spellings reaches, in order.
  reached: List<u32>,
}

// Returns none if no spelling has a reading. Each is followed alone, so their words never mix.
pub fn follow_any(trellis: Trellis, spellings: [List<Text>]) -> Search? {
  // Each reading that's found is real, and none of the nodes where a real one ends is missed.
  claim if result is some(search) {
    search.readings.size > 0 and every reading in search.readings {
      reads_any(trellis, spellings, reading.from, reading.to)
    }
  }

  claim every phrase in spellings {
    every from: u32 {
      every to: u32 {
        if reads(trellis, phrase, phrase.size, from, to) {
          result is some(search) and any reading in search.readings { reading.to == to }
        }
      }
    }
  }

  claim if result is some(search) {
    (every words in search.spellings { words.size > 0 })
      and (every node in search.reached { node < trellis.positions.size })
      and every reading in search.readings {
        reading.from < reading.to and search.reached.has(reading.to)
      }
  }

  // Where a reading with no shortfall ends, the one that's kept is as good, and no longer.
  claim if result is some(search) {
    are_in_node_order(search.readings) and every phrase in spellings {
      every from: u32 {
        every to: u32 {
          if reads_best(trellis, phrase, phrase.size, from, to) {
            any reading in search.readings { reading.to == to and reading.is_best_from(from) }
          }
        }
      }
    }
  }

  var found = List<List<u32>>(), best = Frontier.new(), reached = Set<u32>()
  for done, phrase in spellings {
    invariant every to: u32 {
      if best.start_of(to) is some(from) { reads_any(trellis, spellings, from, to) }
    }

    invariant every earlier in spellings[..done] { keeps_readings_of(best, trellis, earlier) }
    invariant found.is_empty() == every to: u32 { not best.has(to) }
    invariant stays_within(best, trellis)
    invariant every node in reached { node < trellis.positions.size }

    proof best_is_read(trellis, phrase, phrase.size)
    Trail { words, ends, passed } = follow(trellis, phrase) else continue
    if found.is_empty() {
      // Taking these whole is faster than merging them into nothing.
      best = ends
      reached = passed
    } else {
      best.offer_all(ends.readings())
      reached.add_all(passed)
    }

    found.push(words)
  }

  if found.is_empty() { return none }
  readings = best.readings()
  for done, reading in readings {
    invariant every node in reached { node < trellis.positions.size }
    invariant every earlier in readings[..done] { reached.has(earlier.to) }

    reached.add(reading.to)
  }

  in_order = reached.keys().sorted()
  prove every node in reached { in_order.has(node) }
  Search { spellings: found, readings, reached: in_order }
}

// Where one phrase leads.
data Trail {
  words: List<u32>,  // The phrase, as positions in the vocabulary.
  ends: Frontier,    // The best reading of all of it to each node where one ends.
  passed: Set<u32>,  // The nodes that readings reach before they have its last word.
}

// Returns none if the phrase has no reading.
fn follow(trellis: Trellis, phrase: [Text]) -> Trail? {
  claim (result is not none) == any from: u32 {
    any to: u32 { reads(trellis, phrase, phrase.size, from, to) }
  }

  claim if result is some(trail) {
    trail.words.size == phrase.size > 0
      and has_the_readings(trail.ends, trellis, phrase, phrase.size)
      and has_the_best(trail.ends, trellis, phrase, phrase.size)
      and stays_within(trail.ends, trellis)
      and every node in trail.passed { node < trellis.positions.size }
  }

  proof needs_every_word(trellis, phrase, phrase.size)
  words = try trellis.look_up(phrase)
  var frontier = begin(trellis, words[0]), passed = Set<u32>()
  for count in 1..words.size {
    invariant has_the_readings(frontier, trellis, phrase, count)
    invariant has_the_best(frontier, trellis, phrase, count)

    frontier = advance(trellis, frontier, words[count], edit passed)
  }

  if frontier.is_empty() { return none }
  Trail { words, ends: frontier, passed }
}

// Starts a reading at each link that has the word.
fn begin(trellis: Trellis, word: u32) -> Frontier {
  proved require word < trellis.vocabulary.size

  claim stays_within(result, trellis)
  claim has_only_word(result, trellis.links, word)
  claim every link in trellis.links {
    if has_word(link, word) { result.has(link.to) }
  }

  claim every link in trellis.links { begins_best(link, word, result) }

  var frontier = Frontier.new()
  ids = trellis.links_with(word)
  for id in ids {
    link = trellis.links[id]
    frontier.offer(Reading { from: link.from, to: link.to, shortfall: link.shortfall })
  }

  frontier
}

// Extends readings over any silences, and then by one word.
fn advance(
  trellis: Trellis,
  take waiting: Frontier,
  word: u32,
  edit reached: Set<u32>,
) -> Frontier {
  proved require stays_within(waiting, trellis)
  proved require every node in reached { node < trellis.positions.size }

  spec links = trellis.links
  spec before = old waiting

  claim stays_within(result, trellis)
  claim every node in reached { node < trellis.positions.size }
  claim extends_by_word(links, before, word, result)
  claim every from: u32 {
    every to: u32 {
      if before.has(from) and says_next(links, from, word, to) { result.has(to) }
    }
  }

  claim every from: u32 {
    every middle: u32 {
      every to: u32 {
        if before.has_best(middle, from) and says_next_best(links, middle, word, to) {
          result.has_best(to, from)
        }
      }
    }
  }

  var advanced = Frontier.new()
  spec var seen: [u32] = []
  spec var earliest = 0
  proof best_waits_its_turn(links, word, before, waiting, advanced, earliest)

  // Links only lead to later nodes, so nothing can improve on the first reading that's waiting.
  while waiting.take_first() is some(reading) {
    decreases trellis.positions.size - earliest
    invariant earliest <= trellis.positions.size
    invariant every node: u32 {
      if waiting.has(node) { earliest <= node }
    }

    invariant stays_within(waiting, trellis) and stays_within(advanced, trellis)
    invariant every node in reached { node < trellis.positions.size }

    // What's waiting has only stepped over silences, and what has advanced has said the word too.
    invariant extends_by_silence(links, before, waiting)
    invariant extends_by_word(links, before, word, advanced)
    invariant every node: u32 {
      if before.has(node) { seen.has(node) or waiting.has(node) }
    }

    invariant every link in links {
      if seen.has(link.from) { is_followed(link, word, seen, waiting, advanced) }
    }

    invariant follows_best(links, word, before, waiting, advanced, earliest)
    invariant has_next_best(links, before, waiting, earliest)

    prove every from: u32 {
      every node: u32 {
        if earliest <= node <= reading.to and is_ahead(links, before, from, node) {
          node == reading.to and reading.is_best_from(from)
        }
      }
    }

    reached.add(reading.to)
    spec was_waiting = waiting
    extend(trellis, reading, word, edit waiting, edit advanced)
    proof gains_silence(links, before, reading, was_waiting, waiting)
    spec seen = seen + [reading.to]
    spec earliest = reading.to + 1
    proof best_waits_its_turn(links, word, before, waiting, advanced, earliest)
  }

  proof silence_stays_within(links, seen)
  advanced
}

// Extends a reading along each link that comes next, if that's a silence or has the word.
fn extend(
  trellis: Trellis,
  reading: Reading,
  word: u32,
  edit waiting: Frontier,
  edit advanced: Frontier,
) {
  proved require reading.to < trellis.positions.size, reading.shortfall >= 0.0

  claim waiting.keeps_best_of(old waiting) and advanced.keeps_best_of(old advanced)
  claim every link in trellis.links {
    every from: u32 {
      if link.from == reading.to and reading.is_best_from(from) {
        carries_best(link, word, from, waiting, advanced)
      }
    }
  }

  claim gains(trellis.links, reading, none, old waiting, waiting)
  claim gains(trellis.links, reading, word, old advanced, advanced)
  claim every link in trellis.links {
    if link.from == reading.to { is_followed(link, word, [], waiting, advanced) }
  }

  ids = trellis.links_from(reading.to)
  for done, id in ids {
    invariant every i in 0..done {
      is_followed(trellis.links[ids[i]], word, [], waiting, advanced)
    }

    invariant every i in 0..done {
      every from: u32 {
        if reading.is_best_from(from) {
          carries_best(trellis.links[ids[i]], word, from, waiting, advanced)
        }
      }
    }

    link = trellis.links[id]
    longer = Reading { ..reading, to: link.to, shortfall: reading.shortfall + link.shortfall }
    prove if reading.shortfall == 0.0 and link.shortfall == 0.0 { longer.shortfall == 0.0 }
    if link.word is none {
      waiting.offer(longer)
    } else if link.word == word {
      advanced.offer(longer)
    }
  }
}
