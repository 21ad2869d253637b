// Follows a phrase through a trellis.
//
// A reading is a chain of links that has the phrase's words in order, with any number of silences
// between them. There can be exponentially many, so just the best one to each node is kept.

import sorted { SortedMap }
import ./trellis { Link, Trellis }

// A reading from the start of its first word to the node that it has reached, with the sum of its
// links' shortfalls.
pub data Reading { from: u32, to: u32, shortfall: F64 }

// The best reading to each node that has one.
type Frontier = SortedMap<u32, Reading>

pub data Search {
  // The best reading of the whole phrase to each node where one ends, in the nodes' order.
  readings: List<Reading>,

  // Every node that a reading of any start of the phrase reaches, in order.
  reached: List<u32>,
}

pub fn follow(trellis: Trellis, phrase: [u32]) -> Search {
  require not phrase.is_empty()

  var frontier = Frontier.new(), reached = Set<u32>()
  for id in trellis.links_with(phrase[0]) {
    link = trellis.links[id]
    offer(edit frontier, Reading { from: link.from, to: link.to, shortfall: link.shortfall })
  }

  for word in phrase[1..] { frontier = advance(trellis, frontier, word, edit reached) }

  reached.extend(frontier.keys())
  Search { readings: frontier.values(), reached: reached.keys().sorted() }
}

// Extends readings over any silences, and then by one word.
fn advance(
  trellis: Trellis,
  take waiting: Frontier,
  word: u32,
  edit reached: Set<u32>,
) -> Frontier {
  var advanced = Frontier.new()

  // Links only lead to later nodes, so nothing can improve on the first reading that's waiting.
  while waiting.pop_first() is some(entry) {
    reading = entry.value
    reached.add(reading.to)
    for id in trellis.links_from(reading.to) {
      link = trellis.links[id]
      if link.word is none {
        offer(edit waiting, reading.along(link))
      } else if link.word == word {
        offer(edit advanced, reading.along(link))
      }
    }
  }

  advanced
}

fn Reading.along(self, link: Link) -> Reading {
  Reading { from: @from, to: link.to, shortfall: @shortfall + link.shortfall }
}

fn offer(edit frontier: Frontier, reading: Reading) {
  if frontier.get(reading.to) is some(kept) and not reading.is_better_than(kept) { return }
  _ = frontier.put(reading.to, reading)
}

// Of two equally good readings that end together, the shorter is the more exact location.
fn Reading.is_better_than(self, other: Reading) -> Bool {
  @shortfall < other.shortfall or (@shortfall == other.shortfall and @from > other.from)
}
