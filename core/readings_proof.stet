// The invariants and lemmas which show that a search finds just the real readings.

part of readings

// The frontier has a real reading of the first `count` words to each node where any ends.
spec fn has_the_readings(frontier: Frontier, trellis: Trellis, phrase: [Text], count: Int) -> Bool {
  (every to: u32 {
    if frontier.start_of(to) is some(from) { reads(trellis, phrase, count, from, to) }
  })
    and every from: u32 {
      every to: u32 {
        if reads(trellis, phrase, count, from, to) { frontier.has(to) }
      }
    }
}

// Wherever the phrase can end, the frontier has a reading, though it may be of another spelling.
spec fn keeps_readings_of(frontier: Frontier, trellis: Trellis, phrase: [Text]) -> Bool {
  has_the_best(frontier, trellis, phrase, phrase.size) and every from: u32 {
    every to: u32 {
      if reads(trellis, phrase, phrase.size, from, to) { frontier.has(to) }
    }
  }
}

// Each reading leads forward, to one of the trellis's nodes.
spec fn stays_within(frontier: Frontier, trellis: Trellis) -> Bool {
  every to: u32 {
    if frontier.start_of(to) is some(from) { from < to < trellis.positions.size }
  }
}

// Each reading is a single link with the word.
spec fn has_only_word(frontier: Frontier, links: [Link], word: u32) -> Bool {
  every to: u32 {
    if frontier.start_of(to) is some(from) {
      any link in links { link.from == from and link.to == to and has_word(link, word) }
    }
  }
}

// Whether the nodes are joined by one of the frontier's readings and then any number of silences.
spec fn continues(links: [Link], before: Frontier, from: u32, to: u32) -> Bool {
  any middle: u32 {
    before.start_of(middle) == from and is_silent(links, middle, to)
  }
}

spec fn extends_by_silence(links: [Link], before: Frontier, after: Frontier) -> Bool {
  every to: u32 {
    if after.start_of(to) is some(from) { continues(links, before, from, to) }
  }
}

spec fn extends_by_word(links: [Link], before: Frontier, word: u32, after: Frontier) -> Bool {
  every to: u32 {
    if after.start_of(to) is some(from) {
      any middle: u32 {
        before.start_of(middle) == from and says_next(links, middle, word, to)
      }
    }
  }
}

// No node has been lost, and each new reading is the source and one more link with this label.
spec fn gains(links: [Link], source: Reading, label: u32?, was: Frontier, now: Frontier) -> Bool {
  every to: u32 {
    now.start_of(to) == was.start_of(to)
      or (now.start_of(to) == source.from and any link in links {
        link.from == source.to and link.to == to and link.word == label
      })
  }
}

// If the search should take this link, then it has reached the link's end.
spec fn is_followed(
  link: Link,
  word: u32,
  seen: [u32],
  waiting: Frontier,
  advanced: Frontier,
) -> Bool {
  if link.word is none {
    seen.has(link.to) or waiting.has(link.to)
  } else {
    link.word != word or advanced.has(link.to)
  }
}

proof fn gains_silence(
  links: [Link],
  before: Frontier,
  source: Reading,
  was: Frontier,
  now: Frontier,
) {
  require continues(links, before, source.from, source.to)
  require extends_by_silence(links, before, was), gains(links, source, none, was, now)

  claim extends_by_silence(links, before, now)
}

// If no one silence leads out of a set of nodes, then no run of them does.
proof fn silence_stays_within(links: [Link], seen: [u32]) {
  require every link in links {
    if seen.has(link.from) and link.word is none { seen.has(link.to) }
  }

  claim every from in seen {
    every to: u32 {
      if is_silent(links, from, to) { seen.has(to) }
    }
  } by {
    silence_stays_within_to(links, seen, from, to)
  }
}

proof fn silence_stays_within_to(links: [Link], seen: [u32], from: u32, to: u32) {
  require seen.has(from)
  require every link in links {
    if seen.has(link.from) and link.word is none { seen.has(link.to) }
  }

  decreases to

  claim if is_silent(links, from, to) { seen.has(to) }

  last = links.first_where(
    link => link.to == to and link.word is none and is_silent(links, from, link.from)
  )
  if last is some(link) { silence_stays_within_to(links, seen, from, link.from) }
}

// The rest shows that a reading with no shortfall is only ever dropped for one as good.

spec fn has_the_best(frontier: Frontier, trellis: Trellis, phrase: [Text], count: Int) -> Bool {
  every from: u32 {
    every to: u32 {
      if reads_best(trellis, phrase, count, from, to) { frontier.has_best(to, from) }
    }
  }
}

spec fn begins_best(link: Link, word: u32, frontier: Frontier) -> Bool {
  if has_word(link, word) and link.shortfall == 0.0 { frontier.has_best(link.to, link.from) }
}

// If the search should take this link, and it has no shortfall, then nor has the reading to its
// end.
spec fn carries_best(
  link: Link,
  word: u32,
  from: u32,
  waiting: Frontier,
  advanced: Frontier,
) -> Bool {
  if link.shortfall == 0.0 {
    (if link.word is none { waiting.has_best(link.to, from) })
      and if link.word == word { advanced.has_best(link.to, from) }
  }
}

// Whether one of the frontier's readings and then silences lead to the node, with no shortfall.
spec fn is_ahead(links: [Link], before: Frontier, from: u32, node: u32) -> Bool {
  any middle: u32 {
    before.has_best(middle, from) and is_best_silence(links, middle, node)
  }
}

// The nodes before `earliest` have been dealt with, and nothing has been lost at the others.
spec fn follows_best(
  links: [Link],
  word: u32,
  before: Frontier,
  waiting: Frontier,
  advanced: Frontier,
  earliest: Int,
) -> Bool {
  (every from: u32 {
    every node: u32 {
      if node >= earliest and before.has_best(node, from) { waiting.has_best(node, from) }
    }
  })
    and every from: u32 {
      every link in links {
        if link.from < earliest and is_ahead(links, before, from, link.from) {
          (link.word is none and link.to < earliest)
            or carries_best(link, word, from, waiting, advanced)
        }
      }
    }
}

// A node that's ahead has its best reading by the time that it's the first to be waiting.
spec fn has_next_best(links: [Link], before: Frontier, waiting: Frontier, earliest: Int) -> Bool {
  every from: u32 {
    every node: u32 {
      if node >= earliest and is_ahead(links, before, from, node) { is_due(waiting, from, node) }
    }
  }
}

spec fn is_due(waiting: Frontier, from: u32, node: u32) -> Bool {
  waiting.has_best(node, from) or any other: u32 { other < node and waiting.has(other) }
}

proof fn best_waits_its_turn(
  links: [Link],
  word: u32,
  before: Frontier,
  waiting: Frontier,
  advanced: Frontier,
  earliest: Int,
) {
  require follows_best(links, word, before, waiting, advanced, earliest)

  claim has_next_best(links, before, waiting, earliest)

  prove every from: u32 {
    every middle: u32 {
      every node: u32 {
        if node >= earliest
            and before.has_best(middle, from)
            and is_best_silence(links, middle, node) {
          is_due(waiting, from, node)
        }
      }
    }
  } by {
    silence_is_due(links, word, before, waiting, advanced, earliest, from, middle, node)
  }
}

proof fn silence_is_due(
  links: [Link],
  word: u32,
  before: Frontier,
  waiting: Frontier,
  advanced: Frontier,
  earliest: Int,
  from: u32,
  middle: u32,
  node: u32,
) {
  require follows_best(links, word, before, waiting, advanced, earliest)
  require node >= earliest, before.has_best(middle, from), is_best_silence(links, middle, node)

  decreases node

  claim is_due(waiting, from, node)

  last = links.first_where(
    link => link.to == node
      and link.word is none
      and link.shortfall == 0.0
      and is_best_silence(links, middle, link.from)
  )
  if last is some(link) and link.from >= earliest {
    silence_is_due(links, word, before, waiting, advanced, earliest, from, middle, link.from)
  }
}
