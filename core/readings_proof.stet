// The invariants and lemmas which show that a search finds just the real readings.

part of readings

// The frontier has a real reading of the first `count` words to each node where any ends.
spec fn has_the_readings(frontier: Frontier, trellis: Trellis, phrase: [Text], count: Int) -> Bool {
  (every to: u32 {
    if frontier.start_of(to) is some(from) { reads(trellis, phrase, count, from, to) }
  })
    and every from: u32 {
      every to: u32 {
        if reads(trellis, phrase, count, from, to) { frontier.has(to) }
      }
    }
}

// Each reading leads forward, to one of the trellis's nodes.
spec fn stays_within(frontier: Frontier, trellis: Trellis) -> Bool {
  every to: u32 {
    if frontier.start_of(to) is some(from) { from < to < trellis.positions.size }
  }
}

// Each reading is a single link with the word.
spec fn has_only_word(frontier: Frontier, links: [Link], word: u32) -> Bool {
  every to: u32 {
    if frontier.start_of(to) is some(from) {
      any link in links { link.from == from and link.to == to and has_word(link, word) }
    }
  }
}

// Whether the nodes are joined by one of the frontier's readings and then any number of silences.
spec fn continues(links: [Link], before: Frontier, from: u32, to: u32) -> Bool {
  any middle: u32 {
    before.start_of(middle) == from and is_silent(links, middle, to)
  }
}

spec fn extends_by_silence(links: [Link], before: Frontier, after: Frontier) -> Bool {
  every to: u32 {
    if after.start_of(to) is some(from) { continues(links, before, from, to) }
  }
}

spec fn extends_by_word(links: [Link], before: Frontier, word: u32, after: Frontier) -> Bool {
  every to: u32 {
    if after.start_of(to) is some(from) {
      any middle: u32 {
        before.start_of(middle) == from and says_next(links, middle, word, to)
      }
    }
  }
}

// No node has been lost, and each new reading is the source and one more link with this label.
spec fn gains(links: [Link], source: Reading, label: u32?, was: Frontier, now: Frontier) -> Bool {
  every to: u32 {
    now.start_of(to) == was.start_of(to)
      or (now.start_of(to) == source.from and any link in links {
        link.from == source.to and link.to == to and link.word == label
      })
  }
}

// If the search should take this link, then it has reached the link's end.
spec fn is_followed(
  link: Link,
  word: u32,
  seen: [u32],
  waiting: Frontier,
  advanced: Frontier,
) -> Bool {
  if link.word is none {
    seen.has(link.to) or waiting.has(link.to)
  } else {
    link.word != word or advanced.has(link.to)
  }
}

proof fn gains_silence(
  links: [Link],
  before: Frontier,
  source: Reading,
  was: Frontier,
  now: Frontier,
) {
  require continues(links, before, source.from, source.to)
  require extends_by_silence(links, before, was), gains(links, source, none, was, now)

  claim extends_by_silence(links, before, now)
}

// If no one silence leads out of a set of nodes, then no run of them does.
proof fn silence_stays_within(links: [Link], seen: [u32]) {
  require every link in links {
    if seen.has(link.from) and link.word is none { seen.has(link.to) }
  }

  claim every from in seen {
    every to: u32 {
      if is_silent(links, from, to) { seen.has(to) }
    }
  } by {
    silence_stays_within_to(links, seen, from, to)
  }
}

proof fn silence_stays_within_to(links: [Link], seen: [u32], from: u32, to: u32) {
  require seen.has(from)
  require every link in links {
    if seen.has(link.from) and link.word is none { seen.has(link.to) }
  }

  decreases to

  claim if is_silent(links, from, to) { seen.has(to) }

  last = links.first_where(
    link => link.to == to and link.word is none and is_silent(links, from, link.from)
  )
  if last is some(link) { silence_stays_within_to(links, seen, from, link.from) }
}
