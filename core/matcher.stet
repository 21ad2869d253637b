// Watches a path for a phrase, a link at a time (the Knuth-Morris-Pratt automaton).
//
// Its state is the most words from the start of the phrase that the path has just said. A path is
// only ever in one state, which is what lets its weight be counted once.

pub type Matcher {
  phrase: List<u32>,

  // For each state, the next longest start of the phrase that has then just been said too.
  fallbacks: List<Size>,
}
  claim @phrase.size > 0, @fallbacks.size == @phrase.size + 1, are_shorter(@fallbacks)

pub fn Matcher.new(phrase: [u32]) -> Matcher {
  require not phrase.is_empty()

  var fallbacks: List<Size> = [0, 0]
  for state in 1..phrase.size {
    fallbacks.push(after_word(phrase, fallbacks, fallbacks[state], phrase[state]))
  }

  Matcher { phrase, fallbacks }
}

// The state of a path whose last link finished the phrase.
pub fn Matcher.complete(self) -> Size { @phrase.size }

// Returns the state after one more link, whose word is none if it's a silence.
pub fn Matcher.step(self, state: Size, word: u32?) -> Size {
  proved require state <= @complete()

  claim result <= @complete()

  matched = if state == @complete() { @fallbacks[state] } else { state }
  said = word else return matched
  after_word(@phrase, @fallbacks, matched, said)
}

fn after_word(phrase: [u32], fallbacks: [Size], state: Size, said: u32) -> Size {
  proved require state < phrase.size, state < fallbacks.size, are_shorter(fallbacks)

  claim result <= state + 1

  var matched = state
  while matched > 0 and phrase[matched] != said {
    decreases matched

    matched = fallbacks[matched]
  }

  if phrase[matched] == said { matched + 1 } else { 0 }
}

spec fn are_shorter(fallbacks: [Size]) -> Bool {
  every state in 1..fallbacks.size { fallbacks[state] < state }
}
