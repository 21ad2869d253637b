// Watches a path for a phrase, a link at a time (the Knuth-Morris-Pratt automaton).
//
// Its state is the most words from the start of the phrase that the path has just said. A path is
// only ever in one state, which is what lets its weight be counted once.

pub type Matcher {
  phrase: List<u32>,

  // For each state, the next longest start of the phrase that has then just been said too.
  fallbacks: List<Size>,
}

pub fn Matcher.new(phrase: [u32]) -> Matcher {
  require not phrase.is_empty()

  var matcher = Matcher { phrase, fallbacks: [0, 0] }
  for state in 1..phrase.size {
    matcher.fallbacks.push(matcher.step(matcher.fallbacks[state], phrase[state]))
  }

  matcher
}

// The state of a path whose last link finished the phrase.
pub fn Matcher.complete(self) -> Size { @phrase.size }

// Returns the state after one more link, whose word is none if it's a silence.
pub fn Matcher.step(self, state: Size, word: u32?) -> Size {
  var matched = if state == @complete() { @fallbacks[state] } else { state }
  said = word else return matched
  while matched > 0 and @phrase[matched] != said { matched = @fallbacks[matched] }

  if @phrase[matched] == said { matched + 1 } else { 0 }
}
