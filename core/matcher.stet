// Watches a path for a phrase, a link at a time (the Knuth-Morris-Pratt automaton).
//
// Its state is the most words from the start of the phrase that the path has just said. A path is
// only ever in one state, which is what lets its weight be counted once.

// The state that a word leads to.
data Move { word: u32, to: Size }

pub type Matcher {
  // For each state but the last, the words that lead anywhere but back to 0. A lattice's paths can
  // be in every state at once, so each has to move without going through the shorter ones. In all,
  // there are fewer than two moves for each word of the phrase.
  moves: List<List<Move>>,

  // The longest shorter start of the phrase that has just been said too, once all of it has.
  restart: Size,
}
  claim @restart < @moves.size, go_one_further_at_most(@moves)

pub fn Matcher.new(phrase: [u32]) -> Matcher {
  require not phrase.is_empty()

  var moves: List<List<Move>> = [[Move { word: phrase[0], to: 1 }]], restart: Size = 0
  for state in 1..phrase.size {
    invariant moves.size == state and restart < state and go_one_further_at_most(moves)

    // The phrase's next word carries on, and any other does what it would after a restart.
    word = phrase[state]
    var own = moves[restart].filter(move => move.word != word)
    own.push(Move { word, to: state + 1 })
    moves.push(own)
    restart = after_word(moves[restart], word)
  }

  Matcher { moves, restart }
}

// The state of a path whose last link finished the phrase.
pub fn Matcher.complete(self) -> Size { @moves.size }

// Returns the state after one more link, whose word is none if it's a silence.
pub fn Matcher.step(self, state: Size, word: u32?) -> Size {
  proved require state <= @complete()

  claim result <= @complete()

  matched = if state == @complete() { @restart } else { state }
  said = word else return matched
  after_word(@moves[matched], said)
}

fn after_word(moves: [Move], said: u32) -> Size {
  claim result == 0 or any move in moves { move.to == result }

  moves.first_where(move => move.word == said)?.to else 0
}

spec fn go_one_further_at_most(moves: [List<Move>]) -> Bool {
  every state, listed in moves {
    every move in listed { move.to <= state + 1 }
  }
}
