// Watches a path for some spellings, a link at a time (the Aho-Corasick automaton).
//
// Its state is the most words from the start of a spelling that the path has just said. A path is
// only ever in one state, which is what lets its weight be counted once.

// The state that a word leads to.
data Move { word: u32, to: Size }

data State {
  // How many of the spellings a path has just finished. One may be the end of another.
  finished: Size = 0,

  // The state to carry on from, which finishes nothing. A silence leads there too.
  resume: Size = 0,

  // The words that lead anywhere but where they do from state 0, in order. A lattice's paths can be
  // in every state at once, so each has to move without going through the shorter ones.
  moves: List<Move> = [],
}

// A path starts in state 0.
pub type Matcher { states: List<State> }
  claim are_closed(@states)

pub fn Matcher.new(spellings: [List<u32>]) -> Matcher {
  proved require every words in spellings { words.size > 0 }

  Tree { states: unlinked, shortest_first } = tree_of(spellings)
  var states = unlinked

  // For each state, the one that a path would be in if it hadn't said the first of those words.
  var shorter = List<Size>.filled(states.size, 0)
  for done, id in shortest_first {
    invariant every state in shorter { state < states.size }
    invariant every state in states { state.finished <= done + 1 }
    invariant every later in shortest_first[done..] {
      states[later].finished <= 1 and every move in states[later].moves { move.to < shorter.size }
    }

    if id == 0 { continue }

    for move in states[id].moves {
      shorter[move.to] = after_word(states, shorter[id], move.word)
    }

    fall_back(edit states, id, shorter[id])
  }

  Matcher { states }
}

// A state for each start of a spelling, which has only the moves that carry on with one.
data Tree { states: List<State>, shortest_first: List<Size> }

fn tree_of(spellings: [List<u32>]) -> Tree {
  claim are_closed(result.states), every state in result.states { state.finished <= 1 }
  claim result.shortest_first.size == result.states.size
  claim every i, id in result.shortest_first {
    id < result.states.size and every j in 0..i { result.shortest_first[j] != id }
  }

  var states: List<State> = [State {}], lengths: List<Size> = [0]

  // Sorting brings together the spellings that start alike. It also means that the order in which
  // they're given can't change the states' numbers, or so how any sum is rounded.
  for words in spellings.sorted() {
    var id: Size = 0
    for said, word in words {
      if states[id].moves.last() is some(move) and move.word == word {
        id = move.to
        continue
      }

      next = states.size
      states[id].moves.push(Move { word, to: next })
      states.push(State {})
      lengths.push(said + 1)
      id = next
    }

    states[id].finished = 1
  }

  var shortest_first = List<Size>.filled_by(states.size, id => id)
  shortest_first.sort_by_int(id => lengths[id])
  Tree { states, shortest_first }
}

// Makes a state finish all that a shorter one does, and move as it does on any other word.
fn fall_back(edit states: List<State>, id: Size, shorter: Size) {
  proved require are_closed(states), id < states.size, shorter < states.size
  proved require states[id].finished + states[shorter].finished <= 1 << 56

  claim are_closed(states), states.size >= (old states).size
  claim every other, state in states {
    if other == id {
      state.finished == (old states)[id].finished + (old states)[shorter].finished
    } else if other < (old states).size {
      identical(state, (old states)[other])
    } else {
      state.finished == 0
    }
  }

  states[id].finished += states[shorter].finished
  restart = states[shorter].resume
  if states[id].moves.is_empty() {
    states[id].resume = restart
    return
  }

  // The sort is stable, so a state's own move is the one that's kept.
  var moves = replace(edit states[id].moves, [])
  if restart != 0 {
    moves.extend(states[restart].moves)
    moves.sort_by_int(move => move.word)
    moves.dedup_by(move => move.word)
  }

  // A path may finish one spelling partway through another. It carries on from an extra state, so
  // that it doesn't finish the first again at each silence.
  resume = if states[id].finished == 0 { id } else { states.size }
  if resume != id { states.push(State { resume }) }
  states[id].resume = resume
  states[resume].moves = moves
}

pub fn Matcher.state_count(self) -> Size { @states.size }

// How many of the spellings were finished by the link that led to this state.
pub fn Matcher.finished(self, state: Size) -> Size {
  proved require state < @state_count()

  @states[state].finished
}

// Returns the state after one more link, whose word is none if it's a silence.
pub fn Matcher.step(self, state: Size, word: u32?) -> Size {
  proved require state < @state_count()

  claim result < @state_count()

  said = word else return @states[state].resume
  after_word(@states, state, said)
}

fn after_word(states: [State], state: Size, said: u32) -> Size {
  proved require are_closed(states), state < states.size

  claim result < states.size

  resume = states[state].resume
  if resume != 0 and target(states[resume].moves, said) is some(next) { return next }
  target(states[0].moves, said) else 0
}

fn target(moves: [Move], said: u32) -> Size? {
  move = try moves.get(moves.partition_point(move => move.word < said))
  if move.word == said { move.to } else { none }
}

// Whether there's a state to start in, and each leads only to states that exist.
spec fn are_closed(states: [State]) -> Bool {
  states.size > 0 and every state in states {
    state.resume < states.size and every move in state.moves { move.to < states.size }
  }
}
