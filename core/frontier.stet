// Keeps the best reading to each node.

import sorted { SortedMap }

// A reading from the start of its first word to the node that it has reached, with the sum of its
// links' shortfalls.
pub data Reading { from: u32, to: u32, shortfall: F64 }

// Of two equally good readings that end together, the shorter is the more exact location.
fn Reading.is_better_than(self, other: Reading) -> Bool {
  @shortfall < other.shortfall or (@shortfall == other.shortfall and @from > other.from)
}

pub type Frontier { by_node: SortedMap<u32, Reading> }
  claim @by_node.is_valid()
  claim every entry in @by_node.entries() { entry.key == entry.value.to }

// Where the reading to a node starts, if there is one.
pub spec fn Frontier.start_of(self, node: u32) -> u32? { @by_node.get(node)?.from }

pub spec fn Frontier.has(self, node: u32) -> Bool { @start_of(node) is not none }

pub fn Frontier.new() -> Frontier {
  claim every node: u32 { not result.has(node) }

  Frontier { by_node: SortedMap.new() }
}

pub fn Frontier.offer(edit self, reading: Reading) {
  claim @has(reading.to)
  claim every node: u32 {
    @start_of(node) == (old self).start_of(node)
      or (node == reading.to and @start_of(node) == reading.from)
  }

  if @by_node.get(reading.to) is some(kept) and not reading.is_better_than(kept) { return }
  _ = @by_node.put(reading.to, reading)
}

// Removes the reading to the earliest node.
pub fn Frontier.take_first(edit self) -> Reading? {
  claim if result is some(taken) { (old self).start_of(taken.to) == taken.from }
  claim if result is some(taken) {
    every node: u32 {
      if @has(node) { taken.to < node }
    }
  }

  claim if result is none {
    every node: u32 { not (old self).has(node) }
  }

  claim every node: u32 {
    @start_of(node) == if result?.to == node { none } else { (old self).start_of(node) }
  }

  @by_node.pop_first()?.value
}

// Returns the readings in the order of the nodes that they reach.
pub fn Frontier.readings(self) -> List<Reading> {
  claim every reading in result { @start_of(reading.to) == reading.from }
  claim every node: u32 {
    if @has(node) {
      any reading in result { reading.to == node }
    }
  }

  @by_node.values()
}
