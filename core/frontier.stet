// Keeps the best reading to each node.

import sorted { SortedMap }

// A reading from the start of its first word to the node that it has reached, with the sum of its
// links' shortfalls.
pub data Reading { from: u32, to: u32, shortfall: F64 }

// Of two equally good readings that end together, the shorter is the more exact location.
fn Reading.is_better_than(self, other: Reading) -> Bool {
  @shortfall < other.shortfall or (@shortfall == other.shortfall and @from > other.from)
}

pub type Frontier { by_node: SortedMap<u32, Reading> }
  claim @by_node.is_valid()
  claim every entry in @by_node.entries() { entry.key == entry.value.to }
  claim every entry in @by_node.entries() { entry.value.shortfall >= 0.0 }

// Where the reading to a node starts, if there is one.
pub spec fn Frontier.start_of(self, node: u32) -> u32? { @by_node.get(node)?.from }

pub spec fn Frontier.has(self, node: u32) -> Bool { @start_of(node) is not none }

pub spec fn Frontier.has_best(self, node: u32, from: u32) -> Bool {
  @by_node.get(node) is some(reading) and reading.is_best_from(from)
}

// Whether it has no shortfall, and starts no earlier than this.
pub spec fn Reading.is_best_from(self, from: u32) -> Bool { @shortfall == 0.0 and @from >= from }

pub spec fn Frontier.keeps_best_of(self, before: Frontier) -> Bool {
  every node: u32 {
    every from: u32 {
      if before.has_best(node, from) { @has_best(node, from) }
    }
  }
}

pub fn Frontier.new() -> Frontier {
  claim every node: u32 { not result.has(node) }

  Frontier { by_node: SortedMap.new() }
}

pub fn Frontier.is_empty(self) -> Bool {
  claim result == every node: u32 { not @has(node) }

  prove if @by_node.entries().first() is some(entry) { @has(entry.key) }
  @by_node.is_empty()
}

pub fn Frontier.offer(edit self, reading: Reading) {
  proved require reading.shortfall >= 0.0

  claim @keeps_best_of(old self)
  claim every from: u32 {
    if reading.is_best_from(from) { @has_best(reading.to, from) }
  }

  claim @has(reading.to)
  claim every node: u32 {
    @start_of(node) == (old self).start_of(node)
      or (node == reading.to and @start_of(node) == reading.from)
  }

  if @by_node.get(reading.to) is some(kept) and not reading.is_better_than(kept) { return }
  _ = @by_node.put(reading.to, reading)
}

pub fn Frontier.offer_all(edit self, readings: [Reading]) {
  proved require every reading in readings { reading.shortfall >= 0.0 }

  claim @keeps_best_of(old self)
  claim every reading in readings { @keeps(reading) }
  claim @gains_only(readings, old self)

  for reading in readings { @offer(reading) }
}

// Whether it has a reading to the same node, and if this one has no shortfall, one that's as good.
pub spec fn Frontier.keeps(self, reading: Reading) -> Bool {
  @has(reading.to) and every from: u32 {
    if reading.is_best_from(from) { @has_best(reading.to, from) }
  }
}

// Whether each node has the reading that it had before, or one of these.
pub spec fn Frontier.gains_only(self, readings: [Reading], before: Frontier) -> Bool {
  every node: u32 {
    @start_of(node) == before.start_of(node)
      or any reading in readings { reading.to == node and @start_of(node) == reading.from }
  }
}

// Removes the reading to the earliest node.
pub fn Frontier.take_first(edit self) -> Reading? {
  claim if result is some(taken) { (old self).start_of(taken.to) == taken.from }
  claim if result is some(taken) {
    every node: u32 {
      if @has(node) { taken.to < node }
    }
  }

  claim if result is none {
    every node: u32 { not (old self).has(node) }
  }

  claim every node: u32 {
    @start_of(node) == if result?.to == node { none } else { (old self).start_of(node) }
  }

  claim if result is some(taken) {
    taken.shortfall >= 0.0 and every node: u32 {
      every from: u32 {
        if (old self).has_best(node, from) {
          if node == taken.to { taken.is_best_from(from) } else { @has_best(node, from) }
        }
      }
    }
  }

  @by_node.pop_first()?.value
}

// Returns the readings in the order of the nodes that they reach.
pub fn Frontier.readings(self) -> List<Reading> {
  claim every reading in result { @start_of(reading.to) == reading.from }
  claim every node: u32 {
    if @has(node) {
      any reading in result { reading.to == node }
    }
  }

  claim are_in_node_order(result)
  claim every node: u32 {
    every from: u32 {
      if @has_best(node, from) {
        any reading in result { reading.to == node and reading.is_best_from(from) }
      }
    }
  }

  proof @by_node.is_ascending_when_valid()
  @by_node.values()
}

pub spec fn are_in_node_order(readings: [Reading]) -> Bool {
  every i in 0..readings.size {
    readings[i].shortfall >= 0.0 and every j in 0..i { readings[j].to < readings[i].to }
  }
}
