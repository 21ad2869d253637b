fn arc(from: Int, to: Int, weight: F64 = 1.0) -> Arc {
  Arc { from, to, word: "word", weight: :linear(weight) }
}

test "nodes are sorted by position, and then by where their arcs lead" {
  arcs = [arc(4, 0), arc(4, 3), arc(3, 2), arc(2, 0), arc(0, 1)]
  expect reading_order([7, 9, 5, 5, 0], arcs, 4, 1) == [4, 3, 2, 0, 1]
}

test "nodes that are on no path are left out" {
  dead_end = arc(0, 1)
  unreachable = arc(2, 4)
  impossible = arc(0, 3, weight: 0.0)
  arcs = [dead_end, unreachable, impossible, arc(3, 4), arc(0, 4)]
  expect reading_order([0, 1, 2, 3, 4], arcs, 0, 4) == [0, 4]
}

test "a cycle is refused, even one that no path could use" {
  expect reading_order([0, 1], [arc(0, 1), arc(1, 1)], 0, 1) fails :cycle([1])
  expect reading_order([0, 1], [arc(0, 1), arc(1, 0, weight: 0.0)], 0, 1) fails :cycle(_)
  expect reading_order([0, 1, 5, 5], [arc(0, 1), arc(2, 3), arc(3, 2)], 0, 1) fails :cycle(_)
}

type Node = Int where 0 <= it < 5

test "a cycle is reported exactly when there is one, and is real" (edges: List<(Node, Node)>) {
  // Only a graph with a cycle has a walk with as many arcs as there are nodes.
  var walking = edges.map(edge => edge.1)
  for _ in 1..5 {
    walking = edges.filter(edge => walking.has(edge.0)).map(edge => edge.1)
  }

  _ = reading_order([0; 5], edges.map(((from, to)) => arc(from, to)), 0, 0) catch problem {
    :cycle(nodes) = problem else panic("nothing else is wrong")
    expect not nodes.is_empty()
    for i, node in nodes {
      expect edges.any(((from, to)) => from == node and to == nodes[(i + 1) % nodes.size])
    }

    return
  }

  expect walking.is_empty()
}

test "other faults are refused, and the problem says where" {
  expect reading_order([], [], 0, 0) fails :no_such_node(0)
  expect reading_order([0, 1], [arc(0, 1)], 0, 2) fails :no_such_node(2)
  expect reading_order([0, 1], [arc(-1, 1)], 0, 1) fails :no_such_node(-1)
  expect reading_order([0, 1], [arc(0, 7)], 0, 1) fails :no_such_node(7)
  expect reading_order([0, 1], [Arc { ..arc(0, 1), word: "" }], 0, 1) fails :empty_word(0)
  expect reading_order([0, 5, 4], [arc(0, 1), arc(1, 2)], 0, 2) fails :goes_backward(1)
  expect reading_order([0, 1], [], 0, 1) fails :no_path
  expect reading_order([0, 1], [arc(0, 1, weight: 0.0)], 0, 1) fails :no_path
}

test "a weight has to be a number, and not a negative one" {
  weight = each(-0.5, F64.nan(), F64.infinity())
  expect reading_order([0, 1], [arc(0, 1), arc(0, 1, weight)], 0, 1) fails :bad_weight(1)
}
