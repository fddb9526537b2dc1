fn packed(lists: [List<Int>]) -> Graph {
  var encoder = Encoder.new()
  for list in lists { encoder.add(list) }
  encoder.finish()
}

fn expect_same_answers(graph: Graph, lists: [List<Int>]) {
  expect graph.node_count == lists.size
  expect graph.edge_count == lists.sum(list => list.size)
  for node, list in lists {
    expect graph.degree(node) == list.size
    expect graph.neighbors(node) == list
  }
}

test "any lists come back exactly" (sets: List<Set<Size>>) {
  lists = sets.map(set => set.map(node => Int(node)).sorted())
  expect_same_answers(packed(lists), lists)
}

test "empty lists, loops and the ends of the range of nodes come back" {
  lists: List<List<Int>> = [
    [],
    [1],
    [max_node],
    [0, max_node],
    [0, 1, 2, max_node - 2, max_node - 1, max_node],
    [],
  ]

  expect_same_answers(packed(lists), lists)
}

test "a bad list is refused, and doesn't use up its node" {
  var encoder = Encoder.new()
  encoder.add([1, 2])
  expect encoder.add([3, 5, 4]) fails :out_of_order(2)
  expect encoder.add([3, 3]) fails :repeated(1)
  expect encoder.add([-1, 3]) fails :out_of_range(0)
  expect encoder.add([3, max_node + 1]) fails :out_of_range(1)
  encoder.add([0])
  expect_same_answers(encoder.finish(), [[1, 2], [0]])
}

test "a node that has no list is unknown, even if it's a neighbor" {
  graph = packed([[1]])
  node = each(-1, 1, Int.min_value(), Int.max_value())
  expect graph.degree(node) fails UnknownNode { .. }
  expect graph.neighbors(node) fails UnknownNode { .. }
  expect packed([]).degree(0) fails UnknownNode { node: 0 }
}

test "failures explain themselves" {
  expect "{BadList.repeated(1)}" == "the neighbor at position 1 repeats the one before it"
  expect "{BadList.out_of_order(2)}" == "the neighbor at position 2 is less than the one before it"
  expect "{BadList.out_of_range(0)}"
    == "the neighbor at position 0 isn't from 0 to 72057594037927936"
  expect "{UnknownNode { node: 7 }}" == "the graph has no list for node 7"
}
