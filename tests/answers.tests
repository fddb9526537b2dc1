// What a graph answers about the lists that were added, and which lists and nodes are refused.
import graphpack { BadList, Encoder, Options, UnknownNode, max_node }

import ./samples { Small, expect_same_answers, packed, similar_lists }

test "any lists come back exactly" (sets: List<Set<Size>>, options: Options) {
  lists = sets.map(set => set.map(node => Int(node)).sorted())
  expect_same_answers(packed(lists, options), lists)
}

test "similar lists come back exactly" (seed: u64, width: Small, max_chain: Small) {
  lists = similar_lists(seed)
  expect_same_answers(packed(lists, Options { window: width, max_chain }), lists)
}

test "a graph tells the options that it was packed with" (options: Options) {
  expect packed([[1], [1]], options).options == options
}

test "the largest limits cost nothing up front" {
  lists = similar_lists(1)
  options = Options { window: Int.max_value(), max_chain: Int.max_value() }
  expect_same_answers(packed(lists, options), lists)
}

test "a very long chain can be read" {
  lists = List.filled<List<Int>>(100_000, [500_000, 600_000])
  graph = packed(lists, Options { window: 1, max_chain: Int.max_value() })
  expect graph.layout(99_999).chain == 99_999
  expect graph.neighbors(99_999) == [500_000, 600_000]
  expect graph.has_edge(99_999, 600_000) and not graph.has_edge(99_999, 600_001)
}

test "empty lists, loops and the ends of the range of nodes come back" {
  lists: List<List<Int>> = [
    [],
    [1],
    [max_node],
    [0, max_node],
    [0, 1, 2, max_node - 2, max_node - 1, max_node],
    [],
  ]

  expect_same_answers(packed(lists), lists)
}

test "a bad list is refused, and doesn't use up its node" {
  var encoder = Encoder.new()
  encoder.add([1, 2])
  expect encoder.add([3, 5, 4]) fails :out_of_order(2)
  expect encoder.add([3, 3]) fails :repeated(1)
  expect encoder.add([-1, 3]) fails :out_of_range(0)
  expect encoder.add([3, max_node + 1]) fails :out_of_range(1)
  encoder.add([0])
  expect_same_answers(encoder.finish(), [[1, 2], [0]])
}

test "a node that has no list is unknown, even if it's a neighbor" {
  graph = packed([[1]])
  node = each(-1, 1, Int.min_value(), Int.max_value())
  expect graph.degree(node) fails UnknownNode { .. }
  expect graph.neighbors(node) fails UnknownNode { .. }
  expect graph.has_edge(node, -1) fails UnknownNode { .. }
  expect graph.layout(node) fails UnknownNode { .. }
  expect packed([]).degree(0) fails UnknownNode { node: 0 }
}

test "no edge leads to a number that isn't a node, or out of an empty list" {
  graph = packed([[0, max_node], []])
  expect not graph.has_edge(0, each(Int.min_value(), -1, max_node + 1, Int.max_value()))
  expect not graph.has_edge(1, each(0, 1, max_node))
}

test "failures explain themselves" {
  expect "{BadList.repeated(1)}" == "the neighbor at position 1 repeats the one before it"
  expect "{BadList.out_of_order(2)}" == "the neighbor at position 2 is less than the one before it"
  expect "{BadList.out_of_range(0)}"
    == "the neighbor at position 0 isn't from 0 to 72057594037927936"
  expect "{UnknownNode { node: 7 }}" == "the graph has no list for node 7"
}

test "a graph's size is its lists' bits and about a byte for each node" {
  graph = packed(List.filled_by<List<Int>>(5000, node => [node + 1, node + 20, 9000, 9100]))
  list_bytes = List.filled_by(5000, node => graph.layout(node).bits).sum() / 8
  expect list_bytes + 2500 < graph.byte_size() < list_bytes + 5000
}
