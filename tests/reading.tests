// Reading many lists, with a Reader or `each_list`.
import graphpack { Graph, Options, UnknownNode }

import ./samples { a, b, encoder_with, packed, similar_lists }

test "a reader carries on after an unknown node" {
  graph = packed([[100, 200], [100, 200, 300]])
  var reader = graph.reader()
  expect reader.neighbors(2) fails UnknownNode { node: 2 }
  expect reader.neighbors(1) == [100, 200, 300]
}

// One reader reads these nodes in turn, and each of its answers is then overwritten.
fn expect_reads(graph: Graph, lists: [List<Int>], nodes: [Int]) {
  var reader = graph.reader()
  for node in nodes {
    if lists.get(node) is some(list) {
      edit answer = reader.neighbors(node)
      expect answer == list
      answer.fill(5)
    } else {
      expect reader.neighbors(node) fails UnknownNode { .. }
    }
  }
}

test "overwriting a reader's answers changes none of its later ones" {
  var encoder = encoder_with([a])
  encoder.add_copying(b, 0)
  encoder.add_copying(b, 0)
  expect_reads(encoder.finish(), [a, b, b], [0, 1, 2, 0, 2, 1])
}

test "a reader is right as it goes between two sources, past an unknown node" {
  lists: List<List<Int>> = [a, [1000, 2000, 3000, 4000, 5000], b, [1000, 2000, 3000, 4000, 6000], b]
  graph = packed(lists, sources: Map.of_pairs([(2, 0), (3, 1), (4, 2)]))
  expect_reads(graph, lists, [2, 3, 2, 4, 9, 2, 3, 0, 4])
}

type Node = Int where -1 <= it <= 24

test "a reader is right in any order, whatever is done to its answers" (
  seed: u64,
  nodes: [Node; 100],
) {
  lists = similar_lists(seed)
  expect_reads(packed(lists, Options { window: 24 }), lists, nodes.map(node => Int(node)))
}

data DeadEnd { node: Int }

test "each_list stops at its closure's first failure" {
  graph = packed([[1], [], [0], []])
  expect graph.each_list((node, list) => if list.is_empty() {
    fail DeadEnd { node }
  }) fails DeadEnd { node: 1 }
}
