// Reading many lists, with a Reader or `each_list`.
import graphpack { Options, UnknownNode }

import ./samples { a, b, encoder_with, packed, similar_lists }

test "a reader carries on after an unknown node" {
  graph = packed([[100, 200], [100, 200, 300]])
  var reader = graph.reader()
  expect reader.neighbors(2) fails UnknownNode { node: 2 }
  expect reader.neighbors(1) == [100, 200, 300]
}

test "overwriting a reader's answers changes none of its later ones" {
  var encoder = encoder_with([a])
  encoder.add_copying(b, 0)
  encoder.add_copying(b, 0)
  graph = encoder.finish()
  var reader = graph.reader()
  for node in [0, 1, 2, 0, 2, 1] {
    edit answer = reader.neighbors(node)
    expect answer == if node == 0 { a } else { b }
    answer.fill(5)
  }
}

type Node = Int where -1 <= it <= 24

test "a reader is right in any order, whatever is done to its answers" (
  seed: u64,
  nodes: [Node; 100],
) {
  lists = similar_lists(seed)
  graph = packed(lists, Options { window: 24 })
  var reader = graph.reader()
  for node in nodes {
    if lists.get(node) is some(list) {
      edit answer = reader.neighbors(node)
      expect answer == list
      answer.fill(5)
    } else {
      expect reader.neighbors(node) fails UnknownNode { .. }
    }
  }
}

data DeadEnd { node: Int }

test "each_list stops at its closure's first failure" {
  graph = packed([[1], [], [0], []])
  expect graph.each_list((node, list) => if list.is_empty() {
    fail DeadEnd { node }
  }) fails DeadEnd { node: 1 }
}
