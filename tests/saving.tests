// The bytes that a graph saves to, and that it loads as it was.
import codec
import graphpack { Graph, Options, UnknownNode, max_node }

import ./by_hand { Handmade }
import ./model
import ./samples { Small, expect_same_answers, packed, similar_lists, three_lists }

const extreme_lists: List<List<Int>> = [[0, max_node], [0, max_node]]
const no_limits = Options { window: Int.max_value(), max_chain: Int.max_value() }

// These are in version 1 of the format, and must never change. The first is FORMAT.md's example.
const three_lists_saved = "89475041434b0d0a"
  + "01000000"
  + "0700000000000000"
  + "0300000000000000"
  + "0300000000000000"
  + "0a00000000000000"
  + "3400000000000000"
  + "f44456ec52f909"
  + "e4bf652a"

const extreme_lists_saved = "89475041434b0d0a"
  + "01000000"
  + "ffffffffffffff7f"
  + "ffffffffffffff7f"
  + "0200000000000000"
  + "0400000000000000"
  + "5700000000000000"
  + "1e00200000000000000056"
  + "758f66ce"

test "graphs save to the bytes that they always have" {
  expect codec.hex(packed(three_lists).save()) == three_lists_saved
  expect codec.hex(packed(extreme_lists, no_limits).save()) == extreme_lists_saved
}

test "saved bytes are those that FORMAT.md describes" (seed: u64, window: Small, max_chain: Small) {
  lists = similar_lists(seed)
  var distances = List<Int>()
  for node, choice in model.choices(lists, window, max_chain) {
    distances.push(node - (choice.refers_to else node))
  }

  expect packed(lists, Options { window, max_chain }).save()
    == Handmade { ..by_hand.graph_of(lists, distances), window, max_chain }.bytes()
}

test "saved bytes are at most 100 more than the graph's size" (
  sets: List<Set<Size>>,
  options: Options,
) {
  graph = packed(sets.map(set => set.map(node => Int(node)).sorted()), options)
  expect graph.save().size <= graph.byte_size() + 100
}

fn loaded(hex: Str) -> Graph { Graph.load(codec.from_hex(hex) else panic("it's hex")) }

test "three saved lists load" {
  graph = loaded(three_lists_saved)
  expect graph.node_count == 3 and graph.edge_count == 10
  expect graph.options == Options { window: 7, max_chain: 3 }
  expect_same_answers(graph, three_lists)
  expect [0, 1, 2].map(node => graph.layout(node).bits) == [34, 17, 1]
  expect graph.layout(1).refers_to == 0
  expect graph.neighbors(3) fails UnknownNode { node: 3 }
  expect codec.hex(graph.save()) == three_lists_saved
}

test "the largest options and the highest node load" {
  graph = loaded(extreme_lists_saved)
  expect graph.options == no_limits
  expect_same_answers(graph, extreme_lists)
  expect [0, 1].map(node => graph.layout(node).bits) == [80, 7]
}

test "a graph with no nodes loads with a limit of no edges" {
  expect_same_answers(Graph.load(packed([]).save(), max_edges: 0), [])
}

fn expect_round_trip(lists: [List<Int>], options: Options) {
  graph = packed(lists, options)
  again = Graph.load(graph.save(), max_edges: graph.edge_count)
  expect_same_answers(again, lists)
  expect again.options == options and again.byte_size() == graph.byte_size()
  for node in 0..lists.size { expect again.layout(node) == graph.layout(node) }
  expect again.save() == graph.save()
}

test "any graph loads as it was saved" (sets: List<Set<Size>>, options: Options) {
  expect_round_trip(sets.map(set => set.map(node => Int(node)).sorted()), options)
}

test "similar lists load as they were saved" (seed: u64, window: Small, max_chain: Small) {
  expect_round_trip(similar_lists(seed), Options { window, max_chain })
}

test "copies of a list load in a very wide window, whether or not its degree fits two bytes" {
  long = List.filled_by(each(65_534, 65_535, 65_536), at => 100 + at)
  lists: List<List<Int>> = [long, long + [1 << 30], long[1..] + [1 << 30, 1 << 40]]
  bytes = packed(lists, Options { window: Int.max_value() }).save()
  graph = Graph.load(bytes)
  expect graph.layout(2).chain == 2 and graph.neighbors(2) == lists[2]
}
