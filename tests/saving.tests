import codec
import graphpack { Options, max_node }

import ./by_hand { Handmade }
import ./model
import ./samples { Small, packed, similar_lists }

const three_lists: List<List<Int>> = [[1, 2, 3, 40, 95], [0, 2, 3, 40, 95], []]
const extreme_lists: List<List<Int>> = [[0, max_node], [0, max_node]]
const no_limits = Options { window: Int.max_value(), max_chain: Int.max_value() }

// These are in version 1 of the format, and must never change. The first is FORMAT.md's example.
const three_lists_saved = "89475041434b0d0a"
  + "01000000"
  + "0700000000000000"
  + "0300000000000000"
  + "0300000000000000"
  + "0a00000000000000"
  + "3400000000000000"
  + "f44456ec52f909"
  + "e4bf652a"

const extreme_lists_saved = "89475041434b0d0a"
  + "01000000"
  + "ffffffffffffff7f"
  + "ffffffffffffff7f"
  + "0200000000000000"
  + "0400000000000000"
  + "5700000000000000"
  + "1e00200000000000000056"
  + "758f66ce"

test "graphs save to the bytes that they always have" {
  expect codec.hex(packed(three_lists).save()) == three_lists_saved
  expect codec.hex(packed(extreme_lists, no_limits).save()) == extreme_lists_saved
}

test "saved bytes are those that FORMAT.md describes" (seed: u64, window: Small, max_chain: Small) {
  lists = similar_lists(seed)
  var distances = List<Int>()
  for node, choice in model.choices(lists, window, max_chain) {
    distances.push(node - (choice.refers_to else node))
  }

  expect packed(lists, Options { window, max_chain }).save()
    == Handmade { ..by_hand.graph_of(lists, distances), window, max_chain }.bytes()
}

test "saved bytes are at most 100 more than the graph's size" (
  sets: List<Set<Size>>,
  options: Options,
) {
  graph = packed(sets.map(set => set.map(node => Int(node)).sorted()), options)
  expect graph.save().size <= graph.byte_size() + 100
}
