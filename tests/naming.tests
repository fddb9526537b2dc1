// Naming the node that a list copies from, with `add_copying`.
import graphpack { BadList, BadSource, Encoder, Graph, Layout, Options }

import ./samples { a, b, encoder_with, expect_same_answers, packed }

test "a list copies from the node that it names, though another would take fewer bits" {
  var encoder = encoder_with([a, b])
  encoder.add_copying(b, 0)
  graph = encoder.finish()
  expect graph.layout(0) == Layout { refers_to: none, chain: 0, bits: 56 }
  expect graph.layout(1) == Layout { refers_to: 0, chain: 1, bits: 30 }
  expect graph.layout(2) == Layout { refers_to: 0, chain: 1, bits: 30 }
  expect graph.neighbors(2) == b and graph.has_edge(2, 600) and not graph.has_edge(2, 500)
  expect packed([a, b, b]).layout(2) == Layout { refers_to: 1, chain: 2, bits: 9 }
}

test "a later list may copy from one that named a node" {
  var encoder = encoder_with([a, b])
  encoder.add_copying(b, 0)
  encoder.add(b)
  expect encoder.finish().layout(3) == Layout { refers_to: 2, chain: 2, bits: 9 }
}

test "a named node may be at the far end of the window, and no further" {
  lists: List<List<Int>> = [a] + List.filled<List<Int>>(999, [])
  var wide = encoder_with(lists, Options { window: 1000 })
  wide.add_copying(a, 0)
  graph = wide.finish()
  expect graph.layout(1000) == Layout { refers_to: 0, chain: 1, bits: 25 }
  expect_same_answers(graph, lists + [a])

  var narrow = encoder_with(lists, Options { window: 999 })
  expect narrow.add_copying(a, 0) fails BadSource(:outside_window(0))
  refused = narrow.finish()
  expect refused.node_count == 1000 and refused.edge_count == 5
}

test "a refusal gives its reason, a bad list first, and changes nothing" {
  options = Options { window: 2 }
  var encoder = encoder_with([a, b, [7]], options)
  for source in [3, -1, Int.max_value(), Int.min_value()] {
    expect encoder.add_copying(b, source) fails BadSource(:no_list(named)) and named == source
  }

  expect encoder.add_copying(b, 0) fails BadSource(:outside_window(0))
  expect encoder.add_copying([], 0) fails BadSource(:outside_window(0))
  expect encoder.add_copying([5, 5], 9) fails BadList(:repeated(1))
  expect encoder.add_copying([5, 4], 0) fails BadList(:out_of_order(1))
  expect encoder.finish().save() == packed([a, b, [7]], options).save()

  encoder.add_copying(b, 1)
  expect encoder.finish().layout(3) == Layout { refers_to: 1, chain: 2, bits: 9 }
}

test "no node can be named for the first list, or with a window of 0" {
  var encoder = Encoder.new(Options { window: 0 })
  expect encoder.add_copying(a, 0) fails BadSource(:no_list(0))
  encoder.add(a)
  expect encoder.add_copying(a, 0) fails BadSource(:outside_window(0))
}

test "a refusal's message names the node" {
  expect "{BadSource.no_list(-1)}" == "can't copy from node -1, which has no list"
  expect "{BadSource.outside_window(4)}" == "can't copy from node 4, which is outside the window"
}

test "after carrying on, a node of the old graph can be named" {
  var whole = encoder_with([a, b]), resumed = Encoder.resume(Graph.load(packed([a, b]).save()))
  whole.add_copying(b, 0)
  resumed.add_copying(b, 0)
  bytes = resumed.finish().save()
  expect bytes == whole.finish().save()
  expect Graph.load(bytes).layout(2).refers_to == 0
}

test "naming the best node gives the bytes of naming none" {
  var encoder = encoder_with([a])
  encoder.add_copying(b, 0)
  expect encoder.finish().save() == packed([a, b]).save()
}

test "a list stands alone if the named node's chain is at the limit, though another's isn't" {
  var encoder = encoder_with([a, a], Options { max_chain: each(0, 1) })
  encoder.add_copying(a, 1)
  graph = Graph.load(encoder.finish().save())
  expect graph.layout(2) == Layout { refers_to: none, chain: 0, bits: 56 }
}

test "a list stands alone if the named node saves no bits, though another would" {
  var encoder = encoder_with([[7], [], a])
  encoder.add_copying(a, each(0, 1))
  encoder.add_copying([], 2)
  graph = Graph.load(encoder.finish().save())
  expect graph.layout(3) == Layout { refers_to: none, chain: 0, bits: 56 }
  expect graph.layout(4) == Layout { refers_to: none, chain: 0, bits: 1 }
}

test "a list stands alone if the named node would only tie" {
  // Copying takes 7 bits. Alone, [1] takes 7 and [2] takes 8.
  (neighbor, refers_to) = each((1, none), (2, some(0)))
  var encoder = encoder_with([[neighbor]])
  encoder.add_copying([neighbor], 0)
  expect encoder.finish().layout(1).refers_to == refers_to
}

test "templates leave their pages room to copy if each names one list that stands alone" {
  latest = a + [600, 700, 800]
  lists: List<List<Int>> = [a, a + [600], a + [600, 700], latest, latest]
  searched = packed(lists, sources: Map.of_pairs([(4, 3)]))
  expect searched.layout(3).chain == 3
  expect searched.layout(4) == Layout { refers_to: none, chain: 0, bits: 88 }

  named = packed(lists, sources: Map.of_pairs([(1, 0), (2, 0), (3, 0), (4, 3)]))
  expect named.layout(4) == Layout { refers_to: 3, chain: 2, bits: 11 }
}

test "a short list copies from one that's 16 times as long, or just over" {
  (size, bits) = each((32, 29), (33, 30))
  var encoder = encoder_with([List.filled_by(size, at => 1000 * (at + 1))])
  encoder.add_copying([17_000, 32_000], 0)
  expect encoder.finish().layout(1) == Layout { refers_to: 0, chain: 1, bits }
}
