// Carrying on from a graph, with `Encoder.resume`.
import graphpack { Encoder, Graph, Options }

import ./by_hand { Handmade, graph_of }
import ./samples {
  Small, a, add_to, b, expect_same_answers, packed, similar_lists, some_sources, three_lists,
}

fn reloaded(graph: Graph) -> Graph { Graph.load(graph.save()) }

fn carried_on(graph: Graph, lists: [List<Int>]) -> Graph {
  var encoder = Encoder.resume(graph)
  for list in lists { encoder.add(list) }
  encoder.finish()
}

test "carrying on from no nodes is starting afresh" {
  expect carried_on(reloaded(packed([])), three_lists).save() == packed(three_lists).save()
}

test "carrying on remembers how long each chain is" {
  options = Options { window: 1, max_chain: 2 }
  graph = carried_on(reloaded(packed([a, a, a], options)), [a, a])
  expect List.filled_by(5, node => graph.layout(node).chain) == [0, 1, 2, 0, 1]
  expect List.filled_by(5, node => graph.layout(node).bits) == [56, 9, 9, 56, 9]
  expect graph.save() == packed([a, a, a, a, a], options).save()
}

test "carrying on has the whole window, though no old list used it" {
  (window, refers_to, bits) = each((3, some(0), 11), (2, none, 56))
  before = reloaded(packed([a, [7], []], Options { window, max_chain: 3 }))
  for node in 0..3 { expect before.layout(node).refers_to is none }

  var encoder = Encoder.resume(before)
  expect encoder.add([5, 5]) fails :repeated(1)
  expect encoder.finish().save() == before.save()

  encoder.add(a)
  graph = encoder.finish()
  expect_same_answers(graph, [a, [7], [], a])
  expect graph.layout(3).refers_to == refers_to and graph.layout(3).bits == bits
}

test "two encoders carry on from one graph, which stays as it was" {
  first = packed([a, b])
  bytes = first.save()
  expect bytes.size == 67

  var searching = Encoder.resume(first), naming = Encoder.resume(first)
  searching.add(b)
  naming.add_copying(a, 0)
  for (graph, refers_to) in [(searching.finish(), 1), (naming.finish(), 0)] {
    expect graph.node_count == 3
    expect graph.layout(2).refers_to == refers_to and graph.layout(2).bits == 9
  }

  expect first.save() == bytes
}

type Stop = no | finish | save_and_load

fn expect_stops_change_nothing(
  lists: [List<Int>],
  options: Options,
  stops: [Stop],
  sources: Map<Int, Int> = Map(),
) {
  var encoder = Encoder.new(options)
  for node, list in lists {
    match stops[node] {
      :no => {}
      :finish => encoder = Encoder.resume(encoder.finish())
      :save_and_load => encoder = Encoder.resume(reloaded(encoder.finish()))
    }

    add_to(edit encoder, list, sources.get(node))
  }

  graph = encoder.finish()
  whole = packed(lists, options, sources)
  expect graph.save() == whole.save() and graph.byte_size() == whole.byte_size()
  expect_same_answers(graph, lists)
}

test "stopping anywhere never changes the result" (
  seed: u64,
  window: Small,
  max_chain: Small,
  stops: [Stop; 24],
) {
  expect_stops_change_nothing(similar_lists(seed), Options { window, max_chain }, stops)
}

test "nor does stopping after every list, with any options" (seed: u64, options: Options) {
  expect_stops_change_nothing(similar_lists(seed), options, [Stop.save_and_load; 24])
}

test "nor does stopping when some lists name a node" (
  seed: u64,
  window: Small,
  max_chain: Small,
  stops: [Stop; 24],
) {
  sources = some_sources(seed, window)
  expect_stops_change_nothing(similar_lists(seed), Options { window, max_chain }, stops, sources)
}

test "carrying on keeps the references of bytes made by hand" {
  bytes = Handmade { ..graph_of([a, a], [0, 0]), window: 1 }.bytes()
  expect carried_on(Graph.load(bytes), [a]).save()
    == Handmade { ..graph_of([a, a, a], [0, 0, 1]), window: 1 }.bytes()
}
