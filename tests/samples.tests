// Graphs to test with, and a check of all that one answers.
import graphpack { Encoder, Graph, Options }
import random

// Two lists that differ only in their last neighbor.
pub const a: List<Int> = [100, 200, 300, 400, 500]
pub const b: List<Int> = [100, 200, 300, 400, 600]

// The example in FORMAT.md.
pub const three_lists: List<List<Int>> = [[1, 2, 3, 40, 95], [0, 2, 3, 40, 95], []]

// `sources` has the node that each list names, if it names one.
pub fn packed(
  lists: [List<Int>],
  options: Options = Options {},
  sources: Map<Int, Int> = Map(),
) -> Graph {
  var encoder = Encoder.new(options)
  for node, list in lists { add_to(edit encoder, list, sources.get(node)) }
  encoder.finish()
}

pub fn encoder_with(lists: [List<Int>], options: Options = Options {}) -> Encoder {
  var encoder = Encoder.new(options)
  for list in lists { encoder.add(list) }
  encoder
}

pub fn add_to(edit encoder: Encoder, list: [Int], source: Int?) {
  if source is some(named) { encoder.add_copying(list, named) } else { encoder.add(list) }
}

pub fn expect_same_answers(graph: Graph, lists: [List<Int>]) {
  expect graph.node_count == lists.size
  expect graph.edge_count == lists.sum(list => list.size)

  var visited = List<List<Int>>()
  graph.each_list((node, list) => {
    expect node == visited.size
    visited.push(list)
  })

  expect visited == lists

  var reader = graph.reader()
  for node, list in reverse lists {
    expect reader.neighbors(node) == list
    expect graph.degree(node) == list.size
    expect graph.neighbors(node) == list

    // An edge is most likely to be made up next to a real one, or from a list that was copied.
    targets = if graph.layout(node).refers_to is some(earlier) {
      list + lists[earlier]
    } else {
      list
    }

    for target in targets {
      for near in target - 1..=target + 1 { expect graph.has_edge(node, near) == list.has(near) }
    }
  }
}

// Generated sets seldom overlap, so here most lists are an earlier one with a few changes.
pub fn similar_lists(seed: u64, count: Int = 24) -> List<List<Int>> {
  var rng = random.new(seed), lists = List<List<Int>>()
  for node in 0..count {
    var list = List<Int>()
    if node > 0 and rng.chance(0.8) {
      kept = rng.choice([1.0, 0.9, 0.5]) else panic("there are choices")
      list = lists[rng.below(node)].filter(_ => rng.chance(kept))
    }

    for _ in 0..rng.below(4) {
      first = rng.below(if rng.chance(0.8) { 40 } else { 5000 })
      for neighbor in first..=first + rng.below(4) { list.push_unique(neighbor) }
    }

    lists.push(list.sorted())
  }

  lists
}

// Names a node in the window for about half of the lists.
pub fn some_sources(seed: u64, window: Int, count: Int = 24) -> Map<Int, Int> {
  var rng = random.new(~seed), sources = Map<Int, Int>()
  for node in 1..count {
    if window > 0 and rng.chance(0.5) { sources[node] = node - 1 - rng.below(min(node, window)) }
  }

  sources
}

pub type Small = Int where 0 <= it <= 12
