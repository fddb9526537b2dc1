// Which list each one copies from, and how many bits it then takes.
import graphpack { Encoder, Layout, Options }

import ./model
import ./samples { Small, a, expect_same_answers, packed, similar_lists, some_sources }

fn expect_same_choices(lists: [List<Int>], options: Options, sources: Map<Int, Int> = Map()) {
  graph = packed(lists, options, sources)
  for node, expected in model.choices(lists, options.window, options.max_chain, sources) {
    layout = graph.layout(node)
    expect layout
      == Layout { refers_to: expected.refers_to, chain: expected.chain, bits: expected.bits }
  }
}

test "each list has the reference and size that the model gives it" (
  seed: u64,
  width: Small,
  max_chain: Small,
) {
  expect_same_choices(similar_lists(seed), Options { window: width, max_chain })
}

type Medium = Int where 13 <= it <= 80

test "the model agrees on wide windows too" (seed: u64, width: Medium, max_chain: Small) {
  expect_same_choices(similar_lists(seed, 80), Options { window: width, max_chain })
}

test "the model agrees when some lists name a node, and they all come back" (
  seed: u64,
  width: Small,
  max_chain: Small,
) {
  lists = similar_lists(seed)
  options = Options { window: each(width, Int.max_value()), max_chain }
  sources = some_sources(seed, options.window)
  expect_same_choices(lists, options, sources)
  expect_same_answers(packed(lists, options, sources), lists)
}

// Some of these are in the long list below, and some are between its neighbors or past its ends.
type NearLongList = Int where 998 <= it <= 1601

test "the model agrees on a short list after a much longer one" (picks: [NearLongList; 4]) {
  long = List.filled_by(300, at => 1000 + 2 * at)
  step = each(0, 1, 2)
  short = Set.of(picks.flat_map(pick => [Int(pick), pick + step])).keys().sorted()
  lists: List<List<Int>> = [long, short, short]
  sources = Map.of_pairs([(2, 0)])
  expect_same_choices(lists, Options {}, sources)
  expect_same_answers(packed(lists, Options {}, sources), lists)
}

test "a reference saves bits, and keeps within both limits" (
  seed: u64,
  width: Small,
  max_chain: Small,
) {
  lists = similar_lists(seed)
  graph = packed(lists, Options { window: width, max_chain })
  alone = packed(lists, Options { window: 0 })
  for node in 0..lists.size {
    layout = graph.layout(node)
    expect layout.chain <= max_chain
    if layout.refers_to is some(earlier) {
      expect 1 <= node - earlier <= width
      expect layout.bits < alone.layout(node).bits
      expect layout.chain == graph.layout(earlier).chain + 1
    } else {
      expect layout == alone.layout(node)
    }
  }
}

test "a list stands alone if a reference would only tie" {
  // Alone, node 1 takes 3 + 1 + 3 bits. Copying would take 3 + 3 + 1.
  expect packed([[1], [1]]).layout(1) == Layout { refers_to: none, chain: 0, bits: 7 }
  expect packed([[2], [2]]).layout(1) == Layout { refers_to: 0, chain: 1, bits: 7 }
}

test "a tie goes to the shorter chain, and then to the nearer list" {
  graph = packed([a, a, a, a])
  expect graph.layout(1) == Layout { refers_to: 0, chain: 1, bits: 9 }
  expect graph.layout(2) == Layout { refers_to: 0, chain: 1, bits: 9 }
  expect graph.layout(3) == Layout { refers_to: 2, chain: 2, bits: 9 }
}

test "a chain starts again when it reaches the limit" {
  graph = packed(List.filled(7, [100, 200, 300]), Options { window: 1, max_chain: 2 })
  expect List.filled_by(7, node => graph.layout(node).chain) == [0, 1, 2, 0, 1, 2, 0]
}

test "the window reaches just as far as it's asked to, and empty lists count" {
  lists: List<List<Int>> = [[100, 200, 300], [], [], [100, 200, 300]]
  expect packed(lists, Options { window: 3 }).layout(3).refers_to == 0
  expect packed(lists, Options { window: 2 }).layout(3).refers_to is none
}

test "a list finds its twin at the far end of a wide window" {
  width = each(17, 257, 700)
  unrelated = List.filled_by<List<Int>>(width, at => [at + 10_000, at + 20_000, at + 30_000])
  lists = unrelated + unrelated
  graph = packed(lists, Options { window: width })
  expect_same_answers(graph, lists)
  for node in 0..width { expect graph.layout(width + node).refers_to == node }
}

test "a wider window can give a larger graph" {
  (window, size, refers_to, bits) = each((7, 27_168, 992, 141), (100, 91_115, 902, 1413))
  pages = List.filled_by(1000, page => List.filled_by(100, at => 1000 * (page + at)))
  graph = packed(pages, Options { window })
  expect graph.save().size == size
  expect graph.layout(999).refers_to == refers_to and graph.layout(999).bits == bits
}

test "the defaults are a window of 7 and a chain of 3" {
  expect Options {} == Options { window: 7, max_chain: 3 }

  // Encoder.new has a default of its own, so this doesn't pass it any options.
  menu: List<Int> = [100, 200, 300]
  var encoder = Encoder.new()
  for node in 0..44 {
    encoder.add(if [0, 8, 15, 22, 29, 36, 43].has(node) { menu } else { [] })
  }

  graph = encoder.finish()
  expect [8, 15, 22, 29, 36, 43].map(node => graph.layout(node).chain) == [0, 1, 2, 3, 0, 1]
}
