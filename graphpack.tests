import ./tests/model
import ./tests/samples { Small, expect_same_answers, packed, similar_lists, some_sources }

test "any lists come back exactly" (sets: List<Set<Size>>, options: Options) {
  lists = sets.map(set => set.map(node => Int(node)).sorted())
  expect_same_answers(packed(lists, options), lists)
}

test "similar lists come back exactly" (seed: u64, width: Small, max_chain: Small) {
  lists = similar_lists(seed)
  expect_same_answers(packed(lists, Options { window: width, max_chain }), lists)
}

fn expect_same_choices(lists: [List<Int>], options: Options, sources: Map<Int, Int> = Map()) {
  graph = packed(lists, options, sources)
  for node, expected in model.choices(lists, options.window, options.max_chain, sources) {
    layout = graph.layout(node)
    expect layout
      == Layout { refers_to: expected.refers_to, chain: expected.chain, bits: expected.bits }
  }
}

test "each list has the reference and size that the model gives it" (
  seed: u64,
  width: Small,
  max_chain: Small,
) {
  expect_same_choices(similar_lists(seed), Options { window: width, max_chain })
}

type Medium = Int where 13 <= it <= 80

test "the model agrees on wide windows too" (seed: u64, width: Medium, max_chain: Small) {
  expect_same_choices(similar_lists(seed, 80), Options { window: width, max_chain })
}

test "the model agrees when some lists name a node, and they all come back" (
  seed: u64,
  width: Small,
  max_chain: Small,
) {
  lists = similar_lists(seed)
  options = Options { window: each(width, Int.max_value()), max_chain }
  sources = some_sources(seed, options.window)
  expect_same_choices(lists, options, sources)
  expect_same_answers(packed(lists, options, sources), lists)
}

// Some of these are in the long list below, and some are between its neighbors or past its ends.
type NearLongList = Int where 998 <= it <= 1601

test "the model agrees on a short list after a much longer one" (picks: [NearLongList; 4]) {
  long = List.filled_by(300, at => 1000 + 2 * at)
  step = each(0, 1, 2)
  short = Set.of(picks.flat_map(pick => [Int(pick), pick + step])).keys().sorted()
  lists: List<List<Int>> = [long, short, short]
  sources = Map.of_pairs([(2, 0)])
  expect_same_choices(lists, Options {}, sources)
  expect_same_answers(packed(lists, Options {}, sources), lists)
}

test "a reference saves bits, and keeps within both limits" (
  seed: u64,
  width: Small,
  max_chain: Small,
) {
  lists = similar_lists(seed)
  graph = packed(lists, Options { window: width, max_chain })
  alone = packed(lists, Options { window: 0 })
  for node in 0..lists.size {
    layout = graph.layout(node)
    expect layout.chain <= max_chain
    if layout.refers_to is some(earlier) {
      expect 1 <= node - earlier <= width
      expect layout.bits < alone.layout(node).bits
      expect layout.chain == graph.layout(earlier).chain + 1
    } else {
      expect layout == alone.layout(node)
    }
  }
}

test "a list stands alone if a reference would only tie" {
  // Alone, node 1 takes 3 + 1 + 3 bits. Copying would take 3 + 3 + 1.
  expect packed([[1], [1]]).layout(1) == Layout { refers_to: none, chain: 0, bits: 7 }
  expect packed([[2], [2]]).layout(1) == Layout { refers_to: 0, chain: 1, bits: 7 }
}

test "a chain starts again when it reaches the limit" {
  graph = packed(List.filled(7, [100, 200, 300]), Options { window: 1, max_chain: 2 })
  expect List.filled_by(7, node => graph.layout(node).chain) == [0, 1, 2, 0, 1, 2, 0]
}

test "the window reaches just as far as it's asked to, and empty lists count" {
  lists: List<List<Int>> = [[100, 200, 300], [], [], [100, 200, 300]]
  expect packed(lists, Options { window: 3 }).layout(3).refers_to == 0
  expect packed(lists, Options { window: 2 }).layout(3).refers_to is none
}

test "a list finds its twin at the far end of a wide window" {
  width = each(17, 257, 700)
  unrelated = List.filled_by<List<Int>>(width, at => [at + 10_000, at + 20_000, at + 30_000])
  lists = unrelated + unrelated
  graph = packed(lists, Options { window: width })
  expect_same_answers(graph, lists)
  for node in 0..width { expect graph.layout(width + node).refers_to == node }
}

test "the defaults are a window of 7 and a chain of 3" {
  expect Options {} == Options { window: 7, max_chain: 3 }

  // Encoder.new has a default of its own, so this doesn't pass it any options.
  menu: List<Int> = [100, 200, 300]
  var encoder = Encoder.new()
  for node in 0..44 {
    encoder.add(if [0, 8, 15, 22, 29, 36, 43].has(node) { menu } else { [] })
  }

  graph = encoder.finish()
  expect [8, 15, 22, 29, 36, 43].map(node => graph.layout(node).chain) == [0, 1, 2, 3, 0, 1]
}

test "a graph tells the options that it was packed with" (options: Options) {
  expect packed([[1], [1]], options).options == options
}

test "the largest limits cost nothing up front" {
  lists = similar_lists(1)
  options = Options { window: Int.max_value(), max_chain: Int.max_value() }
  expect_same_answers(packed(lists, options), lists)
}

test "a very long chain can be read" {
  lists = List.filled<List<Int>>(100_000, [500_000, 600_000])
  graph = packed(lists, Options { window: 1, max_chain: Int.max_value() })
  expect graph.layout(99_999).chain == 99_999
  expect graph.neighbors(99_999) == [500_000, 600_000]
  expect graph.has_edge(99_999, 600_000) and not graph.has_edge(99_999, 600_001)
}

test "empty lists, loops and the ends of the range of nodes come back" {
  lists: List<List<Int>> = [
    [],
    [1],
    [max_node],
    [0, max_node],
    [0, 1, 2, max_node - 2, max_node - 1, max_node],
    [],
  ]

  expect_same_answers(packed(lists), lists)
}

test "a bad list is refused, and doesn't use up its node" {
  var encoder = Encoder.new()
  encoder.add([1, 2])
  expect encoder.add([3, 5, 4]) fails :out_of_order(2)
  expect encoder.add([3, 3]) fails :repeated(1)
  expect encoder.add([-1, 3]) fails :out_of_range(0)
  expect encoder.add([3, max_node + 1]) fails :out_of_range(1)
  encoder.add([0])
  expect_same_answers(encoder.finish(), [[1, 2], [0]])
}

test "a node that has no list is unknown, even if it's a neighbor" {
  graph = packed([[1]])
  node = each(-1, 1, Int.min_value(), Int.max_value())
  expect graph.degree(node) fails UnknownNode { .. }
  expect graph.neighbors(node) fails UnknownNode { .. }
  expect graph.has_edge(node, -1) fails UnknownNode { .. }
  expect graph.layout(node) fails UnknownNode { .. }
  expect packed([]).degree(0) fails UnknownNode { node: 0 }
}

test "no edge leads to a number that isn't a node, or out of an empty list" {
  graph = packed([[0, max_node], []])
  expect not graph.has_edge(0, each(Int.min_value(), -1, max_node + 1, Int.max_value()))
  expect not graph.has_edge(1, each(0, 1, max_node))
}

test "a reader carries on after an unknown node" {
  graph = packed([[100, 200], [100, 200, 300]])
  var reader = graph.reader()
  expect reader.neighbors(2) fails UnknownNode { node: 2 }
  expect reader.neighbors(1) == [100, 200, 300]
}

type Node = Int where -1 <= it <= 24

test "a reader is right in any order, whatever is done to its answers" (
  seed: u64,
  nodes: [Node; 100],
) {
  lists = similar_lists(seed)
  graph = packed(lists, Options { window: 24 })
  var reader = graph.reader()
  for node in nodes {
    if lists.get(node) is some(list) {
      edit answer = reader.neighbors(node)
      expect answer == list
      answer.fill(5)
    } else {
      expect reader.neighbors(node) fails UnknownNode { .. }
    }
  }
}

data DeadEnd { node: Int }

test "each_list stops at its closure's first failure" {
  graph = packed([[1], [], [0], []])
  expect graph.each_list((node, list) => if list.is_empty() {
    fail DeadEnd { node }
  }) fails DeadEnd { node: 1 }
}

// Returns the graph with zeros in place of all the bits that aren't kept. Zeros aren't a code, so
// decoding them panics or gives a wrong answer.
fn erased(graph: Graph, is_kept: fn(Int, Int) -> Bool) -> Graph {
  var records = codes.Writer.new()
  for node in 0..graph.node_count {
    for bit in graph.starts.get(node)..graph.starts.get(node + 1) {
      records.put_bits(if is_kept(node, bit) { graph.records.bits_at(bit, 1) } else { 0 }, 1)
    }
  }

  Graph { ..graph, records: records.finish() }
}

test "a query decodes no record that's off its chain" (seed: u64) {
  lists = similar_lists(seed)
  graph = packed(lists)
  for node, list in lists {
    var chain: List<Int> = [node]
    while graph.layout(chain[0]).refers_to is some(earlier) { chain.insert(0, earlier) }

    only_chain = erased(graph, (other, _) => chain.has(other))
    expect only_chain.degree(node) == list.size and only_chain.neighbors(node) == list
    expect list.all(target => only_chain.has_edge(node, target))
  }
}

test "degree reads only the header of one record" (seed: u64) {
  lists = similar_lists(seed)
  graph = packed(lists)
  for node, list in lists {
    body = graph.header(node).body
    expect erased(graph, (other, bit) => other == node and bit < body).degree(node) == list.size
  }
}

test "carrying on decodes only the last window and its chains" (
  seed: u64,
  width: Small,
  max_chain: Small,
) {
  lists = similar_lists(seed, 48)
  options = Options { window: width, max_chain }
  graph = packed(lists[..24], options)
  var needed = List.filled_by(width, back => 23 - back)
  for node in reverse 0..24 {
    if needed.has(node) and graph.layout(node).refers_to is some(earlier) { needed.push(earlier) }
  }

  var encoder = Encoder.resume(erased(graph, (node, _) => needed.has(node)))
  for list in lists[24..] { encoder.add(list) }
  whole = packed(lists, options)
  resumed = encoder.finish()
  for node in 24..48 { expect resumed.layout(node) == whole.layout(node) }
}

test "failures explain themselves" {
  expect "{BadList.repeated(1)}" == "the neighbor at position 1 repeats the one before it"
  expect "{BadList.out_of_order(2)}" == "the neighbor at position 2 is less than the one before it"
  expect "{BadList.out_of_range(0)}"
    == "the neighbor at position 0 isn't from 0 to 72057594037927936"
  expect "{UnknownNode { node: 7 }}" == "the graph has no list for node 7"
}

test "a graph's size is its lists' bits and about a byte for each node" {
  graph = packed(List.filled_by<List<Int>>(5000, node => [node + 1, node + 20, 9000, 9100]))
  list_bytes = List.filled_by(5000, node => graph.layout(node).bits).sum() / 8
  expect list_bytes + 2500 < graph.byte_size() < list_bytes + 5000
}
