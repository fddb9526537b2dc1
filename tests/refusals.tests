// Which bytes `Graph.load` refuses, and why.
import graphpack { Graph, LoadError, Options }
import random
import tasks

import ../test/support/tampering { with_checksum, with_window }
import ./by_hand { Handmade, count, gap, graph_of }
import ./samples { Small, a, encoder_with, expect_same_answers, packed, similar_lists, three_lists }

const three = graph_of(three_lists, [0, 1, 0])

fn refusal(bytes: [u8], max_edges: Int = Int.max_value()) -> LoadError? {
  _ = Graph.load(bytes, max_edges) catch e { return e }
  none
}

test "bytes without the mark aren't a packed graph" {
  expect Graph.load([]) fails :not_a_graph
  expect Graph.load("hello, world") fails :not_a_graph
}

test "an unknown version is named" {
  expect three.bytes() == packed(three_lists).save()
  version = each(u32(0), 2, u32.max_value())
  expect refusal(Handmade { ..three, version }.bytes()) == :unknown_version(version)
}

test "bytes that are cut short or added to are refused, and not as too large" {
  limit = each(0, 10, Int.max_value())
  bytes = three.bytes()
  for size in 0..bytes.size {
    expect refusal(bytes[..size], limit) == if size < 8 { :not_a_graph } else { :damaged }
  }

  expect refusal(bytes + [0], limit) == :damaged
  expect refusal(bytes + bytes, limit) == :damaged

  // Even if they then happen to end with their checksum.
  expect refusal(with_checksum(bytes), limit) == :damaged
  for size in 12..bytes.size - 4 {
    expect refusal(with_checksum(bytes[..size]), limit) == :damaged
  }
}

test "a change to any one byte is refused, and not as too large" {
  limit = each(0, 10, Int.max_value())
  for at in 0..three.bytes().size {
    for flipped in 1..=255 {
      var bytes = three.bytes()
      bytes[at] ^= u8(flipped)
      expect refusal(bytes, limit) == match at {
        0..=7 => :not_a_graph
        8..=11 => :unknown_version(bytes.load_le32(8))
        else => :damaged
      }
    }
  }
}

test "a graph loads with a limit of its edges, and is too large with one less" {
  graph = packed([List.filled_by(1_000_000, node => node)])
  expect graph.layout(0).bits == 85
  expect Graph.load(graph.save(), max_edges: 1_000_000).degree(0) == 1_000_000
  expect Graph.load(graph.save(), max_edges: 999_999) fails :too_large(1_000_000)
}

const little_memory = tasks.Limits { memory: 100_000 }

test "an enormous list is refused without being unpacked" {
  degree = (1 << 40) + 1
  records = count(degree) + count(0) + gap(0) + gap(0) + count(degree - 2)
  truthful = Handmade { nodes: 1, edges: degree, records }
  lying = Handmade { ..truthful, edges: 5 }
  expect tasks.isolated(limits: little_memory, () => refusal(truthful.bytes(), 1_000_000))
    == :too_large(degree)
  expect tasks.isolated(limits: little_memory, () => refusal(lying.bytes(), 1_000_000)) == :damaged
}

test "no memory is taken for a count that the records don't bear out" {
  huge = 1 << 47
  handmade = each(
    Handmade { ..three, nodes: huge, window: huge },
    Handmade { ..three, edges: huge },
    Handmade { nodes: 1, edges: huge, records: count(huge) + count(0) + gap(0) },
  )

  expect tasks.isolated(limits: little_memory, () => refusal(handmade.bytes())) == :damaged
}

test "references have to keep the stated limits, but needn't be the best" {
  lists = List.filled(5, a)
  five = Handmade { ..graph_of(lists, [0, 1, 1, 0, 1]), window: 1, max_chain: 2 }
  expect five.bytes() == packed(lists, Options { window: 1, max_chain: 2 }).save()
  expect refusal(Handmade { ..five, max_chain: 1 }.bytes()) == :damaged
  expect refusal(Handmade { ..five, window: 0 }.bytes()) == :damaged

  graph = Graph.load(Handmade { ..five, max_chain: 5 }.bytes())
  expect_same_answers(graph, lists)
  expect graph.options.max_chain == 5 and graph.layout(3).refers_to is none
}

test "a reference across more than a million edges loads just if it's in the stated window" {
  hub = List.filled_by(100_000, at => 1000 + at)
  var encoder = encoder_with([a], Options { window: 20 })
  for _ in 0..12 { encoder.add(hub) }
  encoder.add_copying(a, 0)
  bytes = encoder.finish().save()
  expect bytes.size == 127

  for loadable in [bytes, with_window(bytes, 13)] {
    layout = Graph.load(loadable).layout(13)
    expect layout.refers_to == 0 and layout.bits == 13
  }

  expect refusal(with_window(bytes, 12)) == :damaged
}

test "a reference that saves no bits is damaged" {
  expect refusal(graph_of([[1], [1]], [0, 1]).bytes()) == :damaged
  expect refusal(graph_of([[2], [2]], [0, 1]).bytes()) is none
}

test "a reference to before the first node is damaged" {
  expect refusal(Handmade { nodes: 1, edges: 5, records: by_hand.record(0, a, 1, a) }.bytes())
    == :damaged
}

test "a reference that copies only some of what two lists share is damaged" {
  first = by_hand.record(0, a, 0, [])
  second = count(5) + count(1) + count(1) + count(4) + gap(500)
  expect refusal(Handmade { nodes: 2, edges: 10, records: first + second }.bytes()) == :damaged
}

test "the header has to agree with the records" {
  handmade = each(
    Handmade { ..three, nodes: 2 },
    Handmade { ..three, nodes: 4 },
    Handmade { ..three, edges: 9 },
    Handmade { ..three, edges: 11 },
    Handmade { ..three, records: three.records + "0" },
    Handmade { ..three, records: three.records + "1" },
    Handmade { ..three, window: -1 },
    Handmade { ..three, max_chain: -1 },
    Handmade { ..three, nodes: -1 },
    Handmade { ..three, edges: -1 },
  )

  expect refusal(handmade.bytes()) == :damaged
}

test "the bits after the last record have to be zeros" {
  var bytes = three.bytes()
  bytes.truncate(bytes.size - 4)
  bytes[bytes.size - 1] |= u8(1) << each(4..8)
  expect refusal(with_checksum(bytes)) == :damaged
}

// Whether each reference is in the window, keeps its chain in the limit and saves bits.
fn keeps_rules(lists: [List<Int>], distances: [Int], options: Options) -> Bool {
  var chains = List<Int>()
  for node, distance in distances {
    chains.push(if distance == 0 { 0 } else { chains[node - distance] + 1 })
    bits = by_hand.record(node, lists[node], distance, lists[node - distance]).size
    if distance > 0 and bits >= by_hand.record(node, lists[node], 0, []).size { return false }
  }

  distances.all(distance => distance <= options.window)
    and chains.all(chain => chain <= options.max_chain)
}

test "references chosen at random load just if they keep the rules" (
  seed: u64,
  window: Small,
  max_chain: Small,
) {
  var rng = random.new(seed), distances = List<Int>()
  lists = similar_lists(seed, 12)
  options = Options { window, max_chain }
  for node, list in lists {
    distances.push(if list.is_empty() { 0 } else { rng.below(node + 1) })
    bytes = Handmade { ..graph_of(lists[..=node], distances), window, max_chain }.bytes()
    if keeps_rules(lists, distances, options) {
      expect_same_answers(Graph.load(bytes), lists[..=node])
    } else {
      expect refusal(bytes) == :damaged
      distances[node] = 0
    }
  }
}

// Checks that bytes are refused, or are exactly those of a graph that keeps the rules.
fn expect_refused_or_sound(bytes: [u8]) {
  graph = Graph.load(bytes, max_edges: 1000) catch _ { return }
  lists = List.filled_by(graph.node_count, node => graph.neighbors(node))
  distances = List.filled_by(lists.size, node => node - (graph.layout(node).refers_to else node))

  // Packing them fails unless they rise and are in range.
  _ = packed(lists)
  expect_same_answers(graph, lists)
  expect keeps_rules(lists, distances, graph.options)

  Options { window, max_chain } = graph.options
  expect Handmade { ..graph_of(lists, distances), window, max_chain }.bytes() == bytes
}

test "with any bit changed and a right checksum, a graph is refused or keeps the rules" (
  seed: u64,
) {
  bytes = packed(similar_lists(seed, 5)).save()
  for bit in 0..8 * (bytes.size - 4) {
    var changed = copy bytes[..bytes.size - 4]
    changed[bit / 8] ^= u8(1) << (bit % 8)
    expect_refused_or_sound(with_checksum(changed))
  }
}

test "a very wide window changes nothing about which records are refused" (seed: u64) {
  // A window of 7 is as good as any for five lists.
  bytes = packed(similar_lists(seed, 5)).save()
  for bit in 8 * 20..8 * (bytes.size - 4) {
    var changed = copy bytes
    changed[bit / 8] ^= u8(1) << (bit % 8)
    expect refusal(with_window(changed, Int.max_value()), 1000)
      == refusal(with_window(changed, 7), 1000)
  }
}

test "refusals explain themselves" {
  expect "{LoadError.not_a_graph}" == "these bytes aren't a packed graph"
  expect "{LoadError.unknown_version(2)}"
    == "the graph was saved in version 2 of the format, which this release doesn't know"
  expect "{LoadError.damaged}" == "the saved graph is damaged"
  expect "{LoadError.too_large(11)}"
    == "the graph is too large: its edge count, 11, is over max_edges"
}
