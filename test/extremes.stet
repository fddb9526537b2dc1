// Packs graphs whose shapes would show up work that grows too fast, or a stack that runs out.
import graphpack { Encoder, Graph, Options }
import cursor/low_bits

import ./support/checks { confirm }
import ./support/tampering { with_checksum, with_window }

fn confirm_round_trip(graph: Graph, what: Str) {
  bytes = graph.save()
  loaded = Graph.load(bytes, max_edges: graph.edge_count)
  confirm(loaded.byte_size() == graph.byte_size(), "the loaded size of {what}")
  confirm(Encoder.resume(loaded).finish().save() == bytes, "the bytes of {what}")
}

// Two lists of millions of neighbors, among tiny ones that share a neighbor with them.
fn hubs() {
  hub = List.filled_by(5_000_000, at => 3 * at + at % 2)
  thinned = hub.filter(neighbor => neighbor % 1001 != 0)
  tiny = [hub[hub.size - 1]]
  lists: List<[Int]> = [tiny, hub, tiny, thinned, tiny]

  var encoder = Encoder.new()
  for list in lists { encoder.add(list) }
  graph = encoder.finish()
  confirm(graph.layout(3).refers_to == 1, "the second hub's reference")
  for node, list in lists {
    confirm(graph.neighbors(node) == list, "the neighbors of {node}")
    confirm(graph.has_edge(node, tiny[0]), "the last edge of {node}")
  }

  confirm_round_trip(graph, "the hubs")
}

// Millions of nodes that have no neighbors.
fn no_edges() {
  var encoder = Encoder.new()
  for _ in 0..20_000_000 { encoder.add([]) }
  graph = encoder.finish()
  confirm(graph.degree(19_999_999) == 0, "the last degree")

  // Each node has one bit of record and three of index. The index has 8 more bytes for each 2,048
  // nodes, and the graph has 32 bytes of padding.
  expected = graph.node_count / 2 + 8 * graph.node_count.ceil_div(2048) + 32
  confirm(graph.byte_size() == expected, "the size of an empty graph")
  confirm_round_trip(graph, "an empty graph")
}

// With no limit on chains, each list refers to the one before.
fn one_chain() {
  list = [1 << 40, 1 << 50]
  var encoder = Encoder.new(Options { window: 1, max_chain: Int.max_value() })
  for _ in 0..3_000_000 { encoder.add(list) }
  graph = encoder.finish()
  last = graph.node_count - 1
  confirm(graph.layout(last).chain == last, "the chain's length")
  confirm(graph.neighbors(last) == list and graph.has_edge(last, 1 << 50), "the last list")
  graph.each_list((_, neighbors) => confirm(neighbors == list, "a scanned list"))
  confirm_round_trip(graph, "one chain")

  // These would each take hours if loading searched the window, or if carrying on followed each
  // list's chain by itself.
  for window in [graph.node_count / 2, Int.max_value()] {
    bytes = with_window(graph.save(), window)
    confirm_round_trip(Graph.load(bytes), "one chain in a wide window")
  }
}

// Millions of lists that all name node 0, in a window that has every list and a hub. Searching it
// would take hours, and so would comparing each list with the hub.
fn one_template() {
  list = [1 << 40, 1 << 50]
  var encoder = Encoder.new(Options { window: Int.max_value() })
  encoder.add(list)
  encoder.add_copying(List.filled_by(5_000_000, at => 2 * at), 0)
  for node in 2..3_000_000 {
    if node == 2_000_000 {
      encoder = Encoder.resume(Graph.load(encoder.finish().save()))
    }

    encoder.add_copying(list, 0)
  }

  graph = encoder.finish()
  confirm(graph.layout(1).refers_to is none, "the reference of a hub that shares nothing")
  confirm(graph.layout(2_999_999).refers_to == 0, "the last reference to the template")
  graph.each_list((node, neighbors) => confirm(node == 1 or neighbors == list, "a copy of it"))
  confirm_round_trip(graph, "one template")
}

// A million short lists that all copy the last two neighbors of one hub, and add a node that it
// doesn't have. Loading or packing them would take hours if it went through the hub each time.
fn many_copies_of_a_hub() {
  size = 1_000_000
  far = 1 << 55
  var bits = low_bits.Writer.new()
  put_counts([size + 2, 0], edit bits)

  // The hub has the first million even nodes, and then `far` and twice that.
  for at in 0..size { put_number(Int(at > 0), 2, edit bits) }
  put_number(far - 2 * size + 1, 2, edit bits)
  put_number(far - 1, 2, edit bits)
  for node in 1..=size {
    // It skips all of the hub but those two. The other node is odd, and is its own rank.
    put_counts([3, node, 2, 0, size - 1], edit bits)
    put_number(2 * node + 1, 2, edit bits)
  }

  var bytes = copy Encoder.new(Options { window: size }).finish().save()[..28]
  for number in [size + 1, 4 * size + 2, 8 * bits.out.size + bits.pending] {
    bytes.put_le64(u64(number))
  }

  bytes.extend(bits.finish())
  bytes = with_checksum(bytes)
  graph = Graph.load(bytes, max_edges: 4 * size + 2)
  confirm(graph.neighbors(size / 2) == [size + 1, far, 2 * far], "a list that copies from the hub")
  confirm_round_trip(graph, "many copies of a hub")

  var encoder = Encoder.new(graph.options)
  encoder.add(graph.neighbors(0))
  for node in 1..=size { encoder.add_copying([2 * node + 1, far, 2 * far], 0) }
  confirm(encoder.finish().save() == bytes, "the bytes of lists that name the hub")
}

fn put_counts(numbers: [Int], edit bits: low_bits.Writer) {
  for number in numbers { put_number(number, 0, edit bits) }
}

// Writes a number as FORMAT.md says.
fn put_number(number: Int, k: Int, edit bits: low_bits.Writer) {
  width = u64(number + 1).bit_width() - 1
  bits.unary(u32(width >> k))
  bits.put(width, k)
  for at in 0..width { bits.put((number + 1) >> at, 1) }
}

fn main() {
  hubs()
  no_edges()
  one_chain()
  one_template()
  many_copies_of_a_hub()
}
