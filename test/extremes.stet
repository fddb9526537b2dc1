// Packs graphs whose shapes would show up work that grows too fast, or a stack that runs out.
import graphpack { Encoder, Options }

fn confirm(holds: Bool, what: Str) {
  if not holds { panic("wrong: {what}") }
}

// Two lists of millions of neighbors, among tiny ones that share a neighbor with them.
fn hubs() {
  hub = List.filled_by(5_000_000, at => 3 * at + at % 2)
  thinned = hub.filter(neighbor => neighbor % 1001 != 0)
  tiny = [hub[hub.size - 1]]
  lists: List<[Int]> = [tiny, hub, tiny, thinned, tiny]

  var encoder = Encoder.new()
  for list in lists { encoder.add(list) }
  graph = encoder.finish()
  confirm(graph.layout(3).refers_to == 1, "the second hub's reference")
  for node, list in lists {
    confirm(graph.neighbors(node) == list, "the neighbors of {node}")
    confirm(graph.has_edge(node, tiny[0]), "the last edge of {node}")
  }
}

// Millions of nodes that have no neighbors.
fn no_edges() {
  var encoder = Encoder.new()
  for _ in 0..20_000_000 { encoder.add([]) }
  graph = encoder.finish()
  confirm(graph.degree(19_999_999) == 0, "the last degree")

  // Each node has one bit of record and three of index. The index has 8 more bytes for each 2,048
  // nodes, and the graph has 32 bytes of padding.
  expected = graph.node_count / 2 + 8 * graph.node_count.ceil_div(2048) + 32
  confirm(graph.byte_size() == expected, "the size of an empty graph")
}

// With no limit on chains, each list refers to the one before.
fn one_chain() {
  list = [1 << 40, 1 << 50]
  var encoder = Encoder.new(Options { window: 1, max_chain: Int.max_value() })
  for _ in 0..3_000_000 { encoder.add(list) }
  graph = encoder.finish()
  last = graph.node_count - 1
  confirm(graph.layout(last).chain == last, "the chain's length")
  confirm(graph.neighbors(last) == list and graph.has_edge(last, 1 << 50), "the last list")
  graph.each_list((_, neighbors) => confirm(neighbors == list, "a scanned list"))
}

fn main() {
  hubs()
  no_edges()
  one_chain()
}
