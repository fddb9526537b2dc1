// The package's rules, stated about a whole use of it: pack some lists, and then ask about them.
// The claims of `packed` tie `Graph.lists`, which is proof-only, to the lists that really went in.
// This file is only here for its proofs, and users can't import it.

import ./graphpack { Encoder, Graph, Options }
import ./packing/contents { Contents, is_node_list }
import ./packing/record
import ./packing/saved

pub fn packed(lists: [List<Int>], options: Options) -> Graph fails graphpack.BadList {
  // Any lists that rise, and have only nodes, are accepted.
  claim succeeds == every list in lists { is_node_list(list) }
  claim if succeeds { result.lists() == lists and result.node_count == lists.size }
  claim if succeeds { result.edge_count == lists.sum(list => list.size) }
  claim if succeeds { result.has_limits(options) and result.options == options }
  claim if succeeds { result.packing().is_optimal() }

  var encoder = Encoder.new(options)
  for list in lists { encoder.add(list) }

  encoder.finish()
}

// Every list comes back exactly and in order, and the other queries agree with it.
pub proof fn lists_come_back(lists: [List<Int>], options: Options, node: Int, target: Int) {
  require 0 <= node < lists.size
  claim if packed(lists, options) returns graph {
    graph.neighbors(node) == lists[node]
      and graph.degree(node) == lists[node].size
      and graph.has_edge(node, target) == lists[node].has(target)
  }
}

// A reader gives the same list whatever it has read before.
pub fn read_with(edit reader: graphpack.Reader, node: Int) -> List<Int> {
  claim succeeds == (0 <= node < reader.lists().size)
  claim if fails graphpack.UnknownNode { node: named } { named == node }
  claim if succeeds { result == reader.lists()[node] }
  claim reader.lists() == (old reader).lists()
  claim never panics
  claim terminates

  reader.neighbors(node)
}

// A scan visits each node in order with its list, and decodes each record once.
pub fn scanned(graph: Graph) -> List<(Int, List<Int>)> {
  claim result.size == graph.node_count
  claim every node in 0..graph.node_count { result[node] == (node, graph.lists()[node]) }
  claim record.read_list.calls.size == graph.node_count
  claim never panics
  claim terminates

  var visits = List<(Int, List<Int>)>()
  graph.each_list((node, list) => {
    invariant visits.size == node

    visits.push((node, list))
  })

  visits
}

data Stop {}

// A scan ends at its closure's first failure, and passes it on. This returns how many lists had
// been visited by then.
pub fn visits_until(graph: Graph, last: Size) -> Int? {
  claim result == if last < graph.node_count { some(last + 1) } else { none }

  var visits = 0
  graph.each_list((node, _) => {
    // No visit comes after the one that fails.
    invariant visits == node and node <= last

    visits += 1
    if node == last { fail Stop {} }
  }) catch _ {
    return visits
  }

  none
}

// References lead back to a list in the window, and no chain of them is longer than the limit.
pub proof fn limits_are_kept(lists: [List<Int>], options: Options, node: Int) {
  require 0 <= node < lists.size
  claim if packed(lists, options) returns graph {
    layout = graph.layout(node)
    layout.chain <= options.max_chain
      and if layout.refers_to is some(earlier) {
        0 <= earlier < node <= earlier + options.window
          and layout.chain == graph.layout(earlier).chain + 1
      } else {
        layout.chain == 0
      }
  }
}

// A list refers to another only if it takes fewer bits than it would with copying turned off.
pub proof fn references_save_bits(lists: [List<Int>], options: Options, node: Int) {
  require 0 <= node < lists.size
  claim if packed(lists, options) returns graph
      and packed(lists, Options { window: 0 }) returns plain {
    layout = graph.layout(node)
    if layout.refers_to is none {
      layout.bits == plain.layout(node).bits
    } else {
      layout.bits < plain.layout(node).bits
    }
  }
}

// No reference that the limits allow would take fewer bits.
pub proof fn references_are_cheapest(lists: [List<Int>], options: Options, node: Int, other: Int) {
  require 0 <= other < node < lists.size, node - other <= options.window
  claim if packed(lists, options) returns graph {
    if graph.layout(other).chain < options.max_chain {
      graph.layout(node).bits
        <= Contents { list: lists[node], distance: node - other, earlier: lists[other] }.bits(node)
    }
  }
}

pub proof fn defaults_are_as_documented() {
  claim Encoder.new().has_limits(Options { window: 7, max_chain: 3 })
}

// ## Saving and loading

// Whether the bytes are refused for some reason other than their edges.
fn is_refused_as_broken(bytes: [u8], max_edges: graphpack.Limit) -> Bool {
  claim if not saved.is_sealed(bytes) { result }

  _ = Graph.load(bytes, max_edges) catch e { return e is not :too_large(_) }
  false
}

// Saved bytes that are cut short or added to are refused, and never as too large.
pub proof fn other_lengths_are_refused(
  graph: Graph,
  bytes: [u8],
  other: [u8],
  max_edges: graphpack.Limit,
) {
  require bytes == graph.save(), other != bytes
  require bytes.starts_with(other) or other.starts_with(bytes)
  claim is_refused_as_broken(other, max_edges)

  saved.length_is_sealed(bytes, other)
}

// So are those that have any one byte changed.
pub proof fn a_changed_byte_is_refused(
  graph: Graph,
  bytes: [u8],
  at: Size,
  byte: u8,
  max_edges: graphpack.Limit,
) {
  require bytes == graph.save(), at < bytes.size, byte != bytes[at]
  claim is_refused_as_broken(bytes.with_item_at(at, byte), max_edges)

  saved.bytes_are_sealed(bytes, at, byte)
}
