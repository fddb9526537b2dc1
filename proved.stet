// The package's rules, stated about a whole use of it: pack some lists, and then ask about them.
// The claims of `packed` tie `Graph.lists`, which is proof-only, to the lists that really went in.
// This file is only here for its proofs, and users can't import it.

import ./graphpack { Encoder, Graph, Options }
import ./packing/contents { Contents, is_node_list }
import ./packing/history as past { Sources }
import ./packing/record
import ./packing/saved

// Any lists that rise, have only nodes, and name only earlier nodes in their windows are accepted.
spec fn can_pack(lists: [List<Int>], options: Options, sources: Sources) -> Bool {
  every node, list in lists {
    is_node_list(list)
      and if sources.get(node) is some(source) { 0 <= source < node <= source + options.window }
  }
}

pub fn packed(lists: [List<Int>], options: Options, sources: Sources) -> Graph
    fails graphpack.BadList | graphpack.BadSource {
  claim succeeds == can_pack(lists, options, sources)
  claim if succeeds { result.lists() == lists and result.node_count == lists.size }
  claim if succeeds { result.edge_count == lists.sum(list => list.size) }
  claim if succeeds { result.has_limits(options) and result.options == options }
  claim if succeeds { result.packing().follows(sources) }

  var encoder = Encoder.new(options)
  for node, list in lists {
    invariant encoder.lists() == lists[..node] and encoder.has_limits(options)
    invariant encoder.packing().follows(sources) and can_pack(lists[..node], options, sources)

    add_next(edit encoder, node, list, sources)
  }

  encoder.finish()
}

fn add_next(edit encoder: Encoder, node: Int, list: [Int], sources: Sources) {
  spec history = (old encoder).packing()

  proved require node == encoder.lists().size, encoder.packing().follows(sources)
  claim encoder.packing().follows(sources)

  if sources.get(node) is some(source) {
    proof past.keeps_following(history, list, history.distance_naming(node, list, source), sources)
    encoder.add_copying(list, source)
  } else {
    encoder.add(list)
  }
}

// Every list comes back exactly and in order, and the other queries agree with it.
pub proof fn lists_come_back(
  lists: [List<Int>],
  options: Options,
  sources: Sources,
  node: Int,
  target: Int,
) {
  require 0 <= node < lists.size
  claim if packed(lists, options, sources) returns graph {
    graph.neighbors(node) == lists[node]
      and graph.degree(node) == lists[node].size
      and graph.has_edge(node, target) == lists[node].has(target)
  }
}

// A reader gives the same list whatever it has read before.
pub fn read_with(edit reader: graphpack.Reader, node: Int) -> List<Int> {
  claim succeeds == (0 <= node < reader.lists().size)
  claim if fails graphpack.UnknownNode { node: named } { named == node }
  claim if succeeds { result == reader.lists()[node] }
  claim reader.lists() == (old reader).lists()
  claim never panics
  claim terminates

  reader.neighbors(node)
}

// Once a reader has read a list that copies from some node, each list that copies directly from the
// same node or stands alone has only its own record decoded.
pub fn read_copies(edit reader: graphpack.Reader, first: Size, later: [Size]) {
  spec history = (old reader).packing()
  spec distances = history.distances

  proved require first < history.size(), distances[first] > 0
  proved require every node in later {
    node < history.size()
      and (distances[node] == 0 or node - distances[node] == first - distances[first])
  }

  claim succeeds
  claim record.read_list.calls.size <= past.chain_length(distances, first) + 1 + later.size

  _ = reader.neighbors(first)
  for at, node in later {
    invariant reader.packing() == history and reader.is_keeping(first - distances[first])
    invariant record.read_list.calls.size <= past.chain_length(distances, first) + 1 + at

    _ = reader.neighbors(node)
  }
}

// A scan visits each node in order with its list, and decodes each record once.
pub fn scanned(graph: Graph) -> List<(Int, List<Int>)> {
  claim result.size == graph.node_count
  claim every node in 0..graph.node_count { result[node] == (node, graph.lists()[node]) }
  claim record.read_list.calls.size == graph.node_count
  claim never panics
  claim terminates

  var visits = List<(Int, List<Int>)>()
  graph.each_list((node, list) => {
    invariant visits.size == node

    visits.push((node, list))
  })

  visits
}

data Stop {}

// A scan ends at its closure's first failure, and passes it on. This returns how many lists had
// been visited by then.
pub fn visits_until(graph: Graph, last: Size) -> Int? {
  claim result == if last < graph.node_count { some(last + 1) } else { none }

  var visits = 0
  graph.each_list((node, _) => {
    // No visit comes after the one that fails.
    invariant visits == node and node <= last

    visits += 1
    if node == last { fail Stop {} }
  }) catch _ {
    return visits
  }

  none
}

// References lead back to a list in the window, and no chain of them is longer than the limit.
pub proof fn limits_are_kept(lists: [List<Int>], options: Options, sources: Sources, node: Int) {
  require 0 <= node < lists.size
  claim if packed(lists, options, sources) returns graph {
    layout = graph.layout(node)
    layout.chain <= options.max_chain
      and if layout.refers_to is some(earlier) {
        0 <= earlier < node <= earlier + options.window
          and layout.chain == graph.layout(earlier).chain + 1
      } else {
        layout.chain == 0
      }
  }
}

// A list refers to another only if it takes fewer bits than it would with copying turned off.
pub proof fn references_save_bits(
  lists: [List<Int>],
  options: Options,
  sources: Sources,
  node: Int,
) {
  require 0 <= node < lists.size
  claim if packed(lists, options, sources) returns graph
      and packed(lists, Options { window: 0 }, Map()) returns plain {
    layout = graph.layout(node)
    if layout.refers_to is none {
      layout.bits == plain.layout(node).bits
    } else {
      layout.bits < plain.layout(node).bits
    }
  }
}

// If a list names no node, no reference that the limits allow would take fewer bits.
pub proof fn references_are_cheapest(
  lists: [List<Int>],
  options: Options,
  sources: Sources,
  node: Int,
  other: Int,
) {
  require 0 <= other < node < lists.size, node - other <= options.window, not sources.has(node)
  claim if packed(lists, options, sources) returns graph {
    if graph.layout(other).chain < options.max_chain {
      graph.layout(node).bits
        <= Contents { list: lists[node], distance: node - other, earlier: lists[other] }.bits(node)
    }
  }
}

// A list refers to the node that it names if that keeps the chain in its limit and saves bits.
// Otherwise it stands alone.
pub proof fn named_nodes_are_copied(
  lists: [List<Int>],
  options: Options,
  sources: Sources,
  node: Int,
  source: Int,
) {
  require 0 <= source < node < lists.size, sources.get(node) == source
  claim if packed(lists, options, sources) returns graph {
    copying = Contents { list: lists[node], distance: node - source, earlier: lists[source] }
    can_copy = graph.layout(source).chain < options.max_chain
      and copying.bits(node) < Contents.alone(lists[node]).bits(node)
    graph.layout(node).refers_to == if can_copy { some(source) } else { none }
  }
}

pub proof fn defaults_are_as_documented() {
  claim Encoder.new().has_limits(Options { window: 7, max_chain: 3 })
}

// ## Saving and loading

// A saved graph loads with the same options, lists and references, which decide what each query
// answers. It's only refused if it has too many edges.
pub fn reloaded(graph: Graph, max_edges: graphpack.Limit) -> Graph fails graphpack.LoadError {
  claim if graph.edge_count > max_edges { fails :too_large(_) } else { succeeds }
  claim if succeeds {
    result.packing() == graph.packing() and result.options == graph.options
  }

  claim if succeeds {
    result.node_count == graph.node_count and result.edge_count == graph.edge_count
  }

  Graph.load(graph.save(), max_edges)
}

pub proof fn loading_changes_no_answer(graph: Graph, node: Int, target: Int) {
  require 0 <= node < graph.node_count
  claim if reloaded(graph, graph.edge_count) returns again {
    again.neighbors(node) == graph.neighbors(node)
      and again.degree(node) == graph.degree(node)
      and again.has_edge(node, target) == graph.has_edge(node, target)
      and again.layout(node) == graph.layout(node)
  }
}

// Whatever loads, even if it was made by hand, saves to the bytes that it came from.
pub fn saved_again(bytes: [u8], max_edges: graphpack.Limit) -> List<u8> fails graphpack.LoadError {
  claim if succeeds { result == bytes }

  graph = Graph.load(bytes, max_edges)
  again = graph.save()
  proof saved.saved_form_is_unique(again, bytes, graph.packing())
  again
}

// Whatever loads has lists that rise and are in range, and references that keep its stated limits
// and save bits.
pub proof fn any_bytes_keep_the_rules(bytes: [u8], max_edges: graphpack.Limit, node: Int) {
  claim if Graph.load(bytes, max_edges) returns graph and 0 <= node < graph.node_count {
    list = graph.lists()[node]
    layout = graph.layout(node)
    is_node_list(list)
      and graph.edge_count == graph.lists().sum(each => each.size)
      and layout.chain <= graph.options.max_chain
      and if layout.refers_to is some(earlier) {
        0 <= earlier < node <= earlier + graph.options.window
          and layout.bits < Contents.alone(list).bits(node)
      } else {
        layout.chain == 0
      }
  }
}

// Packs lists, and stops before any of them to finish and carry on. It may save and load there too.
pub fn packed_with_stops(
  lists: [List<Int>],
  options: Options,
  sources: Sources,
  stops: Set<Int>,
  reloads: Set<Int>,
) -> Graph fails graphpack.BadList | graphpack.BadSource | graphpack.LoadError {
  claim succeeds == can_pack(lists, options, sources)
  claim if succeeds { result.lists() == lists and result.options == options }
  claim if succeeds { result.packing().follows(sources) }

  var encoder = Encoder.new(options)
  for node, list in lists {
    invariant encoder.lists() == lists[..node] and encoder.has_limits(options)
    invariant encoder.packing().follows(sources) and can_pack(lists[..node], options, sources)

    if stops.has(node) { encoder = Encoder.resume(encoder.finish()) }
    if reloads.has(node) {
      encoder = Encoder.resume(reloaded(encoder.finish(), Int.max_value()))
    }

    add_next(edit encoder, node, list, sources)
  }

  encoder.finish()
}

// However often it stopped, the result saves to the bytes of packing the lists in one go.
pub fn stopping_changes_nothing(
  lists: [List<Int>],
  options: Options,
  sources: Sources,
  stops: Set<Int>,
  reloads: Set<Int>,
) -> Bool fails graphpack.BadList | graphpack.BadSource | graphpack.LoadError {
  claim if can_pack(lists, options, sources) { succeeds and result }

  whole = packed(lists, options, sources)
  in_parts = packed_with_stops(lists, options, sources, stops, reloads)
  whole_bytes = whole.save()
  bytes = in_parts.save()
  proof past.choices_are_unique(whole.packing(), in_parts.packing(), sources)
  proof saved.saved_form_is_unique(whole_bytes, bytes, whole.packing())
  bytes == whole_bytes
}

// Whether the bytes are refused for some reason other than their edges.
fn is_refused_as_broken(bytes: [u8], max_edges: graphpack.Limit) -> Bool {
  claim if not saved.is_sealed(bytes) { result }

  _ = Graph.load(bytes, max_edges) catch e { return e is not :too_large(_) }
  false
}

// Saved bytes that are cut short or added to are refused, and never as too large.
pub proof fn other_lengths_are_refused(
  graph: Graph,
  bytes: [u8],
  other: [u8],
  max_edges: graphpack.Limit,
) {
  require bytes == graph.save(), other != bytes
  require bytes.starts_with(other) or other.starts_with(bytes)
  claim is_refused_as_broken(other, max_edges)

  // The header states the length, so this doesn't rest on the checksum.
  saved.length_is_sealed(bytes, other)
}

// So are those that have any one byte changed.
pub proof fn a_changed_byte_is_refused(
  graph: Graph,
  bytes: [u8],
  at: Size,
  byte: u8,
  max_edges: graphpack.Limit,
) {
  require bytes == graph.save(), at < bytes.size, byte != bytes[at]
  claim is_refused_as_broken(bytes.with_item_at(at, byte), max_edges)

  saved.bytes_are_sealed(bytes, at, byte)
}
