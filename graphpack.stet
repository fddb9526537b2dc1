// Compresses a directed graph's neighbor lists, while any node's list stays readable on demand.
//
// Add each node's sorted list to an Encoder, finish it, and query the Graph that it returns. A
// Graph can be saved and loaded, and another Encoder can carry on from it.

pub module

must only panic explicitly

part parts/errors, parts/encoder, parts/resuming

import ./packing/codes
import ./packing/contents { Contents, is_node_list }
import ./packing/history as past { History, Sources, chain_length }
import ./packing/loader
import ./packing/offsets { Offsets }
import ./packing/record { Header, Place, Plan }
import ./packing/saved { Summary }
import ./packing/window { Earlier, Window }

// Nodes are numbered from 0, in the order that their lists are added. A node's number is a
// position in a sequence, so it's at most the largest Size, which is 2^56.
pub const max_node = record.max_node

// Any number that isn't negative.
pub type Limit = window.Limit

pub data Options {
  // How many of the lists just before it a list may copy from. A wider window packs more slowly.
  // It can give a smaller graph or a larger one, so try it on your own data.
  window: Limit = 7,
  // The most references that a query may have to follow. A higher limit usually packs more tightly,
  // and makes queries slower.
  max_chain: Limit = 3,
}

// A packed graph. It never changes.
pub type Graph {
  pub readonly node_count: Size,
  pub readonly edge_count: Int,
  // The limits that it was packed with.
  pub readonly options: Options,
  // No list refers to one that's more than this many nodes back.
  longest_distance: Size,
  records: codes.Stream,
  // The position in `records` of each node's first bit, and then of the end.
  starts: Offsets,
  // The lists that it was packed from, and their references.
  history: ProofOnly<History>,
}
  claim @history.is_valid() and @node_count == @history.size() and @node_count <= codes.max_origin
  claim @history.window == @options.window and @history.max_chain == @options.max_chain
  claim @records.holds(0, @history.records_before(@node_count))
  claim @records.is_exactly(@history.records_before(@node_count))
  claim @starts.all.size == @node_count + 1 and @history.has_starts(@starts.all)
  claim every distance in @history.distances { distance <= @longest_distance }
  claim @edge_count == @history.lists.sum(list => list.size)

// The lists that were added to its encoder, in node order.
pub spec fn Graph.lists(self) -> [List<Int>] { @history.lists }

pub spec fn Graph.has_limits(self, options: Options) -> Bool {
  @history.window == options.window and @history.max_chain == options.max_chain
}

// Its limits, its lists and their references.
internal spec fn Graph.packing(self) -> History { @history }

// Returns the memory that the graph takes, for its lists and the index that finds them.
pub fn Graph.byte_size(self) -> Int {
  claim never panics
  claim terminates

  @records.byte_size() + @starts.byte_size()
}

// Returns the graph as bytes, in the format that FORMAT.md describes.
pub fn Graph.save(self) -> List<u8> {
  claim saved.is_saved(result, @history)
  claim result.size <= @byte_size() + 100
  claim never panics
  claim terminates

  summary = Summary {
    window: @options.window,
    max_chain: @options.max_chain,
    node_count: @node_count,
    edge_count: @edge_count,
    bit_count: @starts.get(@node_count),
  }

  saved.seal(summary, @records.written())
}

// Returns the graph that was saved as these bytes, unless it has more than `max_edges`. Give that
// limit for bytes that you don't trust, since a few of them can stand for an enormous list, and
// checking a list unpacks it.
pub fn Graph.load(bytes: [u8], max_edges: Limit = Int.max_value()) -> Graph fails LoadError {
  // It accepts just the bytes of a graph that keeps the rules and the limit, and gives that graph.
  claim if succeeds {
    saved.is_saved(bytes, result.history) and result.edge_count <= max_edges
  }

  claim every history: History {
    if saved.is_saved(bytes, history) {
      if history.lists.sum(list => list.size) <= max_edges {
        succeeds and result.history == history
      } else {
        fails :too_large(_)
      }
    }
  }

  claim (fails :not_a_graph) == not bytes.starts_with([0x89, 'G', 'P', 'A', 'C', 'K', '\r', '\n'])
  claim if fails :unknown_version(named) {
    bytes.size >= 12 and named == bytes.load_le32(8) and named != 1
  }

  claim if fails :too_large(edges) {
    saved.is_sealed(bytes) and edges == bytes.load_le64(36) > max_edges
  }

  claim never panics
  claim terminates

  // It compares no list with another. It unpacks no more edges than the limit, and none of a graph
  // that's too large.
  claim Window.choose never called and Plan.copy_from never called
  claim before loader.check_records(_, stated) { stated.edge_count <= max_edges }
  claim before record.read_list(_, header, _, _, _) { header.degree <= max_edges }
  claim if fails :too_large(_) { record.read_list never called }

  (summary, written) = saved.unseal(bytes)
  if summary.edge_count > max_edges { fail :too_large(summary.edge_count) }

  records = codes.Stream.of(written)
  prove every history: History {
    if saved.is_saved(bytes, history) { loader.are_records_of(records, summary, history) }
  }

  checked = loader.check_records(records, summary) catch _ { fail :damaged }
  var starts = checked.starts
  starts.push(summary.bit_count)
  Graph {
    node_count: summary.node_count,
    edge_count: summary.edge_count,
    options: Options { window: summary.window, max_chain: summary.max_chain },
    longest_distance: checked.longest_distance,
    records,
    starts: starts.finish(),
    history: checked.window.history,
  }
}

// Returns how many neighbors a node has, without decoding any of them.
pub fn Graph.degree(self, node: Int) -> Size fails UnknownNode {
  claim succeeds == (0 <= node < @lists().size)
  claim if fails UnknownNode { node: named } { named == node }
  claim if succeeds { result == @lists()[node].size }
  claim never panics
  claim terminates

  // Its walk through the index doesn't grow with the graph, or with any list in it.
  claim Offsets.marks_word.calls.size <= 65

  // It reads at most two numbers, which are the header of the node's own record.
  claim codes.Cursor.next.calls.size <= 2
  claim before record.read_header(_, _, other, _) { other == node }
  claim never uses codes.peek except [Offsets.get, record.read_header]

  @header(@known(node)).degree
}

// Returns a node's neighbors, in rising order. For many queries, a Reader is faster.
pub fn Graph.neighbors(self, node: Int) -> List<Int> fails UnknownNode {
  claim succeeds == (0 <= node < @lists().size)
  claim if fails UnknownNode { node: named } { named == node }
  claim if succeeds { result == @lists()[node] }
  claim never panics
  claim terminates

  // It only decodes the records on the node's chain, and as many as that has.
  claim if succeeds {
    record.read_list.calls.size == chain_length(@history.distances, node) + 1
  }

  claim before record.read_header(_, _, other, _) { @history.is_on_chain(node, other) }
  claim before record.read_list(_, header, _, _, _) { @history.is_on_chain(node, header.node) }
  claim never uses codes.peek except [Offsets.get, record.read_header, record.read_list]

  var reader = @reader()
  _ = reader.neighbors(node)

  // The reader may have used this list for a much longer one on the chain.
  reader.list.shrink_to_fit()
  take reader.list
}

// Reads one list after another, in any order, and reuses its memory for each. It keeps the last
// list that was copied from, so more lists that copy directly from that one don't unpack it again.
pub type Reader {
  graph: read Graph,
  // The node whose list is in `earlier`. A caller may overwrite `list`, but never sees that one.
  source: Size? = none,
  earlier: List<Int> = [],
  chain: List<Header> = [],
  copied: List<Int> = [],
  list: List<Int> = [],
}
  claim if @source is some(node) {
    node < @graph.node_count and @earlier == @graph.lists()[node]
  }

pub spec fn Reader.lists(self) -> [List<Int>] { @graph.lists() }

internal spec fn Reader.packing(self) -> History { @graph.history }

internal spec fn Reader.is_keeping(self, node: Int) -> Bool {
  @source is some(kept) and kept == node
}

pub fn Graph.reader(self) -> Reader {
  claim identical(result.graph, self)
  claim never panics
  claim terminates

  Reader { graph: self }
}

// Returns a node's neighbors, in rising order. They're the reader's own copy, which its next call
// replaces.
pub fn Reader.neighbors(edit self, node: Int) -> edit [Int] fails UnknownNode {
  @decode(@graph.known(node))
  @list
}

fn Reader.decode(edit self, node: Size) {
  spec history = (old @graph).history
  spec distance = history.distances[node]
  spec is_ready = distance == 0 or (old self).is_keeping(node - distance)

  proved require node < @graph.node_count
  claim @list == @graph.lists()[node] and identical(@graph, old @graph)
  claim if distance == 0 { @source == old @source } else { @is_keeping(node - distance) }

  // It only decodes the records on the node's chain, whatever it has read before.
  claim record.read_list.calls.size
    == if is_ready { 1 } else { chain_length(history.distances, node) + 1 }
  claim before record.read_header(_, _, other, _) { history.is_on_chain(node, other) }
  claim before record.read_list(_, header, _, _, _) { history.is_on_chain(node, header.node) }

  header = @graph.header(node)
  source = Size(node - header.distance)
  if header.distance > 0 and @source != source { @keep(source) }
  record.read_list(@graph.records, header, @earlier, edit @copied, edit @list)
}

// Makes this the node that's kept to copy from. `list` is only working space here.
fn Reader.keep(edit self, node: Size) {
  spec history = (old @graph).history

  proved require node < @graph.node_count
  claim @source == node and identical(@graph, old @graph)
  claim record.read_list.calls.size == chain_length(history.distances, node) + 1
  claim before record.read_header(_, _, other, _) { history.is_on_chain(node, other) }
  claim before record.read_list(_, header, _, _, _) { history.is_on_chain(node, header.node) }

  root = @graph.follow_chain(node, edit @chain)
  record.read_list(@graph.records, root, [], edit @copied, edit @earlier)
  for at, header in reverse @chain {
    invariant @earlier == @graph.lists()[node_at(@chain, root, at)]

    // Without this, the count of decoded records takes a long search to prove.
    invariant record.read_list.calls.size == 1 + @chain.size - at

    record.read_list(@graph.records, header, @earlier, edit @copied, edit @list)
    swap(edit @earlier, edit @list)
  }

  @source = node
}

// Calls visit with each node in order and its neighbors, and stops if a call fails. This decodes
// each list only once, so it's the fastest way to read the whole graph.
pub fn Graph.each_list<E>(self, visit: fn(Int, [Int]) fails E) fails E {
  var scan = Scan {}
  for node in 0..@node_count {
    // An importer proves this loop again for its own closure, so don't leave it to a search.
    invariant scan.is_before(self, node)

    scan.decode(self, node)
    visit(node, scan.list)
  }
}

// The work of `each_list`. It's kept out of that function because claims can't rule out a guard in
// generic code, and an importer's release would be refused.
type Scan {
  // The last list that was decoded.
  list: List<Int> = [],
  // The lists before that one, newest first.
  recent: Deque<List<Int>> = Deque(),
  copied: List<Int> = [],
}

spec fn Scan.is_before(self, graph: Graph, node: Int) -> Bool {
  0 <= node <= graph.node_count
    and (node == 0 or @list == graph.lists()[node - 1])
    and @recent.size == min(max(node - 1, 0), graph.longest_distance)
    and every back in 0..@recent.size { @recent[back] == graph.lists()[node - 2 - back] }
}

fn Scan.decode(edit self, graph: Graph, node: Size) {
  proved require node < graph.node_count, @is_before(graph, node)
  claim @is_before(graph, node + 1)
  claim record.read_list.calls.size == 1

  if node > 0 {
    @recent.push_front(replace(edit @list, []))

    // The oldest list isn't reused, or in time each would keep the room that a hub once took.
    if @recent.size > graph.longest_distance { _ = @recent.pop_back() }
  }

  header = graph.header(node)
  earlier: [Int] = if header.distance == 0 { [] } else { @recent[header.distance - 1] }
  record.read_list(graph.records, header, earlier, edit @copied, edit @list)
}

// Returns whether `target` is one of a node's neighbors. This is quicker than searching what
// `neighbors` returns, since no list is unpacked.
pub fn Graph.has_edge(self, node: Int, target: Int) -> Bool fails UnknownNode {
  claim succeeds == (0 <= node < @lists().size)
  claim if fails UnknownNode { node: named } { named == node }
  claim if succeeds { result == @lists()[node].has(target) }
  claim never panics
  claim terminates

  // It only reads the records on the node's chain, no more than that has, and unpacks none.
  claim if succeeds {
    record.locate.calls.size <= chain_length(@history.distances, node) + 1
  }

  claim before record.read_header(_, _, other, _) { @history.is_on_chain(node, other) }
  claim before record.locate(_, header, _, _) { @history.is_on_chain(node, header.node) }
  claim never uses codes.peek except [Offsets.get, record.read_header, record.locate]

  source = @known(node)
  if not 0 <= target <= max_node { return false }

  var chain = List<Header>()
  root = @follow_chain(source, edit chain)
  var place = record.locate(@records, root, target, Place {})
  for at, header in reverse chain {
    invariant place.is_of(target, @lists()[node_at(chain, root, at)])

    place = record.locate(@records, header, target, place)
  }

  place.is_present
}

// How one list was packed.
pub data Layout {
  // The node whose list it copies from, or none if it stands alone.
  refers_to: Int?,
  // How many references it takes to reach a list that stands alone.
  chain: Int,
  bits: Int,
}

pub fn Graph.layout(self, node: Int) -> Layout fails UnknownNode {
  claim succeeds == (0 <= node < @lists().size)
  claim if fails UnknownNode { node: named } { named == node }
  claim if succeeds {
    distance = @history.distances[node]
    result.refers_to == (if distance == 0 { none } else { some(node - distance) })
      and result.chain == chain_length(@history.distances, node)
      and result.bits == @history.bits_with(node, @lists()[node], distance)
  }

  claim never panics
  claim terminates

  var header = @header(@known(node)), chain = 0
  distance = header.distance
  while header.distance > 0 {
    invariant @has_header(header)
    invariant chain + chain_length(@history.distances, header.node)
      == chain_length(@history.distances, node)
    decreases header.node

    chain += 1
    header = @header(header.node - header.distance)
  }

  proof unfold @history.records_before(node + 1)
  Layout {
    refers_to: if distance == 0 { none } else { node - distance },
    chain,
    bits: @starts.get(node + 1) - @starts.get(node),
  }
}

// Follows references from a node, and returns the record that stands alone. `chain` gets those that
// came before it. This is a loop because the user's limit may allow a chain too long to recurse on.
inline fn Graph.follow_chain(self, node: Size, edit chain: List<Header>) -> Header {
  proved require node < @node_count
  claim @is_chain(node, chain, result) and result.distance == 0

  chain.clear()
  var header = @header(node)
  while header.distance > 0 {
    invariant @is_chain(node, chain, header)
    decreases header.node

    proof past.chain_goes_on(@history, node, header.node)
    chain.push(header)
    header = @header(header.node - header.distance)
  }

  header
}

// Whether the chain and then `last` are the records that a node's references lead through.
spec fn Graph.is_chain(self, node: Int, chain: [Header], last: Header) -> Bool {
  node_at(chain, last, 0) == node
    and @has_header(last)
    and @history.is_on_chain(node, last.node)
    and chain.size + chain_length(@history.distances, last.node)
      == chain_length(@history.distances, node)
    and every at, header in chain {
      @has_header(header)
        and @history.is_on_chain(node, header.node)
        and header.distance > 0
        and node_at(chain, last, at + 1) == header.node - header.distance
    }
}

spec fn node_at(chain: [Header], last: Header, at: Int) -> Int {
  if 0 <= at < chain.size { chain[at].node } else { last.node }
}

spec fn Graph.has_header(self, header: Header) -> Bool {
  header.distance <= header.node < @node_count
    and header.contents == @history.contents(header.node)
    and header.is_in(@records)
}

fn Graph.known(self, node: Int) -> Size fails UnknownNode {
  if not 0 <= node < @node_count { fail UnknownNode { node } }
  node
}

inline fn Graph.header(self, node: Size) -> Header {
  proved require node < @node_count
  claim result.node == node and @has_header(result)

  proof past.record_is_held(@history, @records, @node_count, node)
  proof past.reference_is_sound(@history, node)
  record.read_header(@records, @starts.get(node), node, proof_only(@history.contents(node)))
}
