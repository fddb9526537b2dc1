// Compresses a directed graph's neighbor lists, while any node's list stays readable on demand.
//
// Add each node's sorted list to an Encoder, finish it, and query the Graph that it returns.

pub module

import ./packing/codes
import ./packing/contents { Contents }
import ./packing/offsets { Offsets }
import ./packing/record { Header, Place, Plan }
import ./packing/window { Window }

// Nodes are numbered from 0, in the order that their lists are added. A node's number is a
// position in a sequence, so it's at most the largest Size.
pub const max_node = 1 << 56

// Why a list was refused. Each case has the position in the list of the first neighbor at fault.
pub type BadList = out_of_range(Size) | out_of_order(Size) | repeated(Size)

BadList is Shown {
  fn text(self) -> Text {
    match self {
      :out_of_range(at) => "the neighbor at position {at} isn't from 0 to {max_node}"
      :out_of_order(at) => "the neighbor at position {at} is less than the one before it"
      :repeated(at) => "the neighbor at position {at} repeats the one before it"
    }
  }
}

// A query named a node whose list was never added.
pub data UnknownNode { node: Int }

UnknownNode is Shown {
  fn text(self) -> Text { "the graph has no list for node {@node}" }
}

// Any number that isn't negative.
pub type Limit = window.Limit

pub data Options {
  // How many of the lists just before it a list may copy from. A wider window packs more slowly,
  // and usually more tightly.
  window: Limit = 7,
  // The most references that a query may have to follow. A higher limit usually packs more tightly,
  // and makes queries slower.
  max_chain: Limit = 3,
}

// Packs a graph, one node at a time. Only the lists in its window are held unpacked.
pub type Encoder {
  pub readonly edge_count: Int = 0,
  records: codes.Writer = codes.Writer.new(),
  starts: offsets.Builder = offsets.Builder.new(),
  longest_distance: Size = 0,
  window: Window,
  // These two are kept only to reuse their memory.
  plan: Plan = Plan.new(),
  trial: Plan = Plan.new(),
}

pub fn Encoder.new(options: Options = Options {}) -> Encoder {
  claim result.window.capacity == options.window and result.window.max_chain == options.max_chain

  Encoder { window: Window.new(options.window, options.max_chain) }
}

// Adds the next node's neighbors, which have to be in rising order. A node that has none still
// needs a call, with an empty list.
pub fn Encoder.add(edit self, neighbors: [Int]) fails BadList {
  claim succeeds == is_neighbor_list(neighbors)
  claim if fails { identical(self, old self) }

  // A reference is only written if it takes fewer bits than standing alone.
  claim before Plan.write(plan, node, _) {
    plan.distance == 0 or plan.contents.bits(node) < Contents.alone(neighbors).bits(node)
  }

  // Window's claims limit the chains of its distances, and those are the ones that were written.
  claim Plan.write.calls.size == if succeeds { 1 } else { 0 }
  claim every Plan.write(plan, _, _) returned _ {
    @window.history == (old @window.history).after(neighbors, plan.distance)
  }

  claim @window.capacity == old @window.capacity and @window.max_chain == old @window.max_chain

  check_list(neighbors)
  node = @starts.size
  @starts.push(@records.position())
  @window.choose(node, neighbors, edit @plan, edit @trial)
  @plan.write(node, edit @records)
  @window.push(neighbors, @plan.distance)
  @edge_count += neighbors.size
  @longest_distance = max(@longest_distance, @plan.distance)
}

spec fn is_neighbor_list(list: [Int]) -> Bool {
  (every neighbor in list { 0 <= neighbor <= 1 << 56 })
    and every at in 1..list.size { list[at - 1] < list[at] }
}

fn check_list(list: [Int]) fails BadList {
  claim succeeds == is_neighbor_list(list)

  for at, neighbor in list {
    if not 0 <= neighbor <= max_node { fail :out_of_range(at) }
    if at > 0 and neighbor <= list[at - 1] {
      fail if neighbor == list[at - 1] { :repeated(at) } else { :out_of_order(at) }
    }
  }
}

// Returns the graph of all the lists that have been added.
pub fn Encoder.finish(take self) -> Graph {
  node_count = @starts.size
  @starts.push(@records.position())
  Graph {
    node_count,
    edge_count: @edge_count,
    longest_distance: @longest_distance,
    records: (take @records).finish(),
    starts: (take @starts).finish(),
  }
}

// A packed graph. It never changes.
pub type Graph {
  pub readonly node_count: Size,
  pub readonly edge_count: Int,
  // No list refers to one that's more than this many nodes back.
  longest_distance: Size,
  records: codes.Stream,
  // The position in `records` of each node's first bit, and then of the end.
  starts: Offsets,
}

// Returns the memory that the graph takes, for its lists and the index that finds them.
pub fn Graph.byte_size(self) -> Int { @records.byte_size() + @starts.byte_size() }

// Returns how many neighbors a node has, without decoding any of them.
pub fn Graph.degree(self, node: Int) -> Size fails UnknownNode { @header(@known(node)).degree }

// Returns a node's neighbors, in rising order. For many queries, a Reader is faster.
pub fn Graph.neighbors(self, node: Int) -> List<Int> fails UnknownNode {
  var reader = @reader()
  _ = reader.neighbors(node)
  take reader.list
}

// Reads one list after another, in any order, and reuses its memory for each.
pub type Reader {
  graph: read Graph,
  chain: List<Header> = [],
  earlier: List<Int> = [],
  copied: List<Int> = [],
  list: List<Int> = [],
}

pub fn Graph.reader(self) -> Reader { Reader { graph: self } }

// Returns a node's neighbors, in rising order. They're the reader's own copy, which its next call
// replaces.
pub fn Reader.neighbors(edit self, node: Int) -> edit [Int] fails UnknownNode {
  @chain.clear()
  root = @graph.follow_chain(@graph.known(node), header => @chain.push(header))
  record.read_list(@graph.records, root, [], edit @copied, edit @list)
  for header in reverse @chain {
    swap(edit @earlier, edit @list)
    record.read_list(@graph.records, header, @earlier, edit @copied, edit @list)
  }

  @list
}

// Calls visit with each node in order and its neighbors, and stops if a call fails. This decodes
// each list only once, so it's the fastest way to read the whole graph.
pub fn Graph.each_list<E>(self, visit: fn(Int, [Int]) fails E) fails E {
  // The newest list is first.
  var recent = Deque<List<Int>>(), copied = List<Int>(), list = List<Int>()
  for node in 0..@node_count {
    header = @header(node)
    earlier: [Int] = if header.distance == 0 { [] } else { recent[header.distance - 1] }
    record.read_list(@records, header, earlier, edit copied, edit list)
    visit(node, list)

    recent.push_front(list)
    list = if recent.size > @longest_distance and recent.pop_back() is some(oldest) {
      oldest
    } else {
      []
    }
  }
}

// Returns whether `target` is one of a node's neighbors. This is quicker than searching what
// `neighbors` returns, since no list is unpacked.
pub fn Graph.has_edge(self, node: Int, target: Int) -> Bool fails UnknownNode {
  source = @known(node)
  if not 0 <= target <= max_node { return false }

  var chain = List<Header>()
  root = @follow_chain(source, header => chain.push(header))
  var place = record.locate(@records, root, target, Place {})
  for header in reverse chain { place = record.locate(@records, header, target, place) }
  place.is_present
}

// How one list was packed.
pub data Layout {
  // The node whose list it copies from, or none if it stands alone.
  refers_to: Int?,
  // How many references it takes to reach a list that stands alone.
  chain: Int,
  bits: Int,
}

pub fn Graph.layout(self, node: Int) -> Layout fails UnknownNode {
  distance = @header(@known(node)).distance
  var chain = 0
  _ = @follow_chain(node, _ => { chain += 1 })
  Layout {
    refers_to: if distance == 0 { none } else { node - distance },
    chain,
    bits: @starts.get(node + 1) - @starts.get(node),
  }
}

// Follows references from a node, visiting each record that has one, and returns the record that
// stands alone. This is a loop because the user's limit may allow a chain too long to recurse on.
inline fn Graph.follow_chain(self, node: Size, visit: fn(Header)) -> Header {
  var header = @header(node)
  while header.distance > 0 {
    visit(header)
    header = @header(header.node - header.distance)
  }

  header
}

fn Graph.known(self, node: Int) -> Size fails UnknownNode {
  if not 0 <= node < @node_count { fail UnknownNode { node } }
  node
}

inline fn Graph.header(self, node: Size) -> Header {
  record.read_header(@records, @starts.get(node), node, proof_only(Contents.alone([])))
}
