// Compresses a directed graph's neighbor lists, while any node's list stays readable on demand.
//
// Add each node's sorted list to an Encoder, finish it, and query the Graph that it returns.

pub module

import ./packing/codes
import ./packing/record

// Nodes are numbered from 0, in the order that their lists are added. A node's number is a
// position in a sequence, so it's at most the largest Size.
pub const max_node = 1 << 56

// Why a list was refused. Each case has the position in the list of the first neighbor at fault.
pub type BadList = out_of_range(Size) | out_of_order(Size) | repeated(Size)

BadList is Shown {
  fn text(self) -> Text {
    match self {
      :out_of_range(at) => "the neighbor at position {at} isn't from 0 to {max_node}"
      :out_of_order(at) => "the neighbor at position {at} is less than the one before it"
      :repeated(at) => "the neighbor at position {at} repeats the one before it"
    }
  }
}

// A query named a node whose list was never added.
pub data UnknownNode { node: Int }

UnknownNode is Shown {
  fn text(self) -> Text { "the graph has no list for node {@node}" }
}

// Packs a graph, one node at a time.
pub type Encoder { records: codes.Writer, starts: List<Int>, pub readonly edge_count: Int }

pub fn Encoder.new() -> Encoder {
  Encoder { records: codes.Writer.new(), starts: [], edge_count: 0 }
}

// Adds the next node's neighbors, which have to be in rising order. A node that has none still
// needs a call, with an empty list.
pub fn Encoder.add(edit self, neighbors: [Int]) fails BadList {
  claim succeeds == is_neighbor_list(neighbors)
  claim if fails { identical(self, old self) }

  check_list(neighbors)
  node = @starts.size
  @starts.push(@records.position())
  var plan = record.Plan.new()
  plan.stand_alone(neighbors)
  plan.write(node, edit @records)
  @edge_count += neighbors.size
}

spec fn is_neighbor_list(list: [Int]) -> Bool {
  (every neighbor in list { 0 <= neighbor <= 1 << 56 })
    and every at in 1..list.size { list[at - 1] < list[at] }
}

fn check_list(list: [Int]) fails BadList {
  claim succeeds == is_neighbor_list(list)

  for at, neighbor in list {
    if not 0 <= neighbor <= max_node { fail :out_of_range(at) }
    if at > 0 and neighbor <= list[at - 1] {
      fail if neighbor == list[at - 1] { :repeated(at) } else { :out_of_order(at) }
    }
  }
}

// Returns the graph of all the lists that have been added.
pub fn Encoder.finish(take self) -> Graph {
  Graph {
    node_count: @starts.size,
    edge_count: @edge_count,
    records: (take @records).finish(),
    starts: take @starts,
  }
}

// A packed graph. It never changes.
pub type Graph {
  pub readonly node_count: Size,
  pub readonly edge_count: Int,
  records: List<u8>,
  starts: List<Int>,
}

// Returns how many neighbors a node has, without decoding any of them.
pub fn Graph.degree(self, node: Int) -> Size fails UnknownNode { @header(@known(node)).degree }

// Returns a node's neighbors, in rising order.
pub fn Graph.neighbors(self, node: Int) -> List<Int> fails UnknownNode {
  var copied = List<Int>(), list = List<Int>()
  record.read_list(@records, @header(@known(node)), [], edit copied, edit list)
  list
}

fn Graph.known(self, node: Int) -> Size fails UnknownNode {
  if not 0 <= node < @node_count { fail UnknownNode { node } }
  node
}

inline fn Graph.header(self, node: Size) -> record.Header {
  record.read_header(@records, @starts[node], node)
}
