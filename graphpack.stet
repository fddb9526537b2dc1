// Compresses a directed graph's neighbor lists, while any node's list stays readable on demand.
//
// Add each node's sorted list to an Encoder, finish it, and query the Graph that it returns. A
// Graph can be saved and loaded, and another Encoder can carry on from it.

pub module

must only panic explicitly

// In each part, the public calls come first, and then what serves them.
part parts/encoder   // Encoder.new, add, add_copying and finish
part parts/resuming  // Encoder.resume
part parts/graph     // Graph.byte_size, degree, neighbors, has_edge and layout
part parts/reader    // Graph.reader and Reader.neighbors
part parts/scan      // Graph.each_list
part parts/saving    // Graph.save and Graph.load
part parts/errors    // BadList, BadSource and UnknownNode
part parts/chains    // The walk along a chain, which the queries share

import ./packing/codes
import ./packing/contents { Contents, is_node_list }
import ./packing/history as past { History, Sources, chain_length }
import ./packing/ledger { Ledger }
import ./packing/limits
import ./packing/loader
import ./packing/offsets { Offsets }
import ./packing/recent { Earlier, Recent }
import ./packing/record { Header, Place, Plan }
import ./packing/saved { Summary }
import ./packing/window { Window }

// Nodes are numbered from 0, in the order that their lists are added. A node's number is a
// position in a sequence, so it's at most the largest Size, which is 2^56.
pub const max_node = limits.max_node

// Why saved bytes were refused: `:not_a_graph`, `:unknown_version(version)`, `:damaged` or
// `:too_large(edge_count)`.
pub type LoadError = saved.LoadError

// Any number that isn't negative.
pub type Limit = limits.Limit

pub data Options {
  // How many of the lists just before it a list may copy from. A wider window packs more slowly.
  // It can give a smaller graph or a larger one, so try it on your own data.
  window: Limit = 7,
  // The most references that a query may have to follow. A higher limit usually packs more tightly,
  // and makes queries slower.
  max_chain: Limit = 3,
}
