// A packed graph, and the queries about one node.

part of graphpack

// A packed graph. It never changes.
pub type Graph {
  pub readonly node_count: Size,
  pub readonly edge_count: Int,
  // The limits that it was packed with.
  pub readonly options: Options,
  // No list refers to one that's more than this many nodes back.
  longest_distance: Size,
  records: codes.Stream,
  // The position in `records` of each node's first bit, and then of the end.
  starts: Offsets,
  // The lists that it was packed from, and their references.
  history: ProofOnly<History>,
}
  claim @history.is_valid() and @node_count == @history.size() and @node_count <= codes.max_origin
  claim @history.window == @options.window and @history.max_chain == @options.max_chain
  claim @records.holds(0, @history.records_before(@node_count))
  claim @records.is_exactly(@history.records_before(@node_count))
  claim @starts.all.size == @node_count + 1 and @history.has_starts(@starts.all)
  claim every distance in @history.distances { distance <= @longest_distance }
  claim @edge_count == @history.lists.sum(list => list.size)

// The lists that were added to its encoder, in node order.
pub spec fn Graph.lists(self) -> [List<Int>] { @history.lists }

pub spec fn Graph.has_limits(self, options: Options) -> Bool {
  @history.window == options.window and @history.max_chain == options.max_chain
}

// Its limits, its lists and their references.
internal spec fn Graph.packing(self) -> History { @history }

// Returns the memory that the graph takes, for its lists and the index that finds them.
pub fn Graph.byte_size(self) -> Int {
  claim never panics
  claim terminates

  @records.byte_size() + @starts.byte_size()
}

// Returns how many neighbors a node has, without decoding any of them.
pub fn Graph.degree(self, node: Int) -> Size fails UnknownNode {
  claim succeeds == (0 <= node < @lists().size)
  claim if fails UnknownNode { node: named } { named == node }
  claim if succeeds { result == @lists()[node].size }
  claim never panics
  claim terminates

  // Its walk through the index doesn't grow with the graph, or with any list in it.
  claim Offsets.marks_word.calls.size <= 65

  // It reads at most two numbers, which are the header of the node's own record.
  claim codes.Cursor.next.calls.size <= 2
  claim before record.read_header(_, _, other, _) { other == node }
  claim never uses codes.peek except [Offsets.get, record.read_header]

  @header(@known(node)).degree
}

// Returns a node's neighbors, in rising order. For many queries, a Reader is faster.
pub fn Graph.neighbors(self, node: Int) -> List<Int> fails UnknownNode {
  claim succeeds == (0 <= node < @lists().size)
  claim if fails UnknownNode { node: named } { named == node }
  claim if succeeds { result == @lists()[node] }
  claim never panics
  claim terminates

  // It only decodes the records on the node's chain, and as many as that has.
  claim if succeeds {
    record.read_list.calls.size == chain_length(@history.distances, node) + 1
  }

  claim before record.read_header(_, _, other, _) { @history.is_on_chain(node, other) }
  claim before record.read_list(_, header, _, _, _) { @history.is_on_chain(node, header.node) }
  claim never uses codes.peek except [Offsets.get, record.read_header, record.read_list]

  var reader = @reader()
  _ = reader.neighbors(node)

  // The reader may have used this list for a much longer one on the chain.
  reader.list.shrink_to_fit()
  take reader.list
}

// Returns whether `target` is one of a node's neighbors. This is quicker than searching what
// `neighbors` returns, since no list is unpacked.
pub fn Graph.has_edge(self, node: Int, target: Int) -> Bool fails UnknownNode {
  claim succeeds == (0 <= node < @lists().size)
  claim if fails UnknownNode { node: named } { named == node }
  claim if succeeds { result == @lists()[node].has(target) }
  claim never panics
  claim terminates

  // It only reads the records on the node's chain, no more than that has, and unpacks none.
  claim if succeeds {
    record.locate.calls.size <= chain_length(@history.distances, node) + 1
  }

  claim before record.read_header(_, _, other, _) { @history.is_on_chain(node, other) }
  claim before record.locate(_, header, _, _) { @history.is_on_chain(node, header.node) }
  claim never uses codes.peek except [Offsets.get, record.read_header, record.locate]

  source = @known(node)
  if not 0 <= target <= max_node { return false }

  var chain = List<Header>()
  root = @follow_chain(source, edit chain)
  var place = record.locate(@records, root, target, Place {})
  for at, header in reverse chain {
    invariant place.is_of(target, @lists()[node_at(chain, root, at)])

    place = record.locate(@records, header, target, place)
  }

  place.is_present
}

// How one list was packed.
pub data Layout {
  // The node whose list it copies from, or none if it stands alone.
  refers_to: Int?,
  // How many references it takes to reach a list that stands alone.
  chain: Int,
  bits: Int,
}

pub fn Graph.layout(self, node: Int) -> Layout fails UnknownNode {
  claim succeeds == (0 <= node < @lists().size)
  claim if fails UnknownNode { node: named } { named == node }
  claim if succeeds {
    distance = @history.distances[node]
    result.refers_to == (if distance == 0 { none } else { some(node - distance) })
      and result.chain == chain_length(@history.distances, node)
      and result.bits == @history.bits_with(node, @lists()[node], distance)
  }

  claim never panics
  claim terminates

  var header = @header(@known(node)), chain = 0
  distance = header.distance
  while header.distance > 0 {
    invariant @has_header(header)
    invariant chain + chain_length(@history.distances, header.node)
      == chain_length(@history.distances, node)
    decreases header.node

    chain += 1
    header = @header(header.node - header.distance)
  }

  proof unfold @history.records_before(node + 1)
  Layout {
    refers_to: if distance == 0 { none } else { node - distance },
    chain,
    bits: @starts.get(node + 1) - @starts.get(node),
  }
}

// Returns the graph of these records, which are the ones that the ledger has entered.
fn Graph.of(take ledger: Ledger, take records: codes.Stream) -> Graph {
  proved require records.holds(0, ledger.bits()), records.is_exactly(ledger.bits())
  claim result.history == ledger.history()

  Graph {
    node_count: ledger.node_count(),
    edge_count: ledger.edge_count,
    options: Options { window: ledger.window.width, max_chain: ledger.window.max_chain },
    longest_distance: ledger.longest_distance,
    records,
    history: ledger.window.history,
    starts: ledger.into_index(),
  }
}

fn Graph.known(self, node: Int) -> Size fails UnknownNode {
  if not 0 <= node < @node_count { fail UnknownNode { node } }
  node
}
