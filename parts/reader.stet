// Reading many lists, in any order.

part of graphpack

// Reads one list after another, in any order, and reuses its memory for each. It keeps the last
// list that was copied from, so more lists that copy directly from that one don't unpack it again.
pub type Reader {
  graph: read Graph,
  // The node whose list is in `earlier`. A caller may overwrite `list`, but never sees that one.
  source: Size? = none,
  earlier: List<Int> = [],
  chain: List<Header> = [],
  copied: List<Int> = [],
  list: List<Int> = [],
}
  claim if @source is some(node) {
    node < @graph.node_count and @earlier == @graph.lists()[node]
  }

pub spec fn Reader.lists(self) -> [List<Int>] { @graph.lists() }

internal spec fn Reader.packing(self) -> History { @graph.history }

internal spec fn Reader.is_keeping(self, node: Int) -> Bool {
  @source is some(kept) and kept == node
}

pub fn Graph.reader(self) -> Reader {
  claim identical(result.graph, self)
  claim never panics
  claim terminates

  Reader { graph: self }
}

// Returns a node's neighbors, in rising order. They're the reader's own copy, which its next call
// replaces.
pub fn Reader.neighbors(edit self, node: Int) -> edit [Int] fails UnknownNode {
  @decode(@graph.known(node))
  @list
}

fn Reader.decode(edit self, node: Size) {
  spec history = (old @graph).history
  spec distance = history.distances[node]
  spec is_ready = distance == 0 or (old self).is_keeping(node - distance)

  proved require node < @graph.node_count
  claim @list == @graph.lists()[node] and identical(@graph, old @graph)
  claim if distance == 0 { @source == old @source } else { @is_keeping(node - distance) }

  // It only decodes the records on the node's chain, whatever it has read before.
  claim record.read_list.calls.size
    == if is_ready { 1 } else { chain_length(history.distances, node) + 1 }
  claim before record.read_header(_, _, other, _) { history.is_on_chain(node, other) }
  claim before record.read_list(_, header, _, _, _) { history.is_on_chain(node, header.node) }

  header = @graph.header(node)
  source = Size(node - header.distance)
  if header.distance > 0 and @source != source { @keep(source) }
  record.read_list(@graph.records, header, @earlier, edit @copied, edit @list)
}

// Makes this the node that's kept to copy from. `list` is only working space here.
fn Reader.keep(edit self, node: Size) {
  spec history = (old @graph).history

  proved require node < @graph.node_count
  claim @source == node and identical(@graph, old @graph)
  claim record.read_list.calls.size == chain_length(history.distances, node) + 1
  claim before record.read_header(_, _, other, _) { history.is_on_chain(node, other) }
  claim before record.read_list(_, header, _, _, _) { history.is_on_chain(node, header.node) }

  root = @graph.follow_chain(node, edit @chain)
  record.read_list(@graph.records, root, [], edit @copied, edit @earlier)
  for at, header in reverse @chain {
    invariant @earlier == @graph.lists()[node_at(@chain, root, at)]

    // Without this, the count of decoded records takes a long search to prove.
    invariant record.read_list.calls.size == 1 + @chain.size - at

    record.read_list(@graph.records, header, @earlier, edit @copied, edit @list)
    swap(edit @earlier, edit @list)
  }

  @source = node
}
