// Reading every list, in node order.

part of graphpack

// Calls visit with each node in order and its neighbors, and stops if a call fails. This decodes
// each list only once, so it's the fastest way to read the whole graph.
pub fn Graph.each_list<E>(self, visit: fn(Int, [Int]) fails E) fails E {
  var recent = Recent.new(@longest_distance), copied = List<Int>()
  for node in 0..@node_count {
    // An importer proves this loop again for its own closure, so don't leave it to a search.
    invariant recent.capacity == @longest_distance and recent.is_before(@history, node)

    unpacked = @scan_next(node, recent, edit copied)
    visit(node, unpacked.list)
    recent.push(unpacked)
  }
}

// This keeps the guards of `unpack` out of `each_list`, so it mustn't be inline. Claims can't rule
// out a guard in generic code, and an importer's release would be refused.
fn Graph.scan_next(self, node: Size, recent: Recent, edit copied: List<Int>) -> Earlier {
  proved require node < @node_count
  proved require recent.capacity == @longest_distance, recent.is_before(@history, node)
  claim result.is_of(@history, node)
  claim record.read_list.calls.size == 1

  @unpack(node, recent, edit copied)
}

// Decodes the next list in node order, for a scan or for carrying on. `recent` needs only the one
// that it refers to, and `copied` is only working space. Unless it's inline, scanning is slower.
inline fn Graph.unpack(self, node: Size, recent: Recent, edit copied: List<Int>) -> Earlier {
  spec distance = @history.distances[node]

  proved require node < @node_count, distance <= recent.lists.size
  proved require distance <= 0 or recent.lists[distance - 1].is_of(@history, node - distance)
  claim result.is_of(@history, node)
  claim record.read_list.calls.size == 1
  claim before record.read_list(_, header, _, _, _) { header.node == node }

  header = @header(node)
  var unpacked = Earlier { list: [], chain: recent.chain_with(header.distance) }
  earlier = recent.list_at(header.distance)
  record.read_list(@records, header, earlier, edit copied, edit unpacked.list)
  unpacked
}
