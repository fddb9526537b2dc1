// Reading every list, in node order.

part of graphpack

// Calls visit with each node in order and its neighbors, and stops if a call fails. This decodes
// each list only once, so it's the fastest way to read the whole graph.
pub fn Graph.each_list<E>(self, visit: fn(Int, [Int]) fails E) fails E {
  var scan = Scan {}
  for node in 0..@node_count {
    // An importer proves this loop again for its own closure, so don't leave it to a search.
    invariant scan.is_before(self, node)

    scan.decode(self, node)
    visit(node, scan.list)
  }
}

// The work of `each_list`. It's kept out of that function because claims can't rule out a guard in
// generic code, and an importer's release would be refused.
type Scan {
  // The last list that was decoded.
  list: List<Int> = [],
  // The lists before that one, newest first.
  recent: Deque<List<Int>> = Deque(),
  copied: List<Int> = [],
}

spec fn Scan.is_before(self, graph: Graph, node: Int) -> Bool {
  0 <= node <= graph.node_count
    and (node == 0 or @list == graph.lists()[node - 1])
    and @recent.size == min(max(node - 1, 0), graph.longest_distance)
    and every back in 0..@recent.size { @recent[back] == graph.lists()[node - 2 - back] }
}

fn Scan.decode(edit self, graph: Graph, node: Size) {
  proved require node < graph.node_count, @is_before(graph, node)
  claim @is_before(graph, node + 1)
  claim record.read_list.calls.size == 1

  if node > 0 {
    @recent.push_front(replace(edit @list, []))

    // The oldest list isn't reused, or in time each would keep the room that a hub once took.
    if @recent.size > graph.longest_distance { _ = @recent.pop_back() }
  }

  header = graph.header(node)
  earlier: [Int] = if header.distance == 0 { [] } else { @recent[header.distance - 1] }
  record.read_list(graph.records, header, earlier, edit @copied, edit @list)
}
