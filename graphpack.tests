// Which bits each call reads. These tests need a Graph's private fields. Those that use the package
// as an importer would are in tests/.
import ./tests/samples { Small, packed, similar_lists }

// Returns the graph with zeros in place of all the bits that aren't kept. Zeros aren't a code, so
// decoding them panics or gives a wrong answer.
fn erased(graph: Graph, is_kept: fn(Int, Int) -> Bool) -> Graph {
  var records = codes.Writer.new()
  for node in 0..graph.node_count {
    for bit in graph.starts.get(node)..graph.starts.get(node + 1) {
      records.put_bits(if is_kept(node, bit) { graph.records.bits_at(bit, 1) } else { 0 }, 1)
    }
  }

  Graph { ..graph, records: records.finish() }
}

test "a query decodes no record that's off its chain" (seed: u64) {
  lists = similar_lists(seed)
  graph = packed(lists)
  for node, list in lists {
    var chain: List<Int> = [node]
    while graph.layout(chain[0]).refers_to is some(earlier) { chain.insert(0, earlier) }

    only_chain = erased(graph, (other, _) => chain.has(other))
    expect only_chain.degree(node) == list.size and only_chain.neighbors(node) == list
    expect list.all(target => only_chain.has_edge(node, target))
  }
}

test "degree reads only the header of one record" (seed: u64) {
  lists = similar_lists(seed)
  graph = packed(lists)
  for node, list in lists {
    body = graph.header(node).body
    expect erased(graph, (other, bit) => other == node and bit < body).degree(node) == list.size
  }
}

test "carrying on decodes only the last window and its chains" (
  seed: u64,
  width: Small,
  max_chain: Small,
) {
  lists = similar_lists(seed, 48)
  options = Options { window: width, max_chain }
  graph = packed(lists[..24], options)
  var needed = List.filled_by(width, back => 23 - back)
  for node in reverse 0..24 {
    if needed.has(node) and graph.layout(node).refers_to is some(earlier) { needed.push(earlier) }
  }

  var encoder = Encoder.resume(erased(graph, (node, _) => needed.has(node)))
  for list in lists[24..] { encoder.add(list) }
  whole = packed(lists, options)
  resumed = encoder.finish()
  for node in 24..48 { expect resumed.layout(node) == whole.layout(node) }
}
