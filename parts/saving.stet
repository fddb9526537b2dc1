// Turning a graph into bytes, and back.

part of graphpack

// Returns the graph as bytes, in the format that FORMAT.md describes.
pub fn Graph.save(self) -> List<u8> {
  claim saved.is_saved(result, @history)
  claim result.size <= @byte_size() + 100
  claim never panics
  claim terminates

  summary = Summary {
    window: @options.window,
    max_chain: @options.max_chain,
    node_count: @node_count,
    edge_count: @edge_count,
    bit_count: @starts.get(@node_count),
  }

  saved.seal(summary, @records.written())
}

// Returns the graph that was saved as these bytes, unless it has more than `max_edges`. Give that
// limit for bytes that you don't trust, since a few of them can stand for an enormous list, and
// checking a list unpacks it.
pub fn Graph.load(bytes: [u8], max_edges: Limit = Int.max_value()) -> Graph fails LoadError {
  // It accepts just the bytes of a graph that keeps the rules and the limit, and gives that graph.
  claim if succeeds {
    saved.is_saved(bytes, result.history) and result.edge_count <= max_edges
  }

  claim every history: History {
    if saved.is_saved(bytes, history) {
      if history.lists.sum(list => list.size) <= max_edges {
        succeeds and result.history == history
      } else {
        fails :too_large(_)
      }
    }
  }

  claim (fails :not_a_graph) == not bytes.starts_with([0x89, 'G', 'P', 'A', 'C', 'K', '\r', '\n'])
  claim if fails :unknown_version(named) {
    bytes.size >= 12 and named == bytes.load_le32(8) and named != 1
  }

  claim if fails :too_large(edges) {
    saved.is_sealed(bytes) and edges == bytes.load_le64(36) > max_edges
  }

  claim never panics
  claim terminates

  // It compares no list with another. It unpacks no more edges than the limit, and none of a graph
  // that's too large.
  claim Window.choose never called and Plan.copy_from never called
  claim before loader.check_records(_, stated) { stated.edge_count <= max_edges }
  claim before record.read_list(_, header, _, _, _) { header.degree <= max_edges }
  claim if fails :too_large(_) { record.read_list never called }

  (summary, written) = saved.unseal(bytes)
  if summary.edge_count > max_edges { fail :too_large(summary.edge_count) }

  records = codes.Stream.of(written)

  // If the bytes are a graph's, these are its records, which the loader will accept.
  prove every history: History {
    if saved.is_saved(bytes, history) { saved.are_records_of(records, summary, history) }
  }

  checked = loader.check_records(records, summary) catch _ { fail :damaged }
  Graph.of(checked, records)
}
