// Carrying on from a graph, which means unpacking its last window again.

part of graphpack

// Returns an encoder that carries on from a graph's last node, with its options, just as the one
// that packed it would have.
pub fn Encoder.resume(graph: Graph) -> Encoder {
  claim result.packing() == graph.packing()
  claim never panics
  claim terminates

  // It packs nothing, and only unpacks the lists in the last window and on their chains.
  claim Window.choose never called and Plan.write never called
  claim record.read_list.calls.size <= graph.node_count
  claim before record.read_list(_, header, _, _, _) {
    graph.history.leads_to_last_window(header.node)
  }

  spec bits = graph.history.records_before(graph.node_count)
  bit_count = graph.starts.get(graph.node_count)
  Encoder {
    edge_count: graph.edge_count,
    records: codes.Writer.after(graph.records, bit_count, proof_only(bits)),
    ledger: Ledger.from_index(
      graph.starts,
      graph.node_count,
      graph.edge_count,
      graph.longest_distance,
      graph.last_window(),
    ),
  }
}

// Unpacks the lists that a new one could copy from. Their chains may be long and have much in
// common, so this goes through them in node order, and decodes no list twice.
fn Graph.last_window(self) -> Window {
  claim result.history == @history and result.is_whole()
  claim record.read_list.calls.size <= @node_count

  needed = @needed_for_last_window()
  var recent = Recent.new(@options.window), copied = List<Int>()
  for back, is_needed in reverse needed {
    // Each list that has been passed was decoded once at most.
    invariant record.read_list.calls.size <= needed.size - back
    invariant recent.lists.size == min(@options.window, needed.size - back)
    invariant every at in 0..recent.lists.size {
      if needed[back + at] {
        recent.lists[at].is_of(@history, @node_count - 1 - back - at)
      }
    }

    // A list that isn't needed only keeps a place, and has left the window by the end.
    var unpacked = Earlier { list: [], chain: 0 }
    if is_needed {
      node = @node_count - 1 - back
      prove @history.allows(node, @history.distances[node])
      unpacked = @unpack(node, recent, edit copied)
    }

    recent.push(unpacked)
  }

  Window.after(@history, @options.max_chain, recent)
}

// Says which lists are in the last window or on their chains, from the newest to the oldest of
// those.
fn Graph.needed_for_last_window(self) -> List<Bool> {
  spec window_size = min(@options.window, @node_count)

  claim window_size <= result.size <= @node_count
  claim every back in 0..window_size { result[back] }
  claim every back in 0..result.size { @is_followed(result, back) }
  claim @needs_all(result)

  var needed = List.filled(min(@options.window, @node_count), true)
  prove every at in 0..window_size { @history.leads_to_last_window(@node_count - 1 - at) } by {
    past.last_window_is_needed(@history, @node_count - 1 - at)
  }

  for back in 0..@node_count {
    invariant window_size <= needed.size <= @node_count and 0 <= back <= needed.size
    invariant every at in 0..back { @is_followed(needed, at) }
    invariant @needs_all(needed)

    if back == needed.size { break }
    if needed[back] {
      referred = back + @header(@node_count - 1 - back).distance
      proof past.reference_is_needed(@history, @node_count - 1 - back)
      needed.grow_to(referred + 1, false)
      needed[referred] = true
    }
  }

  needed
}

spec fn Graph.needs_all(self, needed: [Bool]) -> Bool {
  every back in 0..needed.size {
    if needed[back] { @history.leads_to_last_window(@node_count - 1 - back) }
  }
}

// If this list is needed, so is the one that it refers to.
spec fn Graph.is_followed(self, needed: [Bool], back: Int) -> Bool {
  require 0 <= back < needed.size <= @node_count

  referred = back + @history.distances[@node_count - 1 - back]
  not needed[back] or (0 <= referred < needed.size and needed[referred])
}
