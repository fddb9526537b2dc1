// Goes through the records of a saved graph, checks that they keep the rules, and finds where each
// one starts. The work for a list is in proportion to its own degree and bits, whatever the window.

part proofs/loader

import ./codes { Stream }
import ./contents { Contents }
import ./history as past { History }
import ./offsets
import ./record { Plan }
import ./saved { Summary }
import ./untrusted { Damaged }
import ./window { Window }

// What's known of the records that have been checked.
pub type Loader {
  // Where the next record starts.
  position: Int = 0,
  edge_count: Int = 0,
  pub readonly starts: offsets.Builder = offsets.Builder.new(),
  pub readonly longest_distance: Size = 0,
  pub readonly window: Window,
  // These three are kept only to reuse their memory.
  copied: List<Int> = [],
  list: List<Int> = [],
  alone: Plan = Plan.new(),
}
  claim @position == @window.history.records_before(@starts.size).size
  claim @starts.size == @window.history.size() and @window.history.has_starts(@starts.all)
  claim @starts.last <= @position
  claim every distance in @window.history.distances { distance <= @longest_distance }
  claim 0 <= @edge_count == @window.history.lists.sum(list => list.size)

// Whether the stream starts with the records that have been checked.
pub spec fn Loader.is_in(self, stream: Stream) -> Bool {
  stream.holds(0, @window.history.records_before(@starts.size))
}

// Checks that the stream has just the records that the summary says.
pub fn check_records(stream: Stream, summary: Summary) -> Loader fails Damaged {
  proved require stream.holds(0, [])
  claim if succeeds {
    result.is_in(stream) and summary.is_of(result.window.history)
  }

  claim if succeeds {
    stream.is_exactly(result.window.history.records_before(summary.node_count))
  }

  claim every wanted: History {
    if is_wanted(stream, summary, wanted) { succeeds and result.window.history == wanted }
  }

  var loader = Loader { window: Window.new(summary.window, summary.max_chain) }

  // Each record takes a bit at least, so a false count fails at the end of the stream.
  for node in 0..summary.node_count {
    invariant loader.is_in(stream) and loader.starts.size == node
    invariant loader.window.capacity == summary.window
    invariant loader.window.max_chain == summary.max_chain
    invariant every wanted: History {
      if is_wanted(stream, summary, wanted) { loader.window.history == wanted.first(node) }
    }

    loader.check_next(stream, summary)
  }

  proof codes.end_is_exact(stream, loader.window.history.records_before(summary.node_count))
  if loader.edge_count != summary.edge_count
      or loader.position != summary.bit_count
      or not stream.ends_at(loader.position) {
    fail Damaged {}
  }

  loader
}

fn Loader.check_next(edit self, stream: Stream, summary: Summary) fails Damaged {
  spec history = (old @window).history

  proved require @is_in(stream)
  claim if succeeds { @is_in(stream) and @starts.size == old @starts.size + 1 }
  claim @window.capacity == old @window.capacity and @window.max_chain == old @window.max_chain

  claim every wanted: History {
    if is_under_way(stream, summary, history, wanted) {
      succeeds and @window.history == wanted.first(history.size() + 1)
    }
  } by {
    next_record_passes(stream, summary, history, wanted)
  }

  // It unpacks one list at most, and only if that and all those before it fit the stated edges.
  claim record.read_list.calls.size <= 1
  claim before record.read_list(_, header, _, _, _) {
    history.lists.sum(list => list.size) + header.degree <= summary.edge_count
  }

  node = @starts.size
  var end = @position
  (degree, distance) = untrusted.check_header(stream, edit end)

  // The caller's limit was compared with the stated edges, so no more than those may be unpacked.
  if degree > summary.edge_count - @edge_count or not @window.allows(distance) { fail Damaged {} }

  earlier = @window.list_at(distance)
  header = untrusted.check_body(stream, edit end, node, degree, distance, earlier)
  record.read_list(stream, header, earlier, edit @copied, edit @list)
  prove header.contents == history.contents_with(node, @list, distance)
  proof untrusted.record_is_whole(stream, @position, end, header)
  if distance > 0 {
    @alone.stand_alone(@list)
    if end - @position >= @alone.bits(node) { fail Damaged {} }
  }

  prove history.is_sound(node, @list, distance) by {
    unfold history.bits_with(node, @list, distance)
    unfold history.bits_with(node, @list, 0)
  }

  @starts.push(@position)
  proof past.record_is_appended(history, @list, distance, @starts.all)
  proof codes.holds_join(
    stream,
    0,
    history.records_before(node),
    codes.encoded(header.contents.fields(node)),
  )
  @window.push(@list, distance)
  @position = end
  @edge_count += degree
  @longest_distance = max(@longest_distance, distance)
}
