// Goes through the records of a saved graph, checks that they keep the rules, and finds where each
// one starts. The work for a list is in proportion to its own degree and bits, whatever the window.

import ./codes { Stream }
import ./offsets
import ./record { Plan }
import ./saved { Summary }
import ./untrusted { Damaged }
import ./window { Limit, Window }

// What's known of the records that have been checked.
pub type Loader {
  // Where the next record starts.
  position: Int = 0,
  edge_count: Int = 0,
  pub readonly starts: offsets.Builder = offsets.Builder.new(),
  pub readonly longest_distance: Size = 0,
  pub readonly window: Window,
  // These three are kept only to reuse their memory.
  copied: List<Int> = [],
  list: List<Int> = [],
  alone: Plan = Plan.new(),
}

// Checks that the stream has just the records that the summary says.
pub fn check_records(stream: Stream, summary: Summary) -> Loader fails Damaged {
  var loader = Loader { window: Window.new(summary.window, summary.max_chain) }

  // Each record takes a bit at least, so a false count fails at the end of the stream.
  for _ in 0..summary.node_count { loader.check_next(stream, summary.edge_count) }

  if loader.edge_count != summary.edge_count
      or loader.position != summary.bit_count
      or not stream.ends_at(loader.position) {
    fail Damaged {}
  }

  loader
}

fn Loader.check_next(edit self, stream: Stream, stated_edges: Limit) fails Damaged {
  node = @starts.size
  var end = @position
  (degree, distance) = untrusted.check_header(stream, edit end)

  // The caller's limit was compared with the stated edges, so no more than those may be unpacked.
  if degree > stated_edges - @edge_count or not @window.allows(distance) { fail Damaged {} }

  earlier = @window.list_at(distance)
  header = untrusted.check_body(stream, edit end, node, degree, distance, earlier)
  record.read_list(stream, header, earlier, edit @copied, edit @list)
  if distance > 0 {
    @alone.stand_alone(@list)
    if end - @position >= @alone.bits(node) { fail Damaged {} }
  }

  @starts.push(@position)
  @window.push(@list, distance)
  @position = end
  @edge_count += degree
  @longest_distance = max(@longest_distance, distance)
}
