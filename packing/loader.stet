// Goes through the records of a saved graph, checks that they keep the rules, and finds where each
// one starts. The work for a list is in proportion to its own degree and bits, whatever the window.

part proofs/loader

import ./codes { Stream }
import ./contents { Contents }
import ./history as past { History }
import ./ledger { Ledger }
import ./narrowing { Narrowing }
import ./record { Plan }
import ./saved { Summary, are_records_of }
import ./untrusted { Damaged }

type Loader {
  // The records that have been checked.
  ledger: Ledger,
  // These three are kept only to reuse their memory.
  copied: List<Int> = [],
  list: List<Int> = [],
  alone: Plan = Plan.new(),
}

// Whether the stream starts with the records that have been checked.
spec fn Loader.is_in(self, stream: Stream) -> Bool { stream.holds(0, @ledger.bits()) }

// Checks that the stream has just the records that the summary says.
pub fn check_records(stream: Stream, summary: Summary) -> Ledger fails Damaged {
  proved require stream.holds(0, [])
  claim if succeeds { summary.is_of(result.history()) }
  claim if succeeds {
    stream.holds(0, result.bits()) and stream.is_exactly(result.bits())
  }

  claim every wanted: History {
    if are_records_of(stream, summary, wanted) { succeeds and result.history() == wanted }
  }

  // Whatever window is stated, it holds only as many lists as the references reach, or very little.
  claim before Loader.check_next(checked, _, _) {
    every wanted: History {
      if are_records_of(stream, summary, wanted) {
        count = checked.ledger.capacity()
        past.is_longest(count, wanted.distances)
          or count <= 7
          or (count <= 1000 and checked.ledger.history().last_edges(count) <= 1_000_000)
      }
    }
  }

  var loader = Loader { ledger: Ledger.new(summary.window, summary.max_chain) }
  var narrowing = Narrowing.new(summary)

  // Each record takes a bit at least, so a false count fails at the end of the stream.
  for node in 0..summary.node_count {
    invariant loader.is_in(stream) and loader.ledger.history().size() == node

    // `prepare` has been called once for each record so far.
    invariant narrowing.is_before(loader.ledger, node)
    invariant every wanted: History {
      if are_records_of(stream, summary, wanted) {
        loader.ledger.history() == wanted.first(node)
          and narrowing.suits(loader.ledger, wanted.distances)
      }
    }

    narrowing.prepare(edit loader.ledger, stream, summary)
    loader.check_next(stream, summary)
  }

  ledger = take loader.ledger
  proof codes.end_is_exact(stream, ledger.bits())
  if ledger.edge_count != summary.edge_count
      or ledger.bit_count != summary.bit_count
      or not stream.ends_at(ledger.bit_count) {
    fail Damaged {}
  }

  ledger
}

fn Loader.check_next(edit self, stream: Stream, summary: Summary) fails Damaged {
  spec history = (old @ledger).history()

  proved require @is_in(stream)
  claim if succeeds {
    @is_in(stream) and @ledger.history().size() == history.size() + 1
  }

  claim if succeeds { @ledger.history().lists == history.lists + [@list] }
  claim @ledger.history().window == history.window
  claim @ledger.history().max_chain == history.max_chain
  claim @ledger.capacity() == (old @ledger).capacity()

  claim every wanted: History {
    if is_under_way(stream, summary, history, wanted)
        and wanted.distances[history.size()] <= (old @ledger).capacity() {
      succeeds and @ledger.history() == wanted.first(history.size() + 1)
    }
  } by {
    next_record_passes(stream, summary, history, wanted)
  }

  // It unpacks one list at most, and only if that and all those before it fit the stated edges.
  claim record.read_list.calls.size <= 1
  claim before record.read_list(_, header, _, _, _) {
    history.lists.sum(list => list.size) + header.degree <= summary.edge_count
  }

  node = @ledger.node_count()
  start = @ledger.bit_count
  var end: Int = start
  (degree, distance) = untrusted.check_header(stream, edit end)

  // The caller's limit was compared with the stated edges, so no more than those may be unpacked.
  if degree > summary.edge_count - @ledger.edge_count or not @ledger.window.allows(distance) {
    fail Damaged {}
  }

  earlier = @ledger.window.list_at(distance)
  header = untrusted.check_body(stream, edit end, node, degree, distance, earlier)
  record.read_list(stream, header, earlier, edit @copied, edit @list)
  prove header.contents == history.contents_with(node, @list, distance)
  proof untrusted.record_is_whole(stream, start, end, header)
  if distance > 0 {
    @alone.stand_alone(@list)
    if end - start >= @alone.bits(node) { fail Damaged {} }
  }

  prove history.is_sound(node, @list, distance)

  proof codes.holds_join(stream, 0, @ledger.bits(), codes.encoded(header.contents.fields(node)))
  @ledger.push(@list, distance, end)
}
