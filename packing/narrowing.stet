// Saved bytes may state a far wider window than their references use. This decides when a loader
// should find how far they really reach, and hold only that many lists.

import ./codes { Stream }
import ./degrees { Degrees }
import ./history as past { History }
import ./ledger { Ledger }
import ./saved { Summary, are_records_of }
import ./untrusted { Damaged }

// Finding how far the references reach takes another pass over the records. That isn't worth it for
// a window as narrow as the default, or for one that isn't wide while it holds few edges.
const narrow_window = 7
const wide_window = 1000
const few_edges = 1_000_000

pub type Narrowing {
  // Whether the stated window is still held, and may yet be narrowed.
  pub readonly is_pending: Bool,
  // The edges of the lists that have left that window.
  released_edges: Int = 0,
}

// Whether it's ready for this node's record.
pub spec fn Narrowing.is_before(self, ledger: Ledger, node: Int) -> Bool {
  history = ledger.history()
  if not @is_pending { return true }
  ledger.capacity() == history.window > 0
    and @released_edges == history.first_edges(node - history.window)
}

// Whether the ledger holds enough lists for these references, and no more than it should.
pub spec fn Narrowing.suits(self, ledger: Ledger, distances: [Int]) -> Bool {
  @is_pending
    or ledger.capacity() == ledger.history().window <= 7
    or past.is_longest(ledger.capacity(), distances)
}

pub fn Narrowing.new(summary: Summary) -> Narrowing {
  Narrowing { is_pending: summary.window > narrow_window }
}

// Narrows the ledger's window if the time has come. Call it once before each record is entered.
pub inline fn Narrowing.prepare(edit self, edit ledger: Ledger, stream: Stream, summary: Summary)
    fails Damaged {
  spec history = (old ledger).history()

  proved require stream.holds(0, []), history.window == summary.window
  proved require @is_before(ledger, history.size())
  claim ledger.history() == history
  claim if succeeds { @is_before(ledger, history.size() + 1) }
  claim if succeeds and @is_pending {
    summary.window <= 1000 and history.last_edges(summary.window) <= 1_000_000
  }

  claim every wanted: History {
    if are_records_of(stream, summary, wanted) and (old self).suits(old ledger, wanted.distances) {
      succeeds and @suits(ledger, wanted.distances)
    }
  }

  if not @is_pending { return }

  proof past.edges_split(history, summary.window)
  held_edges = ledger.edge_count - @released_edges
  if summary.window > wide_window or held_edges > few_edges {
    ledger.narrow(find_reach(stream, summary))
    @is_pending = false
  } else if ledger.node_count() >= summary.window {
    // The window is full, so the next list will push out the oldest.
    @released_edges += ledger.window.recent.list_at(summary.window).size
  }
}

// Returns how far back the references reach, without unpacking any list. It only fails if the
// records are damaged, but it doesn't find all damage.
fn find_reach(stream: Stream, summary: Summary) -> Size fails Damaged {
  proved require stream.holds(0, [])
  claim if succeeds { result <= summary.window }
  claim every wanted: History {
    if are_records_of(stream, summary, wanted) {
      succeeds and past.is_longest(result, wanted.distances)
    }
  }

  // Where a record ends depends on the degree of the list that it refers to.
  var degrees = Degrees.new(), position = 0, longest: Size = 0
  for node in 0..summary.node_count {
    invariant degrees.size() == node and longest <= summary.window
    invariant every wanted: History {
      if are_records_of(stream, summary, wanted) {
        position == wanted.records_before(node).size
          and past.is_longest(longest, wanted.distances[..node])
          and every earlier in 0..node { degrees.get(earlier) == wanted.lists[earlier].size }
      }
    }

    prove every wanted: History {
      if are_records_of(stream, summary, wanted) {
        untrusted.is_record_at(stream, position, degrees, wanted.contents(node))
          and wanted.records_before(node + 1).size == position + wanted.contents(node).bits(node)
      }
    } by {
      codes.exact_is_held(stream, wanted.records_before(wanted.size()))
      past.reference_is_sound(wanted, node)
      past.record_is_held(wanted, stream, wanted.size(), node)
    }

    (degree, distance) = untrusted.skip_record(stream, edit position, degrees)
    if distance > summary.window { fail Damaged {} }
    degrees.push(degree)
    longest = max(longest, distance)
  }

  longest
}
