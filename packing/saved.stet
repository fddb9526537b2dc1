// What goes around a graph's records when it's saved: a header before them, and a checksum after.
// FORMAT.md describes it. Later releases have to load these bytes, so a change needs a new version.

import crc

import ./history { History }
import ./window { Limit }

// The first byte isn't text, and the last two show up a transfer that changes line endings.
const mark: [u8; 8] = [0x89, 'G', 'P', 'A', 'C', 'K', '\r', '\n']
const version: u32 = 1
const header_size = 52
const checksum_size = 4

// Why bytes were refused.
pub type LoadError =
  | not_a_graph
  | unknown_version(Int)
  | damaged
  // The graph has this many edges, which is more than the caller's limit.
  | too_large(Int)

pub LoadError is Shown {
  fn text(self) -> Text {
    match self {
      :not_a_graph => "these bytes aren't a packed graph"
      :unknown_version(found) =>
        "the graph was saved in version {found} of the format, which this release doesn't know"
      :damaged => "the saved graph is damaged"
      :too_large(edges) => "the graph is too large: its edge count, {edges}, is over max_edges"
    }
  }
}

// What the header says about the graph.
pub data Summary {
  window: Limit,
  max_chain: Limit,
  node_count: Limit,
  edge_count: Limit,
  // How many bits the records take.
  bit_count: Limit,
}

pub spec fn Summary.is_of(self, history: History) -> Bool {
  @window == history.window
    and @max_chain == history.max_chain
    and @node_count == history.size()
    and @edge_count == history.lists.sum(list => list.size)
    and @bit_count == history.records_before(history.size()).size
}

pub fn seal(summary: Summary, records: [u8]) -> List<u8> {
  claim result.size == records.size + 56

  var bytes = List<u8>()
  bytes.reserve(header_size + records.size + checksum_size)
  bytes.extend(mark)
  bytes.put_le32(version)
  bytes.put_le64(u64(summary.window))
  bytes.put_le64(u64(summary.max_chain))
  bytes.put_le64(u64(summary.node_count))
  bytes.put_le64(u64(summary.edge_count))
  bytes.put_le64(u64(summary.bit_count))
  bytes.extend(records)
  bytes.put_le32(crc.crc32(0, bytes))
  bytes
}

// Returns what was sealed, if the bytes are all there and unchanged. The records aren't looked at.
pub fn unseal(bytes: [u8]) -> (Summary, [u8]) fails LoadError {
  if not bytes.starts_with(mark) { fail :not_a_graph }

  // This comes before the checksum, which a later version may do differently.
  found = bytes.le32(8) else fail :damaged
  if found != version { fail :unknown_version(found) }

  end = bytes.size - checksum_size
  if end < header_size or bytes.load_le32(end) != crc.crc32(0, bytes[..end]) { fail :damaged }

  summary = Summary {
    window: number_at(bytes, 12),
    max_chain: number_at(bytes, 20),
    node_count: number_at(bytes, 28),
    edge_count: number_at(bytes, 36),
    bit_count: number_at(bytes, 44),
  }

  // Bytes that were cut short or added to can end with a right checksum by chance.
  if end - header_size != summary.bit_count.ceil_div(8) { fail :damaged }
  (summary, bytes[header_size..end])
}

fn number_at(bytes: [u8], at: Size) -> Limit fails LoadError {
  require at + 8 <= bytes.size

  Int.of(bytes.load_le64(at)) else fail :damaged
}
