// What goes around a graph's records when it's saved: a header before them, and a checksum after.
// FORMAT.md describes it. Later releases have to load these bytes, so a change needs a new version.

part proofs/saved

import crc

import ./codes { Stream }
import ./history { History }
import ./limits { Limit }

// The first byte isn't text, and the last two show up a transfer that changes line endings.
const mark: [u8; 8] = [0x89, 'G', 'P', 'A', 'C', 'K', '\r', '\n']
const version: u32 = 1
const header_size = 52
const checksum_size = 4

// Why bytes were refused.
pub type LoadError =
  | not_a_graph
  | unknown_version(Int)
  | damaged
  // The graph has this many edges, which is more than the caller's limit.
  | too_large(Int)

pub LoadError is Shown {
  fn text(self) -> Text {
    match self {
      :not_a_graph => "these bytes aren't a packed graph"
      :unknown_version(found) =>
        "the graph was saved in version {found} of the format, which this release doesn't know"
      :damaged => "the saved graph is damaged"
      :too_large(edges) => "the graph is too large: its edge count, {edges}, is over max_edges"
    }
  }
}

// What the header says about the graph.
pub data Summary {
  window: Limit,
  max_chain: Limit,
  node_count: Limit,
  edge_count: Limit,
  // How many bits the records take.
  bit_count: Limit,
}

pub spec fn Summary.is_of(self, history: History) -> Bool {
  @window == history.window
    and @max_chain == history.max_chain
    and @node_count == history.size()
    and @edge_count == history.lists.sum(list => list.size)
    and @bit_count == history.records_before(history.size()).size
}

// Whether the stream and the summary are those of this history.
pub spec fn are_records_of(stream: Stream, summary: Summary, wanted: History) -> Bool {
  wanted.is_valid()
    and summary.is_of(wanted)
    and stream.holds(0, [])
    and stream.is_exactly(wanted.records_before(wanted.size()))
}

// Whether the bytes have the mark, this version, the size that they state and the right checksum.
pub spec fn is_sealed(bytes: [u8]) -> Bool {
  opaque

  claim if result { 56 <= bytes.size <= 1 << 48 }

  56 <= bytes.size <= 1 << 48
    and bytes[..8] == mark
    and bytes.load_le32(8) == 1
    and bytes.size == 56 + (bytes.load_le64(44) + 7) / 8
    and bytes.load_le32(bytes.size - 4) == crc.crc32_of(0, bytes[..bytes.size - 4])
}

// Whether the bytes are sealed, and their header says this.
pub spec fn Summary.heads(self, bytes: [u8]) -> Bool {
  is_sealed(bytes)
    and bytes.load_le64(12) == @window
    and bytes.load_le64(20) == @max_chain
    and bytes.load_le64(28) == @node_count
    and bytes.load_le64(36) == @edge_count
    and bytes.load_le64(44) == @bit_count
}

// Whether the bytes are what FORMAT.md gives for a graph that keeps the rules.
pub spec fn is_saved(bytes: [u8], history: History) -> Bool {
  opaque

  claim if result { is_sealed(bytes) and history.is_valid() }

  bits = history.records_before(history.size())
  history.is_valid()
    and is_sealed(bytes)
    and bytes.load_le64(12) == history.window < 1 << 63
    and bytes.load_le64(20) == history.max_chain < 1 << 63
    and bytes.load_le64(28) == history.size() < 1 << 63
    and bytes.load_le64(36) == history.lists.sum(list => list.size) < 1 << 63
    and bytes.load_le64(44) == bits.size
    and codes.spells(bytes[52..bytes.size - 4], bits)
}

pub fn seal(summary: Summary, records: [u8]) -> List<u8> {
  proved require records.size == (summary.bit_count + 7) / 8
  claim summary.heads(result) and result[52..result.size - 4] == records

  var bytes = List<u8>()
  bytes.reserve(header_size + records.size + checksum_size)
  bytes.extend(mark)
  bytes.put_le32(version)
  bytes.put_le64(u64(summary.window))
  bytes.put_le64(u64(summary.max_chain))
  bytes.put_le64(u64(summary.node_count))
  bytes.put_le64(u64(summary.edge_count))
  bytes.put_le64(u64(summary.bit_count))
  bytes.extend(records)
  bytes.put_le32(crc.crc32(0, bytes))
  bytes
}

// Returns what was sealed, if the bytes are all there and unchanged. The records aren't looked at.
pub fn unseal(bytes: [u8]) -> (Summary, [u8]) fails LoadError {
  claim if succeeds {
    result.0.heads(bytes) and result.1 == bytes[52..bytes.size - 4]
  }

  claim succeeds
    == (is_sealed(bytes) and every at in [12, 20, 28, 36] { bytes.load_le64(at) < 1 << 63 })
  claim (fails :not_a_graph) == not bytes.starts_with(mark)
  claim if fails :unknown_version(named) {
    bytes.size >= 12 and named == bytes.load_le32(8) and named != 1
  }

  claim never fails :too_large(_)

  if not bytes.starts_with(mark) { fail :not_a_graph }

  // This comes before the checksum, which a later version may do differently.
  found = bytes.le32(8) else fail :damaged
  if found != version { fail :unknown_version(found) }

  end = bytes.size - checksum_size
  if end < header_size or bytes.load_le32(end) != crc.crc32(0, bytes[..end]) { fail :damaged }

  summary = Summary {
    window: number_at(bytes, 12),
    max_chain: number_at(bytes, 20),
    node_count: number_at(bytes, 28),
    edge_count: number_at(bytes, 36),
    bit_count: number_at(bytes, 44),
  }

  // Bytes that were cut short or added to can end with a right checksum by chance.
  if end - header_size != summary.bit_count.ceil_div(8) { fail :damaged }
  (summary, bytes[header_size..end])
}

fn number_at(bytes: [u8], at: Size) -> Limit fails LoadError {
  require at + 8 <= bytes.size

  Int.of(bytes.load_le64(at)) else fail :damaged
}
