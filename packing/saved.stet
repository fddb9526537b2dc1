// What goes around a graph's records when it's saved: a header before them, and a checksum after.
// FORMAT.md describes it. Later releases have to load these bytes, so a change needs a new version.

import crc

import ./window { Limit }

// The first byte isn't text, and the last two show up a transfer that changes line endings.
const mark: [u8; 8] = [0x89, 'G', 'P', 'A', 'C', 'K', '\r', '\n']
const version: u32 = 1
const header_size = 52
const checksum_size = 4

// What the header says about the graph.
pub data Summary {
  window: Limit,
  max_chain: Limit,
  node_count: Limit,
  edge_count: Limit,
  // How many bits the records take.
  bit_count: Limit,
}

pub fn seal(summary: Summary, records: [u8]) -> List<u8> {
  var bytes = List<u8>()
  bytes.reserve(header_size + records.size + checksum_size)
  bytes.extend(mark)
  bytes.put_le32(version)
  bytes.put_le64(u64(summary.window))
  bytes.put_le64(u64(summary.max_chain))
  bytes.put_le64(u64(summary.node_count))
  bytes.put_le64(u64(summary.edge_count))
  bytes.put_le64(u64(summary.bit_count))
  bytes.extend(records)
  bytes.put_le32(crc.crc32(0, bytes))
  bytes
}
