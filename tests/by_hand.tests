// Makes saved bytes as another program would. It's written from FORMAT.md, and calls none of the
// package. Bits are text, in the order that they're written.
import crc

pub data Handmade {
  version: u32 = 1,
  window: Int = 7,
  max_chain: Int = 3,
  nodes: Int,
  edges: Int,
  records: Text,
}

pub fn Handmade.bytes(self) -> List<u8> {
  var bytes = concat([[u8(0x89)], "GPACK\r\n"])
  bytes.put_le32(@version)
  for number in [@window, @max_chain, @nodes, @edges, @records.size] {
    bytes.put_le64(u64.wrap(number))
  }

  for bits in @records.bytes.chunks(8) {
    var byte = u8(0)
    for at, bit in bits { byte |= u8(bit == '1') << at }
    bytes.push(byte)
  }

  bytes.put_le32(crc.crc32(0, bytes))
  bytes
}

// Writes lists with these references, whether or not they keep the rules.
pub fn graph_of(lists: [List<Int>], distances: [Int]) -> Handmade {
  var records = ""
  for node, list in lists {
    records.add(record(node, list, distances[node], lists[node - distances[node]]))
  }

  Handmade { nodes: lists.size, edges: lists.sum(list => list.size), records }
}

pub fn record(node: Int, list: [Int], distance: Int, earlier: [Int]) -> Text {
  if list.is_empty() { return count(0) }
  start = count(list.size) + count(distance)
  if distance == 0 { return start + ranges(node, list) }
  start + stretches(list, earlier) + ranges(node, list.filter(other => not earlier.has(other)))
}

fn stretches(list: [Int], earlier: [Int]) -> Text {
  var lengths = earlier.chunks_by(neighbor => list.has(neighbor)).map(stretch => stretch.size)
  if earlier.is_empty() or not list.has(earlier[0]) { lengths.insert(0, 0) }

  var bits = count(lengths.size - 1)
  for at in 0..lengths.size - 1 { bits.add(count(lengths[at] - Int(at > 0))) }
  bits
}

fn ranges(node: Int, remainder: [Int]) -> Text {
  starts = remainder.filter(neighbor => not remainder.has(neighbor - 1))
  ends = remainder.filter(neighbor => not remainder.has(neighbor + 1))
  var bits = ""
  for at, start in starts {
    bits.add(gap(if at == 0 { rank(node, start) } else { start - ends[at - 1] - 1 }))
    if ends[at] > start { bits.add(gap(0) + count(ends[at] - start - 1)) }
  }

  bits
}

fn rank(node: Int, other: Int) -> Int {
  if other < node { 2 * (node - other) - 1 } else { min(2 * (other - node), other) }
}

pub fn count(number: Int) -> Text { coded(number, 0) }
pub fn gap(number: Int) -> Text { coded(number, 2) }

fn coded(number: Int, k: Int) -> Text {
  width = u64(number + 1).bit_width() - 1
  "0".repeat(width >> k) + "1" + lowest(width, k) + lowest(number + 1, width)
}

fn lowest(number: Int, width: Int) -> Text {
  List.filled_by(width, at => "{(number >> at) & 1}").join("")
}
