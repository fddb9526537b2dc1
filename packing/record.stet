// The bits of one node's list, which we call its record. Each number is in one of the two codes of
// codes.stet:
//
//   degree      count
//   remainder   The neighbors, as maximal ranges of consecutive nodes. Each range has:
//     start     gap    The first range has the rank of its start, by nearness to the node. A later
//                      one has the number of nodes that lie between it and the range before.
//     length    A range of one node has nothing more. A longer one has a gap of 0, which can't be
//               the start of another range, and then the count of its nodes after the first two.

import ./codes { Code, Cursor, Writer }

pub fn write(edit writer: Writer, node: Size, list: [Int]) {
  writer.put(:count, list.size)
  each_remainder_code(node, list, (code, number) => writer.put(code, number))
}

inline fn each_remainder_code(node: Size, remainder: [Int], put: fn(Code, Size)) {
  var start = 0
  while start < remainder.size {
    first = remainder[start]
    put(
      :gap,
      if start == 0 { codes.rank_near(node, first) } else { first - remainder[start - 1] - 1 },
    )

    var end = start + 1
    while end < remainder.size and remainder[end] - 1 == remainder[end - 1] { end += 1 }
    if end - start > 1 {
      put(:gap, 0)
      put(:count, end - start - 2)
    }

    start = end
  }
}

// The fields at the start of a record, and the position of the rest.
pub data Header { node: Size, degree: Size, body: Int }

pub inline fn read_header(stream: [u8], position: Int, node: Size) -> Header {
  var cursor = Cursor { stream, position }
  degree = cursor.next(:count)
  Header { node, degree, body: cursor.position }
}

// Replaces the list with the record's neighbors.
pub fn read_list(stream: [u8], header: Header, edit list: List<Int>) {
  var cursor = Cursor { stream, position: header.body }
  list.clear()
  read_remainder(edit cursor, header.node, header.degree, (first, length) => {
    for neighbor in first..first + length { list.push(neighbor) }
  })
}

// Calls visit with the first node and the length of each piece of a remainder that has `count`
// nodes. A range comes in two pieces: its first node, and then the others.
inline fn read_remainder(edit cursor: Cursor, node: Size, count: Int, visit: fn(Int, Int)) {
  if count == 0 { return }

  var first = codes.node_near(node, cursor.next(:gap)), length = 1, left = count
  loop {
    visit(first, length)
    left -= length
    if left == 0 { return }

    gap = cursor.next(:gap)
    first += length + gap
    length = if gap == 0 { cursor.next(:count) + 1 } else { 1 }
  }
}
