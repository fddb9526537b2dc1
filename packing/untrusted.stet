// Checks a record that came from outside, without unpacking it. The code that decodes records
// doesn't look for damage, so this accepts only what a Plan would write for some list.

import ./codes { Code, Stream }
import ./contents as model { Contents }
import ./record { Header }
import ./rising { run }

pub data Damaged {}

// No List can hold more.
const max_degree = 1 << 48

// Reads the degree and the distance at the start of a record.
pub fn check_header(stream: Stream, edit position: Int) -> (Size, Size) fails Damaged {
  degree = next(stream, edit position, :count)
  if degree > max_degree { fail Damaged {} }
  (degree, if degree == 0 { 0 } else { next(stream, edit position, :count) })
}

// Checks the rest of it, and returns what `read_list` needs. `earlier` is the list that it refers
// to, or an empty one. That's only searched, since any number of short lists may copy from one
// that's huge, and going through it for each of them could take hours.
pub fn check_body(
  stream: Stream,
  edit position: Int,
  node: Size,
  degree: Size,
  distance: Size,
  earlier: [Int],
) -> Header fails Damaged {
  body = position
  (copied, cuts) = if distance == 0 {
    (0, proof_only(List<Int>()))
  } else {
    check_stretches(stream, edit position, earlier.size)
  }

  if copied > degree { fail Damaged {} }
  remainder = check_remainder(stream, edit position, node, degree - copied, earlier)
  spec contents = Contents { list: model.rebuilt(earlier, cuts, remainder), distance, earlier }
  Header { node, degree, distance, body, contents: proof_only(contents) }
}

// Returns how many neighbors are copied, and the cuts between the stretches.
fn check_stretches(
  stream: Stream,
  edit position: Int,
  earlier_degree: Size,
) -> (Int, ProofOnly<List<Int>>) fails Damaged {
  cut_count = next(stream, edit position, :count)
  var start = 0, copied = 0
  spec var cuts = List<Int>()
  for done in 0..cut_count {
    end = start + Int(done > 0) + next(stream, edit position, :count)

    // The last stretch can't be empty.
    if end >= earlier_degree { fail Damaged {} }
    if done % 2 == 0 { copied += end - start }
    start = end
    spec cuts = cuts + [end]
  }

  if cut_count % 2 == 0 { copied += earlier_degree - start }
  (copied, proof_only(cuts))
}

// Checks the ranges of a remainder that has `size` nodes.
fn check_remainder(
  stream: Stream,
  edit position: Int,
  node: Size,
  size: Size,
  earlier: [Int],
) -> ProofOnly<List<Int>> fails Damaged {
  var done = 0, end = 0
  spec var remainder = List<Int>()
  while done < size {
    decreases size - done

    (gap, length) = next_range(stream, edit position, size - done)
    if done > 0 and gap == 0 { fail Damaged {} }

    first = if done == 0 { codes.node_near(node, gap) } else { end + gap }
    end = first + length
    if end - 1 > 1 << 56 or has_any(earlier, first, end) { fail Damaged {} }
    done += length
    spec remainder = remainder + run(first, length)
  }

  proof_only(remainder)
}

// Reads the gap before a range, and its length, which can't be more than the nodes that are left.
inline fn next_range(stream: Stream, edit position: Int, left: Int) -> (Size, Size) fails Damaged {
  gap = next(stream, edit position, :gap)
  if left == 1 or stream.number_at(position, :gap) != 0 { return (gap, 1) }

  position += Code.gap.bits(0)
  length = next(stream, edit position, :count) + 2
  if length > left { fail Damaged {} }
  (gap, length)
}

// Whether a rising list has any node from `first` to just before `end`.
inline fn has_any(list: [Int], first: Int, end: Int) -> Bool {
  at = list.partition_point(node => node < first)
  at < list.size and list[at] < end
}

inline fn next(stream: Stream, edit position: Int, code: Code) -> Size fails Damaged {
  number = stream.number_at(position, code) else fail Damaged {}
  position += code.bits(number)
  number
}
