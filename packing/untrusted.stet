// Checks a record that came from outside, without unpacking it. The code that decodes records
// doesn't look for damage, so this accepts only what a Plan would write for some list.

part proofs/untrusted

import ./codes { Code, Field, Stream }
import ./contents as format { Contents, cut_fields, is_node_list, range_fields }
import ./degrees { Degrees }
import ./limits { max_node }
import ./record { Header }
import ./rising { run }

pub data Damaged {}

// No List can hold more.
const max_degree = 1 << 48

// Reads the degree and the distance at the start of a record.
pub fn check_header(stream: Stream, edit position: Int) -> (Size, Size) fails Damaged {
  proved require stream.holds(position, [])
  claim if succeeds {
    (degree, distance) = result
    degree <= max_degree
      and (degree > 0 or distance == 0)
      and stream.spans(old position, position, header_fields(degree, distance))
  }

  claim every wanted: Contents {
    if is_header_at(stream, old position, wanted) {
      succeeds and result.0 == wanted.list.size and result.1 == wanted.distance
    }
  } by {
    header_is_read(stream, old position, wanted)
  }

  degree = next(stream, edit position, :count)
  if degree > max_degree { fail Damaged {} }
  if degree == 0 { return (0, 0) }

  spec middle = position
  distance = next(stream, edit position, :count)
  proof codes.spans_join(
    stream,
    old position,
    middle,
    position,
    [format.count(degree)],
    [format.count(distance)],
  )
  (degree, distance)
}

// Checks the rest of it, and returns what `read_list` needs. `earlier` is the list that it refers
// to, or an empty one. That's only searched, since any number of short lists may copy from one
// that's huge, and going through it for each of them could take hours.
pub fn check_body(
  stream: Stream,
  edit position: Int,
  node: Size,
  degree: Size,
  distance: Size,
  earlier: [Int],
) -> Header fails Damaged {
  proved require stream.holds(position, []), node <= codes.max_origin, degree <= max_degree
  proved require is_node_list(earlier), distance > 0 or earlier.size == 0
  claim if succeeds {
    result.is_in(stream)
      and (result.node, result.degree, result.distance) == (node, degree, distance)
      and result.body == old position
      and result.contents.earlier == earlier
      and stream.spans(old position, position, result.contents.body(node))
  }

  claim every wanted: Contents {
    if is_body_at(stream, old position, node, wanted)
        and wanted.list.size == degree
        and wanted.distance == distance
        and wanted.earlier == earlier {
      succeeds and result.contents == wanted
    }
  } by {
    body_has_both(stream, old position, node, wanted)
    format.parts_give_the_list(wanted)
  }

  body = position
  (copied, cuts) = if distance == 0 {
    (0, proof_only(List<Int>()))
  } else {
    check_stretches(stream, edit position, earlier.size)
  }

  if copied > degree { fail Damaged {} }
  spec middle = position
  remainder = check_remainder(stream, edit position, node, degree - copied, earlier)
  spec contents = Contents { list: format.rebuilt(earlier, cuts, remainder), distance, earlier }
  proof format.is_rebuilt(contents, cuts, remainder)
  proof if distance > 0 {
    codes.spans_join(
      stream,
      body,
      middle,
      position,
      stretch_fields(cuts),
      range_fields(node, remainder, 0),
    )
  }

  Header { node, degree, distance, body, contents: proof_only(contents) }
}

// Moves past a record, and returns its degree and distance. `degrees` has those of all the nodes
// before it. Without their lists, this can't check it in full.
pub inline fn skip_record(stream: Stream, edit position: Int, degrees: Degrees) -> (Size, Size)
    fails Damaged {
  proved require stream.holds(position, [])
  claim if succeeds { stream.holds(position, []) }
  claim every wanted: Contents {
    if is_record_at(stream, old position, degrees, wanted) {
      succeeds
        and result.0 == wanted.list.size
        and result.1 == wanted.distance
        and position == old position + wanted.bits(degrees.size())
    }
  } by {
    record_is_skipped(stream, old position, degrees.size(), wanted)
  }

  node = degrees.size()
  (degree, distance) = check_header(stream, edit position)
  if distance > node { fail Damaged {} }

  copied = if distance == 0 {
    0
  } else {
    check_stretches(stream, edit position, degrees.get(node - distance)).0
  }

  if copied > degree { fail Damaged {} }

  // The earlier list isn't unpacked, so this can't tell whether the remainder repeats any of it.
  // That makes no difference to where the record ends, and `check_body` finds it later.
  _ = check_remainder(stream, edit position, node, degree - copied, excluded: [])
  (degree, distance)
}

// Returns how many neighbors are copied, and the cuts between the stretches.
fn check_stretches(
  stream: Stream,
  edit position: Int,
  earlier_degree: Size,
) -> (Int, ProofOnly<List<Int>>) fails Damaged {
  proved require stream.holds(position, [])
  claim if succeeds {
    (copied, cuts) = result
    format.are_cuts(cuts, earlier_degree)
      and 0 <= copied == format.copied_size(cuts, earlier_degree)
      and stream.spans(old position, position, stretch_fields(cuts))
  }

  claim every wanted: Contents {
    if are_cuts_at(stream, old position, earlier_degree, wanted) {
      succeeds and result.1 == wanted.cuts()
    }
  }

  prove every wanted: Contents {
    if are_cuts_at(stream, position, earlier_degree, wanted) {
      stream.number_at(position, :count) == Size(wanted.cuts().size)
    }
  } by {
    cut_count_is_read(stream, position, earlier_degree, wanted)
  }

  cut_count = next(stream, edit position, :count)
  var start = 0, copied = 0
  spec var cuts = List<Int>()
  for done in 0..cut_count {
    invariant cuts.size == done and format.are_cuts(cuts, earlier_degree)
    invariant start == format.stretch_start(cuts, earlier_degree, done)
    invariant 0 <= copied <= start <= earlier_degree and copied == format.copied_size(cuts, start)
    invariant stream.spans(old position, position, [format.count(cut_count)] + cut_fields(cuts))
    invariant every wanted: Contents {
      if are_cuts_at(stream, old position, earlier_degree, wanted) {
        cut_count == wanted.cuts().size and cuts == wanted.cuts()[..done]
      }
    }

    prove every wanted: Contents {
      if are_cuts_at(stream, old position, earlier_degree, wanted) {
        stream.number_at(position, :count)
          == Size(wanted.cuts()[done] - rising.least_at(cuts, done))
      }
    } by {
      cut_is_read(stream, old position, position, earlier_degree, wanted, cuts)
    }

    spec middle = position
    end = start + Int(done > 0) + next(stream, edit position, :count)

    // The last stretch can't be empty.
    if end >= earlier_degree { fail Damaged {} }
    if done % 2 == 0 { copied += end - start }
    start = end
    proof cut_is_added(stream, old position, middle, position, cut_count, cuts, end)
    spec cuts = cuts + [end]
  }

  if cut_count % 2 == 0 { copied += earlier_degree - start }
  (copied, proof_only(cuts))
}

// Checks the ranges of a remainder that has `size` nodes, none of which may be in `excluded`. For
// a full check, that's the list that the record refers to. An empty one turns that check off, and
// changes nothing else.
fn check_remainder(
  stream: Stream,
  edit position: Int,
  node: Size,
  size: Size,
  excluded: [Int],
) -> ProofOnly<List<Int>> fails Damaged {
  spec start = old position

  proved require stream.holds(position, []), node <= codes.max_origin
  proved require size <= max_degree, is_node_list(excluded)
  claim if succeeds {
    result.size == size
      and format.is_remainder(result, excluded)
      and stream.spans(old position, position, range_fields(node, result, 0))
  }

  claim every wanted: Contents {
    if is_remainder_at(stream, start, node, size, excluded, wanted) {
      succeeds and result == wanted.remainder()
    }
  }

  var done = 0, end = 0
  spec var remainder = List<Int>()
  while done < size {
    invariant done == remainder.size <= size and format.is_remainder(remainder, excluded)
    invariant end == rising.least_at(remainder, done) and 0 <= end <= (1 << 56) + 1
    invariant stream.spans(old position, position, range_fields(node, remainder, 0))
    invariant every wanted: Contents {
      if is_remainder_at(stream, start, node, size, excluded, wanted) {
        remainder == wanted.remainder()[..done]
          and are_ranges_at(stream, position, node, wanted, done)
      }
    }

    decreases size - done

    prove every wanted: Contents {
      if is_remainder_at(stream, start, node, size, excluded, wanted) {
        range_comes_next(stream, position, node, wanted, done)
      }
    } by {
      range_is_read(stream, position, node, wanted, done)
    }

    spec middle = position
    (gap, length) = next_range(stream, edit position, size - done)
    if done > 0 and gap == 0 { fail Damaged {} }

    first = if done == 0 { codes.node_near(node, gap) } else { end + gap }
    end = first + length
    if end - 1 > max_node or has_any(excluded, first, end) { fail Damaged {} }
    done += length
    proof format.run_is_added(node, remainder, excluded, gap, first, length)
    proof codes.spans_join(
      stream,
      old position,
      middle,
      position,
      range_fields(node, remainder, 0),
      [format.gap(gap)] + format.length_fields(length),
    )
    spec remainder = remainder + run(first, length)
  }

  proof_only(remainder)
}

// Reads the gap before a range, and its length, which can't be more than the nodes that are left.
inline fn next_range(stream: Stream, edit position: Int, left: Int) -> (Size, Size) fails Damaged {
  proved require stream.holds(position, []), 0 < left <= max_degree
  claim if succeeds {
    (gap, length) = result
    0 < length <= left
      and stream.spans(old position, position, [format.gap(gap)] + format.length_fields(length))
  }

  gap = next(stream, edit position, :gap)
  if left == 1 or not stream.is_zero_gap_at(position) { return (gap, 1) }

  spec after_gap = position
  proof codes.spans_one(stream, position, :gap, 0)
  position += Code.gap.bits(0)
  spec after_zero = position
  length = next(stream, edit position, :count) + 2
  if length > left { fail Damaged {} }
  proof codes.spans_join(
    stream,
    after_gap,
    after_zero,
    position,
    [format.gap(0)],
    [format.count(length - 2)],
  )
  proof codes.spans_join(
    stream,
    old position,
    after_gap,
    position,
    [format.gap(gap)],
    format.length_fields(length),
  )
  (gap, length)
}

// Whether a rising list has any node from `first` to just before `end`.
inline fn has_any(list: [Int], first: Int, end: Int) -> Bool {
  proved require rising.is_rising(list)
  claim result == any node in list { first <= node < end }

  at = list.partition_point(node => node < first)
  at < list.size and list[at] < end
}

inline fn next(stream: Stream, edit position: Int, code: Code) -> Size fails Damaged {
  proved require stream.holds(position, [])
  claim if succeeds {
    stream.spans(old position, position, [Field { code, number: result }])
  }

  number = stream.number_at(position, code) else fail Damaged {}
  proof codes.spans_one(stream, position, code, number)
  position += stream.size_at(position, code, proof_only(number))
  number
}
