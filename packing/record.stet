// The bits of one node's list, which we call its record. Each number is in one of the two codes of
// codes.stet:
//
//   degree      count  If it's 0, the record ends here.
//   distance    count  How many nodes back the list that it refers to is, or 0 if it stands alone.
//   stretches   Only if it refers to a list. They divide that list into parts that are copied and
//               skipped in turn, starting with one that's copied. The last runs to the list's end.
//     cuts      count  How many stretches there are before the last.
//     lengths   count  One for each of those. Only the first can be empty, so the rest are less 1.
//   remainder   The neighbors that weren't copied, as maximal ranges of consecutive nodes:
//     start     gap    The first range has the rank of its start, by nearness to the node. A later
//                      one has the number of nodes that lie between it and the range before.
//     length    A range of one node has nothing more. A longer one has a gap of 0, which can't be
//               the start of another range, and then the count of its nodes after the first two.

import ./codes { Cursor, Meter, Sink, Stream, Writer, encoded }
import ./contents as model { Contents, cut_fields, is_node_list, range_fields }
import ./rising

// One way to write a list: what to copy from an earlier one, and what's left over.
pub type Plan {
  pub readonly distance: Size = 0,
  degree: Size = 0,
  // The positions in the earlier list at which copying stops or starts.
  cuts: List<Int> = [],
  remainder: List<Int> = [],
  // What it was made from.
  pub readonly contents: ProofOnly<Contents> = proof_only(Contents.alone([])),
}
  // A plan describes the list that it was made from.
  claim @contents.is_valid() and @degree == @contents.list.size and @distance == @contents.distance
  claim @cuts == @contents.cuts() and @remainder == @contents.remainder()

pub fn Plan.new() -> Plan { Plan {} }

pub fn Plan.stand_alone(edit self, list: [Int]) {
  proved require is_node_list(list)
  claim @contents == Contents.alone(list)

  @contents = proof_only(Contents.alone(list))
  @distance = 0
  @degree = list.size
  @cuts.clear()
  @remainder.clear()
  @remainder.extend(list)
  proof model.rest_is_remainder(@contents, 0)
}

// Makes this the plan that copies all that the list shares with one that's `distance` nodes back.
pub fn Plan.copy_from(edit self, list: [Int], earlier: [Int], distance: Size) {
  spec wanted = Contents { list, distance, earlier }

  require distance > 0
  proved require is_node_list(list), is_node_list(earlier)
  claim @contents == wanted

  @contents = proof_only(wanted)
  @distance = distance
  @degree = list.size
  @cuts.clear()
  @remainder.clear()

  var at = 0
  for earlier_at, candidate in earlier {
    invariant 0 <= at <= list.size and @remainder == wanted.remainder_before(at)
    invariant @cuts == wanted.cuts_before(earlier_at)
    invariant every passed in 0..earlier_at { at == list.size or earlier[passed] < list[at] }
    invariant earlier_at == earlier.size or at == 0 or list[at - 1] < earlier[earlier_at]

    while at < list.size and list[at] < candidate {
      invariant 0 <= at <= list.size and @remainder == wanted.remainder_before(at)
      invariant every passed in 0..earlier_at { at == list.size or earlier[passed] < list[at] }
      invariant at == 0 or list[at - 1] < candidate

      prove not earlier.has(list[at])
      @remainder.push(list[at])
      at += 1
    }

    is_shared = at < list.size and list[at] == candidate
    prove is_shared == wanted.copies(earlier_at)
    if is_shared != is_copied(@cuts.size) { @cuts.push(earlier_at) }
    prove @cuts == wanted.cuts_before(earlier_at + 1)
    if at == list.size {
      proof model.no_more_cuts(wanted, earlier_at + 1, earlier.size)
      break
    }

    at += Int(is_shared)
  }

  proof model.rest_is_remainder(wanted, at)
  @remainder.extend(list[at..])
}

// Whether the stretch after this many cuts is one to copy.
inline fn is_copied(cuts: Int) -> Bool { cuts & 1 == 0 }

pub fn Plan.copies_nothing(self) -> Bool {
  claim result == (@contents.remainder().size == @contents.list.size)

  @remainder.size == @degree
}

// Returns how many bits `write` would write.
pub fn Plan.bits(self, node: Size) -> Int {
  proved require node <= codes.max_origin
  claim result == @contents.bits(node)

  var meter = Meter.new()
  @put_record(node, edit meter)
  meter.total
}

pub fn Plan.write(self, node: Size, edit writer: Writer) {
  proved require node <= codes.max_origin
  claim writer.position() == (old writer).position() + @bits(node)
  claim writer.bits() == (old writer).bits() + encoded(@contents.fields(node))

  @put_record(node, edit writer)
}

// Measuring and writing both go through here, so that they can't disagree about the format.
inline fn Plan.put_record<S: Sink>(self, node: Size, edit sink: S) {
  proved require node <= codes.max_origin
  claim sink.bits() == (old sink).bits() + encoded(@contents.fields(node))

  sink.put(:count, @degree)
  if @degree == 0 { return }

  sink.put(:count, @distance)
  if @distance > 0 {
    sink.put(:count, @cuts.size)
    put_cuts(@cuts, edit sink)
  }

  proof model.remainder_rises(@contents)
  put_remainder(node, @remainder, edit sink)
}

inline fn put_cuts<S: Sink>(cuts: [Int], edit sink: S) {
  proved require is_node_list(cuts)
  claim sink.bits() == (old sink).bits() + encoded(cut_fields(cuts))

  var earliest = 0
  for at, cut in cuts {
    invariant earliest == model.earliest_cut(cuts, at)
    invariant sink.bits() == (old sink).bits() + encoded(cut_fields(cuts)[..at])

    sink.put(:count, cut - earliest)
    earliest = cut + 1
  }
}

inline fn put_remainder<S: Sink>(node: Size, remainder: [Int], edit sink: S) {
  proved require node <= codes.max_origin, is_node_list(remainder)
  claim sink.bits() == (old sink).bits() + encoded(range_fields(node, remainder, 0))

  var start = 0
  while start < remainder.size {
    invariant 0 <= start <= remainder.size
    invariant sink.bits() + encoded(range_fields(node, remainder, start))
      == (old sink).bits() + encoded(range_fields(node, remainder, 0))

    spec before = sink.bits()
    first = remainder[start]
    sink.put(
      :gap,
      if start == 0 { codes.rank_near(node, first) } else { first - remainder[start - 1] - 1 },
    )

    var end = start + 1
    while end < remainder.size and remainder[end] - 1 == remainder[end - 1] {
      invariant start < end <= model.range_end(remainder, start)

      end += 1
    }

    if end - start > 1 {
      sink.put(:gap, 0)
      sink.put(:count, end - start - 2)
    }

    prove end == model.range_end(remainder, start)
    prove sink.bits()
      == before + encoded(
        [model.gap(model.start_gap(node, remainder, start))] + model.length_fields(end - start)
      )
    proof unfold range_fields(node, remainder, start)
    start = end
  }
}

// Whether the stream has a node's record at this position.
pub spec fn is_stored(stream: Stream, position: Int, node: Int, contents: Contents) -> Bool {
  contents.is_valid()
    and (contents.list.size > 0 or contents.distance == 0)
    and stream.holds(position, encoded(contents.fields(node)))
}

// The fields at the start of a record, and the position of the rest.
pub data Header {
  node: Size,
  degree: Size,
  distance: Size,
  body: Int,
  // What the record stands for.
  contents: ProofOnly<Contents>,
}

pub spec fn Header.is_in(self, stream: Stream) -> Bool {
  @contents.is_valid()
    and @node <= codes.max_origin
    and @degree == @contents.list.size
    and @distance == @contents.distance
    and stream.holds(@body, encoded(@contents.body(@node)))
}

pub inline fn read_header(
  stream: Stream,
  position: Int,
  node: Size,
  contents: ProofOnly<Contents>,
) -> Header {
  proved require node <= codes.max_origin, is_stored(stream, position, node, contents)
  claim result.node == node and result.contents == contents and result.is_in(stream)

  var cursor = stream.cursor(position, proof_only(contents.fields(node)))
  degree = cursor.next(:count)
  distance = if degree == 0 { 0 } else { cursor.next(:count) }
  prove cursor.is_in(stream) and cursor.ahead == contents.body(node)
  Header { node, degree, distance, body: cursor.position, contents }
}

inline fn body_cursor(stream: Stream, header: Header) -> Cursor {
  proved require header.is_in(stream)
  claim result.ahead == header.contents.body(header.node)

  stream.cursor(header.body, proof_only(header.contents.body(header.node)))
}

// Decodes a record into `list`. `earlier` has to be the list that it refers to, if there is one.
// `copied` is only working space.
pub fn read_list(
  stream: Stream,
  header: Header,
  earlier: [Int],
  edit copied: List<Int>,
  edit list: List<Int>,
) {
  spec contents = header.contents

  proved require header.is_in(stream), header.distance == 0 or earlier == contents.earlier
  claim list == contents.list

  proof model.parts_add_up(contents, 0)
  var cursor = body_cursor(stream, header)
  copied.clear()
  if header.distance > 0 {
    copied.reserve(header.degree)
    read_stretches(edit cursor, header, earlier.size, (start, end) => {
      invariant 0 <= start <= earlier.size and copied == contents.copied_before(start)

      copied.extend(earlier[start..end])
    })
  }

  prove copied == contents.copied_before(contents.earlier.size)
  list.clear()
  list.reserve(header.degree)
  var merged = 0
  read_remainder(edit cursor, header, header.degree - copied.size, (first, length) => {
    invariant model.is_merged(contents, list, merged, rising.below(contents.remainder(), first))

    merge_piece(copied, edit merged, first, length, edit list, header.contents)
    true
  })

  proof model.rest_is_copied(contents, list, merged)
  list.extend(copied[merged..])
}

// Adds a piece of the remainder to the list, after the copied nodes that come before it.
inline fn merge_piece(
  copied: [Int],
  edit merged: Int,
  first: Int,
  length: Int,
  edit list: List<Int>,
  contents: ProofOnly<Contents>,
) {
  spec done = rising.below(contents.remainder(), first)

  proved require contents.is_valid(), copied == contents.copied()
  proved require model.is_piece(contents.remainder(), done, first, length)
  proved require model.is_merged(contents, list, merged, done)
  claim model.is_merged(contents, list, merged, done + length)

  while merged < copied.size and copied[merged] < first {
    invariant model.is_merged(contents, list, merged, done)

    proof model.copied_is_next(contents, list, merged, done)
    list.push(copied[merged])
    merged += 1
  }

  proof model.remainder_is_next(contents, list, merged, done)
  list.push(first)
  for offset in 1..length {
    invariant model.is_merged(contents, list, merged, done + offset)

    proof model.remainder_is_next(contents, list, merged, done + offset)
    list.push(first + offset)
  }
}

// Where a node falls in a list of `degree` neighbors. `below` of them are less than it.
pub data Place { degree: Size = 0, below: Int = 0, is_present: Bool = false }

pub spec fn Place.is_of(self, target: Int, list: [Int]) -> Bool {
  @degree == list.size and @below == rising.below(list, target) and @is_present == list.has(target)
}

// Finds a node's place in a record's list, given its place in the list that the record refers to.
// That's enough to tell how much of each stretch is below the node, so neither list is unpacked.
pub fn locate(stream: Stream, header: Header, target: Size, earlier: Place) -> Place {
  spec contents = header.contents

  proved require header.is_in(stream)
  proved require header.distance == 0 or earlier.is_of(target, contents.earlier)
  claim result.is_of(target, contents.list)

  proof model.parts_add_up(contents, target)
  var cursor = body_cursor(stream, header)
  var copied = 0, below = 0, is_present = false
  spec var so_far: [Int] = []
  if header.distance > 0 {
    read_stretches(edit cursor, header, earlier.degree, (start, end) => {
      invariant 0 <= start <= earlier.degree and so_far == contents.copied_before(start)
      invariant copied == so_far.size and below == rising.below(so_far, target)
      invariant is_present == so_far.has(target)

      proof rising.place_in_slice(so_far, contents.earlier, start, end, target)
      spec so_far = so_far + contents.earlier[start..end]
      copied += end - start
      below += earlier.below.clamp(start, end) - start
      is_present = is_present or (earlier.is_present and start <= earlier.below < end)
    })
  }

  prove so_far == contents.copied_before(contents.earlier.size)
  prove copied == contents.copied().size and below == rising.below(contents.copied(), target)
  prove is_present == contents.copied().has(target)
  spec remainder = contents.remainder()
  proof rising.below_is_a_position(remainder, target)
  read_remainder(edit cursor, header, header.degree - copied, (first, length) => {
    invariant below == rising.below(contents.copied(), target) + rising.below(remainder, first)
    invariant rising.below(remainder, first) <= rising.below(remainder, target)
    invariant is_present == contents.copied().has(target)

    proof model.place_in_piece(remainder, first, length, target)
    end = first + length
    below += target.clamp(first, end) - first
    is_present = is_present or first <= target < end
    end <= target
  })

  Place { degree: header.degree, below, is_present }
}

// Calls visit with the start and end of each stretch to copy, from a list of the given degree.
inline fn read_stretches(
  edit cursor: Cursor,
  header: Header,
  earlier_degree: Int,
  visit: fn(Int, Int),
) {
  spec contents = header.contents
  spec after = range_fields(header.node, contents.remainder(), 0)

  proved require contents.is_valid(), contents.distance > 0, earlier_degree == contents.earlier.size
  proved require cursor.ahead == contents.body(header.node)

  cuts = cursor.next(:count)
  var start = 0, earliest = 0
  for stretch in 0..cuts {
    invariant cursor.ahead == cut_fields(contents.cuts())[stretch..] + after
    invariant start == model.stretch_start(contents.cuts(), earlier_degree, stretch)
    invariant earliest == model.earliest_cut(contents.cuts(), stretch)

    end = earliest + cursor.next(:count)
    proof model.stretch_is_copied(contents, stretch)
    if is_copied(stretch) { visit(start, end) }
    start = end
    earliest = end + 1
  }

  proof model.stretch_is_copied(contents, cuts)
  if is_copied(cuts) { visit(start, earlier_degree) }
}

// Calls visit with the first node and the length of each piece of a remainder that has `count`
// nodes, until it returns false. A range comes in two pieces: its first node, and then the others.
inline fn read_remainder(
  edit cursor: Cursor,
  header: Header,
  count: Int,
  visit: fn(Int, Int) -> Bool,
) {
  spec remainder = header.contents.remainder()

  proved require header.node <= codes.max_origin, is_node_list(remainder), count == remainder.size
  proved require cursor.ahead == range_fields(header.node, remainder, 0)

  if count == 0 { return }

  proof model.range_starts(header.node, remainder, 0)
  var first = codes.node_near(header.node, cursor.next(:gap)), length = 1, left = count
  proof rising.below_an_item(remainder, 0)
  loop {
    invariant model.is_piece(remainder, count - left, first, length)
    invariant rising.below(remainder, first) == count - left
    invariant cursor.ahead == model.fields_after(header.node, remainder, count - left + length)
    decreases left

    left -= length
    if not visit(first, length) or left == 0 { return }

    proof model.next_piece(header.node, remainder, count - left)
    proof rising.below_an_item(remainder, count - left)
    gap = cursor.next(:gap)
    first += length + gap
    length = if gap == 0 { cursor.next(:count) + 1 } else { 1 }
  }
}
