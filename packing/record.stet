// The bits of one node's list, which we call its record. Each number is in one of the two codes of
// codes.stet:
//
//   degree      count  If it's 0, the record ends here.
//   distance    count  How many nodes back the list that it refers to is, or 0 if it stands alone.
//   stretches   Only if it refers to a list. They divide that list into parts that are copied and
//               skipped in turn, starting with one that's copied. The last runs to the list's end.
//     cuts      count  How many stretches there are before the last.
//     lengths   count  One for each of those. Only the first can be empty, so the rest are less 1.
//   remainder   The neighbors that weren't copied, as maximal ranges of consecutive nodes:
//     start     gap    The first range has the rank of its start, by nearness to the node. A later
//                      one has the number of nodes that lie between it and the range before.
//     length    A range of one node has nothing more. A longer one has a gap of 0, which can't be
//               the start of another range, and then the count of its nodes after the first two.
//
// Records are saved as they are, so they're also part of the format in FORMAT.md, and can't change
// without a new version of that.

import ./codes { Cursor, Meter, Sink, Stream, Writer, encoded }
import ./contents as format { Contents, cut_fields, is_node_list, range_fields }
import ./rising

// One way to write a list: what to copy from an earlier one, and what's left over.
pub type Plan {
  pub readonly distance: Size = 0,
  degree: Size = 0,
  // The positions in the earlier list at which copying stops or starts.
  cuts: List<Int> = [],
  remainder: List<Int> = [],
  // What it was made from.
  pub readonly contents: ProofOnly<Contents> = proof_only(Contents.alone([])),
}
  // A plan describes the list that it was made from.
  claim @contents.is_valid() and @degree == @contents.list.size and @distance == @contents.distance
  claim @cuts == @contents.cuts() and @remainder == @contents.remainder()

pub fn Plan.new() -> Plan { Plan {} }

pub fn Plan.stand_alone(edit self, list: [Int]) {
  proved require is_node_list(list)
  claim @contents == Contents.alone(list)

  @contents = proof_only(Contents.alone(list))
  @distance = 0
  @degree = list.size
  @cuts.clear()
  @remainder.clear()
  @remainder.extend(list)
}

// Makes this the plan that copies all that the list shares with one that's `distance` nodes back.
pub fn Plan.copy_from(edit self, list: [Int], earlier: [Int], distance: Size) {
  spec wanted = Contents { list, distance, earlier }

  require distance > 0
  proved require is_node_list(list), is_node_list(earlier)
  claim @contents == wanted

  @contents = proof_only(wanted)
  @distance = distance
  @degree = list.size
  @cuts.clear()
  @remainder.clear()

  // Between lists of like size, a binary search would be slower than taking each neighbor in turn.
  searches = earlier.size > 16 * list.size
  var at = 0, earlier_at = 0
  while earlier_at < earlier.size {
    invariant 0 <= at <= list.size and @remainder == wanted.remainder_before(at)
    invariant @cuts == wanted.cuts_before(earlier_at)
    invariant every passed in 0..earlier_at { at == list.size or earlier[passed] < list[at] }
    invariant earlier_at == earlier.size or at == 0 or list[at - 1] < earlier[earlier_at]
    decreases earlier.size - earlier_at

    candidate = earlier[earlier_at]
    while at < list.size and list[at] < candidate {
      invariant 0 <= at <= list.size and @remainder == wanted.remainder_before(at)
      invariant every passed in 0..earlier_at { at == list.size or earlier[passed] < list[at] }
      invariant at == 0 or list[at - 1] < candidate

      prove not earlier.has(list[at])
      @remainder.push(list[at])
      at += 1
    }

    is_shared = at < list.size and list[at] == candidate
    prove is_shared == wanted.copies(earlier_at)
    if is_shared != is_copied(@cuts.size) { @cuts.push(earlier_at) }
    prove @cuts == wanted.cuts_before(earlier_at + 1)
    if at == list.size {
      proof format.no_more_cuts(wanted, earlier_at + 1, earlier.size)
      break
    }

    at += Int(is_shared)
    earlier_at += 1
    if searches and not is_shared {
      skipped = earlier[earlier_at..].partition_point(node => node < list[at])
      proof format.no_more_cuts(wanted, earlier_at, earlier_at + skipped)
      earlier_at += skipped
    }
  }

  proof format.rest_is_remainder(wanted, at)
  @remainder.extend(list[at..])
}

// Whether the stretch after this many cuts is one to copy.
inline fn is_copied(cuts: Int) -> Bool { cuts & 1 == 0 }

pub fn Plan.copies_nothing(self) -> Bool {
  claim result == (@contents.remainder().size == @contents.list.size)

  @remainder.size == @degree
}

// Returns how many bits `write` would write. Unless it's inline, packing is slower in a program
// that also loads, since it then has a second caller.
pub inline fn Plan.bits(self, node: Size) -> Int {
  proved require node <= codes.max_origin
  claim result == @contents.bits(node)

  proof format.record_is_short(@contents, node)
  var meter = Meter.new()
  @put_record(node, edit meter)
  meter.total
}

pub fn Plan.write(self, node: Size, edit writer: Writer) {
  proved require node <= codes.max_origin
  claim writer.position() == (old writer).position() + @contents.bits(node)
  claim writer.bits() == (old writer).bits() + encoded(@contents.fields(node))

  proof format.record_is_short(@contents, node)
  @put_record(node, edit writer)
}

// Measuring and writing both go through here, so that they can't disagree about the format.
inline fn Plan.put_record<S: Sink>(self, node: Size, edit sink: S) {
  proved require node <= codes.max_origin
  proved require has_room(sink.bits(), @contents.fields(node))
  claim sink.bits() == (old sink).bits() + encoded(@contents.fields(node))

  sink.put(:count, @degree)
  if @degree == 0 { return }

  proof format.record_has_three_parts(@contents, node)
  sink.put(:count, @distance)
  if @distance > 0 {
    sink.put(:count, @cuts.size)
    put_cuts(@cuts, edit sink)
  }

  proof format.remainder_rises(@contents)
  put_remainder(node, @remainder, edit sink)
}

spec fn has_room(bits: [Bool], fields: [codes.Field]) -> Bool {
  bits.size + encoded(fields).size <= codes.max_bits
}

inline fn put_cuts<S: Sink>(cuts: [Int], edit sink: S) {
  proved require is_node_list(cuts), has_room(sink.bits(), cut_fields(cuts))
  claim sink.bits() == (old sink).bits() + encoded(cut_fields(cuts))

  var earliest = 0
  for at, cut in cuts {
    invariant earliest == rising.least_at(cuts, at)
    invariant sink.bits() == (old sink).bits() + encoded(cut_fields(cuts)[..at])

    proof codes.one_more_field(cut_fields(cuts), at)
    sink.put(:count, cut - earliest)
    earliest = cut + 1
  }
}

inline fn put_remainder<S: Sink>(node: Size, remainder: [Int], edit sink: S) {
  proved require node <= codes.max_origin, is_node_list(remainder)
  proved require has_room(sink.bits(), range_fields(node, remainder, 0))
  claim sink.bits() == (old sink).bits() + encoded(range_fields(node, remainder, 0))

  var start = 0
  while start < remainder.size {
    invariant sink.bits() + encoded(range_fields(node, remainder, start))
      == (old sink).bits() + encoded(range_fields(node, remainder, 0))
    decreases remainder.size - start

    var end = start + 1
    while end < remainder.size and remainder[end] - 1 == remainder[end - 1] { end += 1 }

    first = remainder[start]
    gap = if start == 0 { codes.rank_near(node, first) } else { first - remainder[start - 1] - 1 }
    proof format.range_comes_first(node, remainder, start, end, gap)
    put_range(gap, end - start, edit sink)
    start = end
  }
}

inline fn put_range<S: Sink>(gap: Size, length: Size, edit sink: S) {
  proved require sink.bits().size + format.range_bits(gap, length).size <= codes.max_bits
  claim sink.bits() == (old sink).bits() + format.range_bits(gap, length)

  proof unfold format.range_bits(gap, length)
  sink.put(:gap, gap)
  if length > 1 {
    sink.put(:gap, 0)
    sink.put(:count, length - 2)
  }
}

// Whether the stream has a node's record at this position.
pub spec fn is_stored(stream: Stream, position: Int, node: Int, contents: Contents) -> Bool {
  contents.is_valid()
    and (contents.list.size > 0 or contents.distance == 0)
    and stream.holds(position, encoded(contents.fields(node)))
}

// The fields at the start of a record, and the position of the rest.
pub data Header {
  node: Size,
  degree: Size,
  distance: Size,
  body: Int,
  // What the record stands for.
  contents: ProofOnly<Contents>,
}

pub spec fn Header.is_in(self, stream: Stream) -> Bool {
  @contents.is_valid()
    and @node <= codes.max_origin
    and @degree == @contents.list.size
    and @distance == @contents.distance
    and stream.holds(@body, encoded(@contents.body(@node)))
}

pub inline fn read_header(
  stream: Stream,
  position: Int,
  node: Size,
  contents: ProofOnly<Contents>,
) -> Header {
  proved require node <= codes.max_origin, is_stored(stream, position, node, contents)
  claim result.node == node and result.contents == contents and result.is_in(stream)

  var cursor = stream.cursor(position, proof_only(contents.fields(node)))
  degree = cursor.next(:count)
  distance = if degree == 0 { 0 } else { cursor.next(:count) }
  prove cursor.is_in(stream) and cursor.ahead == contents.body(node)
  Header { node, degree, distance, body: cursor.position, contents }
}

inline fn body_cursor(stream: Stream, header: Header) -> Cursor {
  proved require header.is_in(stream)
  claim result.ahead == header.contents.body(header.node)

  stream.cursor(header.body, proof_only(header.contents.body(header.node)))
}

// Decodes a record into `list`. `earlier` has to be the list that it refers to, if there is one.
// `copied` is only working space.
pub fn read_list(
  stream: Stream,
  header: Header,
  earlier: [Int],
  edit copied: List<Int>,
  edit list: List<Int>,
) {
  spec contents = header.contents

  proved require header.is_in(stream), header.distance == 0 or earlier == contents.earlier
  claim list == contents.list

  proof format.parts_add_up(contents, 0)
  var cursor = body_cursor(stream, header)
  copied.clear()
  if header.distance > 0 {
    copied.reserve(header.degree)
    var stretches = Stretches.new(edit cursor, header, earlier.size)
    while stretches.are_left() {
      invariant stretches.are_next(cursor, header)
      invariant copied == contents.copied_before(stretches.start)
      decreases stretches.cuts + 2 - stretches.done

      (start, end) = stretches.next_copied(edit cursor, header)
      copied.extend(earlier[start..end])
    }
  }

  prove copied == contents.copied_before(contents.earlier.size)
  list.clear()
  list.reserve(header.degree)
  var merged = 0
  read_remainder(edit cursor, header, header.degree - copied.size, (first, length) => {
    invariant format.is_merged(contents, list, merged, rising.below(contents.remainder(), first))

    merge_piece(copied, edit merged, first, length, edit list, header.contents)
    true
  })

  proof format.rest_is_copied(contents, list, merged)
  list.extend(copied[merged..])
}

// Adds a piece of the remainder to the list, after the copied nodes that come before it.
inline fn merge_piece(
  copied: [Int],
  edit merged: Int,
  first: Int,
  length: Int,
  edit list: List<Int>,
  contents: ProofOnly<Contents>,
) {
  spec done = rising.below(contents.remainder(), first)

  proved require contents.is_valid(), copied == contents.copied()
  proved require format.is_piece(contents.remainder(), done, first, length)
  proved require format.is_merged(contents, list, merged, done)
  claim format.is_merged(contents, list, merged, done + length)

  while merged < copied.size and copied[merged] < first {
    // The list so far is the start of the real one.
    invariant format.is_merged(contents, list, merged, done)

    proof format.copied_is_next(contents, list, merged, done)
    list.push(copied[merged])
    merged += 1
  }

  proof format.remainder_is_next(contents, list, merged, done)
  list.push(first)
  for offset in 1..length {
    // Each node of the range is the next in the real list.
    invariant format.is_merged(contents, list, merged, done + offset)

    // No copied node can fall inside a range.
    proof format.remainder_is_next(contents, list, merged, done + offset)
    list.push(first + offset)
  }
}

// Where a node falls in a list of `degree` neighbors. `below` of them are less than it.
pub data Place { degree: Size = 0, below: Int = 0, is_present: Bool = false }

pub spec fn Place.is_of(self, target: Int, list: [Int]) -> Bool {
  @degree == list.size and @below == rising.below(list, target) and @is_present == list.has(target)
}

// Finds a node's place in a record's list, given its place in the list that the record refers to.
// That's enough to tell how much of each stretch is below the node, so neither list is unpacked.
pub fn locate(stream: Stream, header: Header, target: Size, earlier: Place) -> Place {
  spec contents = header.contents

  proved require header.is_in(stream)
  proved require header.distance == 0 or earlier.is_of(target, contents.earlier)
  claim result.is_of(target, contents.list)
  claim never allocates

  proof format.parts_add_up(contents, target)
  var cursor = body_cursor(stream, header)
  var copied = 0, below = 0, is_present = false
  if header.distance > 0 {
    var stretches = Stretches.new(edit cursor, header, earlier.degree)
    while stretches.are_left() {
      spec so_far = contents.copied_before(stretches.start)

      invariant stretches.are_next(cursor, header)
      invariant copied == so_far.size and below == rising.below(so_far, target)
      invariant is_present == so_far.has(target)
      decreases stretches.cuts + 2 - stretches.done

      spec before = contents.copied_before(stretches.start)
      (start, end) = stretches.next_copied(edit cursor, header)
      proof rising.place_in_slice(
        before,
        contents.earlier,
        start,
        end,
        target,
        contents.copied_before(stretches.start),
      )
      copied += end - start
      below += earlier.below.clamp(start, end) - start
      is_present = is_present or (earlier.is_present and start <= earlier.below < end)
    }
  }

  prove copied == contents.copied().size and below == rising.below(contents.copied(), target)
  prove is_present == contents.copied().has(target)
  spec remainder = contents.remainder()
  proof rising.below_is_a_position(remainder, target)
  read_remainder(edit cursor, header, header.degree - copied, (first, length) => {
    invariant below == rising.below(contents.copied(), target) + rising.below(remainder, first)
    invariant rising.below(remainder, first) <= rising.below(remainder, target)
    invariant 0 <= below <= 1 << 49
    invariant is_present == contents.copied().has(target)

    proof format.place_in_piece(remainder, first, length, target)
    prove 0 <= first <= 1 << 56 and 0 < length <= 1 << 48 and 0 <= below <= 1 << 49
    end = first + length
    below += target.clamp(first, end) - first
    is_present = is_present or first <= target < end
    end <= target
  })

  Place { degree: header.degree, below, is_present }
}

// Reads the stretches of an earlier list that has `earlier_degree` nodes. `done` of them have been
// read, and the next one begins at `start`.
type Stretches { cuts: Size, earlier_degree: Size, done: Int = 0, start: Int = 0 }

inline fn Stretches.new(edit cursor: Cursor, header: Header, earlier_degree: Size) -> Stretches {
  spec contents = header.contents

  proved require contents.is_valid(), contents.distance > 0, earlier_degree == contents.earlier.size
  proved require cursor.ahead == contents.body(header.node)
  claim result.are_next(cursor, header) and result.start == 0

  Stretches { cuts: cursor.next(:count), earlier_degree }
}

inline fn Stretches.are_left(self) -> Bool { @done <= @cuts }

// Whether the cursor is at the end of a skipped stretch, or before the first stretch.
spec fn Stretches.are_next(self, cursor: Cursor, header: Header) -> Bool {
  @are_at(cursor, header) and @done % 2 == 0
}

spec fn Stretches.are_at(self, cursor: Cursor, header: Header) -> Bool {
  contents = header.contents
  cuts = contents.cuts()
  @cuts == cuts.size
    and @earlier_degree == contents.earlier.size
    and 0 <= @done <= @cuts + 2
    and @start == format.stretch_start(cuts, @earlier_degree, @done)
    and 0 <= @start <= @earlier_degree
    and cursor.ahead
      == cut_fields(cuts)[min(@done, @cuts)..] + range_fields(header.node, contents.remainder(), 0)
}

// Returns the start and end of the next stretch to copy, and passes the skipped one after it.
inline fn Stretches.next_copied(edit self, edit cursor: Cursor, header: Header) -> (Int, Int) {
  spec contents = header.contents

  proved require contents.is_valid(), @are_next(cursor, header), @are_left()
  claim @are_next(cursor, header) and @done == old @done + 2
  claim result.0 == old @start and result.0 <= result.1 <= @start
  claim contents.copied_before(@start)
    == contents.copied_before(old @start) + contents.earlier[result.0..result.1]

  start = @start
  @pass(edit cursor, header)
  end = @start
  proof format.stretch_is_copied(contents, old @done, start, end)
  @pass(edit cursor, header)
  proof if old @done < @cuts {
    format.stretch_is_copied(contents, old @done + 1, end, @start)
  }

  (start, end)
}

// Only the first stretch can be empty, and the last one runs to the end of the list.
inline fn Stretches.pass(edit self, edit cursor: Cursor, header: Header) {
  proved require header.contents.is_valid(), @are_at(cursor, header), @done <= @cuts + 1
  claim @are_at(cursor, header) and @done == old @done + 1

  @start = if @done < @cuts {
    @start + Int(@done > 0) + cursor.next(:count)
  } else {
    @earlier_degree
  }

  @done += 1
}

// Calls visit with the first node and the length of each piece of a remainder that has `count`
// nodes, until it returns false. A range comes in two pieces: its first node, and then the others.
inline fn read_remainder(
  edit cursor: Cursor,
  header: Header,
  count: Int,
  visit: fn(Int, Int) -> Bool,
) {
  spec remainder = header.contents.remainder()

  proved require header.node <= codes.max_origin, is_node_list(remainder), count == remainder.size
  proved require cursor.ahead == range_fields(header.node, remainder, 0)

  if count == 0 { return }

  proof format.range_starts(header.node, remainder, 0)
  var first = codes.node_near(header.node, cursor.next(:gap)), length = 1, left = count
  proof rising.below_an_item(remainder, 0)
  loop {
    invariant format.is_piece(remainder, count - left, first, length)
    invariant rising.below(remainder, first) == count - left
    invariant cursor.ahead == format.fields_after(header.node, remainder, count - left + length)
    decreases left

    left -= length
    if not visit(first, length) or left <= 0 { return }

    proof format.next_piece(header.node, remainder, count - left)
    proof rising.below_an_item(remainder, count - left)
    gap = cursor.next(:gap)
    first += length + gap
    length = if gap == 0 { cursor.next(:count) + 1 } else { 1 }
  }
}
