// Why the fields that were checked, one after another, are a whole record.

part of untrusted

pub spec fn header_fields(degree: Int, distance: Int) -> [Field] {
  if degree == 0 { [format.count(0)] } else { [format.count(degree), format.count(distance)] }
}

spec fn stretch_fields(cuts: [Int]) -> [Field] { [format.count(cuts.size)] + cut_fields(cuts) }

proof fn cut_is_added(
  stream: Stream,
  start: Int,
  middle: Int,
  end: Int,
  cut_count: Int,
  cuts: [Int],
  cut: Int,
) {
  spec before = [format.count(cut_count)] + cut_fields(cuts)
  spec field = format.count(cut - rising.least_at(cuts, cuts.size))

  require stream.spans(start, middle, before), stream.spans(middle, end, [field])

  claim stream.spans(start, end, [format.count(cut_count)] + cut_fields(cuts + [cut]))

  codes.spans_join(stream, start, middle, end, before, [field])
}

pub proof fn record_is_whole(stream: Stream, start: Int, end: Int, header: Header) {
  spec fields = header.contents.fields(header.node)
  spec first = header_fields(header.degree, header.distance)
  spec body = header.contents.body(header.node)

  require header.is_in(stream), header.degree > 0 or header.distance == 0
  require stream.spans(start, header.body, first), stream.spans(header.body, end, body)

  claim stream.holds(start, codes.encoded(fields)), end == start + codes.encoded(fields).size

  codes.spans_join(stream, start, header.body, end, first, body)
}

// ## Why a record that a Plan wrote is accepted

pub spec fn is_header_at(stream: Stream, position: Int, wanted: Contents) -> Bool {
  opaque
  wanted.is_valid()
    and (wanted.list.size > 0 or wanted.distance == 0)
    and stream.holds(position, codes.encoded(header_fields(wanted.list.size, wanted.distance)))
}

proof fn header_is_read(stream: Stream, position: Int, wanted: Contents) {
  spec degree = wanted.list.size
  spec fields = header_fields(degree, wanted.distance)

  require is_header_at(stream, position, wanted)

  claim degree <= max_degree, stream.number_at(position, :count) == Size(degree)
  claim if degree == 0 {
    wanted.distance == 0
  } else {
    stream.number_at(position + Code.count.bits(Size(degree)), :count) == Size(wanted.distance)
  }

  codes.first_is_read(stream, position, fields)
  if degree > 0 {
    codes.first_is_read(stream, position + Code.count.bits(Size(degree)), fields[1..])
  }
}

pub spec fn is_body_at(stream: Stream, position: Int, node: Int, wanted: Contents) -> Bool {
  opaque
  wanted.is_valid() and stream.holds(position, codes.encoded(wanted.body(node)))
}

pub proof fn record_has_both(stream: Stream, position: Int, node: Int, wanted: Contents) {
  spec first = header_fields(wanted.list.size, wanted.distance)

  require record.is_stored(stream, position, node, wanted)

  claim is_header_at(stream, position, wanted)
  claim is_body_at(stream, position + codes.encoded(first).size, node, wanted)

  codes.fields_split(stream, position, first, wanted.body(node))
}

spec fn are_cuts_at(stream: Stream, position: Int, earlier_degree: Int, wanted: Contents) -> Bool {
  opaque

  claim if result { wanted.is_valid() and wanted.earlier.size == earlier_degree }

  wanted.is_valid()
    and wanted.earlier.size == earlier_degree
    and stream.holds(position, codes.encoded(stretch_fields(wanted.cuts())))
}

// Whether the stream has the wanted remainder's ranges, from the one that starts at `done`.
spec fn are_ranges_at(
  stream: Stream,
  position: Int,
  node: Int,
  wanted: Contents,
  done: Int,
) -> Bool {
  opaque

  remainder = wanted.remainder()
  format.is_remainder(remainder, wanted.earlier)
    and 0 <= done <= remainder.size
    and (done == 0 or done == remainder.size or remainder[done] != remainder[done - 1] + 1)
    and stream.holds(position, codes.encoded(range_fields(node, remainder, done)))
}

proof fn body_has_both(stream: Stream, position: Int, node: Int, wanted: Contents) {
  spec stretches = stretch_fields(wanted.cuts())

  require is_body_at(stream, position, node, wanted)

  claim wanted.is_valid()
  claim if wanted.distance == 0 {
    are_ranges_at(stream, position, node, wanted, 0)
  } else {
    are_cuts_at(stream, position, wanted.earlier.size, wanted)
      and are_ranges_at(stream, position + codes.encoded(stretches).size, node, wanted, 0)
  }

  if wanted.distance > 0 {
    codes.fields_split(stream, position, stretches, range_fields(node, wanted.remainder(), 0))
  }
}

// Whether the next node's record is at this position, and `degrees` is right about the list that it
// refers to.
pub spec fn is_record_at(
  stream: Stream,
  position: Int,
  degrees: Degrees,
  wanted: Contents,
) -> Bool {
  node = degrees.size()
  record.is_stored(stream, position, node, wanted)
    and wanted.distance <= node
    and (wanted.distance == 0 or degrees.get(node - wanted.distance) == wanted.earlier.size)
}

proof fn record_is_skipped(stream: Stream, position: Int, node: Int, wanted: Contents) {
  spec first = header_fields(wanted.list.size, wanted.distance)
  spec stretches = stretch_fields(wanted.cuts())
  spec ranges = range_fields(node, wanted.remainder(), 0)
  spec body = position + codes.encoded(first).size
  spec middle = body + if wanted.distance == 0 { 0 } else { codes.encoded(stretches).size }

  require record.is_stored(stream, position, node, wanted)

  claim is_header_at(stream, position, wanted), are_ranges_at(stream, middle, node, wanted, 0)
  claim wanted.distance == 0 or are_cuts_at(stream, body, wanted.earlier.size, wanted)
  claim wanted.list.size - wanted.remainder().size
    == if wanted.distance == 0 { 0 } else { format.copied_size(wanted.cuts(), wanted.earlier.size) }
  claim position + wanted.bits(node) == middle + codes.encoded(ranges).size

  record_has_both(stream, position, node, wanted)
  body_has_both(stream, body, node, wanted)
  format.parts_give_the_list(wanted)
  codes.encodings_join(first, wanted.body(node))
  codes.encodings_join(stretches, ranges)
}

proof fn cut_count_is_read(stream: Stream, position: Int, earlier_degree: Int, wanted: Contents) {
  require are_cuts_at(stream, position, earlier_degree, wanted)
  claim stream.number_at(position, :count) == Size(wanted.cuts().size)

  codes.first_is_read(stream, position, stretch_fields(wanted.cuts()))
}

proof fn cut_is_read(
  stream: Stream,
  start: Int,
  position: Int,
  earlier_degree: Int,
  wanted: Contents,
  done: [Int],
) {
  spec cuts = wanted.cuts()
  spec first = [format.count(cuts.size)] + cut_fields(done)
  spec rest = cut_fields(cuts)[done.size..]

  require are_cuts_at(stream, start, earlier_degree, wanted)
  require done.size < cuts.size, done == cuts[..done.size], stream.spans(start, position, first)

  claim stream.number_at(position, :count)
    == Size(cuts[done.size] - rising.least_at(done, done.size))

  prove cut_fields(done) == cut_fields(cuts)[..done.size]
  codes.fields_split(stream, start, first, rest)
  codes.first_is_read(stream, position, rest)
}

// Whether `next_range` would read this gap and length, and stop at `end`.
spec fn is_range_at(
  stream: Stream,
  position: Int,
  left: Int,
  gap: Int,
  length: Int,
  end: Int,
) -> Bool {
  if not (0 <= gap <= 1 << 56 and 0 < length <= left <= max_degree) { return false }

  after_gap = position + Code.gap.bits(Size(gap))
  stream.holds(position, [])
    and stream.holds(after_gap, [])
    and stream.number_at(position, :gap) == Size(gap)
    and if length == 1 {
      end == after_gap and (left == 1 or stream.number_at(after_gap, :gap) != 0)
    } else {
      stream.number_at(after_gap, :gap) == 0
        and stream.holds(after_gap + 3, [])
        and stream.number_at(after_gap + 3, :count) == Size(length - 2)
        and end == after_gap + 3 + Code.count.bits(Size(length - 2))
    }
}

spec fn range_stop(position: Int, gap: Int, length: Int) -> Int {
  require 0 <= gap <= 1 << 56, 0 < length <= max_degree

  position
    + Code.gap.bits(Size(gap))
    + if length == 1 { 0 } else { 3 + Code.count.bits(Size(length - 2)) }
}

// Whether the stream has the wanted remainder, and `check_remainder` has been told the truth about
// it. It may have been given no list to exclude.
spec fn is_remainder_at(
  stream: Stream,
  position: Int,
  node: Int,
  size: Int,
  excluded: [Int],
  wanted: Contents,
) -> Bool {
  are_ranges_at(stream, position, node, wanted, 0)
    and wanted.remainder().size == size
    and (excluded.size == 0 or wanted.earlier == excluded)
}

// Whether the wanted remainder's next range is at this position, and passes every check.
spec fn range_comes_next(
  stream: Stream,
  position: Int,
  node: Size,
  wanted: Contents,
  done: Int,
) -> Bool {
  remainder = wanted.remainder()
  if not (0 <= done < remainder.size <= max_degree) { return false }

  first = remainder[done]
  length = format.range_end(remainder, done) - done
  gap = format.start_gap(node, remainder, done)
  if not 0 <= gap <= 1 << 56 { return false }

  stop = range_stop(position, gap, length)
  (if done == 0 { codes.node_near(node, Size(gap)) == first } else { gap > 0 })
    and first + length - 1 <= 1 << 56
    and (not any other in wanted.earlier { first <= other < first + length })
    and remainder[..done + length] == remainder[..done] + run(first, length)
    and is_range_at(stream, position, remainder.size - done, gap, length, stop)
    and are_ranges_at(stream, stop, node, wanted, done + length)
}

proof fn range_is_read(stream: Stream, position: Int, node: Size, wanted: Contents, done: Int) {
  spec remainder = wanted.remainder()
  spec end = format.range_end(remainder, done)
  spec gap = format.start_gap(node, remainder, done)
  spec fields = range_fields(node, remainder, done)

  require node <= codes.max_origin, 0 <= done < remainder.size
  require are_ranges_at(stream, position, node, wanted, done)

  claim range_comes_next(stream, position, node, wanted, done)

  unfold format.is_remainder(remainder, wanted.earlier)
  unfold range_fields(node, remainder, done)
  prove every other in wanted.earlier {
    if remainder[done] <= other < remainder[done] + end - done {
      remainder[done + other - remainder[done]] == other
    }
  }

  codes.first_is_read(stream, position, fields)
  after_gap = position + Code.gap.bits(Size(gap))
  if end - done > 1 {
    codes.first_is_read(stream, after_gap, fields[1..])
    codes.first_is_read(stream, after_gap + 3, fields[2..])
  } else {
    if end < remainder.size {
      codes.first_is_read(stream, after_gap, range_fields(node, remainder, end))
    }
  }
}
