// Facts about the parts that a list is divided into.

part of contents

// Once nothing more is shared, there are no more cuts.
pub proof fn no_more_cuts(contents: Contents, start: Int, end: Int) {
  require 0 < start <= end, every at in start - 1..end { not contents.copies(at) }
  decreases end
  claim contents.cuts_before(end) == contents.cuts_before(start)

  if start < end { no_more_cuts(contents, start, end - 1) }
}

// The end of a list is all remainder if none of it is shared.
pub proof fn rest_is_remainder(contents: Contents, start: Int) {
  require 0 <= start <= contents.list.size
  require every at in start..contents.list.size { not contents.earlier.has(contents.list[at]) }
  claim contents.remainder() == contents.remainder_before(start) + contents.list[start..]
}

pub proof fn remainder_rises(contents: Contents) {
  require contents.is_valid()
  claim is_node_list(contents.remainder())
}

// Each neighbor is either copied or in the remainder.
pub proof fn parts_add_up(contents: Contents, limit: Int) {
  spec copied = contents.copied()
  spec remainder = contents.remainder()

  require contents.is_valid()

  claim is_node_list(copied), is_node_list(remainder)
  claim contents.list.size == copied.size + remainder.size
  claim below(contents.list, limit) == below(copied, limit) + below(remainder, limit)
  claim Int(contents.list.has(limit)) == Int(copied.has(limit)) + Int(remainder.has(limit))

  shared = contents.list.filter(node => contents.earlier.has(node))
  unfold contents.copied_before(contents.earlier.size)
  same_members_sorted(copied, shared, (a, b) => a < b)
  filters_add_up(contents.list, contents.earlier, limit)
}

proof fn filters_add_up(list: [Int], other: [Int], limit: Int) {
  spec shared = list.filter(node => other.has(node))
  spec rest = list.filter(node => not other.has(node))

  claim list.size == shared.size + rest.size
  claim below(list, limit) == below(shared, limit) + below(rest, limit)

  if list.size > 0 { filters_add_up(list[..list.size - 1], other, limit) }
}

pub proof fn record_has_three_parts(contents: Contents, node: Int) {
  spec header = count(contents.list.size).encoding() + count(contents.distance).encoding()
  spec cuts = cut_fields(contents.cuts())
  spec stretches = count(cuts.size).encoding() + codes.encoded(cuts)
  spec ranges = range_fields(node, contents.remainder(), 0)

  require contents.list.size > 0

  claim codes.encoded(contents.fields(node))
    == header + (if contents.distance == 0 { [] } else { stretches }) + codes.encoded(ranges)

  codes.encodings_join([count(contents.list.size), count(contents.distance)], contents.body(node))
  if contents.distance != 0 {
    codes.encodings_join([count(cuts.size)] + cuts, ranges)
    codes.encodings_join([count(cuts.size)], cuts)
  }
}

pub spec fn range_bits(start_gap: Int, length: Int) -> [Bool] {
  opaque
  first = gap(start_gap).encoding()
  if length > 1 { first + gap(0).encoding() + count(length - 2).encoding() } else { first }
}

pub proof fn range_comes_first(node: Int, remainder: [Int], start: Int, end: Int, first_gap: Int) {
  require 0 <= start < remainder.size, end == range_end(remainder, start)
  require first_gap == start_gap(node, remainder, start)
  claim codes.encoded(range_fields(node, remainder, start))
    == range_bits(first_gap, end - start) + codes.encoded(range_fields(node, remainder, end))

  codes.encodings_join(
    [gap(first_gap)] + length_fields(end - start),
    range_fields(node, remainder, end),
  )
  codes.encodings_join([gap(first_gap)], length_fields(end - start))
  codes.encodings_join(length_fields(end - start), [])
}

// A reference that copies nothing is standing alone with a longer header.
pub proof fn copying_nothing_saves_nothing(contents: Contents, node: Int) {
  spec alone = Contents.alone(contents.list)

  require contents.is_valid(), contents.remainder().size == contents.list.size

  claim contents.bits(node) >= alone.bits(node)

  rest_is_remainder(alone, 0)
  prove count(0).encoding().size == codes.Code.count.bits(0)
  prove count(contents.distance).encoding().size == codes.Code.count.bits(Size(contents.distance))
  if contents.list.size > 0 {
    record_has_three_parts(contents, node)
    record_has_three_parts(alone, node)
  }
}

proof fn ranges_are_short(node: Int, remainder: [Int], start: Int) {
  require 0 <= start <= remainder.size
  decreases remainder.size - start
  claim range_fields(node, remainder, start).size <= 3 * (remainder.size - start)

  if start < remainder.size {
    ranges_are_short(node, remainder, range_end(remainder, start))
  }
}

pub proof fn record_is_short(contents: Contents, node: Int) {
  require contents.is_valid()
  claim contents.bits(node) <= 1 << 58

  ranges_are_short(node, contents.remainder(), 0)
  codes.fields_are_short(contents.fields(node))
}

// ## Stretches

// Where the stretch that follows this many cuts starts.
pub spec fn stretch_start(cuts: [Int], size: Int, stretch: Int) -> Int {
  if stretch <= 0 { 0 } else if stretch <= cuts.size { cuts[stretch - 1] } else { size }
}

// The stretches are copied and skipped in turn.
pub proof fn stretch_is_copied(contents: Contents, stretch: Int, start: Int, end: Int) {
  require 0 <= stretch <= contents.cuts().size
  require start == stretch_start(contents.cuts(), contents.earlier.size, stretch)
  require end == stretch_start(contents.cuts(), contents.earlier.size, stretch + 1)
  claim 0 <= start <= end <= contents.earlier.size
  claim if stretch % 2 == 0 {
    contents.copied_before(end) == contents.copied_before(start) + contents.earlier[start..end]
  } else {
    contents.copied_before(end) == contents.copied_before(start)
  }

  prove every at in start..end { contents.copies(at) == (stretch % 2 == 0) }

  unfold contents.copied_before(start)
  unfold contents.copied_before(end)
}

// ## Pieces of the remainder

// The fields that are still to be read after the remainder's first `done` nodes.
pub spec fn fields_after(node: Int, remainder: [Int], done: Int) -> [Field] {
  opaque
  if 0 < done < remainder.size and remainder[done] == remainder[done - 1] + 1 {
    end = range_end(remainder, done)
    return [gap(0), count(end - done - 1)] + range_fields(node, remainder, end)
  }

  range_fields(node, remainder, done)
}

pub proof fn range_starts(node: Int, remainder: [Int], start: Int) {
  require 0 <= start < remainder.size
  claim range_fields(node, remainder, start)
    == [gap(start_gap(node, remainder, start))] + fields_after(node, remainder, start + 1)
}

pub proof fn next_piece(node: Int, remainder: [Int], done: Int) {
  require 0 < done < remainder.size
  claim if remainder[done] == remainder[done - 1] + 1 {
    end = range_end(remainder, done)
    fields_after(node, remainder, done)
      == [gap(0), count(end - done - 1)] + fields_after(node, remainder, end)
  } else {
    fields_after(node, remainder, done)
      == [gap(remainder[done] - remainder[done - 1] - 1)] + fields_after(node, remainder, done + 1)
  }
}

// The remainder has `length` consecutive nodes from `first` on, at this position.
pub spec fn is_piece(remainder: [Int], done: Int, first: Int, length: Int) -> Bool {
  0 <= done
    and 0 < length <= remainder.size - done
    and remainder[done] == first
    and every at in done..done + length { remainder[at] == first + at - done }
}

pub proof fn place_in_piece(remainder: [Int], first: Int, length: Int, target: Int) {
  spec done = below(remainder, first)
  spec place = below(remainder, target)

  require is_rising(remainder), is_piece(remainder, done, first, length), done <= place

  claim if first + length <= target { done + length <= place }
  claim if target < first + length {
    place == done + max(target - first, 0) and remainder.has(target) == (first <= target)
  }

  claim if place == remainder.size { not remainder.has(target) }

  rising.below_is_a_position(remainder, target)
}

// ## Merging

// `start` is the start of the list, and has the first nodes of both its parts.
pub spec fn is_merged(contents: Contents, start: [Int], merged: Int, done: Int) -> Bool {
  opaque

  claim if result {
    0 <= merged <= contents.copied().size and start.size == merged + done
  }

  copied = contents.copied()
  remainder = contents.remainder()
  0 <= merged <= copied.size
    and 0 <= done <= remainder.size
    and merged + done <= contents.list.size
    and start == contents.list[..merged + done]
    and (merged == 0 or done == remainder.size or copied[merged - 1] < remainder[done])
    and (done == 0 or merged == copied.size or remainder[done - 1] < copied[merged])
}

pub proof fn copied_is_next(contents: Contents, start: [Int], merged: Int, done: Int) {
  spec copied = contents.copied()
  spec remainder = contents.remainder()

  require contents.is_valid(), is_merged(contents, start, merged, done), merged < copied.size
  require done == remainder.size or copied[merged] < remainder[done]

  claim is_merged(contents, start + [copied[merged]], merged + 1, done)

  parts_add_up(contents, copied[merged])
  rising.below_an_item(copied, merged)
  rising.below_is_a_position(remainder, copied[merged])
  rising.below_the_next(contents.list, copied[merged])
}

pub proof fn remainder_is_next(contents: Contents, start: [Int], merged: Int, done: Int) {
  spec copied = contents.copied()
  spec remainder = contents.remainder()

  require contents.is_valid(), is_merged(contents, start, merged, done), done < remainder.size
  require merged == copied.size or remainder[done] <= copied[merged]

  claim is_merged(contents, start + [remainder[done]], merged, done + 1)

  parts_add_up(contents, remainder[done])
  rising.below_an_item(remainder, done)
  rising.below_is_a_position(copied, remainder[done])
  rising.below_the_next(contents.list, remainder[done])
}

pub proof fn rest_is_copied(contents: Contents, start: [Int], merged: Int) {
  spec copied = contents.copied()

  require contents.is_valid(), is_merged(contents, start, merged, contents.remainder().size)
  decreases copied.size - merged

  claim contents.list == start + copied[merged..]

  parts_add_up(contents, 0)
  if merged < copied.size {
    copied_is_next(contents, start, merged, contents.remainder().size)
    rest_is_copied(contents, start + [copied[merged]], merged + 1)
  }
}
