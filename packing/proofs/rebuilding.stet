// Why any cuts and remainder that pass the checks are those of some list.

part of contents

proof fn picks_are_right(earlier: [Int], cuts: [Int], end: Int) {
  spec picks = picked(earlier, cuts, end)

  require is_rising(earlier), 0 <= end <= earlier.size
  decreases end

  claim every node in picks { earlier[..end].has(node) }
  claim is_rising(picks)
  claim every at in 0..end { picks.has(earlier[at]) == (below(cuts, at + 1) % 2 == 0) }

  if end > 0 { picks_are_right(earlier, cuts, end - 1) }
}

proof fn picks_are_counted(earlier: [Int], cuts: [Int], end: Int) {
  require are_cuts(cuts, earlier.size), 0 <= end <= earlier.size
  decreases end
  claim picked(earlier, cuts, end).size == copied_size(cuts[..below(cuts, end)], end)

  rising.below_is_a_position(cuts, end)
  if end > 0 { picks_are_counted(earlier, cuts, end - 1) }
}

proof fn cuts_come_back(contents: Contents, cuts: [Int], end: Int) {
  require are_cuts(cuts, contents.earlier.size), 0 <= end <= contents.earlier.size
  require every at in 0..end { contents.copies(at) == (below(cuts, at + 1) % 2 == 0) }
  decreases end
  claim contents.cuts_before(end) == cuts[..below(cuts, end)]

  if end > 0 {
    cuts_come_back(contents, cuts, end - 1)
    rising.below_the_next(cuts, end - 1)
  }
}

pub proof fn is_rebuilt(contents: Contents, cuts: [Int], remainder: [Int]) {
  spec earlier = contents.earlier
  spec picks = picked(earlier, cuts, earlier.size)

  require is_node_list(earlier), are_cuts(cuts, earlier.size), is_remainder(remainder, earlier)
  require contents.list == rebuilt(earlier, cuts, remainder)

  claim contents.list.size == copied_size(cuts, earlier.size) + remainder.size
  claim contents.list.size > 1 << 48 or is_node_list(contents.list)
  claim contents.cuts() == cuts, contents.remainder() == remainder

  picks_are_right(earlier, cuts, earlier.size)
  picks_are_counted(earlier, cuts, earlier.size)
  rising.merging_keeps_all(picks, remainder)
  cuts_come_back(contents, cuts, earlier.size)
  same_members_sorted(contents.remainder(), remainder, (a, b) => a < b)
}

proof fn copies_follow_cuts(contents: Contents, end: Int) {
  require 0 <= end
  decreases end
  claim every at in 0..end {
    contents.copies(at) == (below(contents.cuts_before(end), at + 1) % 2 == 0)
  }

  if end > 0 { copies_follow_cuts(contents, end - 1) }
}

// No other list has the same cuts and remainder.
pub proof fn parts_give_the_list(contents: Contents) {
  spec earlier = contents.earlier
  spec cuts = contents.cuts()
  spec remainder = contents.remainder()
  spec picks = picked(earlier, cuts, earlier.size)

  require contents.is_valid()

  claim are_cuts(cuts, earlier.size), is_remainder(remainder, earlier)
  claim rebuilt(earlier, cuts, remainder) == contents.list
  claim copied_size(cuts, earlier.size) + remainder.size == contents.list.size

  copies_follow_cuts(contents, earlier.size)
  picks_are_right(earlier, cuts, earlier.size)
  prove every node in contents.list { picks.has(node) or remainder.has(node) }
  rising.merging_keeps_all(picks, remainder)
  same_members_sorted(rebuilt(earlier, cuts, remainder), contents.list, (a, b) => a < b)
  is_rebuilt(contents, cuts, remainder)
}

// Nodes that are added after a gap change none of the ranges before them.
proof fn ranges_are_kept(node: Int, remainder: [Int], more: [Int], start: Int) {
  spec whole = remainder + more

  require 0 <= start <= remainder.size, more.size > 0
  require remainder.size == 0 or more[0] != remainder[remainder.size - 1] + 1
  decreases remainder.size - start

  claim range_fields(node, whole, start)
    == range_fields(node, remainder, start) + range_fields(node, whole, remainder.size)

  if start < remainder.size {
    ranges_are_kept(node, remainder, more, range_end(remainder, start))
  }
}

pub proof fn run_is_added(
  node: Size,
  remainder: [Int],
  earlier: [Int],
  first_gap: Size,
  first: Int,
  length: Int,
) {
  spec whole = remainder + rising.run(first, length)

  require is_remainder(remainder, earlier), 0 < length <= (1 << 48) - remainder.size
  require first + length - 1 <= 1 << 56
  require not any other in earlier { first <= other < first + length }
  require if remainder.size == 0 {
    first == codes.node_near(node, first_gap)
  } else {
    first_gap > 0 and first == remainder[remainder.size - 1] + 1 + first_gap
  }

  claim is_remainder(whole, earlier)
  claim range_fields(node, whole, 0)
    == range_fields(node, remainder, 0) + ([gap(first_gap)] + length_fields(length))

  ranges_are_kept(node, remainder, rising.run(first, length), 0)
}
