// What a record stands for, in the words that claims use. There's no code here.

part proofs/contents, proofs/rebuilding

import ./codes { Field }
import ./rising { below, is_rising, least_at }

// A list of nodes that rises, and that fits in memory.
pub spec fn is_node_list(list: [Int]) -> Bool {
  list.size <= 1 << 48 and is_rising(list) and every node in list { 0 <= node <= 1 << 56 }
}

// A node's list, and the one that it refers to, which is `distance` nodes back.
pub spec data Contents { list: List<Int>, distance: Int, earlier: List<Int> }

pub spec fn Contents.alone(list: [Int]) -> Contents { Contents { list, distance: 0, earlier: [] } }

pub spec fn Contents.is_valid(self) -> Bool {
  is_node_list(@list)
    and is_node_list(@earlier)
    and 0 <= @distance <= 1 << 56
    and (@distance > 0 or @earlier.size == 0)
}

// Whether the earlier list's neighbor at this position is copied. A record starts by copying.
pub spec fn Contents.copies(self, at: Int) -> Bool {
  not 0 <= at < @earlier.size or @list.has(@earlier[at])
}

// The positions in the earlier list at which copying stops or starts.
pub spec fn Contents.cuts(self) -> [Int] { @cuts_before(@earlier.size) }

pub spec fn Contents.cuts_before(self, end: Int) -> [Int] {
  opaque

  decreases max(end, 0)
  claim result.size <= max(end, 0) and (result.size % 2 == 0) == @copies(end - 1)
  claim is_rising(result) and every cut in result { 0 <= cut < end }

  if end <= 0 { return [] }
  if @copies(end - 1) == @copies(end - 2) { return @cuts_before(end - 1) }
  @cuts_before(end - 1) + [end - 1]
}

// The neighbors that are copied.
pub spec fn Contents.copied(self) -> [Int] { @copied_before(@earlier.size) }

pub spec fn Contents.copied_before(self, end: Int) -> [Int] {
  opaque

  require 0 <= end <= @earlier.size
  claim result.size <= end

  @earlier[..end].filter(node => @list.has(node))
}

// The neighbors that aren't copied.
pub spec fn Contents.remainder(self) -> [Int] { @remainder_before(@list.size) }

pub spec fn Contents.remainder_before(self, end: Int) -> [Int] {
  opaque

  require 0 <= end <= @list.size

  @list[..end].filter(node => not @earlier.has(node))
}

pub spec fn are_cuts(cuts: [Int], earlier_degree: Int) -> Bool {
  is_rising(cuts) and every cut in cuts { 0 <= cut < earlier_degree }
}

pub spec fn is_remainder(remainder: [Int], earlier: [Int]) -> Bool {
  opaque

  claim if result { is_node_list(remainder) }

  is_node_list(remainder) and every node in remainder { not earlier.has(node) }
}

// How many neighbors are copied, if the stretch after these cuts runs to `end`.
pub spec fn copied_size(cuts: [Int], end: Int) -> Int {
  decreases cuts.size

  last = cuts.last() else return end
  copied_size(cuts[..cuts.size - 1], last) + if cuts.size % 2 == 0 { end - last } else { 0 }
}

// The list that has these cuts and this remainder.
pub spec fn rebuilt(earlier: [Int], cuts: [Int], remainder: [Int]) -> [Int] {
  rising.merged(picked(earlier, cuts, earlier.size), remainder)
}

// The neighbors before `end` that these cuts say to copy.
pub spec fn picked(earlier: [Int], cuts: [Int], end: Int) -> [Int] {
  opaque

  require 0 <= end <= earlier.size
  decreases end

  if end == 0 { return [] }
  before = picked(earlier, cuts, end - 1)
  if below(cuts, end) % 2 == 0 { before + [earlier[end - 1]] } else { before }
}

// ## The format that record.stet describes

pub spec fn count(number: Int) -> Field { Field { code: :count, number } }
pub spec fn gap(number: Int) -> Field { Field { code: :gap, number } }

// How many bits the record takes, if it's this node's.
pub spec fn Contents.bits(self, node: Int) -> Int { codes.encoded(@fields(node)).size }

pub spec fn Contents.fields(self, node: Int) -> [Field] {
  if @list.size == 0 { return [count(0)] }
  [count(@list.size), count(@distance)] + @body(node)
}

// What follows the header.
pub spec fn Contents.body(self, node: Int) -> [Field] {
  stretches = if @distance == 0 { [] } else { [count(@cuts().size)] + cut_fields(@cuts()) }
  stretches + range_fields(node, @remainder(), 0)
}

pub spec fn cut_fields(cuts: [Int]) -> [Field] {
  opaque

  claim result.size == cuts.size
  claim every at in 0..cuts.size { result[at] == count(cuts[at] - least_at(cuts, at)) }

  range_list(0, cuts.size).map(at => count(cuts[at] - least_at(cuts, at)))
}

// The fields of a remainder's ranges, from the one at `start` on.
pub spec fn range_fields(node: Int, remainder: [Int], start: Int) -> [Field] {
  opaque

  decreases max(remainder.size - start, 0)

  if not 0 <= start < remainder.size { return [] }
  end = range_end(remainder, start)
  [gap(start_gap(node, remainder, start))]
    + length_fields(end - start)
    + range_fields(node, remainder, end)
}

pub spec fn start_gap(node: Int, remainder: [Int], start: Int) -> Int {
  require 0 <= start < remainder.size

  first = remainder[start]
  if start > 0 { return first - remainder[start - 1] - 1 }
  if first < node { 2 * (node - first) - 1 } else { min(2 * (first - node), first) }
}

pub spec fn length_fields(length: Int) -> [Field] {
  if length > 1 { [gap(0), count(length - 2)] } else { [] }
}

// The position after the run of consecutive nodes that starts here.
pub spec fn range_end(remainder: [Int], start: Int) -> Int {
  opaque

  require 0 <= start < remainder.size
  decreases remainder.size - start
  claim start < result <= remainder.size
  claim every at in start..result { remainder[at] == remainder[start] + at - start }
  claim result == remainder.size or remainder[result] != remainder[result - 1] + 1

  next = start + 1
  if next == remainder.size or remainder[next] != remainder[start] + 1 { return next }
  range_end(remainder, next)
}
