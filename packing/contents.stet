// What a record stands for, in the words that claims use. There's no code here.

part proofs/contents

import ./rising { is_rising }

// A list of nodes that rises, and that fits in memory.
pub spec fn is_node_list(list: [Int]) -> Bool {
  list.size <= 1 << 48 and is_rising(list) and every node in list { 0 <= node <= 1 << 56 }
}

// A node's list, and the one that it refers to, which is `distance` nodes back.
pub spec data Contents { list: List<Int>, distance: Int, earlier: List<Int> }

pub spec fn Contents.alone(list: [Int]) -> Contents { Contents { list, distance: 0, earlier: [] } }

pub spec fn Contents.is_valid(self) -> Bool {
  is_node_list(@list)
    and is_node_list(@earlier)
    and 0 <= @distance <= 1 << 56
    and (@distance > 0 or @earlier.size == 0)
}

// Whether the earlier list's neighbor at this position is copied. A record starts by copying.
pub spec fn Contents.copies(self, at: Int) -> Bool {
  not 0 <= at < @earlier.size or @list.has(@earlier[at])
}

// The positions in the earlier list at which copying stops or starts.
pub spec fn Contents.cuts(self) -> [Int] { @cuts_before(@earlier.size) }

pub spec fn Contents.cuts_before(self, end: Int) -> [Int] {
  decreases max(end, 0)
  claim result.size <= max(end, 0) and (result.size % 2 == 0) == @copies(end - 1)
  claim is_rising(result) and every cut in result { 0 <= cut < end }

  if end <= 0 { return [] }
  if @copies(end - 1) == @copies(end - 2) { return @cuts_before(end - 1) }
  @cuts_before(end - 1) + [end - 1]
}

// The neighbors that aren't copied.
pub spec fn Contents.remainder(self) -> [Int] { @remainder_before(@list.size) }

pub spec fn Contents.remainder_before(self, end: Int) -> [Int] {
  require 0 <= end <= @list.size

  @list[..end].filter(node => not @earlier.has(node))
}
