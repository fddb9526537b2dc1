// What's known of a graph's records so far, whether an encoder wrote them or a loader checked them.
// With their bits, it's all that a Graph is made from.

import ./codes
import ./contents { is_node_list }
import ./history as past { History }
import ./limits { Limit }
import ./offsets { Offsets }
import ./window { Window }

pub type Ledger {
  // The position of each record's first bit.
  starts: offsets.Builder = offsets.Builder.new(),
  // How many bits the records take, which is where the next one starts.
  pub readonly bit_count: Size = 0,
  pub readonly edge_count: Int = 0,
  // No list refers to one that's more than this many nodes back.
  pub readonly longest_distance: Size = 0,
  pub readonly window: Window,
}
  claim @starts.size == @window.history.size() and @window.history.has_starts(@starts.all)
  claim @starts.last <= @bit_count == @window.history.records_before(@starts.size).size
  claim every distance in @window.history.distances { distance <= @longest_distance }
  claim 0 <= @edge_count == @window.history.lists.sum(list => list.size)

// Its limits, its lists and their references.
pub spec fn Ledger.history(self) -> History { @window.history }

// The bits of all its records.
pub spec fn Ledger.bits(self) -> [Bool] { @history().records_before(@history().size()) }

// How many of the latest lists its window may hold.
pub spec fn Ledger.capacity(self) -> Int { @window.recent.capacity }

pub fn Ledger.new(width: Limit, max_chain: Limit) -> Ledger {
  claim result.history() == History { window: width, max_chain } and result.window.is_whole()

  Ledger { window: Window.new(width, max_chain) }
}

// Undoes `into_index`, given the rest of what the ledger had.
pub fn Ledger.from_index(
  index: Offsets,
  node_count: Size,
  edge_count: Int,
  longest_distance: Size,
  take window: Window,
) -> Ledger {
  spec history = (old window).history

  proved require node_count == history.size(), edge_count == history.lists.sum(list => list.size)
  proved require index.all.size == node_count + 1, history.has_starts(index.all)
  proved require every distance in history.distances { distance <= longest_distance }
  claim identical(result.window, window)

  var starts = offsets.Builder.new()
  for node in 0..node_count {
    invariant starts.all == index.all[..node]

    starts.push(index.get(node))
  }

  Ledger { starts, bit_count: index.get(node_count), edge_count, longest_distance, window }
}

pub inline fn Ledger.node_count(self) -> Size {
  claim result == @history().size()

  @starts.size
}

// Enters the next node's record, which has a reference at this distance and ends at bit `end`.
pub inline fn Ledger.push(edit self, list: [Int], distance: Size, end: Size) {
  spec history = (old self).history()
  spec node = history.size()
  spec record = codes.encoded(history.contents_with(node, list, distance).fields(node))

  proved require is_node_list(list), history.is_sound(node, list, distance)
  proved require distance <= @capacity(), end == @bit_count + record.size
  proved require @edge_count + list.size <= Int.max_value()
  claim @history() == history.after(list, distance) and @bits() == (old self).bits() + record
  claim @capacity() == (old self).capacity()

  @starts.push(@bit_count)
  proof past.record_is_appended(history, list, distance, @starts.all)
  @window.push(list, distance)
  @bit_count = end
  @edge_count += list.size
  @longest_distance = max(@longest_distance, distance)
}

// Has its window hold only this many lists.
pub fn Ledger.narrow(edit self, capacity: Limit) {
  proved require capacity <= @capacity()
  claim @capacity() == capacity and @history() == (old self).history()

  @window.narrow(capacity)
}

// Returns the position of each record's first bit, and then of the end.
pub fn Ledger.into_index(take self) -> Offsets {
  claim result.all.size == @history().size() + 1 and @history().has_starts(result.all)

  var starts = take @starts
  starts.push(@bit_count)
  starts.finish()
}
