// What has been packed, and the rules for its references, in the words that claims use. There's no
// code here.

part proofs/history

import ./codes
import ./contents { Contents, is_node_list }

// The user's limits, and then each node's list and the distance of its reference, in node order.
pub spec data History {
  window: Int,
  max_chain: Int,
  lists: List<List<Int>> = [],
  distances: List<Int> = [],
}

pub spec fn History.size(self) -> Int { @lists.size }

pub spec fn History.after(self, list: [Int], distance: Int) -> History {
  History { ..self, lists: @lists + [list], distances: @distances + [distance] }
}

// What had been packed when there were only this many nodes.
pub spec fn History.first(self, count: Int) -> History {
  require 0 <= count <= min(@size(), @distances.size)

  History { ..self, lists: @lists[..count], distances: @distances[..count] }
}

// How many edges the earliest lists have.
pub spec fn History.first_edges(self, count: Int) -> Int {
  @lists[..min(max(count, 0), @size())].sum(list => list.size)
}

// How many edges the latest lists have.
pub spec fn History.last_edges(self, count: Int) -> Int {
  opaque

  require count >= 0

  @lists[max(@size() - count, 0)..].sum(list => list.size)
}

pub spec fn History.is_valid(self) -> Bool {
  @distances.size == @size() and every node in 0..@size() {
    is_node_list(@lists[node]) and @is_sound(node, @lists[node], @distances[node])
  }
}

// The node that each list names to copy from, if it names one.
pub type Sources = Map<Int, Int>

// Whether every list has the reference that packing chooses. That isn't asked of bytes that were
// made by hand.
pub spec fn History.follows(self, sources: Sources) -> Bool {
  opaque
  @distances.size == @size() and every node in 0..@size() {
    @is_chosen(node, @lists[node], @distances[node], sources.get(node))
  }
}

// How many references lead from a node's list to one that stands alone.
pub spec fn chain_length(distances: [Int], node: Int) -> Int {
  decreases max(node + 1, 0)
  claim 0 <= result <= max(node + 1, 0)

  if not 0 <= node < distances.size or distances[node] <= 0 { return 0 }
  1 + chain_length(distances, node - distances[node])
}

// Whether no distance is more than this one, which is among them unless it's 0.
pub spec fn is_longest(longest: Int, distances: [Int]) -> Bool {
  (longest == 0 or distances.has(longest)) and every distance in distances { distance <= longest }
}

// Whether `other` is the node itself, or one that its references lead to.
pub spec fn History.is_on_chain(self, node: Int, other: Int) -> Bool {
  decreases max(node + 1, 0)

  if node == other { return true }
  if not 0 <= node < @distances.size or @distances[node] <= 0 { return false }
  @is_on_chain(node - @distances[node], other)
}

// Whether a node is in the last window, or on the chain of one that is.
pub spec fn History.leads_to_last_window(self, other: Int) -> Bool {
  opaque
  any node in max(@size() - @window, 0)..@size() { @is_on_chain(node, other) }
}

// The chain that a node would have with a reference at this distance, or 0 for none.
pub spec fn History.chain_with(self, node: Int, distance: Int) -> Int {
  if distance == 0 { 0 } else { 1 + chain_length(@distances, node - distance) }
}

// What a node's record would stand for with that reference.
pub spec fn History.contents_with(self, node: Int, list: [Int], distance: Int) -> Contents {
  is_earlier = distance > 0 and 0 <= node - distance < @size()
  Contents { list, distance, earlier: if is_earlier { @lists[node - distance] } else { [] } }
}

pub spec fn History.bits_with(self, node: Int, list: [Int], distance: Int) -> Int {
  opaque
  @contents_with(node, list, distance).bits(node)
}

// A reference has to be to a list that exists and is in the window, and keep the chain in its
// limit.
pub spec fn History.allows(self, node: Int, distance: Int) -> Bool {
  0 <= distance <= min(node, @window) and @chain_with(node, distance) <= @max_chain
}

// Whether this distance is allowed, and is 0 or saves bits.
pub spec fn History.is_sound(self, node: Int, list: [Int], distance: Int) -> Bool {
  @allows(node, distance)
    and (distance == 0 or @bits_with(node, list, distance) < @bits_with(node, list, 0))
}

// Fewer bits win, then the shorter chain, and then the nearer list.
pub spec fn History.beats(self, node: Int, list: [Int], distance: Int, other: Int) -> Bool {
  bits = @bits_with(node, list, distance)
  other_bits = @bits_with(node, list, other)
  if bits != other_bits { return bits < other_bits }

  chain = @chain_with(node, distance)
  other_chain = @chain_with(node, other)
  if chain != other_chain { chain < other_chain } else { distance <= other }
}

// Whether this distance is allowed, and beats all the others that are, including standing alone.
pub spec fn History.is_best(self, node: Int, list: [Int], distance: Int) -> Bool {
  @allows(node, distance) and every other in 0..node + 1 {
    if @allows(node, other) { @beats(node, list, distance, other) }
  }
}

// The distance for a list that names a node to copy from. It's 0 if that reference would break a
// rule.
pub spec fn History.distance_naming(self, node: Int, list: [Int], source: Int) -> Int {
  if @is_sound(node, list, node - source) { node - source } else { 0 }
}

// A list that names no node gets the best reference.
pub spec fn History.is_chosen(self, node: Int, list: [Int], distance: Int, source: Int?) -> Bool {
  named = source else return @is_best(node, list, distance)
  distance == @distance_naming(node, list, named)
}

// ## The records

pub spec fn History.contents(self, node: Int) -> Contents {
  if not 0 <= node < min(@size(), @distances.size) { return Contents.alone([]) }
  @contents_with(node, @lists[node], @distances[node])
}

pub spec fn History.record(self, node: Int) -> [Bool] {
  codes.encoded(@contents(node).fields(node))
}

// The records of all the nodes before this one, end to end.
pub spec fn History.records_before(self, node: Int) -> [Bool] {
  opaque

  decreases max(node, 0)

  if node <= 0 { [] } else { @records_before(node - 1) + @record(node - 1) }
}

// Whether these are the positions of the first records.
pub spec fn History.has_starts(self, starts: [Int]) -> Bool {
  every node in 0..starts.size { starts[node] == @records_before(node).size }
}
