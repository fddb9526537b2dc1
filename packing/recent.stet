// The latest lists, unpacked, for the next one to copy from. Whatever goes through a graph in node
// order keeps them here: packing, loading, carrying on and `each_list`.

import ./history { History, chain_length }
import ./limits { Limit }

// `chain` is how many references it takes to get from this list to one that stands alone.
pub data Earlier { list: List<Int>, chain: Limit }

pub spec fn Earlier.is_of(self, history: History, node: Int) -> Bool {
  0 <= node < history.size()
    and @list == history.lists[node]
    and @chain == chain_length(history.distances, node)
}

pub type Recent {
  // How many lists it may hold.
  pub readonly capacity: Limit,
  // The newest list is first.
  pub readonly lists: Deque<Earlier> = Deque(),
}
  claim @lists.size <= @capacity

// Whether it has as many of the lists before this node as it can, and the true chain of each.
pub spec fn Recent.is_before(self, history: History, node: Int) -> Bool {
  @lists.size == min(@capacity, node)
    and every back in 0..@lists.size { @lists[back].is_of(history, node - 1 - back) }
}

// Whether it's what `before` becomes when this list is pushed.
pub spec fn Recent.is_after(self, before: Recent, list: [Int], chain: Int) -> Bool {
  @capacity == before.capacity
    and @lists.size == min(before.lists.size + 1, @capacity)
    and (@capacity == 0 or (@lists[0].list == list and @lists[0].chain == chain))
    and every back in 1..@lists.size { @lists[back] == before.lists[back - 1] }
}

pub fn Recent.new(capacity: Limit) -> Recent {
  claim result.capacity == capacity and result.lists.size == 0

  Recent { capacity }
}

// Returns the list that a reference at this distance leads to. That's empty for 0, which is none.
pub inline fn Recent.list_at(self, distance: Size) -> [Int] {
  proved require distance <= @lists.size

  if distance == 0 { [] } else { @lists[distance - 1].list }
}

// Returns the chain that the next list would have with a reference at this distance.
pub inline fn Recent.chain_with(self, distance: Size) -> Limit {
  proved require distance <= @lists.size
  proved require distance == 0 or @lists[distance - 1].chain < Int.max_value()

  if distance == 0 { 0 } else { @lists[distance - 1].chain + 1 }
}

// Adds the next list, and lets go of the oldest if there's no room for both.
pub inline fn Recent.push(edit self, take newest: Earlier) {
  claim @is_after(old self, newest.list, newest.chain)

  if @make_room() { @lists.push_front(newest) }
}

// Does the same with a copy, which isn't made until there's room for it.
pub inline fn Recent.push_copy(edit self, list: [Int], chain: Limit) {
  claim @is_after(old self, list, chain)

  if @make_room() { @lists.push_front(Earlier { list, chain }) }
}

// Returns false if it can hold no list at all.
inline fn Recent.make_room(edit self) -> Bool {
  // The oldest list isn't reused, or in time each would keep the room that a hub once took.
  @lists.size < @capacity or @lists.pop_back() is not none
}

// Lets go of all but this many of the latest lists, and holds no more than that from now on.
pub fn Recent.narrow(edit self, capacity: Limit) {
  claim @capacity == capacity and @lists.size == min(old @lists.size, capacity)
  claim every back in 0..@lists.size { @lists[back] == (old @lists)[back] }

  while @lists.size > capacity {
    decreases @lists.size

    _ = @lists.pop_back()
  }

  @capacity = capacity
}
