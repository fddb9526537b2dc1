// The last few lists that were added, and the choice of which one the next list copies from.

import ./codes
import ./contents { Contents, is_node_list }
import ./history as past { History, chain_length }
import ./record { Plan }

pub type Limit = Int where it >= 0

// `chain` is how many references it takes to get from this list to one that stands alone.
pub data Earlier { list: List<Int>, chain: Limit }

pub spec fn Earlier.is_of(self, history: History, node: Int) -> Bool {
  0 <= node < history.size()
    and @list == history.lists[node]
    and @chain == chain_length(history.distances, node)
}

pub type Window {
  // How many lists it may hold. That's the user's window, unless it has been narrowed.
  pub readonly capacity: Limit,
  pub readonly max_chain: Limit,
  // The newest list is first.
  recent: Deque<Earlier> = Deque(),
  // Every list so far, and the reference that it was given.
  pub readonly history: ProofOnly<History>,
}
  // Every reference keeps the limits, and saves bits.
  claim @history.is_valid() and @capacity <= @history.window and @history.max_chain == @max_chain

  // The window has the latest lists, and knows the true chain of each.
  claim @recent.size == min(@capacity, @history.size())
  claim every back in 0..@recent.size { @recent[back].is_of(@history, @history.size() - 1 - back) }

pub fn Window.new(capacity: Limit, max_chain: Limit) -> Window {
  claim result.history == History { window: capacity, max_chain } and result.capacity == capacity

  Window { capacity, max_chain, history: proof_only(History { window: capacity, max_chain }) }
}

// Returns the window that an encoder has after packing this history.
pub fn Window.after(
  history: ProofOnly<History>,
  capacity: Limit,
  max_chain: Limit,
  take recent: Deque<Earlier>,
) -> Window {
  proved require history.is_valid(), history.window == capacity, history.max_chain == max_chain
  proved require recent.size == min(capacity, history.size())
  proved require every back in 0..recent.size {
    recent[back].is_of(history, history.size() - 1 - back)
  }

  claim result.history == history and result.capacity == capacity

  Window { capacity, max_chain, recent, history }
}

// Lets go of all but this many of the latest lists, and holds no more than that from now on.
pub fn Window.narrow(edit self, capacity: Limit) {
  proved require capacity <= @capacity
  claim @capacity == capacity and @history == old @history and @max_chain == old @max_chain

  while @recent.size > capacity {
    decreases @recent.size

    _ = @recent.pop_back()
  }

  @capacity = capacity
}

// Returns the degree of the list that it will let go of next, or 0 if it has room for another.
pub fn Window.leaving_degree(self) -> Size {
  claim result
    == if 0 < @capacity <= @history.size() {
      @history.lists[@history.size() - @capacity].size
    } else {
      0
    }

  if 0 < @capacity == @recent.size { @recent[@capacity - 1].list.size } else { 0 }
}

// Whether the limits let the next list have a reference at this distance, or 0 for none.
pub fn Window.allows(self, distance: Size) -> Bool {
  claim result == (distance <= @capacity and @history.allows(@history.size(), distance))

  distance == 0 or (distance <= @recent.size and @recent[distance - 1].chain < @max_chain)
}

// Returns the list that such a reference leads to, which is empty for none.
pub fn Window.list_at(self, distance: Size) -> [Int] {
  proved require distance <= @capacity, @history.allows(@history.size(), distance)
  claim result == @history.contents_with(@history.size(), [], distance).earlier
  claim is_node_list(result)

  if distance == 0 { [] } else { @recent[distance - 1].list }
}

// Makes `best` the plan that takes fewest bits. `trial` is only working space.
pub fn Window.choose(self, node: Size, list: [Int], edit best: Plan, edit trial: Plan) {
  proved require node == @history.size(), node <= codes.max_origin, is_node_list(list)
  proved require @capacity == @history.window
  claim @history.is_best(node, list, best.distance)
  claim best.contents == @history.contents_with(node, list, best.distance)

  best.stand_alone(list)
  if list.is_empty() or @max_chain == 0 { return }

  var best_bits = best.bits(node), best_chain = 0
  for back, earlier in @recent {
    // `best` is a true plan for its distance, and beats all the allowed ones that have been tried.
    invariant best.contents == @history.contents_with(node, list, best.distance)
    invariant best.distance <= back and @history.allows(node, best.distance)
    invariant best_bits == @history.bits_with(node, list, best.distance)
    invariant best_chain == @history.chain_with(node, best.distance)
    invariant every other in 0..back + 1 {
      if @history.allows(node, other) { @history.beats(node, list, best.distance, other) }
    }

    if earlier.chain >= @max_chain { continue }

    trial.copy_from(list, earlier.list, back + 1)
    prove trial.contents == @history.contents_with(node, list, back + 1)
    prove trial.contents.bits(node) == @history.bits_with(node, list, back + 1)
    if trial.copies_nothing() {
      proof contents.copying_nothing_saves_nothing(trial.contents, node)
      prove @history.bits_with(node, list, 0) == Contents.alone(list).bits(node)
      continue  // That's standing alone with a longer header.
    }

    bits = trial.bits(node)

    // A tie goes to the shorter chain, which is quicker to read and leaves more room for later
    // lists. Standing alone has the shortest of all.
    if bits < best_bits or (bits == best_bits and earlier.chain + 1 < best_chain) {
      swap(edit best, edit trial)
      best_bits = bits
      best_chain = earlier.chain + 1
    }
  }
}

// Makes `plan` copy from the list at this distance, or stand alone if that reference would make too
// long a chain or save no bits. `trial` is only working space.
pub fn Window.choose_named(
  self,
  node: Size,
  list: [Int],
  distance: Size,
  edit plan: Plan,
  edit trial: Plan,
) {
  proved require node == @history.size(), node <= codes.max_origin, is_node_list(list)
  proved require 0 < distance <= min(node, @capacity)
  claim plan.distance == @history.distance_naming(node, list, node - distance)
  claim plan.contents == @history.contents_with(node, list, plan.distance)

  plan.stand_alone(list)
  if not @allows(distance) { return }

  trial.copy_from(list, @list_at(distance), distance)
  if trial.bits(node) < plan.bits(node) { swap(edit plan, edit trial) }
}

// Remembers a list that was written with a reference at this distance, or 0 if it stands alone.
pub fn Window.push(edit self, list: [Int], distance: Size) {
  proved require is_node_list(list), @history.is_sound(@history.size(), list, distance)
  proved require distance <= @capacity
  claim @history == (old @history).after(list, distance)
  claim @capacity == old @capacity and @max_chain == old @max_chain

  proof past.chains_are_kept(@history.distances, distance)
  proof past.stays_valid(@history, list, distance)

  chain = if distance == 0 { 0 } else { @recent[distance - 1].chain + 1 }
  @history = proof_only(@history.after(list, distance))
  if @capacity == 0 { return }

  // The oldest list isn't reused, or in time each would keep the room that a hub once took.
  if @recent.size == @capacity { _ = @recent.pop_back() }
  @recent.push_front(Earlier { list, chain })
}
