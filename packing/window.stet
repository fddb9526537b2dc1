// The last few lists that were added, and the choice of which one the next list copies from.

import ./codes
import ./contents { Contents, is_node_list }
import ./history as past { History }
import ./limits { Limit }
import ./recent { Recent }
import ./record { Plan }

pub type Window {
  // The user's limits.
  pub readonly width: Limit,
  pub readonly max_chain: Limit,
  pub readonly recent: Recent,
  // Every list so far, and the reference that it was given.
  pub readonly history: ProofOnly<History>,
}
  // Every reference keeps the limits, and saves bits.
  claim @history.is_valid() and @history.window == @width and @history.max_chain == @max_chain

  // The window has the latest lists, and knows the true chain of each.
  claim @recent.capacity <= @width and @recent.is_before(@history, @history.size())

// Whether it holds every list that the user's window covers, as an encoder's has to.
pub spec fn Window.is_whole(self) -> Bool { @recent.capacity == @width }

pub fn Window.new(width: Limit, max_chain: Limit) -> Window {
  claim result.history == History { window: width, max_chain } and result.is_whole()

  spec history = History { window: width, max_chain }
  Window { width, max_chain, recent: Recent.new(width), history: proof_only(history) }
}

// Returns the window that an encoder has after packing this history.
pub fn Window.after(history: ProofOnly<History>, max_chain: Limit, take recent: Recent) -> Window {
  proved require history.is_valid(), history.max_chain == max_chain
  proved require recent.capacity == history.window, recent.is_before(history, history.size())
  claim result.history == history and result.is_whole()

  Window { width: recent.capacity, max_chain, recent, history }
}

// Holds only this many of the latest lists from now on, and allows no reference to any other.
pub fn Window.narrow(edit self, capacity: Limit) {
  proved require capacity <= @recent.capacity
  claim @recent.capacity == capacity and @history == old @history

  @recent.narrow(capacity)
}

// Whether the limits let the next list have a reference at this distance, or 0 for none.
pub fn Window.allows(self, distance: Size) -> Bool {
  claim result == (distance <= @recent.capacity and @history.allows(@history.size(), distance))

  distance == 0
    or (distance <= @recent.lists.size and @recent.lists[distance - 1].chain < @max_chain)
}

// Returns the list that such a reference leads to, which is empty for none.
pub fn Window.list_at(self, distance: Size) -> [Int] {
  proved require distance <= @recent.capacity, @history.allows(@history.size(), distance)
  claim result == @history.contents_with(@history.size(), [], distance).earlier
  claim is_node_list(result)

  @recent.list_at(distance)
}

// Makes `best` the plan that takes fewest bits. `trial` is only working space.
pub fn Window.choose(self, node: Size, list: [Int], edit best: Plan, edit trial: Plan) {
  proved require node == @history.size(), node <= codes.max_origin, is_node_list(list)
  proved require @is_whole()
  claim @history.is_best(node, list, best.distance)
  claim best.contents == @history.contents_with(node, list, best.distance)

  best.stand_alone(list)
  if list.is_empty() or @max_chain == 0 { return }

  var best_bits = best.bits(node), best_chain = 0
  for back, earlier in @recent.lists {
    // `best` is a true plan for its distance, and beats all the allowed ones that have been tried.
    invariant best.contents == @history.contents_with(node, list, best.distance)
    invariant best.distance <= back and @history.allows(node, best.distance)
    invariant best_bits == @history.bits_with(node, list, best.distance)
    invariant best_chain == @history.chain_with(node, best.distance)
    invariant every other in 0..back + 1 {
      if @history.allows(node, other) { @history.beats(node, list, best.distance, other) }
    }

    if earlier.chain >= @max_chain { continue }

    trial.copy_from(list, earlier.list, back + 1)
    prove trial.contents == @history.contents_with(node, list, back + 1)
    prove trial.contents.bits(node) == @history.bits_with(node, list, back + 1)
    if trial.copies_nothing() {
      proof contents.copying_nothing_saves_nothing(trial.contents, node)
      prove @history.bits_with(node, list, 0) == Contents.alone(list).bits(node)
      continue  // That's standing alone with a longer header.
    }

    bits = trial.bits(node)

    // A tie goes to the shorter chain, which is quicker to read and leaves more room for later
    // lists. Standing alone has the shortest of all.
    if bits < best_bits or (bits == best_bits and earlier.chain + 1 < best_chain) {
      swap(edit best, edit trial)
      best_bits = bits
      best_chain = earlier.chain + 1
    }
  }
}

// Makes `plan` copy from the list at this distance, or stand alone if that reference would make too
// long a chain or save no bits. `trial` is only working space.
pub fn Window.choose_named(
  self,
  node: Size,
  list: [Int],
  distance: Size,
  edit plan: Plan,
  edit trial: Plan,
) {
  proved require node == @history.size(), node <= codes.max_origin, is_node_list(list)
  proved require 0 < distance <= min(node, @recent.capacity)
  claim plan.distance == @history.distance_naming(node, list, node - distance)
  claim plan.contents == @history.contents_with(node, list, plan.distance)

  plan.stand_alone(list)
  if not @allows(distance) { return }

  trial.copy_from(list, @list_at(distance), distance)
  if trial.bits(node) < plan.bits(node) { swap(edit plan, edit trial) }
}

// Remembers a list that was written with a reference at this distance, or 0 if it stands alone.
pub fn Window.push(edit self, list: [Int], distance: Size) {
  proved require is_node_list(list), @history.is_sound(@history.size(), list, distance)
  proved require distance <= @recent.capacity
  claim @history == (old @history).after(list, distance)
  claim @recent.capacity == old @recent.capacity

  proof past.chains_are_kept(@history.distances, distance)

  // A sound reference leaves the earlier ones sound too.
  proof past.stays_valid(@history, list, distance)

  @recent.push_copy(list, @recent.chain_with(distance))
  @history = proof_only(@history.after(list, distance))
}
