// The last few lists that were added, and the choice of which one the next list copies from.

import ./record { Plan }

pub type Limit = Int where it >= 0

// `chain` is how many references it takes to get from this list to one that stands alone.
type Earlier { list: List<Int>, chain: Limit }

pub type Window {
  pub readonly capacity: Limit,
  pub readonly max_chain: Limit,
  // The newest list is first.
  recent: Deque<Earlier> = Deque(),
  // The distance of every list so far, in node order.
  pub readonly distances: ProofOnly<List<Size>> = proof_only([]),
}
  // Every reference is to a list that exists and is in the window.
  claim every node, distance in @distances { distance <= node and distance <= @capacity }

  // No chain is longer than the limit.
  claim every node in 0..@distances.size { chain_length(@distances, node) <= @max_chain }

  // The window knows the true chain of each list in it.
  claim @recent.size == min(@capacity, @distances.size)
  claim every back in 0..@recent.size {
    @recent[back].chain == chain_length(@distances, @distances.size - 1 - back)
  }

// How many references lead from a node's list to one that stands alone.
pub spec fn chain_length(distances: [Size], node: Int) -> Int {
  decreases max(node + 1, 0)

  if not 0 <= node < distances.size or distances[node] == 0 { return 0 }
  1 + chain_length(distances, node - distances[node])
}

pub fn Window.new(capacity: Limit, max_chain: Limit) -> Window { Window { capacity, max_chain } }

// Whether the next list may have this distance.
pub spec fn Window.allows(self, distance: Size) -> Bool {
  distance == 0 or (distance <= @recent.size and @recent[distance - 1].chain < @max_chain)
}

// Makes `best` the plan that takes fewest bits. `trial` is only working space.
pub fn Window.choose(self, node: Size, list: [Int], edit best: Plan, edit trial: Plan) {
  claim @allows(best.distance)
  claim if best.distance > 0 { best.bits(node) < Plan.alone(list).bits(node) }

  best.stand_alone(list)
  var best_bits = best.bits(node), best_chain = 0
  spec alone_bits = best_bits
  for back, earlier in @recent {
    invariant best_bits <= alone_bits
    invariant if best.distance == 0 { best_chain == 0 } else { best_bits < alone_bits }

    if earlier.chain >= @max_chain { continue }

    trial.copy_from(list, earlier.list, back + 1)
    if trial.copies_nothing() { continue }  // That's standing alone with a longer header.
    bits = trial.bits(node)

    // A tie goes to the shorter chain, which is quicker to read and leaves more room for later
    // lists. Standing alone has the shortest of all.
    if bits < best_bits or (bits == best_bits and earlier.chain + 1 < best_chain) {
      swap(edit best, edit trial)
      best_bits = bits
      best_chain = earlier.chain + 1
    }
  }
}

// Remembers a list that was written with a reference at this distance, or 0 if it stands alone.
pub fn Window.push(edit self, list: [Int], distance: Size) {
  proved require @allows(distance)
  claim @distances == old @distances + [distance]
  claim @capacity == old @capacity and @max_chain == old @max_chain

  // References only lead backward, so a new list changes no earlier chain.
  prove every node in 0..@distances.size {
    chain_length(@distances + [distance], node) == chain_length(@distances, node)
  }

  chain = if distance == 0 { 0 } else { @recent[distance - 1].chain + 1 }
  @distances = proof_only(@distances + [distance])
  if @capacity == 0 { return }

  // Once the window is full, the newest list takes over the oldest one's memory.
  oldest = if @recent.size == @capacity { @recent.pop_back() } else { none }
  var newest = oldest else Earlier { list: [], chain }
  newest.list.clear()
  newest.list.extend(list)
  newest.chain = chain
  @recent.push_front(newest)
}
