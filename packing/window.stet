// The last few lists that were added, and the choice of which one the next list copies from.

import ./record { Plan }

pub type Limit = Int where it >= 0

// `chain` is how many references it takes to get from this list to one that stands alone.
type Earlier { list: List<Int>, chain: Limit }

// `recent` has the newest list first.
pub type Window { capacity: Limit, max_chain: Limit, recent: Deque<Earlier> }

pub fn Window.new(capacity: Limit, max_chain: Limit) -> Window {
  Window { capacity, max_chain, recent: Deque() }
}

// Makes `best` the plan that takes fewest bits. `trial` is only working space.
pub fn Window.choose(self, node: Size, list: [Int], edit best: Plan, edit trial: Plan) {
  best.stand_alone(list)
  var best_bits = best.bits(node), best_chain = 0
  for back, earlier in @recent {
    if earlier.chain >= @max_chain { continue }

    trial.copy_from(list, earlier.list, back + 1)
    if trial.copies_nothing() { continue }
    bits = trial.bits(node)

    // A tie goes to the shorter chain, which is quicker to read and leaves more room for later
    // lists. Standing alone has the shortest of all.
    if bits < best_bits or (bits == best_bits and earlier.chain + 1 < best_chain) {
      swap(edit best, edit trial)
      best_bits = bits
      best_chain = earlier.chain + 1
    }
  }
}

// Remembers a list that was written with a reference at this distance, or 0 if it stands alone.
pub fn Window.push(edit self, list: [Int], distance: Size) {
  chain = if distance == 0 { 0 } else { @recent[distance - 1].chain + 1 }
  if @capacity == 0 { return }

  // Once the window is full, the newest list takes over the oldest one's memory.
  oldest = if @recent.size == @capacity { @recent.pop_back() } else { none }
  var newest = oldest else Earlier { list: [], chain }
  newest.list.clear()
  newest.list.extend(list)
  newest.chain = chain
  @recent.push_front(newest)
}
