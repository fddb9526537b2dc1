// Packing lists into a graph.

part of graphpack

// Packs a graph, one node at a time. Only the lists in its window are held unpacked.
pub type Encoder {
  // How many edges have been added. The ledger has this too, but importers can't read that.
  pub readonly edge_count: Int = 0,
  records: codes.Writer = codes.Writer.new(),
  ledger: Ledger,
  // These two are kept only to reuse their memory.
  plan: Plan = Plan.new(),
  trial: Plan = Plan.new(),
}
  // The bits that have been written are the ledger's records, and nothing else.
  claim @records.bits() == @ledger.bits()
  claim @ledger.window.is_whole() and @edge_count == @ledger.edge_count

// The lists that have been added, in node order.
pub spec fn Encoder.lists(self) -> [List<Int>] { @packing().lists }

pub spec fn Encoder.has_limits(self, options: Options) -> Bool {
  @packing().window == options.window and @packing().max_chain == options.max_chain
}

// Its limits, its lists and their references.
internal spec fn Encoder.packing(self) -> History { @ledger.history() }

pub fn Encoder.new(options: Options = Options {}) -> Encoder {
  claim result.has_limits(options)
  claim result.lists().size == 0 and every sources: Sources { result.packing().follows(sources) }
  claim never panics
  claim terminates

  Encoder { ledger: Ledger.new(options.window, options.max_chain) }
}

// Adds the next node's neighbors, which have to be in rising order. A node that has none still
// needs a call, with an empty list.
pub fn Encoder.add(edit self, neighbors: [Int]) fails BadList {
  claim succeeds == is_neighbor_list(neighbors)
  claim if fails BadList(fault) { fault.is_first_in(neighbors) }
  claim if fails { identical(self, old self) }
  claim if succeeds { @lists() == (old self).lists() + [neighbors] }
  claim never panics except [too_many_edges]
  claim before too_many_edges() { old @edge_count + neighbors.size >= 1 << 63 }
  claim terminates

  // A reference is only written if it takes fewer bits than standing alone.
  claim before Plan.write(plan, node, _) {
    plan.distance == 0 or plan.contents.bits(node) < Contents.alone(neighbors).bits(node)
  }

  // It's the best that the limits allow, even after lists whose references aren't.
  claim every Plan.write(plan, node, _) returned _ {
    (old self).packing().is_best(node, neighbors, plan.distance)
  }

  claim every sources: Sources {
    if (old self).packing().follows(sources) and not sources.has((old self).lists().size) {
      @packing().follows(sources)
    }
  }

  // The reference that's written is the one that the window remembers.
  claim Plan.write.calls.size == if succeeds { 1 } else { 0 }
  claim every Plan.write(plan, _, _) returned _ {
    @packing() == (old self).packing().after(neighbors, plan.distance)
  }

  claim @packing().window == (old self).packing().window
  claim @packing().max_chain == (old self).packing().max_chain

  check_list(neighbors)
  node = @ledger.node_count()
  @ledger.window.choose(node, neighbors, edit @plan, edit @trial)
  prove @packing().beats(node, neighbors, @plan.distance, 0)
  prove every sources: Sources {
    if @packing().follows(sources) and not sources.has(node) {
      @packing().after(neighbors, @plan.distance).follows(sources)
    }
  } by {
    past.keeps_following(@packing(), neighbors, @plan.distance, sources)
  }

  @append_planned(neighbors)
}

// Adds the next node's neighbors as `add` does, but copies from the list of node `source` and
// doesn't search the window. That node has to be in the window. If copying from it would save no
// bits, or make a chain longer than `max_chain`, the new list stands alone.
pub fn Encoder.add_copying(edit self, neighbors: [Int], source: Int) fails BadList | BadSource {
  spec history = (old self).packing()
  spec next = history.size()

  claim succeeds == (is_neighbor_list(neighbors) and 0 <= source < next <= source + history.window)
  claim (fails BadList(_)) == not is_neighbor_list(neighbors)
  claim if fails BadList(fault) { fault.is_first_in(neighbors) }
  claim if fails BadSource(fault) {
    fault == if 0 <= source < next { :outside_window(source) } else { :no_list(source) }
  }

  claim if fails { identical(self, old self) }
  claim if succeeds {
    @packing() == history.after(neighbors, history.distance_naming(next, neighbors, source))
  }

  claim if succeeds { @lists() == (old self).lists() + [neighbors] }
  claim never panics except [too_many_edges]
  claim before too_many_edges() { old @edge_count + neighbors.size >= 1 << 63 }
  claim terminates

  // It compares the list with the named node's, once at most, and with no other.
  claim Window.choose never called and Plan.copy_from.calls.size <= 1
  claim before Plan.copy_from(_, _, earlier, distance) {
    0 <= source < next and distance == next - source and earlier == history.lists[source]
  }

  check_list(neighbors)
  node = @ledger.node_count()
  if not 0 <= source < node { fail BadSource.no_list(source) }
  if node - source > @ledger.window.width { fail BadSource.outside_window(source) }

  @ledger.window.choose_named(node, neighbors, node - source, edit @plan, edit @trial)
  @append_planned(neighbors)
}

// Returns the graph of all the lists that have been added.
pub fn Encoder.finish(take self) -> Graph {
  claim result.lists() == @lists() and result.packing() == @packing()
  claim result.has_limits(Options {
    window: @ledger.window.width,
    max_chain: @ledger.window.max_chain,
  })

  claim never panics
  claim terminates

  Graph.of(take @ledger, (take @records).finish())
}

// Adds the next node's neighbors, with the reference that `plan` has chosen for them.
inline fn Encoder.append_planned(edit self, neighbors: [Int]) {
  proved require is_node_list(neighbors),
    @packing().is_sound(@lists().size, neighbors, @plan.distance)
  proved require @plan.contents
    == @packing().contents_with(@lists().size, neighbors, @plan.distance)
  claim @packing() == (old self).packing().after(neighbors, old @plan.distance)

  @edge_count = @edge_count.checked_add(neighbors.size) else too_many_edges()
  @plan.write(@ledger.node_count(), edit @records)
  @ledger.push(neighbors, @plan.distance, @records.position())
}

// Adding that many would take centuries.
fn too_many_edges() -> never { panic("a graph can't have 2^63 edges") }

inline fn check_list(list: [Int]) fails BadList {
  claim succeeds == is_neighbor_list(list)
  claim if fails BadList(fault) { fault.is_first_in(list) }

  for at, neighbor in list {
    if not 0 <= neighbor <= max_node { fail :out_of_range(at) }
    if at > 0 and neighbor <= list[at - 1] {
      fail if neighbor == list[at - 1] { :repeated(at) } else { :out_of_order(at) }
    }
  }
}

spec fn is_neighbor_list(list: [Int]) -> Bool {
  (every neighbor in list { 0 <= neighbor <= 1 << 56 })
    and every at in 1..list.size { list[at - 1] < list[at] }
}

// Whether the list has this fault, and none before it.
spec fn BadList.is_first_in(self, list: [Int]) -> Bool {
  match self {
    :out_of_range(at) => is_good_before(list, at) and not is_neighbor_list([list[at]])
    :out_of_order(at) => is_good_before(list, at) and at > 0 and list[at] < list[at - 1]
    :repeated(at) => is_good_before(list, at) and at > 0 and list[at] == list[at - 1]
  }
}

spec fn is_good_before(list: [Int], at: Size) -> Bool {
  at < list.size and is_neighbor_list(list[..at])
}
