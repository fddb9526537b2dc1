// Why adding a list changes nothing about the earlier ones, and where each record is.

part of history

// References only lead backward, so a new list changes no earlier chain.
pub proof fn chains_are_kept(distances: [Int], distance: Int) {
  claim every node in 0..distances.size {
    chain_length(distances + [distance], node) == chain_length(distances, node)
  }
}

proof fn choice_is_kept(
  history: History,
  added: [Int],
  added_distance: Int,
  node: Int,
  list: [Int],
  distance: Int,
  source: Int?,
) {
  spec later = history.after(added, added_distance)

  require history.distances.size == history.size(), node <= history.size()
  require history.is_chosen(node, list, distance, source)

  claim later.is_chosen(node, list, distance, source)

  chains_are_kept(history.distances, added_distance)
}

proof fn soundness_is_kept(
  history: History,
  added: [Int],
  added_distance: Int,
  node: Int,
  list: [Int],
  distance: Int,
) {
  require history.distances.size == history.size(), node <= history.size()
  require history.is_sound(node, list, distance)
  claim history.after(added, added_distance).is_sound(node, list, distance)

  chains_are_kept(history.distances, added_distance)
}

pub proof fn stays_valid(history: History, list: [Int], distance: Int) {
  spec later = history.after(list, distance)

  require history.is_valid(), is_node_list(list), history.is_sound(history.size(), list, distance)

  claim later.is_valid()

  prove every node in 0..later.size() {
    later.is_sound(node, later.lists[node], later.distances[node])
  } by {
    soundness_is_kept(history, list, distance, node, later.lists[node], later.distances[node])
  }
}

pub proof fn keeps_following(history: History, list: [Int], distance: Int, sources: Sources) {
  spec later = history.after(list, distance)

  require history.follows(sources)
  require history.is_chosen(history.size(), list, distance, sources.get(history.size()))

  claim later.follows(sources)

  prove every node in 0..later.size() {
    later.is_chosen(node, later.lists[node], later.distances[node], sources.get(node))
  } by {
    source = sources.get(node)
    choice_is_kept(history, list, distance, node, later.lists[node], later.distances[node], source)
  }
}

proof fn records_are_kept(history: History, list: [Int], distance: Int, end: Int) {
  spec later = history.after(list, distance)

  require history.distances.size == history.size(), end <= history.size()
  decreases max(end, 0)

  claim later.records_before(end) == history.records_before(end)

  if end > 0 { records_are_kept(history, list, distance, end - 1) }
}

pub proof fn record_is_appended(history: History, list: [Int], distance: Int, starts: [Int]) {
  spec node = history.size()
  spec later = history.after(list, distance)
  spec contents = history.contents_with(node, list, distance)

  require history.distances.size == node, starts.size == node + 1, history.has_starts(starts)

  claim later.records_before(node + 1)
    == history.records_before(node) + codes.encoded(contents.fields(node))
  claim later.has_starts(starts) by {
    prove every at in 0..starts.size { starts[at] == later.records_before(at).size } by {
      records_are_kept(history, list, distance, at)
    }
  }
}

// A stream that has all the records has each one at its start.
pub proof fn record_is_held(history: History, stream: codes.Stream, end: Int, node: Int) {
  require 0 <= node < end, stream.holds(0, history.records_before(end))
  decreases end
  claim stream.holds(history.records_before(node).size, history.record(node))

  if node < end - 1 { record_is_held(history, stream, end - 1, node) }
}

// What the rules for references mean for one node.
pub proof fn reference_is_sound(history: History, node: Int) {
  spec contents = history.contents(node)

  require history.is_valid(), 0 <= node < history.size(), node <= 1 << 56

  claim contents.is_valid()
  claim chain_length(history.distances, node) <= history.max_chain
  claim contents.distance == 0 or contents.bits(node) < Contents.alone(contents.list).bits(node)
  claim contents.distance == 0 or contents.list.size > 0

  unfold history.bits_with(node, contents.list, 0)
}

pub proof fn chain_goes_on(history: History, node: Int, other: Int) {
  require history.is_on_chain(node, other), 0 <= other < history.distances.size
  require history.distances[other] > 0
  decreases max(node + 1, 0)
  claim history.is_on_chain(node, other - history.distances[other])

  if node != other {
    chain_goes_on(history, node - history.distances[node], other)
  }
}

pub proof fn last_window_is_needed(history: History, node: Int) {
  require max(history.size() - history.window, 0) <= node < history.size()
  claim history.leads_to_last_window(node)
}

pub proof fn reference_is_needed(history: History, other: Int) {
  spec earlier = other - history.distances[other]

  require history.leads_to_last_window(other), 0 <= other < history.distances.size
  require history.distances[other] >= 0

  claim history.leads_to_last_window(earlier)

  prove every node in 0..history.size() {
    if history.is_on_chain(node, other) and earlier < other { history.is_on_chain(node, earlier) }
  }
}

// The edges are those of the latest lists and those of the lists before them.
pub proof fn edges_split(history: History, count: Int) {
  spec start = history.size() - count
  spec total = history.lists.sum(list => list.size)

  require count > 0

  claim history.first_edges(start) + history.last_edges(count) == total
  claim 0 <= history.first_edges(start) <= history.first_edges(start + 1) <= total
  claim history.first_edges(start + 1)
    == history.first_edges(start) + if start >= 0 { history.lists[start].size } else { 0 }
}

// ## The start of a history

proof fn first_has_same_chain(distances: [Int], count: Int, node: Int) {
  require node < count, 0 <= count <= distances.size
  decreases max(node + 1, 0)
  claim chain_length(distances[..count], node) == chain_length(distances, node)

  if node >= 0 and distances[node] > 0 {
    first_has_same_chain(distances, count, node - distances[node])
  }
}

// Later lists make no difference to what a node may do.
pub proof fn first_has_same_rules(history: History, node: Int, distance: Int) {
  spec first = history.first(node)
  spec list = history.lists[node]

  require history.distances.size == history.size(), 0 <= node < history.size(), distance >= 0

  claim first.chain_with(node, distance) == history.chain_with(node, distance)
  claim first.contents_with(node, list, distance) == history.contents_with(node, list, distance)
  claim first.bits_with(node, list, distance) == history.bits_with(node, list, distance)

  if distance > 0 {
    first_has_same_chain(history.distances, node, node - distance)
  }
}

pub proof fn first_has_same_records(history: History, count: Int, end: Int) {
  require history.distances.size == history.size(), 0 <= end <= count <= history.size()
  decreases end
  claim history.first(count).records_before(end) == history.records_before(end)

  if end > 0 { first_has_same_records(history, count, end - 1) }
}

// The lists, the limits and the named nodes decide every reference.
pub proof fn choices_are_unique(a: History, b: History, sources: Sources) {
  require a.follows(sources), b.follows(sources)
  require a.lists == b.lists, a.window == b.window, a.max_chain == b.max_chain
  claim a == b

  first_choices_agree(a, b, sources, a.size())
}

proof fn first_choices_agree(a: History, b: History, sources: Sources, count: Int) {
  require a.follows(sources), b.follows(sources), 0 <= count <= a.size()
  require a.distances.size == a.size(), b.distances.size == b.size()
  require a.lists == b.lists, a.window == b.window, a.max_chain == b.max_chain
  decreases count
  claim a.distances[..count] == b.distances[..count]

  if count > 0 {
    node = count - 1
    first_choices_agree(a, b, sources, node)
    first_has_same_rules(a, node, a.distances[node])
    first_has_same_rules(a, node, b.distances[node])
    first_has_same_rules(b, node, a.distances[node])
    first_has_same_rules(b, node, b.distances[node])

    // A named node is as sound in one as in the other. With none, each of the two references beats
    // the other, which only a reference and itself can do.
    prove a.distances[node] == b.distances[node]
  }
}
