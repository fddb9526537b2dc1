// Why adding a list changes nothing about the earlier ones.

part of history

// References only lead backward, so a new list changes no earlier chain.
pub proof fn chains_are_kept(distances: [Int], distance: Int) {
  claim every node in 0..distances.size {
    chain_length(distances + [distance], node) == chain_length(distances, node)
  }
}

proof fn best_is_kept(
  history: History,
  added: [Int],
  added_distance: Int,
  node: Int,
  list: [Int],
  distance: Int,
) {
  spec later = history.after(added, added_distance)

  require history.distances.size == history.size(), node <= history.size()
  require history.is_best(node, list, distance)

  claim later.is_best(node, list, distance)

  chains_are_kept(history.distances, added_distance)
  prove every other in 0..node + 1 {
    later.chain_with(node, other) == history.chain_with(node, other)
  }

  prove every other in 0..node + 1 {
    later.bits_with(node, list, other) == history.bits_with(node, list, other)
  } by {
    prove later.contents_with(node, list, other) == history.contents_with(node, list, other)
  }
}

pub proof fn stays_valid(history: History, list: [Int], distance: Int) {
  spec later = history.after(list, distance)

  require history.is_valid(), is_node_list(list), history.is_best(history.size(), list, distance)

  claim later.is_valid()

  prove every node in 0..later.size() {
    later.is_best(node, later.lists[node], later.distances[node])
  } by {
    best_is_kept(history, list, distance, node, later.lists[node], later.distances[node])
  }
}
