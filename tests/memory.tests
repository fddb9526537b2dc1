// An unpacked hub takes a lot of memory. These check that it's given back once the hub is done
// with. A test fails if the work that it isolates goes over its limit.
import graphpack { Encoder, Graph, Options }
import random
import tasks

import ../test/support/tampering { with_window }
import ./samples { add_to }

// Lists of these sizes all start alike, so each can copy from any other.
fn graph_of_sizes(sizes: [Int], options: Options) -> Graph {
  var encoder = Encoder.new(options)
  for size in sizes { encoder.add(List.filled_by(size, at => 100_000 + at)) }
  encoder.finish()
}

fn scanned_edges(graph: Graph) -> Int {
  var edges = 0
  graph.each_list((_, list) => { edges += list.size })
  edges
}

const hub = 20_000
const ten_hubs = tasks.Limits { memory: 10 * 8 * hub }

test "a short list that was copied from a hub doesn't come with the hub's memory" {
  graph = graph_of_sizes([hub, 2, 2], Options { window: 1 })
  expect graph.layout(2).chain == 2
  expect tasks.isolated(limits: ten_hubs, () => List.filled_by(100, _ => graph.neighbors(2)))
    == List.filled(100, [100_000, 100_001])
}

// This window never has more than two of the hubs in it.
const wide = Options { window: 41 }
const spaced_hubs = List.filled_by(41 * 40, node => if node % 40 == 0 { hub } else { 0 })

test "an encoder lets go of a hub that has left its window" {
  expect tasks.isolated(limits: ten_hubs, () => graph_of_sizes(spaced_hubs, wide).edge_count)
    == spaced_hubs.sum()
}

test "each_list lets go of a hub that has left the window" {
  graph = graph_of_sizes(spaced_hubs, wide)
  expect tasks.isolated(limits: ten_hubs, () => scanned_edges(graph)) == spaced_hubs.sum()
}

test "loading lets go of a hub that has left the window" {
  bytes = graph_of_sizes(spaced_hubs, wide).save()
  expect tasks.isolated(limits: ten_hubs, () => Graph.load(bytes).edge_count) == spaced_hubs.sum()
}

test "carrying on lets go of the hubs on a chain once it has passed them" {
  graph = graph_of_sizes(List.filled(100, hub), Options { window: 1, max_chain: 100 })
  expect graph.layout(99).chain == 99
  expect tasks.isolated(limits: ten_hubs, () => Encoder.resume(graph).edge_count) == 100 * hub
}

// Room for this many lists and neighbors, twice over, since a List doubles as it grows.
fn room_for(lists: Int, neighbors: Int) -> tasks.Limits {
  tasks.Limits { memory: 2 * (64 * lists + 8 * neighbors) }
}

type Width = Int where 0 <= it <= 40

test "memory is in proportion to the lists that are in use" (
  seed: u64,
  window: Width,
  max_chain: Width,
) {
  var rng = random.new(seed)
  sizes = List.filled_by(1000, _ => rng.below(if rng.chance(0.04) { 10_000 } else { 30 }))
  options = Options { window, max_chain }
  graph = graph_of_sizes(sizes, options)

  working_space = 3 * (sizes.max() else 0)
  fullest_window =
    List.filled_by(sizes.size, node => sizes[node..].first_items(window + 1).sum()).max() else 0
  one_window = room_for(sizes.size, fullest_window + working_space)
  expect tasks.isolated(limits: one_window, () => graph_of_sizes(sizes, options).edge_count)
    == sizes.sum()
  expect tasks.isolated(limits: one_window, () => scanned_edges(graph)) == sizes.sum()
  expect tasks.isolated(limits: one_window, () => Encoder.resume(graph).edge_count) == sizes.sum()
  expect tasks.isolated(limits: one_window, () => Graph.load(graph.save()).edge_count)
    == sizes.sum()

  short_nodes = List.filled_by(sizes.size, node => node).filter(node => sizes[node] < 30)
  their_lists = room_for(sizes.size, short_nodes.sum(node => sizes[node]) + working_space)
  answers =
    tasks.isolated(limits: their_lists, () => short_nodes.map(node => graph.neighbors(node)))
  expect answers.map(list => list.size) == short_nodes.map(node => sizes[node])
}

// Lists of about this size, which each name one that's at most `reach` back.
fn bytes_reaching(reach: Int, nodes: Int, size: Int, seed: u64) -> List<u8> {
  var rng = random.new(seed), encoder = Encoder.new(Options { window: reach })
  longest = List.filled_by(size, at => 100_000 + at)
  for node in 0..nodes {
    choices = min(node, reach)
    source = if choices == 0 { none } else { some(node - 1 - rng.below(choices)) }
    add_to(edit encoder, longest[rng.below(10)..], source)
  }

  encoder.finish().save()
}

type VeryWide = Int where it > 1000

test "loading's memory goes by how far the references reach, in any very wide window" (
  seed: u64,
  reach: Width,
  window: VeryWide,
) {
  bytes = with_window(bytes_reaching(reach, 300, 1000, seed), window)
  in_reach = room_for(300, (reach + 5) * 1000)
  expect tasks.isolated(limits: in_reach, () => Graph.load(bytes)).save() == bytes
}

test "in a narrower window, the lists that are out of reach take a fixed 9 MB at most" {
  reach = each(0, 1, 12)
  bytes = with_window(bytes_reaching(reach, 200, hub, 1), each(150, 1000))
  limits = tasks.Limits { memory: room_for(200, (reach + 5) * hub).memory + 9_000_000 }
  expect tasks.isolated(limits: limits, () => Graph.load(bytes)).save() == bytes
}
