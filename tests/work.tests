// A short list shouldn't pay for a long one, or for a wide window. In a test, a limit on CPU time
// is counted in steps, so these give the same result on any machine.
import graphpack { Encoder, Graph, Options }
import random
import tasks

const pages = 1000

// Time to go through one long list a few times, and then to handle each short one.
fn time_for(long: Int, short_lists: Int) -> tasks.Limits {
  tasks.Limits { cpu: :total(1us * (long / 4 + 3 * short_lists)) }
}

const index = List.filled_by(30_000, at => (1 << 40) + 10 * at)

// A few links from some part of the index, and perhaps some that it doesn't have.
fn short_list(edit rng: random.Rng) -> List<Int> {
  start = rng.below(index.size)
  span = min(1 << rng.below(16), index.size - start)
  links = List.filled_by(rng.below(6), _ => index[start + rng.below(span)] + Int(rng.chance(0.2)))
  Set.of(links).keys().sorted()
}

// Copies of the index that each name the one before, and then pages that name the last of them.
fn pages_naming(source: Int, seed: u64) -> Graph {
  var rng = random.new(seed), encoder = Encoder.new(Options { window: pages })
  encoder.add(index)
  for earlier in 0..source { encoder.add_copying(index, earlier) }
  for _ in 0..pages { encoder.add_copying(short_list(edit rng), source) }
  encoder.finish()
}

test "a short list is quick to add, whatever it keeps of the long one that it names" (seed: u64) {
  limits = time_for(index.size, pages)
  expect tasks.isolated(limits: limits, () => pages_naming(0, seed).node_count) == pages + 1
}

test "a reader goes through a long list once for all the pages that name it" (seed: u64) {
  source = each(0, 2)
  graph = pages_naming(source, seed)
  var rng = random.new(seed), order = List.filled_by(pages, page => source + 1 + page)
  rng.shuffle(edit order)
  edges = tasks.isolated(limits: time_for(index.size, pages), () => {
    var reader = graph.reader(), total = 0
    for node in order { total += reader.neighbors(node).size }
    total
  })

  expect edges == graph.edge_count - (source + 1) * index.size
}

type Huge = Int where it >= 5000

test "a list that can't copy is quick to add in any window" (seed: u64, window: Huge) {
  max_chain = each(0, 3)
  nodes = tasks.isolated(limits: time_for(0, 10_000), () => {
    var rng = random.new(seed), encoder = Encoder.new(Options { window, max_chain })
    for node in 0..10_000 {
      encoder.add(if max_chain == 0 or node < 10 { short_list(edit rng) } else { [] })
    }

    encoder.finish().node_count
  })

  expect nodes == 10_000
}
