// Small graphs whose shapes could make a call take minutes or gigabytes. Each piece of work is
// stopped, and the script fails, if it goes over its limit.
import graphpack { Encoder, Graph, Options }
import random
import tasks

import ./support/checks { confirm }
import ./support/tampering { with_window }

// The work takes a tenth of this or less, so a slow machine has room.
const quick = tasks.Limits { cpu: :total(15s) }

const pages = 200_000

fn thousands(count: Int) -> List<Int> { List.filled_by(count, at => 1000 * at) }

// An index, and then pages that all name it. They take these lists in turn.
fn pages_of_an_index(lists: [List<Int>]) -> Graph {
  tasks.isolated(limits: quick, () => {
    var encoder = Encoder.new(Options { window: pages })
    encoder.add(thousands(pages))
    for page in 0..pages { encoder.add_copying(lists[page % lists.size], 0) }
    encoder.finish()
  })
}

// One reader reads the pages in rising order, in falling order and then shuffled.
fn confirm_reading(graph: Graph, lists: [List<Int>]) {
  rising = List.filled_by(pages, at => at + 1)
  var rng = random.new(1), shuffled = copy rising
  rng.shuffle(edit shuffled)
  tasks.isolated(limits: quick, () => {
    var reader = graph.reader()
    for page in rising + rising.reversed() + shuffled {
      confirm(reader.neighbors(page) == lists[(page - 1) % lists.size], "a page's links")
    }
  })
}

fn pages_keep_the_last_links() {
  links = copy thousands(pages).last_items(10)
  graph = pages_of_an_index([links])
  for page in 1..=pages {
    confirm(graph.layout(page).refers_to == 0, "the reference of {page}")
  }

  confirm(graph.layout(1).bits == 49 and graph.layout(pages).bits == 81, "the bits of a page")
  confirm(graph.save().size == 2_309_533, "the size with the last links")
  confirm_reading(graph, [links])
}

fn pages_keep_scattered_links() {
  links = List.filled_by(10, at => 10_000_000 + 20_000_000 * at)
  graph = pages_of_an_index([links])
  for page in 1..=pages {
    expected = if page <= 1022 { some(0) } else { none }
    confirm(graph.layout(page).refers_to == expected, "the reference of {page}")
  }

  confirm(graph.save().size == 8_749_553, "the size with scattered links")
  confirm_reading(graph, [links])
}

fn pages_keep_the_first_links() {
  links = thousands(10)
  graph = pages_of_an_index([links])
  confirm(graph.save().size == 1_584_533, "the size with the first links")
  confirm_reading(graph, [links])
}

fn every_second_page_is_empty() {
  lists: List<List<Int>> = [thousands(10), []]
  confirm_reading(pages_of_an_index(lists), lists)
}

fn loaded_in(megabytes: Int, bytes: [u8], max_edges: Int = Int.max_value()) -> Graph {
  limits = tasks.Limits { ..quick, memory: megabytes * 1_000_000 }
  tasks.isolated(limits: limits, () => Graph.load(bytes, max_edges))
}

fn near_references_in_a_wide_window() {
  menu = thousands(500)
  var encoder = Encoder.new(Options { window: 100_000 })
  encoder.add(menu)
  for node in 1..100_000 {
    encoder.add_copying(menu, if node % 500 == 0 { node - 1 } else { node - node % 500 })
  }

  bytes = encoder.finish().save()
  confirm(bytes.size == 500_071, "the size with near references")

  var more = Encoder.resume(loaded_in(40, bytes))
  more.add_copying(menu, 0)
  layout = more.finish().layout(100_000)
  confirm(layout.refers_to == 0 and layout.bits == 51, "a far reference after carrying on")
}

fn no_references_in_the_widest_window() {
  bytes = tasks.isolated(limits: quick, () => {
    var encoder = Encoder.new(Options { window: Int.max_value() })
    for _ in 0..8_000_000 { encoder.add([]) }
    encoder.finish().save()
  })

  confirm(bytes.size == 1_000_056, "the size of the empty lists")
  confirm(loaded_in(100, bytes, max_edges: 100).options.window == Int.max_value(), "their window")
}

fn one_far_reference() {
  list = [100, 200, 300, 400, 500]
  bytes = tasks.isolated(limits: quick, () => {
    var encoder = Encoder.new(Options { window: 1_000_000 })
    encoder.add(list)
    for _ in 1..1_000_000 { encoder.add([]) }
    encoder.add_copying(list, 0)
    encoder.finish().save()
  })

  confirm(bytes.size == 125_069, "the size with one far reference")
  layout = Graph.load(bytes).layout(1_000_000)
  confirm(layout.refers_to == 0 and layout.bits == 45, "the far reference")

  _ = Graph.load(with_window(bytes, 999_999)) catch :damaged { return }
  panic("a reference outside the window loaded")
}

fn copying_is_off_in_a_wide_window() {
  graph = tasks.isolated(limits: quick, () => {
    var encoder = Encoder.new(Options { window: pages, max_chain: 0 })
    for node in 0..pages { encoder.add([node]) }
    encoder.finish()
  })

  confirm(graph.save().size == 175_056, "the size with copying off")
  var more = Encoder.resume(graph)
  more.add_copying([0], 0)
  grown = more.finish()
  for node in 0..=pages {
    confirm(grown.layout(node).refers_to is none, "the reference of {node}")
  }
}

// README.md tells users to check the stated limit of such bytes, or to read them with `each_list`.
fn one_long_chain() {
  var encoder = Encoder.new(Options { window: 1, max_chain: 100_000 })
  for _ in 0..100_000 { encoder.add([1 << 40]) }
  graph = loaded_in(10, encoder.finish().save(), max_edges: 1_000_000)
  confirm(graph.options.max_chain == 100_000, "the stated chain limit")
  tasks.isolated(limits: quick, () => {
    graph.each_list((_, list) => confirm(list == [1 << 40], "a list on the chain"))
  })
}

fn main() {
  pages_keep_the_last_links()
  pages_keep_scattered_links()
  pages_keep_the_first_links()
  every_second_page_is_empty()
  near_references_in_a_wide_window()
  no_references_in_the_widest_window()
  one_far_reference()
  copying_is_off_in_a_wide_window()
  one_long_chain()
}
