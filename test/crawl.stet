// Packs a large made-up web crawl, checks every kind of query against the plain lists, and prints
// sizes and times. Its optional arguments are the number of pages, and one more window to try.
import graphpack { Encoder, Graph, Options }
import random

const query_count = 500_000

// All the lists end to end. A page's list runs from its start to the next page's. Its template is
// the first page that had the same menu, unless that's the page itself.
type Crawl { links: List<Int>, starts: List<Int>, templates: List<Int?> }

fn Crawl.pages(self) -> Int { @starts.size - 1 }
fn Crawl.list(self, page: Int) -> [Int] { @links[@starts[page]..@starts[page + 1]] }

// Pages are grouped in sites. Most pages have nearly all of one of their site's two menus, and add
// a run of nearby pages and a few links of their own.
fn make_crawl(pages: Int) -> Crawl {
  var rng = random.new(1), crawl = Crawl { links: [], starts: [0], templates: [] }
  while crawl.pages() < pages {
    first = crawl.pages()
    end = min(first + 1 + rng.below(400), pages)
    menus = List.filled_by(2, _ => {
      List.filled_by(rng.below(40), _ => pick_link(edit rng, first, end, pages))
    })

    var first_users: [Int?; 2] = [none, none]
    for page in first..end {
      var list = List<Int>(), template: Int? = none
      if rng.chance(0.9) {
        menu = Int(rng.chance(0.2))
        template = first_users[menu]
        first_users[menu] = template else page
        list = menus[menu].filter(_ => rng.chance(0.97))
        if rng.chance(0.3) {
          for next in page + 1..min(page + 1 + rng.below(16), end) { list.push(next) }
        }

        for _ in 0..rng.below(4) { list.push(pick_link(edit rng, first, end, pages)) }
      }

      list.sort()
      list.dedup()
      crawl.links.extend(list)
      crawl.starts.push(crawl.links.size)
      crawl.templates.push(template)
    }
  }

  crawl
}

fn pick_link(edit rng: random.Rng, site_first: Int, site_end: Int, pages: Int) -> Int {
  if rng.chance(0.9) { site_first + rng.below(site_end - site_first) } else { rng.below(pages) }
}

fn timed<E>(label: Str, count: Int, unit: Str, work: fn() fails E) fails E {
  start = Clock.monotonic()
  work()
  nanos = 1000.0 * F64((Clock.monotonic() - start).micros()) / F64(count)
  Console.print("  {label.pad_end(18)}{nanos.to_fixed(1).pad_start(8)} ns for each {unit}")
}

fn pack(crawl: Crawl, options: Options) -> Graph {
  var encoder = Encoder.new(options)
  timed("add", crawl.links.size, "edge", () => {
    for page in 0..crawl.pages() { encoder.add(crawl.list(page)) }
  })

  encoder.finish()
}

// A page that has no template names the page before it, unless `searches` lets it use the window.
fn pack_naming(crawl: Crawl, options: Options, searches: Bool) -> Graph {
  var encoder = Encoder.new(options)
  timed("add_copying", crawl.links.size, "edge", () => {
    for page, template in crawl.templates {
      if page == 0 or (searches and template is none) {
        encoder.add(crawl.list(page))
      } else {
        encoder.add_copying(crawl.list(page), template else (page - 1))
      }
    }
  })

  encoder.finish()
}

fn check_answers(graph: Graph, crawl: Crawl, options: Options) {
  graph.each_list((page, list) => if list != crawl.list(page) { panic("scan of {page}") })
  var reader = graph.reader()
  for page in 0..crawl.pages() {
    list = crawl.list(page)
    if reader.neighbors(page) != list { panic("neighbors of {page}") }
    if graph.degree(page) != list.size { panic("degree of {page}") }
    if graph.layout(page).chain > options.max_chain { panic("chain of {page}") }
    for target in [page + 1, list.last() else 0] {
      if graph.has_edge(page, target) != list.has(target) { panic("edge {page} to {target}") }
    }
  }
}

fn time_queries(graph: Graph) {
  var rng = random.new(2), reader = graph.reader(), total = 0
  pages = List.filled_by(query_count, _ => rng.below(graph.node_count))
  timed("degree", query_count, "query", () => {
    for page in pages { total += graph.degree(page) }
  })

  timed("neighbors", query_count, "query", () => {
    for page in pages { total -= graph.neighbors(page).size }
  })

  timed("Reader.neighbors", query_count, "query", () => {
    for page in pages { total += reader.neighbors(page).size }
  })

  timed("has_edge", query_count, "query", () => {
    for page in pages { total += Int(graph.has_edge(page, page + 1)) }
  })

  timed("each_list", graph.edge_count, "edge", () => {
    graph.each_list((_, list) => { total += list.size })
  })

  // Using the answers keeps the compiler from dropping the work.
  if total < graph.edge_count { panic("some edges were missed") }
}

// Saves a graph, loads it and carries on from it, and returns the graph that was loaded.
fn time_saving(graph: Graph) -> Graph {
  var bytes = List<u8>(), loaded = Encoder.new().finish(), encoder = Encoder.new()
  timed("save", graph.edge_count, "edge", () => { bytes = graph.save() })
  timed("load", graph.edge_count, "edge", () => { loaded = Graph.load(bytes) })
  timed("Encoder.resume", graph.node_count, "node", () => { encoder = Encoder.resume(loaded) })
  if bytes.size > graph.byte_size() + 100 { panic("the saved size") }
  if loaded.byte_size() != graph.byte_size() { panic("the loaded size") }
  if encoder.finish().save() != bytes { panic("saving again") }
  Console.print("  {"saved".pad_end(18)}{bytes.size.with_commas()} bytes")
  loaded
}

fn check_stopping(graph: Graph, crawl: Crawl) {
  var encoder = Encoder.new(graph.options)
  for page in 0..crawl.pages() {
    if page % 300_007 == 0 {
      encoder = Encoder.resume(Graph.load(encoder.finish().save()))
    }

    encoder.add(crawl.list(page))
  }

  if encoder.finish().save() != graph.save() { panic("packing with stops") }
}

fn print_size(graph: Graph) {
  bits = 8.0 * F64(graph.byte_size()) / F64(graph.edge_count)
  Console.print("  {"size".pad_end(18)}{bits.to_fixed(2).pad_start(8)} bits for each edge")
}

fn main() {
  numbers = Env.args().map(arg => arg.to_int() else panic("the arguments are numbers"))
  pages = numbers.first() else 1_000_000
  var choices: List<Options> = [Options { window: 0 }, Options {}]
  if numbers.get(1) is some(window) { choices.push(Options { window }) }

  crawl = make_crawl(pages)
  Console.print("{pages.with_commas()} pages, {crawl.links.size.with_commas()} links")
  for options in choices {
    Console.print("window {options.window}, max_chain {options.max_chain}")
    graph = pack(crawl, options)
    check_answers(graph, crawl, options)
    time_queries(graph)
    check_answers(time_saving(graph), crawl, options)
    check_stopping(graph, crawl)
    print_size(graph)
  }

  for (window, searches) in [(1000, true), (1000, false), (pages, false)] {
    Console.print(
      "window {window}, naming {if searches { "only templates" } else { "a node for every page" }}"
    )
    graph = pack_naming(crawl, Options { window }, searches)
    check_answers(Graph.load(graph.save()), crawl, graph.options)
    print_size(graph)
  }
}
