// Packs the links of a small web site, shows how each list was stored, and asks a few questions.
import graphpack { Encoder, Options }

fn main() {
  // Page 0 links to the first list, page 1 to the second, and so on. Most pages share a menu.
  site: List<List<Int>> = [
    [1, 2, 3, 4, 5, 40, 95, 210, 700],
    [0, 2, 40, 95, 210, 700],
    [0, 3, 40, 95, 210, 700],
    [],
    [0, 3, 40, 95, 700, 701, 702, 703],
    [4, 5000],
  ]

  var encoder = Encoder.new(Options { window: 4, max_chain: 2 })
  for links in site { encoder.add(links) }
  graph = encoder.finish()

  for page in 0..graph.node_count {
    layout = graph.layout(page)
    how = if layout.refers_to is some(earlier) {
      "copies from page {earlier}"
    } else {
      "stands alone"
    }

    Console.print("page {page} {how}, in {layout.bits.with_noun("bit", "bits")}")
  }

  Console.print("page 4 has {graph.degree(4)} links: {graph.neighbors(4)}")
  Console.print("page 4 links to page 210: {graph.has_edge(4, 210)}")

  var links_home = 0
  graph.each_list((_, links) => { links_home += Int(links.has(0)) })
  Console.print("{links_home} pages link to page 0")
}
