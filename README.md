# graphpack
Compresses a directed graph's neighbor lists, while any node's list stays readable on demand. Each list copies what it can from the best of the few before it, and the rest is written as ranges and gaps. That works best when nodes with nearby numbers point to similar places, as the pages of a crawl do when they're sorted by URL.

Add it to your project with `stet add PATH/TO/THIS/FOLDER graphs/graphpack`, and then:

```stet
import graphs/graphpack { Encoder }

fn main() {
  var encoder = Encoder.new()
  encoder.add([1, 2, 3, 40, 95])  // node 0
  encoder.add([0, 2, 3, 40, 95])  // node 1
  encoder.add([])                 // node 2
  graph = encoder.finish()

  Console.print("{graph.degree(1)}")        // 5
  Console.print("{graph.neighbors(1)}")     // [0, 2, 3, 40, 95]
  Console.print("{graph.has_edge(1, 41)}")  // false
}
```

demo/main.stet is a longer example.

## Calls
| Call | What it does |
|-|-|
| `Encoder.new(Options { window: 7, max_chain: 3 })` | Starts a graph. A list may copy from the `window` lists before it, and no query has to follow more than `max_chain` references. These are the defaults, and 0 for either turns copying off. |
| `encoder.add(list)` | Adds the next node's neighbors. Nodes are numbered from 0. It fails with `BadList`, and changes nothing, unless the neighbors rise with no repeats and are from 0 to 2^56. |
| `encoder.finish()` | Returns the `Graph`. |
| `graph.degree(node)` | Returns how many neighbors a node has. It reads only the start of one list. |
| `graph.neighbors(node)` | Returns them, in order. It decodes the node's list and those on its chain. |
| `graph.has_edge(node, target)` | Says whether `target` is one of them. It reads the same lists, but unpacks none. |
| `graph.reader()` | Returns a `Reader`, whose `neighbors(node)` reuses its memory from call to call. |
| `graph.each_list((node, list) => …)` | Visits every list in order, and decodes each only once. |
| `graph.layout(node)` | Says which list this one copies from, how long its chain is, and how many bits it takes. |
| `graph.node_count`, `graph.edge_count`, `graph.byte_size()` | The graph's totals. The size includes its index. |

A query about a node whose list was never added fails with `UnknownNode`. A graph lives in memory, and can't be saved.

## Size and speed
test/crawl.stet makes up a crawl of a million pages and 19.6 million links, and gave these figures on one core of a shared server. Queries are for random nodes.

| | Copying off | Default options |
|-|-:|-:|
| Bits for each edge, with the index | 8.7 | 3.5 |
| `add`, for each edge | 20 ns | 65 ns |
| `degree` | 0.1 µs | 0.1 µs |
| `has_edge` | 0.4 µs | 0.8 µs |
| `neighbors` | 0.5 µs | 1.1 µs |
| `each_list`, for each edge | 13 ns | 10 ns |

The time to pack grows with `window`, and the time of a query with the sizes of the lists on its chain. packing/record.stet describes how a list is stored.

## What's proved
These hold for every call that returns.
- `add` accepts exactly the lists described above, and a refusal changes nothing.
- The encoder only writes a reference that measures fewer bits than standing alone. That the measure is right, and is what gets written, is only tested.
- Every reference that the encoder chooses is to a list in the window, and no chain of them is longer than `max_chain`. That the graph reads back the same references is only tested.

## What's only tested
- Every list comes back exactly and in order, and `degree` and `has_edge` agree with it. That's tested on generated graphs, on every pair of lists drawn from six nodes, on the crawl, and on lists and chains of millions.
- The reference that's chosen is the cheapest one allowed. Each list's reference and size are compared with a separate slow model.
- A query decodes no list that's off its chain. It still gives the right answer when the others are erased.

Indexes and sums that aren't proved safe are checked as the code runs.
