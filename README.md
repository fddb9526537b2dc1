# graphpack
Compresses a directed graph's neighbor lists, while any node's list stays readable on demand. Each list copies what it can from the best of the few before it, and the rest is written as ranges and gaps. That works best when nodes with nearby numbers point to similar places, as the pages of a crawl do when they're sorted by URL.

Add it to your project with `stet add PATH/TO/THIS/FOLDER graphs/graphpack`, and then:

```stet
import graphs/graphpack { Encoder }

fn main() {
  var encoder = Encoder.new()
  encoder.add([1, 2, 3, 40, 95])  // node 0
  encoder.add([0, 2, 3, 40, 95])  // node 1
  encoder.add([])                 // node 2
  graph = encoder.finish()

  Console.print("{graph.degree(1)}")        // 5
  Console.print("{graph.neighbors(1)}")     // [0, 2, 3, 40, 95]
  Console.print("{graph.has_edge(1, 41)}")  // false
}
```

demo/main.stet is a longer example.

## Naming the list to copy from
If you know which earlier node a list was made from, such as a page's template, name it. The window isn't searched, so a wide one is cheap in time. **It isn't cheap in memory:** an encoder, new or carried on, holds its whole window unpacked, at 8 bytes for each link and some 40 for each list. A window of a million lists of 500 links takes 4 GB.

```stet
import graphs/graphpack { Encoder, Options }

fn main() {
  var encoder = Encoder.new(Options { window: 1000 })
  encoder.add([100, 200, 300, 400, 500])                     // node 0, the template
  for _ in 1..1000 { encoder.add([]) }                       // nodes 1 to 999
  encoder.add_copying([100, 200, 300, 400, 600], source: 0)  // node 1,000
  graph = encoder.finish()

  Console.print("{graph.layout(1000).refers_to == 0}")  // true
}
```

With a window of 1,000, a crawl of a million pages packs in 0.35 s if each names a node, and in 18 s if none does. You can mix the two calls, and `add` still searches the whole window. After carrying on, you can name a node of the old graph.

**The list stands alone if copying from that node would save no bits, or make a chain longer than `max_chain`.** No other node is tried, and `graph.layout` shows what happened. So a template whose own chain is at the limit can't be copied from.

A short list that names a long one is quick to add, but **reading it may go through the whole of the long one**, and so may `has_edge`. To read many such lists, use `each_list` or one `Reader`. When a reader reads several lists in a row that copy directly from the same node, each after the first takes time only for its own length, even if it reads lists that stand alone in between. Any other read may go through the long list again.

`add_copying` fails with `BadList` first, as `add` does, and then with a `BadSource`, which prints as a plain message. A refusal changes nothing.

| Case | Why |
|-|-|
| `:no_list(node)` | No list has been added for that node. |
| `:outside_window(node)` | It's more than `window` nodes before the new one. |

## Saving, loading and carrying on
A graph saves to bytes, and you keep them where you like. An encoder can carry on from any graph, and the result is the same as packing all the lists in one go.

```stet
import graphs/graphpack { Encoder, Graph }

fn main() {
  var encoder = Encoder.new()
  encoder.add([1, 2, 3, 40, 95])  // node 0
  encoder.add([0, 2, 3, 40, 95])  // node 1
  bytes = encoder.finish().save()

  // Later, perhaps in another program:
  graph = Graph.load(bytes, max_edges: 1_000_000)
  var more = Encoder.resume(graph)
  more.add([2, 3, 40, 95])  // node 2, which may copy from those two
  grown = more.finish()

  Console.print("{grown.node_count}")    // 3
  Console.print("{grown.neighbors(1)}")  // [0, 2, 3, 40, 95]
}
```

**Give `max_edges` for any bytes that you don't trust.** A few bytes can stand for an enormous list, and loading unpacks each list once to check it. With a limit, it takes memory in proportion to that limit and the bytes' length, at most. With none, a small file can use up your memory, or take hours.

**That limit doesn't keep queries quick.** The bytes state their own chain limit, and `neighbors`, `has_edge` and `layout` may follow a chain that long. An 88 KB file of 100,000 edges can take minutes to read node by node. So check the stated limit before you query:

```stet
import graphs/graphpack { Graph }

data ChainsTooLong { max_chain: Int }

fn load_untrusted(bytes: [u8]) -> Graph {
  graph = Graph.load(bytes, max_edges: 1_000_000)
  max_chain = graph.options.max_chain
  if max_chain > 3 { fail ChainsTooLong { max_chain } }
  graph
}
```

Loading has checked that no chain is longer than that. One query may still go through lists of up to `max_edges` neighbors, so use `each_list` to read a whole graph, which decodes each list once. Before you carry on from such bytes, check `graph.options.window` too, since the encoder will hold and search that many lists.

`Graph.load` fails with a `LoadError`, which prints as a plain message:

| Case | Why |
|-|-|
| `:not_a_graph` | The bytes don't begin with the mark. |
| `:unknown_version(version)` | This release doesn't know that version of the format. |
| `:damaged` | Their length or checksum is wrong, or the graph would break a rule. |
| `:too_large(edge_count)` | They state more edges than `max_edges`. |

[FORMAT.md](FORMAT.md) describes the bytes, for other programs to read and write. They're the same on any machine, and later releases will load them.

## Calls
| Call | What it does |
|-|-|
| `Encoder.new(Options { window: 7, max_chain: 3 })` | Starts a graph. A list may copy from the `window` lists before it, and no query has to follow more than `max_chain` references. These are the defaults, and 0 for either turns copying off. |
| `encoder.add(list)` | Adds the next node's neighbors. Nodes are numbered from 0. It fails with `BadList`, and changes nothing, unless the neighbors rise with no repeats and are from 0 to 2^56. |
| `encoder.add_copying(list, source)` | Does the same, but compares the list only with that of node `source`. It also fails with `BadSource`, unless that node has a list and is in the window. |
| `encoder.finish()` | Returns the `Graph`. |
| `graph.degree(node)` | Returns how many neighbors a node has. It reads only the start of one list. |
| `graph.neighbors(node)` | Returns them, in order. It decodes the node's list and those on its chain. |
| `graph.has_edge(node, target)` | Says whether `target` is one of them. It reads the same lists, but unpacks none. |
| `graph.reader()` | Returns a `Reader`, whose `neighbors(node)` reuses its memory from call to call. It keeps the last list that was copied from. |
| `graph.each_list((node, list) => …)` | Visits every list in order, and decodes each only once. |
| `graph.layout(node)` | Says which list this one copies from, how long its chain is, and how many bits it takes. |
| `graph.node_count`, `graph.edge_count`, `graph.byte_size()` | The graph's totals. The size includes its index. |
| `graph.options` | The `window` and `max_chain` that it was packed with. |
| `graph.save()` | Returns the graph as bytes. |
| `Graph.load(bytes, max_edges)` | Returns the graph that was saved, or fails with `LoadError`. By default there's no limit on its edges. |
| `Encoder.resume(graph)` | Returns an encoder with the graph's lists and options, which numbers new nodes from its `node_count`. The graph stays as it is. |

A query about a node whose list was never added fails with `UnknownNode`.

## Size and speed
test/crawl.stet makes up a crawl of a million pages and 19.6 million links, and gave these figures on one core of a shared server, with the arguments `1000000 1000`. Queries are for random nodes.

| | Copying off | Default options | A window of 1,000 |
|-|-:|-:|-:|
| Bits for each edge, with the index | 8.7 | 3.5 | 2.7 |
| `add`, for each edge | 13 ns | 47 ns | 900 ns |
| `degree` | 0.1 µs | 0.1 µs | 0.1 µs |
| `has_edge` | 0.3 µs | 0.4 µs | 0.5 µs |
| `neighbors` | 0.4 µs | 0.7 µs | 0.8 µs |
| `each_list`, for each edge | 8 ns | 8 ns | 7 ns |
| Packing the whole crawl | 0.25 s | 0.9 s | 18 s |
| `save` | 6 ms | 1 ms | 1 ms |
| The saved bytes | 19.9 MB | 7.5 MB | 5.6 MB |
| `Graph.load` | 0.34 s | 0.29 s | 0.26 s |
| `Encoder.resume` | 34 ms | 19 ms | 22 ms |

Nearly 9 in 10 of those pages have a template, which is the first page of their site that had the same menu. Naming it gives 3.4 bits for each edge, and these times:

| A page with no template | Window | For each edge | The whole crawl |
|-|-:|-:|-:|
| searches the window, with `add` | 1,000 | 51 ns | 1.0 s |
| names the page before it | 1,000 | 18 ns | 0.35 s |
| names the page before it | 1,000,000 | 27 ns | 0.54 s |

The time of `add` grows with `window`, unless the list is empty or `max_chain` is 0. The time of a query grows with the sizes of the lists on its chain. Loading takes time for each node and edge, and never searches the window. `Encoder.resume` copies the packed bits and their index, and unpacks only the last window and its chains. packing/record.stet describes how a list is stored.

An encoder holds its last `window` lists unpacked, even if `max_chain` is 0 or every list names a node. A `Reader` keeps the room that its longest list took.

`each_list` and `Graph.load` hold as many lists as the farthest reference reaches back, whatever the window. To find that distance, loading makes one more pass over the records, which keeps two bytes for each node. It skips that pass, and holds the stated window, if that's at most 7, or while it's at most 1,000 and has no more than a million links in it.

## What's proved
These hold for any lists, options and named nodes, unless memory runs out. They cover the bits that are really written and read, and proved.stet states the main ones.
- `add` accepts a list just when its neighbors rise with no repeats and are from 0 to 2^56. A refusal changes nothing, and says which neighbor is the first at fault, and why.
- `add_copying` does the same, and refuses a good list just when the named node has no list or is outside the window. It gives the right reason, and that node.
- Every list comes back exactly and in order, from `neighbors`, a `Reader` and `each_list`. `degree`, `has_edge`, `node_count` and `edge_count` agree with the lists. A query fails just when its node has no list, and names that node. `each_list` stops at its closure's first failure.
- A list refers to another only if it then takes fewer bits than it would with copying off.
- Every reference is to a list in the window, and no chain is longer than `max_chain`. The defaults are 7 and 3.
- For each list that `add` packs, no other reference that those limits allow would take fewer bits. Ties go to the shorter chain, and then to the nearer list. Lists in bytes made by hand may have other references.
- A list that names a node refers to it if that saves bits and keeps the chain in its limit, and otherwise stands alone. `add_copying` never searches the window. It compares the list with the named node's once at most, and with no other.
- `layout` gives the reference, the chain and the bits that the list really has.
- `neighbors` and `has_edge` decode only lists on the node's chain, and no more than the chain has. `has_edge` unpacks none. `degree` reads at most two numbers, from the start of the node's own list. `each_list` decodes as many lists as there are nodes.
- Once a `Reader` has read a list that copies from some node, it decodes one record for each that follows, so long as they copy directly from that node or stand alone.
- Finding where a list starts scans at most 520 bytes of the graph's index, however large the lists around it are. A binary search may come first, and its steps aren't counted.
- No index, shift or sum can fail, and every loop ends. The package's only panic is in `add` or `add_copying`, if a graph would reach 2^63 edges.

These hold for any graph and any bytes, with the same exception:
- A saved graph loads with the same options, node and edge counts, lists and layouts as before. If it has more edges than `max_edges`, it's refused as too large.
- `Graph.load` accepts just the bytes of a graph that keeps the rules: its lists rise and are in range, its totals and queries agree with them, and its references keep its stated limits and save bits. Whatever loads saves to the bytes that it came from.
- Saved bytes that are cut short, are added to or have one byte changed are refused, and never as too large.
- Loading fails with `:not_a_graph` just when the bytes lack the mark, and `:unknown_version` gives the version that they state.
- Saved bytes are at most 100 more than `byte_size`.
- However often you stop, save, load and carry on, the result saves to the bytes of packing the lists in one go, with the same named nodes.
- Loading never runs the encoder's search of the window. It unpacks nothing from bytes that it refuses as too large, and never a list that's longer than `max_edges`.
- Between one record and the next of a graph that keeps the rules, loading keeps no more earlier lists than the farthest reference reaches back, or else at most 7, or at most 1,000 that have a million neighbors or fewer in all.
- Carrying on packs no list again. It unpacks only lists in the last window and on their chains, and no more lists than there are nodes.
- Saving, loading and carrying on always end, and never panic.

Where the proofs stop:
- "Fewer bits" compares the ways that this format has to write one list, given the references of those before it. A reference always copies all that the two lists share. It doesn't say that the graph is the smallest possible.
- No time is proved, and no bound in bytes on the memory of packing or loading. The rules about what's searched, compared or unpacked only count calls of the package's routines for those jobs.
- The claims about `each_list` are proved for a closure that collects the lists, and one that fails at a chosen node.
- A negative `window`, `max_chain` or `max_edges` panics in your own code, before the package sees it. So check any that comes from input.
- Accidental damage to more than one byte passes the checksum about once in 4 billion times. That's what's known of CRC-32, and isn't proved here. Bytes that were changed on purpose, with a new checksum, may load as a different graph.
- They take the claims of Stet's own libraries as given.

## What's only tested
- That the format in packing/contents.stet, which the claims use, is the one that packing/record.stet describes in words. Some records are worked by hand, and each list's reference and size are compared with a separate slow model, on windows of up to 80, and with named nodes.
- That the saved bytes are those that FORMAT.md describes. They're compared with fixed samples, and with a separate writer that follows its words.
- That decoding one list needs none of the bits around it.
- The failures' messages.
- That the memory of an encoder, of loading, of carrying on, of `each_list` and of what `neighbors` returns is in proportion to the lists in use.
- That a short list that names a long one takes little work to add, or for a `Reader` to read after another like it. So does adding an empty list in a wide window, or any list with a `max_chain` of 0.
- `byte_size`, that it's the same after loading, and that the index takes about a byte for each node.
- That lists and chains of millions work, and that loading, carrying on and naming a node do in windows as wide. The speeds above are only measured.

## Where the tests are
| Where | What it holds |
|-|-|
| tests/ | Tests that call the package as an importer would, with a file for each subject. They share samples.tests, the slow model in model.tests, and the separate writer in by_hand.tests. |
| graphpack.tests and packing/*.tests | Tests that need a module's private names. |
| test/ | Scripts, which are programs that run the package on very large graphs. Stet looks for them in a folder of this name, and runs them with `stet test --scripts`. |
| slow/ | A script that takes too long for CI. |

## Proofs in your own build
`stet add` and `stet release` prove the package's indexes and sums again, from its claims, which can take a minute the first time. `stet add` still lists the one panic, and guards on two counters, which the claims of `add`, `finish` and `layout` show can't fail. After changing a claim or a proof here, run slow/importer.sh, which checks that a new program can add the package and release.
