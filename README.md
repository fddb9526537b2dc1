# graphpack
This package compresses a directed graph's neighbor lists, and lets you read any node's list without unpacking the whole graph. Each list copies what it can from one of the few before it, and the rest is written as ranges and gaps. That works best when nodes with nearby numbers point to similar places, as the pages of a crawl do when they're sorted by URL.

## Packing and querying
Add the package to your project with `stet add PATH/TO/THIS/FOLDER graphs/graphpack`. Then give an encoder one sorted list for each node, starting with node 0.

```stet
import graphs/graphpack { Encoder, Graph }

fn main() {
  var encoder = Encoder.new()
  encoder.add([1, 2, 3, 40, 95])  // node 0
  encoder.add([0, 2, 3, 40, 95])  // node 1
  encoder.add([])                 // node 2
  graph = encoder.finish()

  Console.print("{graph.degree(1)}")        // 5
  Console.print("{graph.neighbors(1)}")     // [0, 2, 3, 40, 95]
  Console.print("{graph.has_edge(1, 41)}")  // false

  // You can save the graph, load it later, and carry on adding to it.
  bytes = graph.save()
  var more = Encoder.resume(Graph.load(bytes, max_edges: 1_000_000))
  more.add_copying([0, 2, 3, 40, 96], source: 1)  // node 3, which names the list to copy from
  Console.print("{more.finish().neighbors(3)}")   // [0, 2, 3, 40, 96]
}
```

demo/main.stet is a longer example.

## Calls
A list that copies from another *refers* to it, and one that doesn't *stands alone*. A list's *chain* is the references that lead from it to one that stands alone.

| Call | What it does |
|-|-|
| `Encoder.new(Options { window: 7, max_chain: 3 })` | It starts a graph. A list may copy from the `window` lists before it, and no chain is longer than `max_chain`. These are the defaults, and 0 for either turns copying off. |
| `encoder.add(list)` | It adds the next node's neighbors, and searches the window for the best list to copy from. |
| `encoder.add_copying(list, source)` | It adds them too, but compares them only with the list of node `source`. |
| `encoder.finish()` | It returns the `Graph`. |
| `graph.degree(node)` | It returns how many neighbors a node has. |
| `graph.neighbors(node)` | It returns them, in order. |
| `graph.has_edge(node, target)` | It says whether `target` is one of them. |
| `graph.reader()` | It returns a `Reader`, whose `neighbors(node)` reuses its memory from call to call. |
| `graph.each_list((node, list) => …)` | It visits every list in order, which is the fastest way to read them all. |
| `graph.layout(node)` | It says which list this one refers to, how long its chain is, and how many bits it takes. |
| `graph.node_count`, `edge_count`, `byte_size()`, `options` | These give its totals, its size with its index, and the options that it was packed with. |
| `graph.save()` | It returns the bytes that [FORMAT.md](FORMAT.md) describes. They're the same on any machine, and later releases will load them. |
| `Graph.load(bytes, max_edges)` | It returns the graph that was saved. By default there's no limit on its edges. |
| `Encoder.resume(graph)` | It returns an encoder that carries on with the graph's lists and options. The graph stays as it is. |

A call that fails changes nothing, and its failure prints as a plain message.

| Failure | Why it happens |
|-|-|
| `BadList` | The neighbors don't rise, have a repeat, or aren't from 0 to 2^56. This is checked before the named node. |
| `BadSource` | The named node has no list (`:no_list`), or is more than `window` nodes back (`:outside_window`). |
| `UnknownNode` | A query is about a node whose list was never added. |
| `LoadError` | The bytes lack the format's mark (`:not_a_graph`), or are in a version that this release doesn't know (`:unknown_version`). Or their length or checksum is wrong or the graph breaks a rule (`:damaged`), or they state more edges than `max_edges` (`:too_large`). |

A negative `window`, `max_chain` or `max_edges` panics in your own code, so check any that comes from input.

## Choosing options and naming nodes
**A wider window can give a larger graph,** and so can a higher chain limit, since each reference is chosen without looking ahead. Try them on your own data.

If you know which earlier node a list was made from, such as a page's template, name it with `add_copying`. That doesn't search the window, so a wide one costs it no time. You can mix it with `add`, and after carrying on you can name a node of the old graph.

**The list stands alone if copying from the named node would save no bits, or make too long a chain.** No other node is tried, and `graph.layout` shows what happened. Templates that are added by `add` may copy from each other up to the chain limit, and then the pages that name them stand alone. If each template names one list that stands alone, the default limit leaves its pages room to copy.

## What it costs
- **Packing.** The time of `add` grows with `window`, unless the list is empty or `max_chain` is 0.
- **An encoder's memory.** An encoder, new or carried on, holds its whole window unpacked, even if `max_chain` is 0 or every list names a node. That's 8 bytes for each link and some 40 for each list, so a window of a million lists of 500 links takes 4 GB.
- **Queries.** The time of `neighbors` and `has_edge` grows with the sizes of the lists on the node's chain. So a short list that copies from a long one is slow to read, though naming the long one makes it quick to add. To read many such lists, use `each_list` or one `Reader`.
- **Readers.** When a reader reads several lists in a row that copy directly from one node, each after the first takes time only for its own length, even with lists that stand alone in between. Any other read may go through the long list again. A reader keeps the room that its longest list took.
- **Scanning and loading.** `each_list` and `Graph.load` unpack each list once, and hold as many as the farthest reference reaches back. To find that distance, loading makes one more pass, which keeps two bytes for each node. It skips that pass and holds the stated window if that's at most 7, or while it's at most 1,000 and has no more than a million links in it.
- **Carrying on.** `Encoder.resume` copies the packed bits and their index, and unpacks the last window and its chains.
- **Your build.** `stet add` and `stet release` prove the package's indexes and sums again, which can take a few minutes the first time. `stet add` still lists one panic, and guards on two counters that the claims show can't fail.

test/crawl.stet makes up a crawl of a million pages and 19.6 million links. With the arguments `1000000 1000`, it gave these figures on one core of a shared server. The queries are for random nodes.

| | Copying off | Default options | A window of 1,000 |
|-|-:|-:|-:|
| Bits for each edge, with the index | 8.7 | 3.5 | 2.7 |
| The saved bytes | 19.9 MB | 7.5 MB | 5.6 MB |
| Packing with `add` | 0.25 s | 0.9 s | 18 s |
| `degree` | 0.1 µs | 0.1 µs | 0.1 µs |
| `has_edge` | 0.3 µs | 0.4 µs | 0.5 µs |
| `neighbors` | 0.4 µs | 0.7 µs | 0.8 µs |
| `each_list`, for each edge | 8 ns | 8 ns | 7 ns |
| `save` | 6 ms | 1 ms | 1 ms |
| `Graph.load` | 0.34 s | 0.29 s | 0.26 s |
| `Encoder.resume` | 34 ms | 19 ms | 22 ms |

Nearly 9 in 10 of those pages have a template, and naming it gives 3.4 bits for each edge. With a window of 1,000, packing then takes 1.0 s if the other pages use `add`. If they name the page before them, it takes 0.35 s, or 0.54 s with a window of a million.

## Bytes that you don't trust
**Give `max_edges`.** A few bytes can stand for an enormous list, so without a limit a small file can use up your memory, or take hours to load. With one, loading takes memory in proportion to that limit and the bytes' length, at most.

**Check `graph.options.max_chain` before you query.** The bytes state their own chain limit, and `neighbors`, `has_edge` and `layout` may follow a chain that long. An 88 KB file of 100,000 edges can take minutes to read node by node. Even with short chains, one query may go through lists of up to `max_edges` neighbors.

**Check `graph.options.window` before you carry on,** since the encoder will hold and search that many lists.

The checksum only guards against accidents. Damage to more than one byte passes it about once in 4 billion times, which is known of CRC-32 and isn't proved here. Bytes that were changed on purpose, with a new checksum, may load as a different graph.

## What's proved
These hold for any lists, options, named nodes and bytes, unless memory runs out. They cover the bits that are really written and read, and proved.stet states the main ones.

Answers and refusals:
- Every list comes back exactly and in order, from `neighbors`, a `Reader` and `each_list`. `degree`, `has_edge` and the counts agree with the lists, and `layout` gives a list's real reference, chain and bits. `each_list` stops at its closure's first failure.
- Adding a list or asking about a node fails just when the table of failures says, and then changes nothing. The failure gives the right reason, and the node or the first neighbor at fault.
- No index, shift or sum can fail, and every loop ends. The only panic is in adding a list, if a graph would reach 2^63 edges.

References:
- A list refers to another only if that takes fewer bits than standing alone. Every reference is in the window, and no chain is longer than `max_chain`. The defaults are 7 and 3.
- For a list that `add` packs, no other reference that those limits allow would take fewer bits. Ties go to the shorter chain, and then to the nearer list.
- A list that names a node refers to it just when those limits allow that and it saves bits, and otherwise stands alone. It's compared with that node's list once at most, and with no other.

Saved bytes:
- A saved graph loads with the same options, counts, lists and layouts, unless it has more edges than `max_edges` and is refused as too large. Its bytes are at most 100 more than `byte_size`.
- `Graph.load` accepts just the bytes of a graph whose lists rise and are in range, whose totals and queries agree with them, and whose references keep its stated limits and save bits. Those references needn't be the best. Whatever loads saves to the bytes that it came from.
- Saved bytes that are cut short, are added to or have one byte changed are refused, and never as too large. Loading fails with `:not_a_graph` just when the bytes lack the mark, and `:unknown_version` gives the version that they state.
- However often you stop, save, load and carry on, the result saves to the bytes of packing the same lists, with the same named nodes, in one go.

Work:
- `neighbors` and `has_edge` decode only lists on the node's chain, and no more than it has. `has_edge` unpacks none, `degree` reads at most two numbers from the start of the node's own list, and `each_list` decodes as many lists as there are nodes.
- Once a `Reader` has read a list that copies from some node, it decodes one list for each that follows, so long as they copy directly from that node or stand alone.
- Finding where a list starts scans at most 520 bytes of the index. A binary search may come first, and its steps aren't counted.
- Loading never searches the window. It unpacks nothing from bytes that it refuses as too large, and no list that's longer than `max_edges`. Between the lists of a graph that keeps the rules, it holds no more of them than "What it costs" says.
- Carrying on packs no list again. It unpacks only lists in the last window and on their chains, and no more lists than there are nodes.

Where the proofs stop:
- "Fewer bits" compares the ways that this format has to write one list, given the references before it. A reference always copies all that the two lists share. The graph may not be the smallest possible.
- No time is proved, and no bound in bytes on memory. The rules about work only count lists, and calls of the package's routines.
- The claims about `each_list` are proved for a closure that collects the lists, and for one that fails at a chosen node.
- The claims of Stet's own libraries are taken as given.

## What's only tested
- The format that the claims use, in packing/contents.stet, is the one that packing/record.stet describes in words. Some lists are worked by hand, and references and sizes are compared with a slow model, on windows of up to 80 and with named nodes.
- The saved bytes are those that FORMAT.md describes. They're compared with fixed samples, and with a separate writer.
- Decoding one list needs none of the bits around it.
- The failures have the right messages.
- The memory of an encoder, of loading, of carrying on, of `each_list` and of what `neighbors` returns is in proportion to the lists in use.
- A short list that names a long one takes little work to add, or for a `Reader` to read after another like it. So does adding an empty list in a wide window, or any list with a `max_chain` of 0.
- `byte_size` is right, and is the same after loading. The index takes about a byte for each node.
- Lists and chains of millions work, and so do loading, carrying on and naming a node in windows as wide. The speeds above are only measured.

## Working on the package
graphpack.stet lists the files in parts/, which have the public calls. What they're built on is in packing/.

| Tests | What they are |
|-|-|
| tests/ | These call the package as an importer would, with a file for each subject. They share samples.tests, the slow model in model.tests, and the separate writer in by_hand.tests. |
| graphpack.tests, packing/*.tests | These test one module each, and can use its private names. |
| test/ | These are scripts that run the package on very large graphs. `stet test --scripts` looks for them in a folder of this name. |
| slow/importer.sh | This checks that a new program can add the package and release. CI skips it, so run it after you change a claim or a proof. |
