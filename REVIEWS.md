# Reviews
## 2027-01-08, at 8b5be34
One bug, of speed. I saw no wrong answer or lost data, and no panic in the package.

### Bug: short lists that name a long one take minutes to add
**Input.** An index page has n links, and each of n pages made from it keeps just its last 10:

```stet
var encoder = Encoder.new(Options { window: n })
index = List.filled_by(n, i => 1000 * i)
encoder.add(index)
for _ in 0..n { encoder.add_copying(index[n - 10..], 0) }
```

**The right answer** is to pack that in a second or so. With n = 200,000 it's only 2.2 million edges. The ticket asks for naming a node in order to pack faster, and README.md gives 18 to 27 ns an edge for it, with no word about the named list's size. The same graph loads, with every reference checked, in 0.03 s. The same lists pack in 0.04 s by `add` with the default options. So do pages that name node 0 and keep its *first* 10 links.

**What it did.** It took 45,000 ns an edge at that size, and four times as long in all each time that n doubled:

| n | 50,000 | 100,000 | 200,000 | 500,000 |
|-|-:|-:|-:|-:|
| Packing | 6 s | 25 s | 100 s | stopped after 500 s |

It's as slow if each page has 10 links from all over the index, though none of them then copies from it: 24 s at n = 100,000. With an index of 10,000 links, those 100,000 pages take 2.4 s.

### For the owner to decide
README.md or NOTES.md names each of these, so I don't count them as bugs.
- **Naming a template can silently do nothing.** This is the open question in NOTES.md, and the default chain limit makes it easy to meet. With a window of 1,000, `add` [100, 200, 300, 400, 500] and three revisions that each have one more link. The last has a chain of 3. 900 copies that name it all stand alone, and save to 10,322 bytes, against 2,861 for copies of the revision before it.
- **In a window made wide for naming, each plain `add` is slow, even when it can't copy.** With a window of 200,000, that many calls of `add([])` take 26 s, and the README's example adds its empty lists that way. As many lists of one neighbor take 13 s with a `max_chain` of 0, which turns copying off.
- **`max_edges` still lets bytes take over 250 times their length in memory.** The bytes state their own window. 8 million empty lists with the widest one save to 1 MB, and load under a limit of 100 edges. A program that packed, loaded and carried on from them peaked at 275 MB, against 16 MB with a window of 7.

### What I tried
- 4,000 random graphs, from a program that added the package, against a Python writer made from FORMAT.md. They had many ties, neighbors at each power of 2 up to 2^56, limits from 0 to 2^63 - 1, good and bad named nodes, repeats, stops and reloads. Every list, query, layout, message and saved byte agreed.
- 100,000 altered files with a right checksum. The 9,947 that loaded kept all the rules and saved to the same bytes, and the rest were refused as damaged.
- Times for hubs, wide windows and millions of empty lists, changing one argument at a time.
- The README's three examples, its times for the crawl, and slow/importer.sh. All are as it says.

## 2027-01-08, at b4f9825
I looked where the review above didn't, and found no new bug. The code hasn't changed since, so its bug is still open.

### For the owner to decide
README.md or NOTES.md names each of these, so I don't count them as bugs. The worst is first.
- **A wide window can take gigabytes to pack or load, though README.md calls it "cheap" when naming.** A million pages each have the same 500 links, and name a template at most 500 back. With a window of 1,000,000, packing peaks at 4.3 GB, and so does a separate program that only loads the 5 MB file. With a window of 1,000 the file is the same size, and they take 18 MB and 20 MB.
- **Short lists that name a long one are slow to read, too.** An index has 100,000 links, `1000 * i`, and 100,000 pages name it and keep its *first* 10. They pack in 0.03 s, but a `Reader` takes 59 s to read each once, and I stopped it after 200 s at twice the size. Packed by `add` with the defaults, the same lists read in 0.02 s, and save to 445 KB against 767 KB. `each_list` is fast either way.
- **`max_edges` doesn't keep queries on untrusted bytes quick, since the bytes state their own chain limit.** 100,000 lists of [2^40], with a window of 1 and a `max_chain` of 100,000, save to 88 KB, and load in 6 ms under a limit of a million edges. Reading each once with a `Reader` takes 185 s, and the time grows with the square of the nodes. A caller can check `graph.options` first, but README.md's advice on such bytes doesn't say to.
- **A wider window can make the graph over three times as large.** 20,000 pages each link to the latest 100 posts, so page p has `1000 * (p + i)` for i from 0 to 99. They save to 555 KB with the default window, 1,034 KB with one of 50, and 1,834 KB with one of 100 or 1,000.
- **`has_edge` on a hub takes milliseconds.** 10,000 random targets in one list of a million neighbors, `3 * i`, take 32 s. README.md's table gives 0.4 µs a query, for lists of about 20.

### What I tried
- The ticket's promise to programs that name no node. One program, built at 679fa88 and at this commit, saved bytes of the same size and checksum, and was no slower, with windows of 0, 7 and 300.
- JavaScript and Wasm. The package's tests pass on both, apart from 8 of memory that Wasm can't run. Saved bytes have the same size and checksum as a native build's, with neighbors up to 2^56, and for a graph of more than 2^32 bits.
- A graph of 720 million edges, which saves to 4.7 GB. It loaded, carried on with a named node and gave back every list, and zlib agrees with its checksum.
- Eight jobs on four cores, each reading one graph and carrying on from it. All were right, and the graph was unchanged.
- A released importer that transposes and repacks a graph, nests `each_list`, writes files and fails from its closure, edits a `Reader`'s answer, and adds after `finish`. All its answers were right, and `stet prove deps` passes there. Holding a `Reader`'s answer across its next call doesn't compile.
- Tiny files that stand for one list of 2^24, 2^30 or 2^48 neighbors. `max_edges` refuses each at once. Without it, a memory limit in `tasks.isolated` stops the load, and the program goes on.
- 3,000 lists that grow steadily to 150,000 neighbors. Packing, loading, carrying on and reading them peaked at 55 MB.
