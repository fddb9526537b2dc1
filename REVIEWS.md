# Reviews
## 2027-01-08, at 8b5be34
One bug, of speed. I saw no wrong answer or lost data, and no panic in the package.

### Bug: short lists that name a long one take minutes to add
**Input.** An index page has n links, and each of n pages made from it keeps just its last 10:

```stet
var encoder = Encoder.new(Options { window: n })
index = List.filled_by(n, i => 1000 * i)
encoder.add(index)
for _ in 0..n { encoder.add_copying(index[n - 10..], 0) }
```

**The right answer** is to pack that in a second or so. With n = 200,000 it's only 2.2 million edges. The ticket asks for naming a node in order to pack faster, and README.md gives 18 to 27 ns an edge for it, with no word about the named list's size. The same graph loads, with every reference checked, in 0.03 s. The same lists pack in 0.04 s by `add` with the default options. So do pages that name node 0 and keep its *first* 10 links.

**What it did.** It took 45,000 ns an edge at that size, and four times as long in all each time that n doubled:

| n | 50,000 | 100,000 | 200,000 | 500,000 |
|-|-:|-:|-:|-:|
| Packing | 6 s | 25 s | 100 s | stopped after 500 s |

It's as slow if each page has 10 links from all over the index, though none of them then copies from it: 24 s at n = 100,000. With an index of 10,000 links, those 100,000 pages take 2.4 s.

### For the owner to decide
README.md or NOTES.md names each of these, so I don't count them as bugs.
- **Naming a template can silently do nothing.** This is the open question in NOTES.md, and the default chain limit makes it easy to meet. With a window of 1,000, `add` [100, 200, 300, 400, 500] and three revisions that each have one more link. The last has a chain of 3. 900 copies that name it all stand alone, and save to 10,322 bytes, against 2,861 for copies of the revision before it.
- **In a window made wide for naming, each plain `add` is slow, even when it can't copy.** With a window of 200,000, that many calls of `add([])` take 26 s, and the README's example adds its empty lists that way. As many lists of one neighbor take 13 s with a `max_chain` of 0, which turns copying off.
- **`max_edges` still lets bytes take over 250 times their length in memory.** The bytes state their own window. 8 million empty lists with the widest one save to 1 MB, and load under a limit of 100 edges. A program that packed, loaded and carried on from them peaked at 275 MB, against 16 MB with a window of 7.

### What I tried
- 4,000 random graphs, from a program that added the package, against a Python writer made from FORMAT.md. They had many ties, neighbors at each power of 2 up to 2^56, limits from 0 to 2^63 - 1, good and bad named nodes, repeats, stops and reloads. Every list, query, layout, message and saved byte agreed.
- 100,000 altered files with a right checksum. The 9,947 that loaded kept all the rules and saved to the same bytes, and the rest were refused as damaged.
- Times for hubs, wide windows and millions of empty lists, changing one argument at a time.
- The README's three examples, its times for the crawl, and slow/importer.sh. All are as it says.
