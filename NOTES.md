# Notes
## Open questions
None.

## Rules that must always hold
1. **Answers.** Every neighbor list comes back exactly and in order, and a degree or an edge query agrees with it. That holds for a reader too, whatever it read before and whatever I did to its earlier answers.
2. **References.** A list refers to another only when that takes fewer bits than standing alone, and no chain of references is longer than my limit. Within those bounds, a list copies from the node that I name, and is compared with no other. If I name none, a list that this package packs refers to the one in my window that takes fewest bits.
3. **Refused lists.** A list is refused if it can't be stored exactly, or if it names a node that has no list yet or is outside the window. A refusal changes nothing.
4. **Saved bytes.** A graph that I save loads as the same graph, in this release and every later one. The same lists, options and named nodes save to the same bytes, on any machine, however often I stopped, saved, loaded and carried on. They're at most 100 more than the graph's size.
5. **Refused bytes.** Any bytes at all are either refused, or give a graph whose lists rise and are in range, and that keeps these rules for its stated window and chain limit. Short of running out of memory, they never crash or hang my program, though a load with no limit on edges may be long. Saved bytes that are cut short, have anything added or have one byte changed are refused, and never as too large. A graph with more edges than my limit is refused before any list is unpacked.
6. **Time to add.** A list that names a node takes time for its own length, but only for the logarithm of the named list's. The time to add an empty list, or any list when the chain limit is 0, doesn't grow with the window.
7. **Time to query.** A query decodes only the node's own list and the lists on its chain, and `degree` only the start of its own. Its time doesn't grow with any other list. When a reader reads several lists in a row that copy directly from one node, each after the first takes time only for its own length, even with lists that stand alone in between.
8. **Time to load and carry on.** Loading doesn't search the window. Carrying on packs no old list again, and unpacks only those in the last window and on their chains.
9. **Memory.** Unpacked lists take memory in proportion to those in use, plus working space for a few of the longest. Whatever window the bytes state, loading holds as many lists as the references really reach back, plus a small fixed number and a few bytes for each node. At most, it takes memory in proportion to my limit on edges and the bytes' length.

## Other rules
- A short list may copy from a huge one, even to save only a few bits.
- An empty list takes up a place in the window, like any other. It always stands alone, but a node that it names is still checked.
- A list that names its own node is refused, since that node has no list yet.
- With a window of 0, every node that has a list is outside the window. With a chain limit of 0, I can still name a node in the window, and my list stands alone.
- A neighbor needs no list of its own. So `has_edge` only needs one for its first node, and is false for any target that isn't a neighbor, even a negative one.
- `window`, `max_chain` and `max_edges` have no upper limit.
- The version is read before the checksum, which a later format may change. So damage to the version is reported as an unknown version, and damage to the mark as not a packed graph.
- Bytes that state too few edges are damaged, and no more edges are unpacked than they state.
- Bytes are damaged if a list has more than 2^48 neighbors, which no program could hold, or if a reference copies only some of what two lists share.
- Carrying on from bytes made by hand keeps their references, even where packing would have chosen others.
