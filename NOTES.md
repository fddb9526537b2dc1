# Notes
## Open questions
None.

## Rules that must always hold
1. Every neighbor list comes back exactly and in order.
2. A list refers to another only when that takes fewer bits than standing alone. Unless I name a node for it, a list that this package packs refers to the one that takes fewest, of those that my limits allow.
3. No chain of references is longer than my limit.
4. A degree or an edge query agrees with the list that I passed in.
5. A query decodes only the node's own list and the lists on its chain, and `degree` only the start of its own. Its time doesn't grow with any other list.
6. A list that can't be stored exactly is refused, and the graph is left as it was.
7. Unpacked lists take memory in proportion to those in use, plus working space for a few of the longest.
8. A graph that I save loads as the same graph, in this release and every later one.
9. Any bytes at all are either refused, or give a graph whose lists rise and are in range, and that keeps these rules for its stated window and chain limit. Short of running out of memory, they never crash or hang my program. A long load with no limit on edges isn't a hang.
10. Saved bytes that are cut short, have anything added or have one byte changed are refused, and never as too large.
11. A graph with more edges than my limit is refused before any list is unpacked. Loading takes memory in proportion to that limit and the bytes' length, at most.
12. The same lists, options and named nodes save to the same bytes, on any machine, however often I stopped, saved, loaded and carried on. They're at most 100 more than the graph's size.
13. Loading doesn't search the window. Carrying on packs no old list again, and unpacks only those in the last window and on their chains.
14. When I name a node, my list is compared with no other node's. It copies from that node whenever rules 2 and 3 allow, and otherwise stands alone. Adding it takes time for its own length, but only for the logarithm of the named list's.
15. A node that I name must already have a list, and be in the window. Otherwise my list is refused, and nothing changes.
16. A reader gives the right list, whatever it read before and whatever I did to its earlier answers.
17. When a reader reads several lists in a row that copy directly from one node, each after the first takes time only for its own length. Reading lists that stand alone in between doesn't spoil that.
18. Loading's memory doesn't grow with a window that no reference uses. It holds as many lists as the references really reach back, plus a small fixed number and a few bytes for each node.
19. The time to add an empty list, or any list when the chain limit is 0, doesn't grow with the window.

## Other rules
- Between references that take the same bits, the shorter chain wins, and then the nearer list.
- Each list's reference is chosen without looking ahead, so a higher limit can give a larger graph.
- A short list may copy from a huge one to save a few bits, and `graph.neighbors` then has to unpack the huge one.
- An empty list takes up a place in the window, like any other.
- A list that names its own node is refused, since that node has no list yet.
- With a window of 0, every node that has a list is outside the window. With a chain limit of 0, I can still name a node in the window, and my list stands alone.
- An empty list always stands alone, but the node that it names is checked like any other.
- A neighbor needs no list of its own.
- `has_edge` is false for any target that isn't a neighbor, even a negative one. Only its first node has to have a list.
- A negative `window`, `max_chain` or `max_edges` is the caller's mistake, which their type rules out. None has an upper limit.
- A graph holds fewer than 2^63 edges, and `add` panics if it would reach that.
- The version is read before the checksum, which a later format may change. So damage to the version is reported as an unknown version, and damage to the mark as not a packed graph.
- The limit is compared with the edges that the bytes state. Bytes that state too few are damaged, and no more edges are unpacked than they state.
- A list of more than 2^48 neighbors, which no program could hold, is damaged.
- Bytes whose reference copies only some of what two lists share are damaged.
- Carrying on from bytes made by hand keeps their references, even where packing would have chosen others.
