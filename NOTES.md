# Notes
## Open questions
- **May a list name a neighbor twice?** The spec says "sorted". We take that to mean strictly rising, and refuse a repeat, since dropping it would break the first rule below.
- **Must a neighbor have a list of its own?** The spec doesn't say. We don't ask for one, so that a crawl's frontier or one shard of a graph can be packed.
- **Should a packed graph be saved and loaded?** The spec doesn't ask for it, so a graph lives in memory only, and its bits are no public format.
- **Should the encoder try copying just some of what two lists share?** The spec says "which stretches to copy". We copy all of it or none, which can miss a saving when the shared nodes would break up a range. One list made that way takes 316 bits, where about 80 would do. A search would make packing slower.
- **Should a short list copy from a huge one to save a few bits?** We take "best" to mean fewest bits, so it does, and `neighbors` then has to unpack the huge one. A list of two saved 19 bits that way, and took 4 ms to read, from one of a million. The alternative is a limit on the ratio of their sizes.

## Rules that must always hold
1. Every neighbor list comes back exactly and in order.
2. A list refers to another only when that takes fewer bits than standing alone, and then to the one that takes fewest, of those that my limits allow.
3. No chain of references is longer than my limit.
4. A degree or an edge query agrees with the list that I passed in.
5. A query decodes only the node's own list and the lists on its chain, and `degree` only the start of its own. Its time doesn't grow with any other list.
6. A list that can't be stored exactly is refused, and the graph is left as it was.
7. Unpacked lists take memory in proportion to those in use, plus working space for a few of the longest.

## Other rules
- Between references that take the same bits, the shorter chain wins, and then the nearer list.
- Each list's reference is chosen without looking ahead, so a higher limit can give a larger graph.
- An empty list takes up a place in the window, like any other.
- `has_edge` is false for any target that isn't a neighbor, even a negative one. Only its first node has to have a list.
- A negative `window` or `max_chain` is the caller's mistake, which their type rules out. Neither has an upper limit.
- A graph holds fewer than 2^63 edges, and `add` panics if it would reach that.
