# Notes
## Open questions
- **May a list name a neighbor twice?** The spec says "sorted". We take that to mean strictly rising, and refuse a repeat, since dropping it would break the first rule below.
- **Must a neighbor have a list of its own?** The spec doesn't say. We don't ask for one, so that a crawl's frontier or one shard of a graph can be packed.
- **Should a packed graph be saved and loaded?** The spec doesn't ask for it, so a graph lives in memory only, and its bits are no public format.

## Rules that must always hold
1. Every neighbor list comes back exactly and in order.
2. A list refers to another only when that takes fewer bits than standing alone, and then to the one in the window that takes fewest.
3. No chain of references is longer than my limit.
4. A degree or an edge query agrees with the list that I passed in.
5. A query decodes only the node's own list and the lists on its chain.
6. A list that can't be stored exactly is refused, and the graph is left as it was.
