# The saved format
This is version 1 of the bytes that `graph.save()` returns and `Graph.load` reads. Every later release has to load it, so any change to what's below needs a new version number. tests/saving.tests has samples that must never change.

## The bytes
Numbers here are unsigned and little-endian. Those of 8 bytes are less than 2^63.

| Offset | Bytes | What |
|-:|-:|-|
| 0 | 8 | The mark, `89 47 50 41 43 4b 0d 0a` in hex. That's 0x89, "GPACK", CR and LF. |
| 8 | 4 | The version, which is 1 |
| 12 | 8 | The window |
| 20 | 8 | The chain limit |
| 28 | 8 | The number of nodes |
| 36 | 8 | The number of edges, which is the sum of the degrees |
| 44 | 8 | B, the number of bits in all the records |
| 52 | B / 8, rounded up | The records |
| The last 4 | 4 | The CRC-32 of all the bytes before it. It's the one that gzip, PNG and zlib's `crc32` use. |

Nothing follows the checksum. Every version begins with the mark and its number, so read those first.

There's one record for each node, starting with node 0, and nothing between them. Their bits fill each byte from its lowest bit up, and any bits left over in the last byte are 0. There's no index, since a reader finds where the records start as it checks them.

## Numbers in a record
A number is from 0 to 2^56, and is in one of two codes: *count*, where k is 0, and *gap*, where k is 2. To write n, take n + 1 and drop its leading 1 bit. Call what's left the tail, and the number of bits in it the width. Then write:
1. as many 0 bits as `width >> k`, and then a 1;
2. the lowest k bits of the width, lowest first;
3. the tail, lowest bit first.

| Number | 0 | 1 | 2 | 5 | 36 |
|-|-|-|-|-|-|
| As a count, in the order written | `1` | `01 0` | `01 1` | `001 01` | `000001 10100` |
| As a gap | `1 00` | `1 10 0` | `1 10 1` | `1 01 01` | `01 10 10100` |

## A record
1. The node's **degree**, as a count. If it's 0, the record ends here.
2. The **distance**, as a count. It's 0 if the list stands alone. Otherwise the list refers to that of the node this many before it.
3. Only if it refers to a list, the **stretches**. Divide that earlier list into the longest possible stretches of neighbors that this list has, which are copied, and of those that it doesn't, which are skipped. They alternate, and the first is a copied one, so it's empty if the earlier list's first neighbor is skipped. Write these as counts:
   - the number of stretches, less 1;
   - the length of each but the last, which runs to the end of the earlier list. The first length is written as it is, and each of the others less 1.
4. The **remainder**, which is the neighbors that weren't copied. Divide it into the longest possible ranges of consecutive nodes, and for each, in rising order, write:
   - its start, as a gap. For the first range that's the rank of its first node, as below. For a later one it's how many nodes lie between it and the range before, which is at least 1;
   - only if it has more than one node, a gap of 0, and then its length less 2, as a count.

   The record ends as soon as the copied neighbors and the ranges add up to the degree. Until then, a gap of 0 after a start belongs to that range.

A rank numbers the nodes by how near they are to the record's own node, v. A node x below v has the rank 2(v − x) − 1. Any other has the lesser of 2(x − v) and x.

## What a reader checks
Bytes with the mark and this version are damaged unless all of these hold:
- Their length is 56 + B / 8, rounded up, and the checksum is right.
- They have as many records as nodes, which take exactly B bits and have the stated number of edges.
- Each list rises, has only nodes from 0 to 2^56, and has at most 2^48 of them.
- Each record is exactly what the rules above give for its list and distance. So no stretch but the first is empty, no two ranges touch, and the remainder has no neighbor of the earlier list.
- No distance is more than the window, or than the record's own node.
- No list's chain is more than the chain limit. A list that stands alone has a chain of 0, and any other has 1 more than the list that it refers to.
- A record that refers to a list takes fewer bits than it would standing alone.

## Which reference to write
Any references that pass those checks will load. To write the same bytes as this package, go through the nodes in order, and give each the record with the fewest bits, of standing alone and all the references that both limits allow. A tie goes to the shorter chain, and then to the smaller distance. If the user named a node for a list, consider no reference but the one to that node. The bytes don't say which lists named one.

## An example
These are the lists [1, 2, 3, 40, 95], [0, 2, 3, 40, 95] and [], with a window of 7 and a chain limit of 3.

| Node | Its numbers, with c for a count and g for a gap | Bits |
|-|-|-:|
| 0 | degree c5, distance c0, the range 1 to 3 as g1 g0 c1, 40 as g36, 95 as g54 | 34 |
| 1 | degree c5, distance c1, three stretches as c2, copy none as c0, skip one as c0, 0 as g1 | 17 |
| 2 | degree c0 | 1 |

```
89 47 50 41 43 4b 0d 0a   01 00 00 00
07 00 00 00 00 00 00 00   03 00 00 00 00 00 00 00
03 00 00 00 00 00 00 00   0a 00 00 00 00 00 00 00   34 00 00 00 00 00 00 00
f4 44 56 ec 52 f9 09      e4 bf 65 2a
```
