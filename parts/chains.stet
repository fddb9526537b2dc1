// Finding a node's record, and walking along its chain of references. Nothing here is public.

part of graphpack

inline fn Graph.header(self, node: Size) -> Header {
  proved require node < @node_count
  claim result.node == node and @has_header(result)

  proof past.record_is_held(@history, @records, @node_count, node)
  proof past.reference_is_sound(@history, node)
  record.read_header(@records, @starts.get(node), node, proof_only(@history.contents(node)))
}

spec fn Graph.has_header(self, header: Header) -> Bool {
  header.distance <= header.node < @node_count
    and header.contents == @history.contents(header.node)
    and header.is_in(@records)
}

// Follows references from a node, and returns the record that stands alone. `chain` gets those that
// came before it. This is a loop because the user's limit may allow a chain too long to recurse on.
inline fn Graph.follow_chain(self, node: Size, edit chain: List<Header>) -> Header {
  proved require node < @node_count
  claim @is_chain(node, chain, result) and result.distance == 0

  chain.clear()
  var header = @header(node)
  while header.distance > 0 {
    invariant @is_chain(node, chain, header)
    decreases header.node

    proof past.chain_goes_on(@history, node, header.node)
    chain.push(header)
    header = @header(header.node - header.distance)
  }

  header
}

// Whether the chain and then `last` are the records that a node's references lead through.
spec fn Graph.is_chain(self, node: Int, chain: [Header], last: Header) -> Bool {
  node_at(chain, last, 0) == node
    and @has_header(last)
    and @history.is_on_chain(node, last.node)
    and chain.size + chain_length(@history.distances, last.node)
      == chain_length(@history.distances, node)
    and every at, header in chain {
      @has_header(header)
        and @history.is_on_chain(node, header.node)
        and header.distance > 0
        and node_at(chain, last, at + 1) == header.node - header.distance
    }
}

spec fn node_at(chain: [Header], last: Header, at: Int) -> Int {
  if 0 <= at < chain.size { chain[at].node } else { last.node }
}
