// Why the records of a graph that keeps the rules pass every check.

part of loader

// Whether what has been checked is the start of the wanted history, and more of it is to come.
spec fn is_under_way(stream: Stream, summary: Summary, checked: History, wanted: History) -> Bool {
  are_records_of(stream, summary, wanted)
    and checked.size() < wanted.size()
    and checked == wanted.first(checked.size())
}

proof fn next_record_passes(stream: Stream, summary: Summary, checked: History, wanted: History) {
  spec node = checked.size()
  spec list = wanted.lists[node]
  spec distance = wanted.distances[node]
  spec next = wanted.contents(node)
  spec start = checked.records_before(node).size
  spec body = start + codes.encoded(untrusted.header_fields(list.size, distance)).size

  require is_under_way(stream, summary, checked, wanted), node <= codes.max_origin

  claim next == checked.contents_with(node, list, distance)
  claim untrusted.is_header_at(stream, start, next), untrusted.is_body_at(stream, body, node, next)
  claim checked.lists.sum(each => each.size) + list.size <= summary.edge_count
  claim checked.allows(node, distance)
  claim distance == 0 or next.bits(node) < Contents.alone(list).bits(node)
  claim checked.after(list, distance) == wanted.first(node + 1)

  // The stream has all the records, and so has this node's where the checked ones end.
  codes.exact_is_held(stream, wanted.records_before(wanted.size()))
  past.reference_is_sound(wanted, node)
  past.record_is_held(wanted, stream, wanted.size(), node)
  past.first_has_same_rules(wanted, node, distance)
  past.first_has_same_records(wanted, node, node)
  untrusted.record_has_both(stream, start, node, next)
}
