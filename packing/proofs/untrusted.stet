// Why the fields that were checked, one after another, are a whole record.

part of untrusted

pub spec fn header_fields(degree: Int, distance: Int) -> [Field] {
  if degree == 0 { [model.count(0)] } else { [model.count(degree), model.count(distance)] }
}

spec fn stretch_fields(cuts: [Int]) -> [Field] { [model.count(cuts.size)] + cut_fields(cuts) }

proof fn cut_is_added(
  stream: Stream,
  start: Int,
  middle: Int,
  end: Int,
  cut_count: Int,
  cuts: [Int],
  cut: Int,
) {
  spec before = [model.count(cut_count)] + cut_fields(cuts)
  spec field = model.count(cut - model.earliest_cut(cuts, cuts.size))

  require stream.spans(start, middle, before), stream.spans(middle, end, [field])

  claim stream.spans(start, end, [model.count(cut_count)] + cut_fields(cuts + [cut]))

  prove cut_fields(cuts + [cut]) == cut_fields(cuts) + [field]
  codes.spans_join(stream, start, middle, end, before, [field])
}

pub proof fn record_is_whole(stream: Stream, start: Int, end: Int, header: Header) {
  spec fields = header.contents.fields(header.node)
  spec first = header_fields(header.degree, header.distance)
  spec body = header.contents.body(header.node)

  require header.is_in(stream), header.degree > 0 or header.distance == 0
  require stream.spans(start, header.body, first), stream.spans(header.body, end, body)

  claim stream.holds(start, codes.encoded(fields)), end == start + codes.encoded(fields).size

  prove fields == first + body
  codes.spans_join(stream, start, header.body, end, first, body)
  unfold stream.spans(start, end, fields)
}
