// Facts about the parts that a list is divided into.

part of contents

// Once nothing more is shared, there are no more cuts.
pub proof fn no_more_cuts(contents: Contents, start: Int, end: Int) {
  require 0 < start <= end, every at in start - 1..end { not contents.copies(at) }
  decreases end
  claim contents.cuts_before(end) == contents.cuts_before(start)

  if start < end { no_more_cuts(contents, start, end - 1) }
}

// The end of a list is all remainder if none of it is shared.
pub proof fn rest_is_remainder(contents: Contents, start: Int) {
  require 0 <= start <= contents.list.size
  require every at in start..contents.list.size { not contents.earlier.has(contents.list[at]) }
  claim contents.remainder() == contents.remainder_before(start) + contents.list[start..]
}

pub proof fn remainder_rises(contents: Contents) {
  require contents.is_valid()
  claim is_node_list(contents.remainder())
}
