// What adding a list or asking about a node fails with.

part of graphpack

// Why a list was refused. Each case has the position in the list of the first neighbor at fault.
pub type BadList = out_of_range(Size) | out_of_order(Size) | repeated(Size)

BadList is Shown {
  fn text(self) -> Text {
    match self {
      :out_of_range(at) => "the neighbor at position {at} isn't from 0 to {max_node}"
      :out_of_order(at) => "the neighbor at position {at} is less than the one before it"
      :repeated(at) => "the neighbor at position {at} repeats the one before it"
    }
  }
}

// Why a list can't name this node to copy from.
pub type BadSource = no_list(Int) | outside_window(Int)

BadSource is Shown {
  fn text(self) -> Text {
    match self {
      :no_list(node) => "can't copy from node {node}, which has no list"
      :outside_window(node) => "can't copy from node {node}, which is outside the window"
    }
  }
}

// A query named a node whose list was never added.
pub data UnknownNode { node: Int }

UnknownNode is Shown {
  fn text(self) -> Text { "the graph has no list for node {@node}" }
}
