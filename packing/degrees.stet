// Each node's degree, in two bytes apiece.

const hub_degree = u16.max_value()

pub type Degrees {
  // A node that has `hub_degree` here has its real one in `hubs`.
  short: List<u16> = [],
  hubs: Map<Int, Size> = Map(),
}
  claim every node, degree in @short { degree < hub_degree or @hubs.has(node) }

pub fn Degrees.new() -> Degrees { Degrees {} }

pub fn Degrees.size(self) -> Size { @short.size }

pub inline fn Degrees.get(self, node: Int) -> Size {
  require 0 <= node < @size()

  if @short[node] < hub_degree { @short[node] } else { @hubs[node] }
}

// Adds the next node's degree.
pub inline fn Degrees.push(edit self, degree: Size) {
  claim @size() == (old self).size() + 1 and @get(@size() - 1) == degree
  claim every node in 0..(old self).size() { @get(node) == (old self).get(node) }

  if degree >= hub_degree { @hubs[@short.size] = degree }
  @short.push(u16(min(degree, hub_degree)))
}
