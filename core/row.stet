// The boxes of one node's children, with a vector lane for each.
import ./geometry { per_axis }
import ./grid { GridBox }
import ./hierarchy { Group, Hierarchy, fan_out }
import ./span { Bits, Ruler, Span }

pub type Lane = Int where 0 <= it < fan_out

// These are indexed by axis, and then by lane.
pub data Row {
  low: [[i32; fan_out]; 3] = [[0; fan_out]; 3],
  high: [[i32; fan_out]; 3] = [[0; fan_out]; 3],
}

pub inline fn Row.box(self, lane: Lane) -> GridBox {
  GridBox { spans: per_axis(axis => Span { low: @low[axis][lane], high: @high[axis][lane] }) }
}

// Returns the exact boxes of a node's children. A lane with no child gets the node's own box.
pub inline fn Row.of_children(tree: Hierarchy, node: Group) -> Row {
  var row = Row {}
  for lane in 0..fan_out {
    box = if lane < node.count { tree.child_box(node, lane) } else { node.box }
    for axis, span in box.spans {
      (row.low[axis][lane], row.high[axis][lane]) = (span.low, span.high)
    }
  }

  row
}

// Returns what these boxes would decode to, if they were coded within `parent`.
pub inline fn Row.rounded(self, parent: GridBox, bits: Bits) -> Row {
  var row = Row {}
  for axis in 0..3 {
    ruler = Ruler(parent.spans[axis], bits)
    for lane in 0..fan_out {
      row.low[axis][lane] = ruler.low_at(ruler.low_offset(@low[axis][lane]))
      row.high[axis][lane] = ruler.high_at(ruler.high_offset(@high[axis][lane]))
    }
  }

  row
}

// Adds up `GridBox.area` for all the lanes.
pub inline fn Row.area(self) -> F32 {
  var areas = [F32(0); fan_out]
  for lane in 0..fan_out {
    x = F32(@high[0][lane] - @low[0][lane] + 1)
    y = F32(@high[1][lane] - @low[1][lane] + 1)
    z = F32(@high[2][lane] - @low[2][lane] + 1)
    areas[lane] = x * y + y * z + z * x
  }

  areas.sum()
}

// A set of lanes, with a bit for each.
pub data Lanes { mask: u32 }

pub inline fn Lanes.matching(is_member: fn(Lane) -> Bool) -> Lanes {
  var mask = u32(0)
  for lane in 0..fan_out {
    mask |= if is_member(lane) { u32(1) << lane } else { 0 }
  }

  Lanes { mask }
}

pub inline fn Lanes.has(self, lane: Lane) -> Bool { (@mask >> lane) & 1 == 1 }

pub inline fn Lanes.size(self) -> Int { @mask.count_ones() }

pub inline fn Lanes.below(self, count: Int) -> Lanes {
  Lanes { mask: @mask & ((u32(1) << count) - 1) }
}

pub Lanes is Iterator {
  fn next(edit self) -> Lane? {
    if @mask == 0 { return none }
    lane = @mask.trailing_zeros()
    @mask &= @mask - 1
    lane
  }
}

// Removes and returns the lane that has the least key.
// allow(may-not-terminate): each pass clears a bit of the mask.
pub inline fn Lanes.pop_least(edit self, keys: [F32; fan_out]) -> Lane? {
  var rest = copy self
  var least = try rest.next()
  while rest.next() is some(lane) {
    least = if keys[lane] < keys[least] { lane } else { least }
  }

  @mask ^= u32(1) << least
  least
}
