// The boxes of one node's children, with a vector lane for each.
import ./geometry { per_axis }
import ./grid { GridBox }
import ./hierarchy { Group, Hierarchy, fan_out }
import ./span { Bits, Ruler, Span }

pub type Lane = Int where 0 <= it < fan_out

// These are indexed by axis, and then by lane.
pub data Row {
  low: [[i32; fan_out]; 3] = [[0; fan_out]; 3],
  high: [[i32; fan_out]; 3] = [[0; fan_out]; 3],
}

pub inline fn Row.box(self, lane: Lane) -> GridBox {
  GridBox { spans: per_axis(axis => Span { low: @low[axis][lane], high: @high[axis][lane] }) }
}

// Returns the exact boxes of a node's children. A lane with no child gets the node's own box.
pub inline fn Row.of_children(tree: Hierarchy, node: Group) -> Row {
  var row = Row {}
  for lane in 0..fan_out {
    box = if lane < node.count { tree.child_box(node, lane) } else { node.box }
    for axis, span in box.spans {
      (row.low[axis][lane], row.high[axis][lane]) = (span.low, span.high)
    }
  }

  row
}

// Returns what these boxes would decode to, if they were coded within `parent`.
pub inline fn Row.rounded(self, parent: GridBox, bits: Bits) -> Row {
  var row = Row {}
  for axis in 0..3 {
    ruler = Ruler(parent.spans[axis], bits)
    for lane in 0..fan_out {
      row.low[axis][lane] = ruler.low_at(ruler.low_offset(@low[axis][lane]))
      row.high[axis][lane] = ruler.high_at(ruler.high_offset(@high[axis][lane]))
    }
  }

  row
}

// Adds up `GridBox.area` for all the lanes.
pub inline fn Row.area(self) -> F32 {
  var areas = [F32(0); fan_out]
  for lane in 0..fan_out {
    x = F32(@high[0][lane] - @low[0][lane] + 1)
    y = F32(@high[1][lane] - @low[1][lane] + 1)
    z = F32(@high[2][lane] - @low[2][lane] + 1)
    areas[lane] = x * y + y * z + z * x
  }

  areas.sum()
}
