// The boxes of one node's children, with a vector lane for each.
import ./geometry { per_axis }
import ./grid { GridBox }
import ./hierarchy { fan_out }
import ./span { Span }

pub type Lane = Int where 0 <= it < fan_out

// These are indexed by axis, and then by lane.
pub data Row {
  low: [[i32; fan_out]; 3] = [[0; fan_out]; 3],
  high: [[i32; fan_out]; 3] = [[0; fan_out]; 3],
}

pub inline fn Row.box(self, lane: Lane) -> GridBox {
  GridBox { spans: per_axis(axis => Span { low: @low[axis][lane], high: @high[axis][lane] }) }
}
