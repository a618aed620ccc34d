// The boxes of one node's children, with a vector lane for each.
import masks
import ./geometry { per_axis }
import ./grid { GridBox }
import ./span { Span }

pub const fan_out = 16

pub type ChildCount = u8 where 1 <= it <= fan_out
pub type Lane = Int where 0 <= it < fan_out

pub type Cells = [i32; fan_out]

// These are indexed by axis, and then by lane.
pub data Row { low: [Cells; 3] = [[0; fan_out]; 3], high: [Cells; 3] = [[0; fan_out]; 3] }

// Returns the part of a lane's box that's inside its parent.
pub inline fn Row.box_within(self, lane: Lane, parent: GridBox) -> GridBox {
  GridBox {
    spans: per_axis(axis => Span {
      low: max(@low[axis][lane], parent.spans[axis].low),
      high: min(@high[axis][lane], parent.spans[axis].high),
    }),
  }
}

pub inline fn Row.put(edit self, lane: Lane, box: GridBox) {
  for axis, span in box.spans {
    (@low[axis][lane], @high[axis][lane]) = (span.low, span.high)
  }
}

// A set of lanes, with a bit for each.
pub data Lanes { mask: u32 }

pub inline fn Lanes.matching(is_member: fn(Lane) -> Bool) -> Lanes {
  Lanes { mask: masks.bitmask_x16(is_member) }
}

pub inline fn Lanes.first(count: ChildCount) -> Lanes { Lanes { mask: (u32(1) << count) - 1 } }

pub inline fn Lanes.size(self) -> Int { @mask.count_ones() }

pub inline fn Lanes.below(self, count: ChildCount) -> Lanes {
  Lanes { mask: @mask & Lanes.first(count).mask }
}

pub Lanes is Iterator {
  fn next(edit self) -> Lane? {
    if @mask == 0 { return none }
    lane = @mask.trailing_zeros()
    @mask &= @mask - 1
    lane
  }
}
