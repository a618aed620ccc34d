// Up to sixteen boxes just as the caller gave them, with a vector lane for each. They're on no
// grid, so they can lie anywhere.
import ./geometry { Bounds, per_axis }
import ./grid { Coordinates }
import ./row { Lane, Lanes, fan_out }

// `sides` has the lows and then the highs, by axis and then by lane. Only `lanes` have a box.
pub data PlainRow {
  sides: [[Coordinates; 3]; 2] = [[[0.0; fan_out]; 3]; 2],
  lanes: Lanes = Lanes { mask: 0 },
}

pub inline fn PlainRow.box(self, lane: Lane) -> Bounds {
  Bounds {
    low: per_axis(axis => @sides[0][axis][lane]),
    high: per_axis(axis => @sides[1][axis][lane]),
  }
}

pub inline fn PlainRow.put(edit self, lane: Lane, box: Bounds) {
  for axis in 0..3 {
    (@sides[0][axis][lane], @sides[1][axis][lane]) = (box.low[axis], box.high[axis])
  }

  @lanes = Lanes { mask: @lanes.mask | (u32(1) << lane) }
}

// Returns the box around all of these.
pub fn PlainRow.enclosure(self) -> Bounds {
  var around = geometry.empty
  for lane in copy @lanes { around = around.union(@box(lane)) }
  around
}

pub inline fn PlainRow.overlapping(self, region: Bounds) -> Lanes {
  @matching(lane => {
    in_x = (@sides[0][0][lane] <= region.high[0]) & (region.low[0] <= @sides[1][0][lane])
    in_y = (@sides[0][1][lane] <= region.high[1]) & (region.low[1] <= @sides[1][1][lane])
    in_z = (@sides[0][2][lane] <= region.high[2]) & (region.low[2] <= @sides[1][2][lane])
    in_x & in_y & in_z
  })
}

// Returns the lanes that have a box and pass a test.
pub inline fn PlainRow.matching(self, is_member: pure fn(Lane) -> Bool) -> Lanes {
  Lanes { mask: @lanes.mask & Lanes.matching(is_member).mask }
}
