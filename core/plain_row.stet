// Up to sixteen boxes just as the caller gave them, with a vector lane for each. They're on no
// grid, so they can lie anywhere.
import ./geometry { Bounds, per_axis }
import ./row { Coordinates, Lane, Lanes, fan_out }

// `sides` has the lows and then the highs, by axis and then by lane. Only `lanes` have a box.
pub data PlainRow {
  sides: [[Coordinates; 3]; 2] = [[[0.0; fan_out]; 3]; 2],
  lanes: Lanes = Lanes { mask: 0 },
}

pub inline fn PlainRow.box(self, lane: Lane) -> Bounds {
  Bounds {
    low: per_axis(axis => @sides[0][axis][lane]),
    high: per_axis(axis => @sides[1][axis][lane]),
  }
}

pub inline fn PlainRow.get(self, lane: Lane) -> Bounds? {
  claim (result is not none) == @lanes.has(lane)

  if (@lanes.mask >> lane) & 1 == 1 { @box(lane) } else { none }
}

pub inline fn PlainRow.put(edit self, lane: Lane, box: Bounds) {
  claim every other: Lane {
    identical(@get(other), if other == lane { box } else { (old self).get(other) })
  }

  for axis in 0..3 {
    (@sides[0][axis][lane], @sides[1][axis][lane]) = (box.low[axis], box.high[axis])
  }

  @lanes = Lanes { mask: @lanes.mask | (u32(1) << lane) }
}

pub inline fn PlainRow.remove(edit self, lane: Lane) {
  claim every other: Lane {
    identical(@get(other), if other == lane { none } else { (old self).get(other) })
  }

  @lanes = @lanes.without(lane)
}

// Returns the box around all of these.
pub fn PlainRow.enclosure(self) -> Bounds {
  claim @is_within(result, fan_out)

  var around = geometry.empty
  for lane in 0..fan_out {
    invariant every axis in 0..3 {
      not around.low[axis].is_nan() and not around.high[axis].is_nan()
    }

    invariant @is_within(around, lane)

    if @get(lane) is some(box) { around = box.union(around) }
  }

  around
}

// The boxes in the lanes before `end` are inside another.
pub spec fn PlainRow.is_within(self, around: Bounds, end: Int) -> Bool {
  every lane in 0..fan_out {
    if lane < end and @get(lane) is some(box) and box.is_ordered() { around.contains(box) }
  }
}

pub inline fn PlainRow.overlapping(self, region: Bounds) -> Lanes {
  claim every lane: Lane {
    result.has(lane) == (@get(lane) is some(box) and region.overlaps(box))
  }

  @matching(lane => {
    in_x = (@sides[0][0][lane] <= region.high[0]) & (region.low[0] <= @sides[1][0][lane])
    in_y = (@sides[0][1][lane] <= region.high[1]) & (region.low[1] <= @sides[1][1][lane])
    in_z = (@sides[0][2][lane] <= region.high[2]) & (region.low[2] <= @sides[1][2][lane])
    in_x & in_y & in_z
  })
}

// Returns the lanes that have a box and pass a test.
pub inline fn PlainRow.matching(self, is_member: pure fn(Lane) -> Bool) -> Lanes {
  claim every lane in 0..fan_out { result.has(lane) == (@lanes.has(lane) and is_member(lane)) }

  Lanes { mask: @lanes.mask & Lanes.matching(is_member).mask }
}
