// The boxes of one node's children, with a vector lane for each.
import masks
import ./geometry { Axis, per_axis }
import ./grid { GridBox }
import ./span { Span, span_or_zero }

pub const fan_out = 16

pub type ChildCount = u8 where 1 <= it <= fan_out
pub type Lane = Int where 0 <= it < fan_out

pub type Cells = [i32; fan_out]
pub type Coordinates = [F64; fan_out]

// These are indexed by axis, and then by lane.
pub data Row { low: [Cells; 3] = [[0; fan_out]; 3], high: [Cells; 3] = [[0; fan_out]; 3] }

// Each lane has a box that's inside `parent`.
pub spec fn Row.is_within(self, parent: GridBox) -> Bool {
  every axis in 0..3 {
    every lane in 0..fan_out {
      parent.spans[axis].low <= @low[axis][lane] <= @high[axis][lane] <= parent.spans[axis].high
    }
  }
}

// The proofs don't follow the boxes through the grouping, so the packing checks them with this.
pub inline fn Row.check_within(self, parent: GridBox) {
  claim @is_within(parent)

  for axis in 0..3 {
    (low, high, room) = (@low[axis], @high[axis], parent.spans[axis])
    inside = Lanes.matching(
      lane => (room.low <= low[lane]) & (low[lane] <= high[lane]) & (high[lane] <= room.high)
    )
    if not inside.is_full() { panic("a box is outside its parent's") }
  }
}

pub spec fn Row.has(self, lane: Lane, box: GridBox) -> Bool {
  every axis in 0..3 {
    @low[axis][lane] == box.spans[axis].low and @high[axis][lane] == box.spans[axis].high
  }
}

// A lane's cells are all on the grid, and include a box's.
pub spec fn Row.surrounds(self, lane: Lane, box: GridBox) -> Bool {
  every axis in 0..3 {
    box.spans[axis].is_between(@low[axis][lane], @high[axis][lane])
  }
}

// The boxes of the first lanes.
pub spec fn Row.list(self, count: ChildCount) -> [GridBox] {
  claim result.size == count and every lane in 0..Int(count) { result[lane] == @box(lane) }

  range_list(0, count).map(lane => @box(lane.clamp(0, fan_out - 1)))
}

// A lane's box, if it has one.
pub spec fn Row.box(self, lane: Lane) -> GridBox {
  GridBox { spans: [@span(0, lane), @span(1, lane), @span(2, lane)] }
}

spec fn Row.span(self, axis: Axis, lane: Lane) -> Span {
  span_or_zero(@low[axis][lane], @high[axis][lane])
}

// Returns the part of a lane's box that's inside its parent.
pub inline fn Row.box_within(self, lane: Lane, parent: GridBox) -> GridBox {
  GridBox {
    spans: per_axis(axis => Span {
      low: max(@low[axis][lane], parent.spans[axis].low),
      high: min(@high[axis][lane], parent.spans[axis].high),
    }),
  }
}

pub inline fn Row.put(edit self, lane: Lane, box: GridBox) {
  for axis, span in box.spans {
    (@low[axis][lane], @high[axis][lane]) = (span.low, span.high)
  }
}

// A set of lanes, with a bit for each.
pub data Lanes { mask: u32 where it < 1 << fan_out }

pub spec fn Lanes.has(self, lane: Int) -> Bool { has_bit(@mask, lane) }

pub inline fn Lanes.matching(is_member: pure fn(Lane) -> Bool) -> Lanes {
  claim every lane in 0..fan_out { result.has(lane) == is_member(lane) }

  Lanes { mask: masks.bitmask_x16(is_member) }
}

// How many of the lanes come before this one.
pub spec fn Lanes.place_of(self, lane: Lane) -> Int {
  (@mask & ((u32(1) << lane) - 1)).count_ones()
}

pub inline fn Lanes.first(count: ChildCount) -> Lanes {
  claim every lane in 0..fan_out { result.has(lane) == (lane < count) }
  claim every lane in 0..fan_out { lane >= count or result.place_of(lane) == lane }

  Lanes { mask: (u32(1) << count) - 1 }
}

pub inline fn Lanes.is_full(self) -> Bool { @mask == 0xffff }

pub inline fn Lanes.size(self) -> Int {
  claim every lane in 0..fan_out {
    if @has(lane) { 0 <= @place_of(lane) < result }
  }

  @mask.count_ones()
}

pub inline fn Lanes.below(self, count: ChildCount) -> Lanes {
  claim every lane in 0..fan_out { result.has(lane) == (@has(lane) and lane < count) }

  Lanes { mask: @mask & Lanes.first(count).mask }
}

pub inline fn Lanes.lowest(self) -> Lane? {
  claim if result is some(lane) {
    @has(lane)
  } else {
    every lane in 0..fan_out { not @has(lane) }
  }

  if @mask == 0 { none } else { @mask.trailing_zeros() }
}

pub inline fn Lanes.without(self, lane: Lane) -> Lanes {
  claim every other in 0..fan_out { result.has(other) == (@has(other) and other != lane) }

  Lanes { mask: @mask & ~(u32(1) << lane) }
}

pub Lanes is Iterator {
  fn next(edit self) -> Lane? {
    if @mask == 0 { return none }
    lane = @mask.trailing_zeros()
    @mask &= @mask - 1
    lane
  }
}
