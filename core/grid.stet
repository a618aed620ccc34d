// Snaps the caller's boxes outward to a grid of cubic cells, so that all coding is in integers.
//
// A cell's size is a power of two, and its edges are multiples of that. So every edge is exactly an
// F64, and scaling a coordinate finds its cell, unless that underflows. The proofs don't rest on
// this: each cell that's found is compared with its own edges.
import ./geometry { Axis, Bounds, per_axis }
import ./row { Cells, Coordinates, Lanes, fan_out }
import ./span { Cell, Span, grid_bits }

const last_cell = (1 << grid_bits) - 1

pub data GridBox { spans: [Span; 3] }

pub const first_cell = GridBox { spans: [Span { low: 0, high: 0 }; 3] }

pub fn GridBox.contains(self, other: GridBox) -> Bool {
  [0, 1, 2].all(axis => @spans[axis].contains(other.spans[axis]))
}

pub inline fn GridBox.corner(self) -> [i32; 3] { per_axis(axis => @spans[axis].low) }

pub spec fn GridBox.overlaps(self, other: GridBox) -> Bool {
  every axis in 0..3 {
    @spans[axis].low <= other.spans[axis].high and other.spans[axis].low <= @spans[axis].high
  }
}

pub inline fn GridBox.union(self, other: GridBox) -> GridBox {
  GridBox {
    spans: per_axis(axis => Span {
      low: min(@spans[axis].low, other.spans[axis].low),
      high: max(@spans[axis].high, other.spans[axis].high),
    }),
  }
}

// Returns half of the surface area. The chance that a random line meets a box is in proportion.
pub inline fn GridBox.area(self) -> F64 {
  [x, y, z] = per_axis(axis => F64(@spans[axis].high - @spans[axis].low + 1))
  x * y + y * z + z * x
}

// `origin` is where cell 0 starts, as a whole number of cells from the caller's zero.
pub type Grid {
  pub readonly model: Bounds,
  pub readonly cell_size: F64,
  pub readonly cells_per_unit: F64,
  origin: [F64; 3],
} where cell_size > 0.0, cell_size.is_finite(), covers(model, cell_size, origin)

fn covers(model: Bounds, cell_size: F64, origin: [F64; 3]) -> Bool {
  [0, 1, 2].all(axis => {
    origin[axis].is_finite()
      and edge_at(0, origin[axis], cell_size) <= model.low[axis]
      and model.high[axis] <= edge_at(last_cell + 1, origin[axis], cell_size)
  })
}

inline fn edge_at(cell: i32, origin: F64, cell_size: F64) -> F64 {
  (F64(cell) + origin) * cell_size
}

// Returns a grid that covers a finite model.
pub fn Grid.new(model: Bounds) -> Grid {
  claim identical(result.model, model)

  var least_size = F64.smallest_normal()
  for axis in 0..3 {
    // The ends are halved first, since their difference could overflow.
    half_length = model.high[axis] / 2.0 - model.low[axis] / 2.0
    least_size = max(least_size, half_length / F64(last_cell >> 1))

    // An edge is only exact if it's under 2^53 cells from zero.
    least_size = max(least_size, model.low[axis].abs() / F64(1 << 52))
  }

  (_, exponent) = least_size.frexp()
  cell_size = F64(1).ldexp(exponent)
  origin = per_axis(axis => {
    cells = (model.low[axis] / cell_size).floor()

    // The quotient is exact unless it underflows, which turns a tiny negative one into zero.
    if cells * cell_size > model.low[axis] { cells - 1.0 } else { cells }
  })

  // allow(slow-guard): it only loops over the three axes.
  Grid { model, cell_size, cells_per_unit: 1.0 / cell_size, origin }
}

// Returns a coordinate in cells. Rounding may move it onto a cell's edge, but never past one.
pub inline fn Grid.position(self, axis: Axis, x: F64) -> F64 { x * @cells_per_unit - @origin[axis] }

// Some cells reach from `low` to `high`, or else as far toward them as the grid goes.
pub spec fn Grid.reaches(self, axis: Axis, first: Int, last: Int, low: F64, high: F64) -> Bool {
  0 <= first <= last <= last_cell
    and (first == 0 or not (low < @edge(axis, i32(first))))
    and (last == last_cell or not (high > @edge(axis, i32(last + 1))))
}

pub spec fn Grid.is_covered(self, part: Bounds, box: GridBox) -> Bool {
  every axis in 0..3 {
    @reaches(axis, box.spans[axis].low, box.spans[axis].high, part.low[axis], part.high[axis])
  }
}

// Returns the fewest cells that cover a part. A cell includes both of its edges, so a part that
// ends on a round number doesn't spill into the next cell, which would cost it a whole step.
pub inline fn Grid.covering(self, part: Bounds) -> GridBox {
  claim @is_covered(part, result)

  GridBox { spans: per_axis(axis => @span_of(axis, part.low[axis], part.high[axis])) }
}

inline fn Grid.span_of(self, axis: Axis, low: F64, high: F64) -> Span {
  claim never panics
  claim terminates
  claim @reaches(axis, result.low, result.high, low, high)

  first = @likely_last_cell(axis, low)
  last = max(first, @likely_first_cell(axis, high))
  if @is_right(axis, first, last, low, high) {
    Span { low: first, high: last }
  } else {
    @sure_span(axis, low, high)
  }
}

inline fn Grid.is_right(self, axis: Axis, first: i32, last: i32, low: F64, high: F64) -> Bool {
  (@edge(axis, first) <= low) & (high <= @edge(axis, last + 1))
}

fn Grid.sure_span(self, axis: Axis, low: F64, high: F64) -> Span {
  claim @reaches(axis, result.low, result.high, low, high)

  (first, last) = (@last_cell_at(axis, low), @first_cell_at(axis, high))
  proof @edges_rise(axis, last + 1, max(first, last) + 1)
  Span { low: first, high: max(first, last) }
}

// This is `span_of` for each lane, but it returns false if any lane needs the slow way.
pub inline fn Grid.try_spans(
  self,
  axis: Axis,
  lows: Coordinates,
  highs: Coordinates,
  edit first: Cells,
  edit last: Cells,
) -> Bool {
  claim if result {
    every lane in 0..fan_out {
      span = @span_of(axis, lows[lane], highs[lane])
      first[lane] == span.low and last[lane] == span.high
    }
  }

  for lane in 0..fan_out { first[lane] = @likely_last_cell(axis, lows[lane]) }
  for lane in 0..fan_out {
    last[lane] = max(first[lane], @likely_first_cell(axis, highs[lane]))
  }

  var starts = [0.0; fan_out], ends = [0.0; fan_out]
  for lane in 0..fan_out { starts[lane] = @edge(axis, first[lane]) }
  for lane in 0..fan_out { ends[lane] = @edge(axis, last[lane] + 1) }
  right = Lanes.matching(lane => (starts[lane] <= lows[lane]) & (highs[lane] <= ends[lane]))
  right.is_full()
}

// Returns all the cells that a region touches. It has to overlap the model, and may reach beyond
// it.
pub inline fn Grid.touching(self, region: Bounds) -> GridBox {
  GridBox { spans: per_axis(axis => @touched_span(axis, region.low[axis], region.high[axis])) }
}

inline fn Grid.touched_span(self, axis: Axis, low: F64, high: F64) -> Span {
  require low <= high

  claim never panics
  claim terminates
  claim result.low == @first_cell_at(axis, low) and result.high == @last_cell_at(axis, high)

  (first, last) = (@first_cell_at(axis, low), @last_cell_at(axis, high))
  prove first <= last by {
    if first > last { @edges_rise(axis, last + 1, first) }
  }

  Span { low: first, high: last }
}

// Returns the coordinate at which a cell starts.
inline fn Grid.edge(self, axis: Axis, cell: i32) -> F64 { edge_at(cell, @origin[axis], @cell_size) }

// Returns the part of the model that's in some cells.
pub fn Grid.bounds_of(self, box: GridBox) -> Bounds {
  Bounds {
    low: per_axis(axis => @edge(axis, box.spans[axis].low)),
    high: per_axis(axis => @edge(axis, box.spans[axis].high + 1)),
  }.clipped_to(@model)
}

// A coordinate on an edge is in two cells. One that's off the grid gets the nearest.
inline fn Grid.first_cell_at(self, axis: Axis, x: F64) -> Cell {
  claim result == 0 or not (x <= @edge(axis, result))
  claim result == last_cell or not (x > @edge(axis, result + 1))

  var cell = @likely_first_cell(axis, x)
  while cell > 0 and x <= @edge(axis, cell) { cell -= 1 }
  while cell < last_cell and x > @edge(axis, cell + 1) { cell += 1 }

  cell
}

inline fn Grid.last_cell_at(self, axis: Axis, x: F64) -> Cell {
  claim result == 0 or not (x < @edge(axis, result))
  claim result == last_cell or not (x >= @edge(axis, result + 1))

  var cell = @likely_last_cell(axis, x)
  while cell > 0 and x < @edge(axis, cell) { cell -= 1 }
  while cell < last_cell and x >= @edge(axis, cell + 1) { cell += 1 }

  cell
}

// These are only wrong if the product underflows, and then by one cell.
inline fn Grid.likely_first_cell(self, axis: Axis, x: F64) -> Cell {
  i32(((x * @cells_per_unit).ceil() - @origin[axis] - 1.0).to_int_clamped(0, last_cell))
}

inline fn Grid.likely_last_cell(self, axis: Axis, x: F64) -> Cell {
  i32(((x * @cells_per_unit).floor() - @origin[axis]).to_int_clamped(0, last_cell))
}

pub proof fn Grid.edges_rise(self, axis: Axis, low: i32, high: i32) {
  require low <= high

  claim @edge(axis, low) <= @edge(axis, high)
}

// A part's cells give a box that contains it, and so do any cells around those.
pub proof fn Grid.cells_contain(self, part: Bounds, box: GridBox) {
  require @model.contains(part), @is_covered(part, box)

  claim @bounds_of(box).contains(part)

  prove every axis in 0..3 {
    @edge(axis, box.spans[axis].low) <= part.low[axis]
      and part.high[axis] <= @edge(axis, box.spans[axis].high + 1)
  } by {
    @edges_rise(axis, box.spans[axis].low, box.spans[axis].high + 1)
  }
}

pub proof fn Grid.more_cells_cover(self, part: Bounds, tight: GridBox, loose: GridBox) {
  require @is_covered(part, tight), loose.contains(tight)

  claim @is_covered(part, loose)

  prove every axis in 0..3 {
    @reaches(axis, loose.spans[axis].low, loose.spans[axis].high, part.low[axis], part.high[axis])
  } by {
    @edges_rise(axis, loose.spans[axis].low, tight.spans[axis].low)
    @edges_rise(axis, tight.spans[axis].high + 1, loose.spans[axis].high + 1)
  }
}

// Fewer cells never give a larger box.
pub proof fn Grid.fewer_cells_shrink(self, tight: GridBox, loose: GridBox) {
  require loose.contains(tight)

  claim @bounds_of(loose).contains(@bounds_of(tight))

  prove every axis in 0..3 {
    @edge(axis, loose.spans[axis].low) <= @edge(axis, tight.spans[axis].low)
      and @edge(axis, tight.spans[axis].high + 1) <= @edge(axis, loose.spans[axis].high + 1)
  } by {
    @edges_rise(axis, loose.spans[axis].low, tight.spans[axis].low)
    @edges_rise(axis, tight.spans[axis].high + 1, loose.spans[axis].high + 1)
  }
}

// A region that touches a decoded box shares a cell with it.
pub proof fn Grid.touches_cells(self, box: GridBox, region: Bounds) {
  require region.is_ordered(), region.overlaps(@bounds_of(box))

  claim region.overlaps(@model)
  claim @touching(region).overlaps(box) by {
    prove every axis in 0..3 {
      box.spans[axis].low <= @last_cell_at(axis, region.high[axis])
        and @first_cell_at(axis, region.low[axis]) <= box.spans[axis].high
    } by {
      (first, last) =
        (@first_cell_at(axis, region.low[axis]), @last_cell_at(axis, region.high[axis]))
      if last < box.spans[axis].low { @edges_rise(axis, last + 1, box.spans[axis].low) }
      if first > box.spans[axis].high { @edges_rise(axis, box.spans[axis].high + 1, first) }
    }
  }
}
