// Snaps the caller's boxes outward to a grid of cubic cells, so that all coding is in integers.
//
// A cell's size is a power of two, and its edges are multiples of that. So every edge is exactly an
// F64, and no rounding error can move one to the wrong side of a part.
import ./geometry { Axis, Bounds, per_axis }
import ./span { Cell, Span, grid_bits }

const last_cell = (1 << grid_bits) - 1

pub data GridBox { spans: [Span; 3] }

pub fn GridBox.contains(self, other: GridBox) -> Bool {
  [0, 1, 2].all(axis => @spans[axis].contains(other.spans[axis]))
}

pub inline fn GridBox.union(self, other: GridBox) -> GridBox {
  GridBox {
    spans: per_axis(axis => Span {
      low: min(@spans[axis].low, other.spans[axis].low),
      high: max(@spans[axis].high, other.spans[axis].high),
    }),
  }
}

// Returns half of the surface area. The chance that a random line meets a box is in proportion.
pub inline fn GridBox.area(self) -> F64 {
  [x, y, z] = per_axis(axis => F64(@spans[axis].high - @spans[axis].low + 1))
  x * y + y * z + z * x
}

// `origin` is where cell 0 starts, as a whole number of cells from the caller's zero.
pub type Grid {
  pub readonly model: Bounds,
  pub readonly cell_size: F64,
  pub readonly cells_per_unit: F64,
  origin: [F64; 3],
}

// Returns a grid that covers a finite model.
pub fn Grid.new(model: Bounds) -> Grid {
  var least_size = F64.smallest_normal()
  for axis in 0..3 {
    // The ends are halved first, since their difference could overflow.
    half_length = model.high[axis] / 2.0 - model.low[axis] / 2.0
    least_size = max(least_size, half_length / F64(last_cell >> 1))

    // An edge is only exact if it's under 2^53 cells from zero.
    least_size = max(least_size, model.low[axis].abs() / F64(1 << 52))
  }

  (_, exponent) = least_size.frexp()
  cell_size = F64(1).ldexp(exponent)
  at_zero = Grid { model, cell_size, cells_per_unit: 1.0 / cell_size, origin: [0.0; 3] }
  Grid { ..at_zero, origin: per_axis(axis => at_zero.cells_from_zero(model.low[axis])) }
}

// Returns a coordinate in cells. Rounding may move it onto a cell's edge, but never past one.
pub inline fn Grid.position(self, axis: Axis, x: F64) -> F64 { x * @cells_per_unit - @origin[axis] }

// Returns the fewest cells that cover a part. A cell includes both of its edges, so a part that
// ends on a round number doesn't spill into the next cell, which would cost it a whole step.
pub inline fn Grid.covering(self, part: Bounds) -> GridBox {
  GridBox {
    spans: per_axis(axis => {
      low = @last_cell_at(axis, part.low[axis])
      Span { low, high: max(low, @first_cell_at(axis, part.high[axis])) }
    }),
  }
}

// Returns all the cells that a region touches. It has to overlap the model, and may reach beyond
// it.
pub inline fn Grid.touching(self, region: Bounds) -> GridBox {
  GridBox {
    spans: per_axis(axis => Span {
      low: @first_cell_at(axis, region.low[axis]),
      high: @last_cell_at(axis, region.high[axis]),
    }),
  }
}

// Returns the coordinate at which a cell starts.
inline fn Grid.edge(self, axis: Axis, cell: i32) -> F64 { (F64(cell) + @origin[axis]) * @cell_size }

pub fn Grid.bounds_of(self, box: GridBox) -> Bounds {
  Bounds {
    low: per_axis(axis => @edge(axis, box.spans[axis].low)),
    high: per_axis(axis => @edge(axis, box.spans[axis].high + 1)),
  }
}

// A coordinate on an edge is in two cells. One that's off the grid gets the nearest.
pub inline fn Grid.first_cell_at(self, axis: Axis, x: F64) -> Cell {
  next_edge = -@cells_from_zero(-x)
  i32((next_edge - @origin[axis] - 1.0).to_int_clamped(0, last_cell))
}

pub inline fn Grid.last_cell_at(self, axis: Axis, x: F64) -> Cell {
  i32((@cells_from_zero(x) - @origin[axis]).to_int_clamped(0, last_cell))
}

inline fn Grid.cells_from_zero(self, x: F64) -> F64 {
  cells = (x * @cells_per_unit).floor()

  // The product is exact unless it underflows, which turns a tiny negative one into zero.
  if cells * @cell_size > x { cells - 1.0 } else { cells }
}
