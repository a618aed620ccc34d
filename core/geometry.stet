// Shapes in the caller's own coordinates.

pub type Point = [F64; 3]

// An axis-aligned box, which includes its faces. It may be flat, or a single point.
pub data Bounds { low: Point, high: Point }

// This is false if a coordinate is NaN.
pub fn Bounds.is_ordered(self) -> Bool {
  @low[0] <= @high[0] and @low[1] <= @high[1] and @low[2] <= @high[2]
}

pub fn Bounds.is_finite(self) -> Bool { is_finite(@low) and is_finite(@high) }

pub fn Bounds.contains(self, other: Bounds) -> Bool {
  [0, 1, 2].all(axis => @low[axis] <= other.low[axis] and other.high[axis] <= @high[axis])
}

// Boxes that only touch count as overlapping.
pub fn Bounds.overlaps(self, other: Bounds) -> Bool {
  [0, 1, 2].all(axis => @low[axis] <= other.high[axis] and other.low[axis] <= @high[axis])
}

pub fn Bounds.union(self, other: Bounds) -> Bounds {
  Bounds {
    low: per_axis(axis => min(@low[axis], other.low[axis])),
    high: per_axis(axis => max(@high[axis], other.high[axis])),
  }
}

// Returns what two overlapping boxes have in common.
pub fn Bounds.clipped_to(self, other: Bounds) -> Bounds {
  Bounds {
    low: per_axis(axis => max(@low[axis], other.low[axis])),
    high: per_axis(axis => min(@high[axis], other.high[axis])),
  }
}

pub type Axis = Int where 0 <= it < 3

pub inline fn per_axis<T>(value: fn(Axis) -> T) -> [T; 3] { [value(0), value(1), value(2)] }

fn is_finite(point: Point) -> Bool { point.all(x => x.is_finite()) }
