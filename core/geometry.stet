// Shapes in the caller's own coordinates.

pub type Point = [F64; 3]

// An axis-aligned box, which includes its faces. It may be flat, or a single point.
pub data Bounds { low: Point, high: Point }

// The box that has no points.
pub const empty = Bounds { low: [F64.infinity(); 3], high: [-F64.infinity(); 3] }

// This is false if a coordinate is NaN.
pub fn Bounds.is_ordered(self) -> Bool {
  @low[0] <= @high[0] and @low[1] <= @high[1] and @low[2] <= @high[2]
}

pub fn Bounds.is_finite(self) -> Bool { is_finite(@low) and is_finite(@high) }

// A build or an edit only takes a box that's good. This isn't a method, since callers see those.
pub inline fn is_good(part: Bounds) -> Bool { part.is_finite() and part.is_ordered() }

pub fn Bounds.contains(self, other: Bounds) -> Bool {
  [0, 1, 2].all(axis => @low[axis] <= other.low[axis] and other.high[axis] <= @high[axis])
}

// Boxes that only touch count as overlapping.
pub fn Bounds.overlaps(self, other: Bounds) -> Bool {
  [0, 1, 2].all(axis => @low[axis] <= other.high[axis] and other.low[axis] <= @high[axis])
}

pub inline fn Bounds.union(self, other: Bounds) -> Bounds {
  claim if @is_ordered() and other.is_ordered() { result.contains(self) and result.contains(other) }

  Bounds {
    low: per_axis(axis => lesser(@low[axis], other.low[axis])),
    high: per_axis(axis => greater(@high[axis], other.high[axis])),
  }
}

// Returns what two overlapping boxes have in common.
pub fn Bounds.clipped_to(self, other: Bounds) -> Bounds {
  Bounds {
    low: per_axis(axis => max(@low[axis], other.low[axis])),
    high: per_axis(axis => min(@high[axis], other.high[axis])),
  }
}

// The points origin + t × direction, for each t from 0 to `reach`, including both.
pub type Ray { pub readonly origin: Point, pub readonly direction: Point, pub readonly reach: F64 }
  where reach >= 0.0

pub data BadRay {}

pub BadRay is Shown {
  fn text(self) -> Text {
    "a ray needs a finite origin and direction, and a reach of at least 0"
  }
}

// The direction may have any length. If that's zero, the ray is a single point.
pub fn Ray.new(origin: Point, direction: Point, reach: F64 = F64.infinity()) -> Ray fails BadRay {
  if not (is_finite(origin) and is_finite(direction) and reach >= 0.0) { fail BadRay {} }
  Ray { origin, direction, reach: if direction.all(x => x == 0.0) { 0.0 } else { reach } }
}

// Returns the line that stops at `to`, where t is 1.
pub fn Ray.between(from: Point, to: Point) -> Ray fails BadRay {
  Ray(from, per_axis(axis => to[axis] - from[axis]), 1.0)
}

// The nearest F64 to a length, and what that leaves out. These are in the order of the lengths.
pub type Length = (F64, F64)

// The length is negative if `high` is below `low`. If it's too long for an F64, the two are
// opposite infinities.
pub fn length_between(low: F64, high: F64) -> Length {
  // With the larger term first, nothing after the sum is rounded.
  (large, small) = if high.abs() >= low.abs() { (high, -low) } else { (-low, high) }
  sum = large + small
  (sum, small - (sum - large))
}

pub type Axis = Int where 0 <= it < 3

pub inline fn per_axis<T>(value: fn(Axis) -> T) -> [T; 3] { [value(0), value(1), value(2)] }

// For floats these are one instruction each, where `min` and `max` take more to handle a NaN.
pub inline fn lesser<T: Ordered + Plain>(a: T, b: T) -> T {
  if a < b { a } else { b }
}

pub inline fn greater<T: Ordered + Plain>(a: T, b: T) -> T {
  if a > b { a } else { b }
}

fn is_finite(point: Point) -> Bool { point.all(x => x.is_finite()) }
