// Puts a box in 32-bit floats, measured from an origin. It's rounded outward, like the packed
// boxes, so that it still contains its part.
import ./geometry { Bounds, Point, length_between, per_axis }

// The sides of the box that has no points, from any origin.
pub const empty = [far, far, far, -far, -far, -far]
const far = F32.infinity()

// Returns a finite box's lows and then its highs, each less a finite origin.
pub inline fn sides_from(origin: Point, box: Bounds) -> [F32; 6] {
  claim if box.is_finite() and origin.all(x => x.is_finite()) {
    every side in result { not side.is_nan() }
  }

  low = per_axis(axis => rounded_down(origin[axis], box.low[axis]))

  // Subtracting from zero, unlike negating, never gives -0.
  high = per_axis(axis => 0.0 - rounded_down(box.high[axis], origin[axis]))
  [low[0], low[1], low[2], high[0], high[1], high[2]]
}

// Returns the highest F32 that isn't above the exact `to - from`.
inline fn rounded_down(from: F64, to: F64) -> F32 {
  // The F64 difference is itself rounded, and may land on an F32 that the exact one is just under.
  (difference, left_out) = length_between(from, to)
  nearest = F32(difference)
  is_above = F64(nearest) > difference or (F64(nearest) == difference and left_out < 0.0)
  if is_above { nearest.nextafter(-far) } else { nearest }
}
