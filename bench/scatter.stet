// Draws points, boxes and lines that are spread evenly through a site. Lengths are in meters.
import citybox { Bounds, Point, Ray }
import math { tau }
import random { Rng }

pub fn box_at(corner: Point, size: Point) -> Bounds {
  Bounds { low: corner, high: [corner[0] + size[0], corner[1] + size[1], corner[2] + size[2]] }
}

// Returns boxes of one size, whose low corners are anywhere in a site.
pub fn scattered(edit rng: Rng, count: Size, site: Bounds, size: Point) -> List<Bounds> {
  List.filled_by(count, _ => box_at(point_in(edit rng, site), size))
}

pub fn point_in(edit rng: Rng, site: Bounds) -> Point {
  var point = site.low
  for axis in 0..3 {
    point[axis] += rng.float() * (site.high[axis] - site.low[axis])
  }

  point
}

// Returns a line of 300 m that starts anywhere in a site, and points any way.
pub fn any_line(edit rng: Rng, site: Bounds) -> Ray {
  Ray(point_in(edit rng, site), heading(edit rng, 2.0 * rng.float() - 1.0), reach: 300.0)
}

// Returns a direction of length 1 that rises at this rate.
pub fn heading(edit rng: Rng, rise: F64) -> Point {
  (turn, level) = (rng.float() * tau, (1.0 - rise * rise).sqrt())
  [turn.cos() * level, turn.sin() * level, rise]
}
