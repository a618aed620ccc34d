// Draws models, and the points, boxes and lines in them. Lengths are in meters.
import citybox { Bounds, Point, Ray }
import math { tau }
import random { Rng }
import ../../core/geometry { per_axis }
import ../../demo/city { City }
import ./fixtures { box_at, middle_of }
import ./town { Town }

// Returns boxes of one size, whose low corners are anywhere in a site.
pub fn scattered(edit rng: Rng, count: Size, site: Bounds, size: Point) -> List<Bounds> {
  List.filled_by(count, _ => box_at(point_in(edit rng, site), size))
}

pub fn point_in(edit rng: Rng, site: Bounds) -> Point {
  var point = site.low
  for axis in 0..3 {
    point[axis] += rng.float() * (site.high[axis] - site.low[axis])
  }

  point
}

// Returns a line of 300 m that starts anywhere in a site, and points any way.
pub fn any_line(edit rng: Rng, site: Bounds) -> Ray {
  Ray(point_in(edit rng, site), any_heading(edit rng), reach: 300.0)
}

// Returns a direction of length 1, whose z is `rise`.
pub fn any_heading_with(edit rng: Rng, rise: F64) -> Point {
  (turn, level) = (rng.float() * tau, (1.0 - rise * rise).sqrt())
  [turn.cos() * level, turn.sin() * level, rise]
}

pub fn any_heading(edit rng: Rng) -> Point {
  any_heading_with(edit rng, rise: 2.0 * rng.float() - 1.0)
}

// Returns a number whose logarithm is drawn evenly.
pub fn any_scale(edit rng: Rng, least: F64, most: F64) -> F64 {
  least * (most / least).pow(rng.float())
}

// Returns segments that come straight down to the middles of drawn parts.
pub fn lines_down_to(edit rng: Rng, parts: [Bounds], height_for: fn(Bounds) -> F64) -> List<Ray> {
  List.filled_by(2000, _ => {
    part = parts[rng.below(parts.size)]
    [x, y, z] = middle_of(part)
    Ray.between([x, y, z + height_for(part)], [x, y, z])
  })
}

// Returns cubes in rows along x, and then y, and then z, whose corners are `step` apart.
pub fn lattice(corner: Point, counts: [Size; 3], step: F64, side: F64) -> List<Bounds> {
  [columns, rows, floors] = counts
  List.filled_by(columns * rows * floors, i => {
    place = [i % columns, i / columns % rows, i / (columns * rows)]
    box_at(per_axis(axis => corner[axis] + step * F64(place[axis])), [side; 3])
  })
}

// Returns a block or a sheet of about `count` points or cubes, row by row, somewhere over a spot.
pub fn any_group(edit rng: Rng, spot: Point, width: F64, count: F64) -> List<Bounds> {
  is_sheet = rng.chance(0.5)
  row = count.pow(if is_sheet { 0.5 } else { 1.0 / 3.0 }).to_int() else panic("a count is finite")
  step = width / F64(row)
  corner = per_axis(axis => spot[axis] - width * rng.float())
  side = step * [0.0, 0.01, 0.5][rng.below(3)]
  cells = lattice(corner, [row, row, if is_sheet { 1 } else { row }], step, step)
  cells.map(cell => box_at(point_in(edit rng, cell), [side; 3]))
}

// Returns some of the surveyed city or of the demo's, or scattered cubes.
pub fn any_site(edit rng: Rng) -> List<Bounds> {
  part_count = rng.between(100_000, 500_000)
  match rng.below(3) {
    0 => Town((part_count / town.parts_per_plot).isqrt()).boxes
    1 => City(part_count).boxes
    else => scattered(edit rng, part_count, box_at([0.0; 3], [600.0; 3]), [1.0; 3])
  }
}
