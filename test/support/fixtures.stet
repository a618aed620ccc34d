// The plain boxes and trees that checks are made of. Nothing here is random.
import citybox { Bounds, Point, Ray, Tree }
import ../../core/geometry { per_axis }

pub fn cube(low: F64, high: F64) -> Bounds { Bounds { low: [low; 3], high: [high; 3] } }

pub fn box_at(corner: Point, size: Point) -> Bounds {
  Bounds { low: corner, high: [corner[0] + size[0], corner[1] + size[1], corner[2] + size[2]] }
}

pub fn box_around(parts: [Bounds]) -> Bounds {
  var box = parts[0]
  for part in parts { box = box.union(part) }
  box
}

pub fn middle_of(box: Bounds) -> Point { per_axis(axis => (box.low[axis] + box.high[axis]) / 2.0) }

pub fn at_three_bits(parts: [Bounds], samples: [Ray] = []) -> Tree {
  Tree(parts, citybox.budget_for(parts.size, 3), samples)
}
