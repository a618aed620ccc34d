// The plain boxes and trees that checks are made of. Nothing here is random.
import citybox { Bits, Bounds, Change, EditError, Point, Ray, Tree }
import ../../core/geometry { per_axis }

// This budget is enough for anything.
pub const plenty = Int.max_value()

pub fn cube(low: F64, high: F64) -> Bounds { Bounds { low: [low; 3], high: [high; 3] } }

pub fn spot(x: F64, y: F64 = 0.0) -> Bounds { Bounds { low: [x, y, 0.0], high: [x, y, 0.0] } }

pub fn box_at(corner: Point, size: Point) -> Bounds {
  Bounds { low: corner, high: [corner[0] + size[0], corner[1] + size[1], corner[2] + size[2]] }
}

pub fn box_around(parts: [Bounds]) -> Bounds {
  var box = parts[0]
  for part in parts { box = box.union(part) }
  box
}

pub fn middle_of(box: Bounds) -> Point { per_axis(axis => (box.low[axis] + box.high[axis]) / 2.0) }

// Returns a box that's larger by `margin` on every side.
pub fn widened(box: Bounds, margin: F64) -> Bounds {
  Bounds {
    low: per_axis(axis => box.low[axis] - margin),
    high: per_axis(axis => box.high[axis] + margin),
  }
}

pub fn shifted(box: Bounds, step: Point) -> Bounds {
  Bounds {
    low: per_axis(axis => box.low[axis] + step[axis]),
    high: per_axis(axis => box.high[axis] + step[axis]),
  }
}

// Cube i starts at 2 × i on the x axis.
pub fn unit_cube(i: Int) -> Bounds { box_at([F64(2 * i), 0.0, 0.0], [1.0; 3]) }

pub fn unit_cubes(count: Size) -> List<Bounds> { List.filled_by(count, unit_cube) }

// These are further apart. Part i starts at 10 × i.
pub fn street(count: Size) -> List<Bounds> { List.filled_by(count, i => unit_cube(5 * i)) }

// Adds a point at each part's corner. At most half are then specks, so a far part is accepted.
pub fn with_corners(parts: [Bounds]) -> List<Bounds> {
  parts + parts.map(part => Bounds { low: part.low, high: part.low })
}

pub fn numbers_where(boxes: [Bounds], is_wanted: fn(Bounds) -> Bool) -> List<Int> {
  List.filled_by(boxes.size, i => i).filter(number => is_wanted(boxes[number]))
}

// Builds a tree of the first unit cubes.
pub fn row_of(count: Size, bits: Bits = 3) -> Tree {
  Tree(unit_cubes(count), citybox.budget_for(count, bits))
}

pub fn at_three_bits(parts: [Bounds], samples: [Ray] = []) -> Tree {
  Tree(parts, citybox.budget_for(parts.size, 3), samples)
}

// Returns the far part that a build names, or none if it succeeds.
pub fn blamed_in(parts: [Bounds]) -> Int? {
  _ = at_three_bits(parts) catch :far_part(number) { return number }
  none
}

// Returns the failure of an edit that has to fail.
pub fn refusal_of(edit tree: Tree, changes: [Change], budget: Int) -> EditError {
  tree.apply(changes, budget) catch refusal { return refusal }
  panic("an edit wasn't refused")
}

// A failure for a test's own function to give.
pub data MeshMissing {}
