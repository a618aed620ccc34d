// Draws the inputs that tests share.
import citybox { Ray, Tree }
import random { Rng }
import ../../core/bundles
import ../../core/geometry { Bounds, Point, per_axis }
import ../../core/grid { Grid }
import ../../core/grouping { Shape }
import ../../core/hierarchy { Hierarchy }
import ../../core/model { Model }
import ../../core/span { grid_bits }
import ./fixtures { box_around, cube }

// The kinds of coordinates that a model may have.
pub type Terrain = lattice | local | surveyed | microscopic | extreme

const extremes = [0.0, 5e-324, 1e-310, 1e-200, 0.1, 1.0, 3.0, 1e200, 9e307, F64.max_value()]

pub fn coordinate(edit rng: Rng, terrain: Terrain) -> F64 {
  match terrain {
    :lattice => F64(rng.below(9) - 4)  // These make ties, flat boxes and exact touches.
    :local => rng.float() * 200.0 - 100.0
    :surveyed => 5_400_000.0 + rng.float() * 3000.0
    :microscopic => 1.0 + F64(rng.below(40)) * F64.epsilon()
    :extreme => extremes[rng.below(extremes.size)] * if rng.chance(0.5) { 1.0 } else { -1.0 }
  }
}

pub fn point(edit rng: Rng, terrain: Terrain) -> Point {
  per_axis(_ => coordinate(edit rng, terrain))
}

// Half of the boxes are small beside their terrain.
pub fn box(edit rng: Rng, terrain: Terrain) -> Bounds {
  a = point(edit rng, terrain)
  far = point(edit rng, terrain)
  near = per_axis(axis => a[axis] + (far[axis] / 16.0 - a[axis] / 16.0))
  b = if rng.chance(0.5) { far } else { near }
  Bounds {
    low: per_axis(axis => min(a[axis], b[axis])),
    high: per_axis(axis => max(a[axis], b[axis])),
  }
}

pub fn boxes(edit rng: Rng, terrain: Terrain, count: Size) -> List<Bounds> {
  List.filled_by(count, _ => box(edit rng, terrain))
}

// A line through a corner only just touches the box, so any rounding could lose it.
pub fn corner(edit rng: Rng, of: [Bounds]) -> Point {
  part = of[rng.below(of.size)]
  per_axis(axis => if rng.chance(0.5) { part.low[axis] } else { part.high[axis] })
}

// Lists runs of parts that are each inside one box, so that the tree's top is made from bundles.
pub fn buildings(edit rng: Rng, terrain: Terrain, count: Size) -> List<Bounds> {
  var parts = List<Bounds>()
  while parts.size < count {
    outline = box(edit rng, terrain)
    for _ in 0..rng.between(1, 90) {
      var part = outline
      axis = rng.below(3)
      if rng.chance(0.5) {
        part.high[axis] = part.low[axis]
      } else {
        part.low[axis] = part.high[axis]
      }

      parts.push(part)
    }
  }

  parts
}

// Returns a budget from the least that's accepted to a little more than can be used.
pub fn any_budget(edit rng: Rng, part_count: Size) -> Int {
  least = citybox.budget_for(part_count, 1)
  least + rng.below(citybox.budget_for(part_count, 8) - least + 20)
}

pub fn any_sight_lines(edit rng: Rng, terrain: Terrain) -> List<Ray> {
  List.filled_by(rng.below(3) * 10, _ => Ray(point(edit rng, terrain), point(edit rng, :lattice)))
}

pub fn any_tree(edit rng: Rng, terrain: Terrain, parts: [Bounds]) -> Tree {
  sight_lines = any_sight_lines(edit rng, terrain)
  Tree(parts, any_budget(edit rng, parts.size), sight_lines)
}

// Returns random parts, whose lengths have every order of magnitude.
pub fn parts(edit rng: Rng, count: Size) -> List<Bounds> {
  cells = 1 << rng.below(grid_bits + 1)
  List.filled_by(count, _ => {
    low = per_axis(_ => rng.below(cells))
    high = per_axis(axis => low[axis] + 1 + (rng.below(cells - low[axis]) >> rng.below(12)))
    Bounds { low: per_axis(axis => F64(low[axis])), high: per_axis(axis => F64(high[axis])) }
  })
}

pub fn hierarchy(of: Model, shape: Shape) -> Hierarchy {
  grouping.group(of, bundles.of(of.parts) else panic("a part is bad"), shape)
}

// A cell is about one unit, however small the parts are, so that some boxes are only a few cells.
pub fn model(all: [Bounds]) -> Model {
  Model { parts: all, grid: Grid(box_around([cube(0.0, F64((1 << grid_bits) - 4))] + all)) }
}
