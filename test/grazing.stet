// Compares rays and picks with exact arithmetic, on a model that's large enough for a deep tree.
//
// Every coordinate is a whole number of units, so many boxes decode exactly. Each ray passes
// through a part's corner, where only the ray test's own margin can save the hit.
import citybox { Bounds, Hit, Point, Ray, Tree }
import random { Rng }
import ../core/geometry { per_axis }
import ./support/measure { confirm }

const part_count = 200_000
const rays_per_tree = 150

type Whole = [Int; 3]

data Block { low: Whole, high: Whole }

// It ends at `steps` times its direction, or else goes on for ever.
data Line { origin: Whole, direction: Whole, steps: Int? }

// `bottom` is positive.
data Fraction { top: Int, bottom: Int }

fn Fraction.is_below(self, other: Fraction) -> Bool {
  i128(@top) * i128(other.bottom) < i128(other.top) * i128(@bottom)
}

fn main() {
  var rng = random.new(1)

  // In the widest model a unit is one cell, so distances need more bits than an F32 has.
  for (width, unit, bits) in [
    (300, 1.0, 8),
    (300, 0.125, 1),
    (1_000_000_000, F64(1).ldexp(-600), 8),
  ] {
    blocks = clumps(edit rng, width)
    parts =
      blocks.map(block => Bounds { low: scaled(block.low, unit), high: scaled(block.high, unit) })
    tree = Tree(parts, citybox.budget_for(part_count, bits))
    for _ in 0..rays_per_tree { check(tree, blocks, unit, grazing_line(edit rng, blocks)) }
  }
}

fn clumps(edit rng: Rng, width: Int) -> List<Block> {
  var blocks = List<Block>()
  while blocks.size < part_count {
    middle = per_axis(_ => rng.below(width))
    for _ in 0..100 {
      low = per_axis(axis => middle[axis] + rng.below(40))
      blocks.push(Block { low, high: per_axis(axis => low[axis] + rng.below(4)) })
    }
  }

  blocks
}

// Its origin is up to 2^52 units from the corner, and it may end just there.
fn grazing_line(edit rng: Rng, blocks: [Block]) -> Line {
  block = blocks[rng.below(blocks.size)]
  corner = per_axis(axis => if rng.chance(0.5) { block.low[axis] } else { block.high[axis] })
  fastest = 1 << rng.between(1, 26)
  direction = per_axis(_ => rng.between(-fastest, fastest))
  steps = rng.below(1 << rng.between(0, 26))
  origin = per_axis(axis => corner[axis] - steps * direction[axis])
  Line { origin, direction, steps: if rng.chance(0.3) { steps } else { none } }
}

fn check(tree: Tree, blocks: [Block], unit: F64, line: Line) {
  reach = line.steps.map(steps => F64(steps)) else F64.infinity()
  ray = Ray(scaled(line.origin, unit), scaled(line.direction, unit), reach)
  candidates = tree.along_ray(ray)
  found = Set.of(candidates)
  confirm(found.size == candidates.size, "a ray lists each part once")

  var hits = List<Hit>()
  for part, block in blocks {
    t = time_of(line, block) else continue
    confirm(found.has(part), "a ray misses nothing")
    hits.push(Hit { part, t })
  }

  confirm(not hits.is_empty(), "a ray touches the part that it's aimed at")
  picked = tree.pick(ray, part => time_of(line, blocks[part]))
  confirm(picked == hits.min_by(hit => (hit.t, hit.part)), "a pick finds the nearest part")
}

// Decides exactly whether a line touches a block. Only the t that it returns is rounded.
fn time_of(line: Line, block: Block) -> F64? {
  var entry = Fraction { top: 0, bottom: 1 }
  var exit = Fraction { top: line.steps else Int.max_value(), bottom: 1 }
  for axis, speed in line.direction {
    (to_low, to_high) = (block.low[axis] - line.origin[axis], block.high[axis] - line.origin[axis])
    if speed == 0 {
      if to_low > 0 or to_high < 0 { return none }
      continue
    }

    near = Fraction { top: if speed > 0 { to_low } else { -to_high }, bottom: speed.abs() }
    far = Fraction { top: if speed > 0 { to_high } else { -to_low }, bottom: speed.abs() }
    if entry.is_below(near) { entry = near }
    if far.is_below(exit) { exit = far }
  }

  if exit.is_below(entry) { none } else { F64(entry.top) / F64(entry.bottom) }
}

fn scaled(point: Whole, unit: F64) -> Point { per_axis(axis => F64(point[axis]) * unit) }
