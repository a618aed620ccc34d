// Checks that long parts of unequal lengths are quick to search when an edit adds them. It prints
// each figure, and fails at the first that's over its limit. test/layouts.sh runs it.
import arrays
import citybox { Bounds, Change, Point, Ray, Tree }
import random { Rng }
import ../demo/city { entry_into }
import ./measure { at_three_bits, limit, nodes }
import ./scatter { box_at, lines_down_to }
import ./town { Town }

const bar_count = 100_000

fn main() {
  var rng = random.new(measure.seed())
  town = Town(80)
  for axis in 0..3 { check_cables(edit rng, town, axis) }
  check_centered_bars(edit rng)
}

fn with_added(take tree: Tree, parts: [Bounds], edit_count: Size = 1) -> Tree {
  budget = tree.budget_for_edits(parts.size)
  for batch in parts.chunks(parts.size / edit_count) {
    tree.apply(batch.map(part => Change.add(part)), budget)
  }

  tree
}

// Returns a point among the cables, whose layout is turned so that its x runs along `axis`.
fn turned(axis: Int, offset: Point) -> Point {
  corner = [514_000.0, 5_405_000.0, 400.0]
  arrays.map([0, 1, 2], k => corner[k] + offset[(k + 3 - axis) % 3])
}

fn check_cables(edit rng: Rng, town: Town, axis: Int) {
  bars = List.filled_by(bar_count, i => {
    length = 1.0 + 49.0 * rng.float()
    [x, y, z] = [rng.float() * (50.0 - length), 0.02 * F64(i % 400), 0.02 * F64(i / 400)]
    Bounds { low: turned(axis, [x, y, z]), high: turned(axis, [x + length, y + 0.01, z + 0.01]) }
  })

  lines = List.filled_by(2000, _ => {
    from = turned(axis, [25.0, -10.0, 5.0 * rng.float()])
    Ray.between(from, turned(axis, [50.0 * rng.float(), 8.0, 5.0 * rng.float()]))
  })

  parts = town.boxes + bars
  fresh = at_three_bits(parts)
  for edit_count in [1, 100] {
    tree = with_added(at_three_bits(town.boxes), bars, edit_count)
    limit("cables along axis {axis}, in {edit_count} edits, nodes", nodes(tree, lines), 1000.0)
    for line in lines {
      picked = tree.pick(line, part => entry_into(parts[part], line))
      if picked != fresh.pick(line, part => entry_into(parts[part], line)) {
        panic("a pick differs from a fresh build's")
      }
    }
  }
}

fn check_centered_bars(edit rng: Rng) {
  bars = List.filled_by(bar_count, _ => {
    half = 100.0 * rng.float()
    box_at([-half, 20.0 * rng.float(), 20.0 * rng.float()], [2.0 * half, 0.002, 0.002])
  })

  lines = lines_down_to(edit rng, bars, _ => 1.0)
  limit(
    "bars that share their middle, nodes",
    nodes(with_added(at_three_bits([]), bars), lines),
    100.0,
  )
}
