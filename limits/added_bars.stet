// Checks that long parts of unequal lengths are quick to search when an edit adds them. It prints
// each figure, and fails at the first that's over its limit. test/counted_limits.sh runs it.
import citybox { Bounds, Change, Point, Ray, Tree }
import random { Rng }
import ../core/geometry { per_axis }
import ../demo/city { entry_into }
import ../test/support/fixtures { at_three_bits, box_at }
import ../test/support/measure { limit, nodes }
import ../test/support/scatter { any_heading, any_scale, lines_down_to, point_in }
import ../test/support/town { Town }

const bar_count = 100_000

fn main() {
  var rng = random.new(measure.seed())
  ratios = List.filled_by(100, _ => ratio_for_any_parts(edit rng))
  worst = ratios.max() else panic("there are layouts")
  limit("the worst drawn layout's nodes, against a build's", worst, 3.0)

  town = Town(80)
  for axis in 0..3 { check_cables(edit rng, town, axis) }
  check_centered_bars(edit rng)
}

fn with_added(take tree: Tree, parts: [Bounds], edit_count: Size = 1) -> Tree {
  budget = tree.budget_for_edits(parts.size)
  for batch in parts.chunks(parts.size / edit_count) {
    tree.apply(batch.map(part => Change.add(part)), budget)
  }

  tree
}

// Returns how many times as many nodes a short line visits, if some parts are added and not built.
fn ratio_for_any_parts(edit rng: Rng) -> F64 {
  parts = any_parallel_parts(edit rng)
  lines = List.filled_by(1000, _ => {
    Ray(point_in(edit rng, parts[rng.below(parts.size)]), any_heading(edit rng), reach: 0.5)
  })

  nodes(with_added(at_three_bits([]), parts), lines) / nodes(Tree(parts, Int.max_value()), lines)
}

// Returns bars or plates that all lie one way. Their lengths are equal, spread evenly or mostly
// short, and they share an end, share their middle or lie anywhere.
fn any_parallel_parts(edit rng: Rng) -> List<Bounds> {
  site = box_at([0.0; 3], per_axis(_ => any_scale(edit rng, 5.0, 200.0)))
  (odd_axis, are_bars) = (rng.below(3), rng.chance(0.7))
  (longest, lengths, places) = (any_scale(edit rng, 0.1, 1.0), rng.below(3), rng.below(3))
  List.filled_by(rng.between(3000, 50_000), _ => {
    var part = box_at(point_in(edit rng, site), [0.001; 3])
    for axis, room in site.high {
      if (axis == odd_axis) != are_bars { continue }
      length = room * longest * [1.0, rng.float(), any_scale(edit rng, 0.01, 1.0)][lengths]
      start = (room - length) * [0.0, 0.5, rng.float()][places]
      (part.low[axis], part.high[axis]) = (start, start + length)
    }

    part
  })
}

// Returns a point among the cables, whose layout is turned so that its x runs along `axis`.
fn turned(axis: Int, offset: Point) -> Point {
  corner = [514_000.0, 5_405_000.0, 400.0]
  per_axis(k => corner[k] + offset[(k + 3 - axis) % 3])
}

fn check_cables(edit rng: Rng, town: Town, axis: Int) {
  bars = List.filled_by(bar_count, i => {
    length = 1.0 + 49.0 * rng.float()
    [x, y, z] = [rng.float() * (50.0 - length), 0.02 * F64(i % 400), 0.02 * F64(i / 400)]
    Bounds { low: turned(axis, [x, y, z]), high: turned(axis, [x + length, y + 0.01, z + 0.01]) }
  })

  lines = List.filled_by(2000, _ => {
    from = turned(axis, [25.0, -10.0, 5.0 * rng.float()])
    Ray.between(from, turned(axis, [50.0 * rng.float(), 8.0, 5.0 * rng.float()]))
  })

  parts = town.boxes + bars
  fresh = at_three_bits(parts)
  for edit_count in [1, 100] {
    tree = with_added(at_three_bits(town.boxes), bars, edit_count)
    limit("cables along axis {axis}, in {edit_count} edits, nodes", nodes(tree, lines), 1000.0)
    for line in lines {
      picked = tree.pick(line, part => entry_into(parts[part], line))
      if picked != fresh.pick(line, part => entry_into(parts[part], line)) {
        panic("a pick differs from a fresh build's")
      }
    }
  }
}

fn check_centered_bars(edit rng: Rng) {
  bars = List.filled_by(bar_count, _ => {
    half = 100.0 * rng.float()
    box_at([-half, 20.0 * rng.float(), 20.0 * rng.float()], [2.0 * half, 0.002, 0.002])
  })

  lines = lines_down_to(edit rng, bars, _ => 1.0)
  limit(
    "bars that share their middle, nodes",
    nodes(with_added(at_three_bits([]), bars), lines),
    100.0,
  )
}
