// Checks that a finely modeled object in a large site can be searched, with no samples of its own.
// It prints each figure, and fails at the first that's over its limit. test/counted_limits.sh runs
// it.
import citybox { Ray, Tree }
import random { Rng }
import ../test/support/fixtures { at_three_bits, box_around, box_at, middle_of }
import ../test/support/measure { candidates, limit }
import ../test/support/scatter {
  any_group, any_heading, any_line, any_scale, any_site, lattice, point_in,
}
import ../test/support/town { Town }

fn main() {
  var rng = random.new(measure.seed())
  ratios = List.filled_by(60, _ => ratio_for_any_object(edit rng))
  limit(
    "the worst drawn object, against itself alone",
    ratios.max() else panic("there are objects"),
    3.0,
  )

  town = Town(80)
  check_machine(edit rng, town, Machine { row_size: 100, step: 0.02, side: 0.005 })
  check_machine(edit rng, town, Machine { row_size: 40, step: 0.02, side: 0.005 })
  check_machine(edit rng, town, Machine { row_size: 100, step: 0.1, side: 0.02 })
}

// A line in a small object may meet a couple of leaves, whose parts are all candidates.
const few_candidates = 32.0

// Draws a site, an object anywhere in it, and samples of none, all or one spot of the site. Returns
// how the object's candidates at 3 bits compare with those that it has alone, on the least budget.
fn ratio_for_any_object(edit rng: Rng) -> F64 {
  site = any_site(edit rng)
  whole = box_around(site)
  width = any_scale(edit rng, 0.1, 20.0)
  object = any_group(edit rng, point_in(edit rng, whole), width, any_scale(edit rng, 1e3, 3e5))
  lines = List.filled_by(1000, _ => {
    Ray(middle_of(object[rng.below(object.size)]), any_heading(edit rng), reach: width)
  })

  viewed = if rng.chance(0.5) { whole } else { box_at(point_in(edit rng, whole), [10.0; 3]) }
  samples = List.filled_by(10_000 * rng.below(3), _ => any_line(edit rng, viewed))
  alone = Tree(object, citybox.budget_for(object.size, 1))
  candidates(at_three_bits(site + object, samples), lines)
    / (candidates(alone, lines) + few_candidates)
}

// A block of cubes in the surveyed city, whose corners are `step` apart.
data Machine { row_size: Size, step: F64, side: F64 }

fn check_machine(edit rng: Rng, town: Town, machine: Machine) {
  corner = [514_000.0, 5_405_000.0, 400.0]
  parts = town.boxes + lattice(corner, [machine.row_size; 3], machine.step, machine.side)
  width = F64(machine.row_size) * machine.step
  lines = List.filled_by(2000, _ => {
    ends = [513_990.0, 514_000.0 + width].map(x => {
      point_in(edit rng, box_at([x, corner[1], corner[2]], [0.0, width, width]))
    })

    Ray.between(ends[0], ends[1])
  })

  city_lines = List.filled_by(100_000, _ => town.sight_line(edit rng))
  for count in [0, 100_000] {
    tree = at_three_bits(parts, List.filled_by(count, _ => town.sight_line(edit rng)))
    name = "a machine of {width} m, {count} samples"
    limit("{name}, candidates through it", candidates(tree, lines), 100.0)
    limit("{name}, at its last cube", F64(tree.in_region(parts[parts.size - 1]).size), 100.0)
    limit("{name}, in the city", candidates(tree, city_lines), 7.2)
  }
}
