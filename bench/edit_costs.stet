// Prints what edits cost in the surveyed city, as more and more of it is moved.
import random
import ../demo/city { entry_into }
import ../test/support/fixtures { at_three_bits }
import ../test/support/measure { microseconds_each }
import ../test/support/town { Town, drag_run }

const search_count = 200_000

fn main() {
  town = Town(80)
  var rng = random.new(1)
  samples = List.filled_by(100_000, _ => town.sight_line(edit rng))
  rays = List.filled_by(search_count, _ => town.sight_line(edit rng))
  regions = List.filled_by(search_count, _ => town.region(edit rng))

  Console.print(
    "| Edits | Parts in each | MB | Mean edit, ms | Slowest, ms | Pick, µs | Ray, µs | Region, µs |"
  )
  for (edit_count, run_size) in [
    (0, 0),
    (1, 1000),
    (100, 1000),
    (100_000, 1),
    (1000, 1000),
    (1, town.boxes.size),
  ] {
    var boxes = copy town.boxes
    var tree = at_three_bits(boxes, samples)
    times = List.filled_by(edit_count, run => {
      changes = drag_run(edit boxes, run * (boxes.size / edit_count), run_size)
      start = Clock.monotonic()
      tree.apply(changes, tree.budget_for_edits(edit_count * run_size))
      1000.0 * (Clock.monotonic() - start).float_seconds()
    })

    figures = [
      F64(tree.size_in_bytes()) / 1e6,
      times.sum() / F64(max(edit_count, 1)),
      times.max() else 0.0,
      microseconds_each(
        rays,
        ray => tree.pick(ray, part => entry_into(boxes[part], ray))?.part else 0,
      ),
      microseconds_each(rays, ray => tree.along_ray(ray).size),
      microseconds_each(regions, region => tree.in_region(region).size),
    ]

    Console.print("| {edit_count} | {run_size} | {figures.map(x => x.to_fixed(3)).join(" | ")} |")
  }
}
