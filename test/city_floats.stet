// Asks for the surveyed city's boxes in 32-bit floats, checks them and the memory that they need,
// and prints how long it takes.
import citybox { Point, Tree }
import random
import tasks
import ./support/fixtures { at_three_bits, box_around }
import ./support/measure { confirm }
import ./support/town { Town }

fn main() {
  town = Town(80)
  site = box_around(town.boxes)
  var rng = random.new(1)
  samples = List.filled_by(100_000, _ => town.sight_line(edit rng))
  tree = at_three_bits(town.boxes, samples)
  size = tree.size_in_bytes()

  // The second call is meant to be stopped, and logs that. It shows that the limit has an effect.
  list_size = 24 * town.boxes.size
  confirm(fits_in(list_size + 1_000_000, tree, site.low), "it needs at most 1 MB beyond the list")
  confirm(not fits_in(list_size - 1, tree, site.low), "the list is counted against the limit")

  check_floats(tree, town.boxes.size, site.low)
  confirm(tree.size_in_bytes() == size, "the tree's size is as before")
  for _ in 0..5 {
    start = Clock.monotonic()
    count = tree.decoded_floats(site.low).size
    Console.print("{count} floats in {Clock.monotonic() - start}")
  }
}

fn fits_in(memory: Int, tree: Tree, origin: Point) -> Bool {
  count = tasks.isolated(limits: tasks.Limits { memory }, () => {
    tree.decoded_floats(origin).size
  }) catch tasks.StopReport(_) {
    return false
  }

  count > 0
}

// These coordinates are close enough to the origin's that their 64-bit differences are exact.
fn check_floats(tree: Tree, part_count: Size, origin: Point) {
  floats = tree.decoded_floats(origin)
  confirm(floats.size == 6 * part_count, "each part has six floats")
  for number, box in tree.decoded_boxes() {
    for axis, from in origin {
      (low, high) = (floats[6 * number + axis], floats[6 * number + 3 + axis])
      (above, below) = (low.nextafter(F32.infinity()), high.nextafter(-F32.infinity()))
      confirm(F64(low) <= box.low[axis] - from < F64(above), "a low is rounded down")
      confirm(F64(below) < box.high[axis] - from <= F64(high), "a high is rounded up")
    }
  }
}
