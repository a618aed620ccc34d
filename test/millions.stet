// Checks the package's rules on cities of two and four million parts, against scans of the whole
// list.
import citybox { Bounds, Ray, Tree }
import random
import ../demo/city { City, entry_into }
import ./support/measure { confirm }
import ./support/town { Town }

const part_count = 2_100_000

fn main() {
  check_demo_city()
  check_surveyed_town()
}

fn check_surveyed_town() {
  town = Town(80)
  var rng = random.new(1)
  samples = List.filled_by(100_000, _ => town.sight_line(edit rng))
  budget = citybox.budget_for(town.boxes.size, bits: 3)
  tree = Tree(town.boxes, budget, samples)
  confirm(tree.size_in_bytes() <= budget, "the tree is within its budget")

  check_boxes(town.boxes, tree, Tree(town.boxes, budget + 1_000_000, samples))
  for _ in 0..40 {
    check_searches(town.boxes, tree, town.sight_line(edit rng), town.region(edit rng))
  }
}

fn check_demo_city() {
  city = City(part_count)
  samples = city.street_views(1, 20_000, spread: 0.3)
  budget = citybox.budget_for(part_count, bits: 1)
  tree = Tree(city.boxes, budget, samples)
  confirm(tree.size_in_bytes() <= budget, "the tree is within its budget")

  check_boxes(city.boxes, tree, Tree(city.boxes, budget + 1_000_000, samples))
  for ray in city.street_views(2, 20, spread: 1.0) {
    [x, y, _] = ray.origin
    check_searches(city.boxes, tree, ray, Bounds {
      low: [x, y, 0.0],
      high: [x + 80.0, y + 80.0, 20.0],
    })
  }

  // These lines weren't among the samples.
  views = city.street_views(3, 5000, spread: 0.3)
  (tuned, untuned) = (tree.effort(views), Tree(city.boxes, budget).effort(views))
  confirm(tuned.candidates * 3 < untuned.candidates, "sight lines remove most candidates")
  finest = Tree(city.boxes, Int.max_value()).effort(views)
  confirm(tuned.nodes_visited == finest.nodes_visited, "no visit is left that bits could save")
  confirm(tuned.nodes_visited < 30 * views.size, "a search visits few nodes")
}

fn check_boxes(parts: [Bounds], tree: Tree, finer_tree: Tree) {
  finer = finer_tree.decoded_boxes()
  var appearances = List.filled(parts.size, 0)
  tree.each_part((part, box) => {
    appearances[part] += 1
    confirm(finer[part].contains(parts[part]), "a decoded box contains its original")
    confirm(box.contains(finer[part]), "a larger budget only shrinks a box")
  })

  confirm(appearances.all(count => count == 1), "each part is in exactly one leaf")
}

fn check_searches(parts: [Bounds], tree: Tree, ray: Ray, block: Bounds) {
  on_ray = Set.of(tree.along_ray(ray))
  in_block = Set.of(tree.in_region(block))
  var times = List<F64>()
  for part, box in parts {
    if box.overlaps(block) { confirm(in_block.has(part), "a region misses nothing") }
    t = entry_into(box, ray) else continue
    confirm(on_ray.has(part), "a ray misses nothing")
    times.push(t)
  }

  picked = tree.pick(ray, part => entry_into(parts[part], ray))
  confirm(picked?.t == times.min(), "a pick finds the nearest part")
}
