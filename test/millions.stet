// Checks the package's rules on a city of two million parts, against scans of the whole list.
import citybox { Bounds, Ray, Tree }
import ../demo/city { City }

const part_count = 2_100_000

fn main() {
  city = City(part_count)
  samples = city.street_views(1, 20_000, spread: 0.3)
  budget = citybox.budget_for(part_count, bits: 1)
  tree = Tree(city.boxes, budget, samples)
  confirm(tree.size_in_bytes() <= budget, "the tree is within its budget")

  check_boxes(city, tree, Tree(city.boxes, budget + 1_000_000, samples))
  for ray in city.street_views(2, 20, spread: 1.0) { check_searches(city, tree, ray) }

  // These lines weren't among the samples.
  views = city.street_views(3, 5000, spread: 0.3)
  (tuned, untuned) = (tree.effort(views), Tree(city.boxes, budget).effort(views))
  confirm(tuned.candidates * 3 < untuned.candidates, "sight lines remove most candidates")
  finest = Tree(city.boxes, Int.max_value()).effort(views)
  confirm(tuned.nodes_visited == finest.nodes_visited, "no visit is left that bits could save")
  confirm(tuned.nodes_visited < 30 * views.size, "a search visits few nodes")
}

fn check_boxes(city: City, tree: Tree, finer_tree: Tree) {
  finer = finer_tree.decoded_boxes()
  var appearances = List.filled(part_count, 0)
  tree.each_part((part, box) => {
    appearances[part] += 1
    confirm(finer[part].contains(city.boxes[part]), "a decoded box contains its original")
    confirm(box.contains(finer[part]), "a larger budget only shrinks a box")
  })

  confirm(appearances.all(count => count == 1), "each part is in exactly one leaf")
}

fn check_searches(city: City, tree: Tree, ray: Ray) {
  [x, y, _] = ray.origin
  block = Bounds { low: [x, y, 0.0], high: [x + 80.0, y + 80.0, 20.0] }
  on_ray = Set.of(tree.along_ray(ray))
  in_block = Set.of(tree.in_region(block))
  var times = List<F64>()
  for part, box in city.boxes {
    if box.overlaps(block) { confirm(in_block.has(part), "a region misses nothing") }
    t = city.hit_at(part, ray) else continue
    confirm(on_ray.has(part), "a ray misses nothing")
    times.push(t)
  }

  picked = tree.pick(ray, part => city.hit_at(part, ray))
  confirm(picked?.t == times.min(), "a pick finds the nearest part")
}

fn confirm(holds: Bool, rule: Str) {
  if not holds { panic("it isn't true that {rule}") }
}
