// Prints what each budget buys in the demo's city. Its argument is the number of parts.
import citybox { Bounds, Ray, Tree }
import ../demo/city { City }
import ../test/support/measure { candidates, microseconds_each, nodes }

const search_count = 100_000

fn main() -> u8 {
  if Env.args() is [arg] and arg.to_int() is some(number) and Size.of(number) is some(part_count) {
    run(part_count)
    return 0
  }

  Log.line("usage: budgets PARTS")
  2
}

fn run(part_count: Size) {
  city = City(part_count)

  // The searches are like the samples, but none is the same.
  samples = city.street_views(1, search_count, spread: 0.5)
  views = city.street_views(2, search_count, spread: 0.5)
  Console.print(
    "| Bits | Sight lines | MB | Build, s | Nodes | Candidates | Ray, µs | Pick, µs | Region, µs |"
  )
  for bits in [1, 2, 3, 4, 8] {
    report(city, bits, [], views)
    report(city, bits, samples, views)
  }
}

fn report(city: City, bits: citybox.Bits, samples: [Ray], views: [Ray]) {
  start = Clock.monotonic()
  tree = Tree(city.boxes, citybox.budget_for(city.boxes.size, bits), samples)
  build_time = Clock.monotonic() - start
  figures = [
    F64(tree.size_in_bytes()) / 1e6,
    build_time.float_seconds(),
    nodes(tree, views),
    candidates(tree, views),
    microseconds_each(views, ray => tree.along_ray(ray).size),
    microseconds_each(views, ray => tree.pick(ray, part => city.hit_at(part, ray))?.part else 0),
    microseconds_each(views, ray => tree.in_region(surroundings(ray)).size),
  ]

  Console.print("| {bits} | {samples.size} | {figures.map(x => x.to_fixed(1)).join(" | ")} |")
}

// Returns a cube of 20 m around the viewer.
fn surroundings(view: Ray) -> Bounds {
  [x, y, z] = view.origin
  Bounds { low: [x - 10.0, y - 10.0, z - 10.0], high: [x + 10.0, y + 10.0, z + 10.0] }
}
