// Times a planner's whole session: one build, and then a million searches of each kind.
//
// Its arguments are the plots in a row (80 gives 4 million parts) and the bits per side. With
// `shuffled` after them, the parts are listed in a random order.
import citybox { Bits, Tree }
import random { Rng }
import ../demo/city
import ../test/support/town { Town }

const search_count = 1_000_000
const batch_size = 1000

fn main() -> u8 {
  args = Env.args()
  if args is [plots, bits, ..]
      and Size.of(plots.to_int() else -1) is some(row_size)
      and Bits.of(bits.to_int() else -1) is some(precision) {
    run(Town(row_size), precision, args is [_, _, "shuffled"])
    return 0
  }

  Log.line("usage: load PLOTS BITS [shuffled]")
  2
}

fn run(take town: Town, bits: Bits, is_shuffled: Bool) {
  var rng = random.new(1)
  if is_shuffled { rng.shuffle(edit town.boxes) }
  samples = List.filled_by(min(100_000, town.boxes.size / 10), _ => town.sight_line(edit rng))

  start = Clock.monotonic()
  tree = Tree(town.boxes, citybox.budget_for(town.boxes.size, bits), samples)
  Console.print(
    "build   {Clock.monotonic() - start}, {tree.part_count()} parts in {tree.size_in_bytes()} bytes"
  )

  // A pick's figure is its part's number, which mustn't differ between two versions.
  time(
    "picks  ",
    (edit source) => town.sight_line(edit source),
    ray => {
      tree.pick(ray, part => city.entry_into(town.boxes[part], ray))?.part else 0
    },
  )
  time("rays   ", (edit source) => town.sight_line(edit source), ray => tree.along_ray(ray).size)
  time("regions", (edit source) => town.region(edit source), area => tree.in_region(area).size)

  effort = tree.effort(List.filled_by(10_000, _ => town.sight_line(edit rng)))
  Console.print("a ray visits {F64(effort.nodes_visited) / 1e4} nodes")
}

// Prints how long the searches took, apart from making them up, and the mean of their figures.
fn time<Query, E>(name: Str, make: fn(edit Rng) -> Query fails E, search: fn(Query) -> Int fails E)
    fails E {
  var rng = random.new(2), total = 0, elapsed = 0s
  for _ in 0..search_count / batch_size {
    queries = List.filled_by(batch_size, _ => make(edit rng))
    start = Clock.monotonic()
    total += queries.sum(search)
    elapsed += Clock.monotonic() - start
  }

  Console.print("{name} {elapsed}, mean {F64(total) / F64(search_count)}")
}
