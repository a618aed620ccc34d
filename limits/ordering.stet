// Checks that the order of a model's parts makes little difference to its searches. It prints each
// figure, and fails at the first that's over its limit. test/timed_limits.sh runs it.
import citybox { Bounds, Ray, Tree }
import random { Rng }
import ../core/geometry { per_axis }
import ../test/support/fixtures { at_three_bits, box_at }
import ../test/support/measure { candidates, limit, nodes, seconds_for }
import ../test/support/scatter {
  any_group, any_heading, any_line, any_scale, lines_down_to, point_in, scattered,
}
import ../test/support/town { Town }

fn main() {
  var rng = random.new(measure.seed())
  check_any_orders(edit rng)
  town = Town(80)
  lines = List.filled_by(5000, _ => town.sight_line(edit rng))
  check_shuffled_houses(edit rng, town, lines)
  check_interleaved_houses(edit rng, town, lines)
  check_thinning_cubes(edit rng)
  check_far_cubes(edit rng)
}

// Whatever the model, its worst order may only cost a few times the nodes of its best.
fn check_any_orders(edit rng: Rng) {
  ratios = List.filled_by(60, _ => {
    groups = any_nested_groups(edit rng)
    aimed_at = groups[if rng.chance(0.7) { 0 } else { rng.below(groups.size) }]
    lines = lines_down_to(edit rng, aimed_at, _ => 1.0)
    visits =
      Order.all.map(order => nodes(Tree(order.list(edit rng, groups), Int.max_value()), lines))
    (visits.max() else panic("there are orders")) / (visits.min() else panic("there are orders"))
  })

  limit(
    "the worst order of a drawn model, against its best",
    ratios.max() else panic("there are models"),
    3.0,
  )
}

// Returns a town or another crowd of parts, and then ever wider groups around it.
fn any_nested_groups(edit rng: Rng) -> List<List<Bounds>> {
  town = Town(rng.between(2, 16))
  spot = town.boxes[0].low
  var width = 100.0, groups: List<List<Bounds>> = [town.boxes]
  if rng.chance(0.7) {
    groups[0] = any_group(edit rng, spot, width, any_scale(edit rng, 5e3, 2e5))
  }

  for _ in 0..rng.between(1, 3) {
    width *= any_scale(edit rng, 2.0, 50.0)
    groups.push(any_group(edit rng, spot, width, any_scale(edit rng, 100.0, 2e5)))
  }

  groups
}

// The ways to list some groups of parts.
type Order = tidy | shuffled | each_shuffled | interleaved | interleaved_with_shuffled

fn Order.list(self, edit rng: Rng, groups: [List<Bounds>]) -> List<Bounds> {
  match self {
    :tidy => groups.flatten()
    :shuffled => shuffled(edit rng, groups.flatten())
    :each_shuffled => groups.flat_map(group => shuffled(edit rng, group))
    :interleaved => interleaved(groups)
    :interleaved_with_shuffled =>
      interleaved(groups[..1] + groups[1..].map(group => shuffled(edit rng, group)))
  }
}

// Spreads each group evenly through one list, in its own order.
fn interleaved(groups: [List<Bounds>]) -> List<Bounds> {
  places = groups.flat_map(group => {
    List.filled_by(group.size, i => (F64(i) / F64(group.size), group[i]))
  })

  places.sorted_by(place => place.0).map(place => place.1)
}

// Returns houses that are scattered over a square around the surveyed city.
fn houses(edit rng: Rng, count: Size, width: F64) -> List<Bounds> {
  country = box_at([514_500.0 - width / 2.0, 5_405_500.0 - width / 2.0, 240.0], [width, width, 0.0])
  scattered(edit rng, count, country, [10.0, 10.0, 6.0])
}

fn shuffled(edit rng: Rng, take parts: List<Bounds>) -> List<Bounds> {
  rng.shuffle(edit parts)
  parts
}

fn check_shuffled_houses(edit rng: Rng, town: Town, lines: [Ray]) {
  all_samples = List.filled_by(100_000, _ => town.sight_line(edit rng))
  city_alone = shuffled(edit rng, town.boxes)
  for count in [200_000, 10_000, 40_000, 400_000] {
    parts = shuffled(edit rng, town.boxes + houses(edit rng, count, 100_000.0))
    for sample_count in [0, 100_000] {
      samples = all_samples[..sample_count]
      name = "{count} shuffled houses, {sample_count} samples"
      tree = at_three_bits(parts, samples)
      limit("{name}, nodes", nodes(tree, lines), 60.0)
      limit("{name}, candidates", candidates(tree, lines), 40.0)
      limit_build_time(name, parts, samples, city_alone)
    }
  }
}

// Other programs may be running, so a build that's too slow is timed up to twice more.
fn limit_build_time(name: Str, parts: [Bounds], samples: [Ray], city_alone: [Bounds]) {
  var ratio = F64.infinity()
  for _ in 0..3 {
    if ratio <= 2.0 { break }
    ratio = seconds_for(() => at_three_bits(parts, samples).part_count())
      / seconds_for(() => at_three_bits(city_alone).part_count())
  }

  limit("{name}, the build's time against the shuffled city's", ratio, 2.0)
}

fn check_interleaved_houses(edit rng: Rng, town: Town, lines: [Ray]) {
  var waiting = houses(edit rng, 200_000, 15_000.0), parts = List<Bounds>()
  for run in town.boxes.chunks(20) {
    parts.extend(run)
    if waiting.pop() is some(house) { parts.push(house) }
  }

  limit("a house after every twentieth part, nodes", nodes(at_three_bits(parts), lines), 60.0)
}

fn check_thinning_cubes(edit rng: Rng) {
  cubes = List.filled_by(1_000_000, _ => {
    distance = any_scale(edit rng, 1.0, 5000.0)
    way = any_heading(edit rng)
    box_at(per_axis(axis => distance * way[axis]), [distance / 500.0; 3])
  })

  lines = lines_down_to(edit rng, cubes, cube => 10.0 * (cube.high[2] - cube.low[2]))
  tree = Tree(cubes, citybox.budget_for(cubes.size, 8))
  limit("cubes that thin out, nodes", nodes(tree, lines), 100.0)
}

fn check_far_cubes(edit rng: Rng) {
  (site, beyond) = (box_at([0.0; 3], [1000.0; 3]), box_at([0.0; 3], [5e8; 3]))
  cubes = List.filled_by(1_000_000, i => {
    box_at(point_in(edit rng, if i % 1000 == 999 { beyond } else { site }), [1.0; 3])
  })

  lines = List.filled_by(2000, _ => any_line(edit rng, site))
  for count in [0, 20_000] {
    tree = at_three_bits(cubes, List.filled_by(count, _ => any_line(edit rng, site)))
    limit("far cubes, {count} samples, candidates", candidates(tree, lines), 50.0)
  }
}
