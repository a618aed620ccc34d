// Picks the nearest part along a ray.
import citybox { Bounds, Hit, Point, Ray, Tree }
import random { Rng }
import ../core/geometry { per_axis }
import ../demo/city { entry_into }
import ./support/exact
import ./support/fixtures { MeshMissing, plenty, row_of, street, unit_cube }
import ./support/inputs { Terrain, any_tree }

test "a pick agrees with trying every part" (seed: u32, count: u8) {
  var rng = random.new(seed)
  terrain: Terrain = each(:lattice, :local, :surveyed)
  parts = inputs.boxes(edit rng, terrain, count)
  tree = any_tree(edit rng, terrain, parts)
  for _ in 0..10 {
    ray = Ray.between(inputs.point(edit rng, terrain), inputs.point(edit rng, terrain))

    // Every third part has a hole where the ray goes through.
    times =
      List.filled_by(count, part => if part % 3 == 0 { none } else { entry_into(parts[part], ray) })

    var hits = List<Hit>()
    for part, time in times {
      if time is some(t) { hits.push(Hit { part, t }) }
    }

    expect tree.pick(ray, part => times[part]) == hits.min_by(hit => (hit.t, hit.part))
  }
}

// Returns a ray that passes exactly through a point, from up to 2^1000 steps away. It goes along an
// axis, unless its origin can be exact too.
fn ray_through(edit rng: Rng, target: Point) -> Ray {
  distance = F64(1).ldexp(if rng.chance(0.6) { rng.between(0, 56) } else { rng.between(57, 1000) })
  var heading = inputs.point(edit rng, :lattice)
  var origin = per_axis(axis => target[axis] - distance * heading[axis])
  if not exact.ray_touches(Ray(origin, heading), Bounds { low: target, high: target }) {
    (axis, speed) = (rng.below(3), if rng.chance(0.5) { 3.0 } else { -0.7 })
    (origin, heading) = (target, [0.0; 3])
    (origin[axis], heading[axis]) = (target[axis] - distance * speed, speed)
  }

  Ray(origin, heading)
}

// From far enough away, all the hits round to the same t, and the lowest number has to win.
test "a pick from far away agrees with exact arithmetic, however its hits are rounded" (seed: u32) {
  var rng = random.new(seed)
  terrain: Terrain = each(:lattice, :local, :surveyed, :microscopic)
  parts = inputs.boxes(edit rng, terrain, 1 + rng.below(40))
  tree = any_tree(edit rng, terrain, parts)
  ray = ray_through(edit rng, inputs.corner(edit rng, parts))
  times = parts.map(part => {
    t = exact.ray_entry(ray, part) else return none
    if rng.chance(0.5) { t } else { t.nextafter(ray.reach) }
  })

  found = tree.along_ray(ray)
  var hits = List<Hit>()
  for part, time in times {
    if time is some(t) { hits.push(Hit { part, t }) }
  }

  expect not hits.is_empty() and hits.all(hit => found.has(hit.part))
  expect tree.pick(ray, part => times[part]) == hits.min_by(hit => (hit.t, hit.part))
}

test "a pick from far away finds the nearest part of a street, until it can't tell them apart" {
  parts = street(600)
  tree = Tree(parts, citybox.budget_for(600, each(1, 8)))
  for (distance, nearest) in [(1e4, 599), (1e9, 599), (1e15, 599), (1e30, 0), (1e300, 0)] {
    ray = Ray([distance, 1.0, 0.0], [-1.0, 0.0, 0.0])
    hit = tree.pick(ray, part => entry_into(parts[part], ray))
    expect hit == Hit { part: nearest, t: distance - 5991.0 }
  }
}

test "a pick doesn't ask about the parts behind its hit" {
  parts = street(100)
  ray = Ray([555.0, 0.5, 0.5], [-1.0, 0.0, 0.0])
  var asked = List<Int>()
  hit = Tree(parts, citybox.budget_for(100, 8)).pick(ray, part => {
    asked.push(part)
    entry_into(parts[part], ray)
  })

  expect hit == Hit { part: 55, t: 4.0 } and asked == [55]
}

test "a pick passes on its caller's failure, and ignores a hit that's off the ray" {
  tree = Tree(street(3), 1000)
  ray = Ray([-1.0, 0.5, 0.5], [1.0, 0.0, 0.0], 50.0)
  t = each(-1.0, 51.0, F64.nan())
  expect tree.pick(ray, _ => t) is none
  expect tree.pick(ray, part => if part == 1 {
    fail MeshMissing {}
  } else {
    none
  }) fails MeshMissing {}
}

// Dividing by zero gives this t for a ray that runs beside a part's face and never meets it.
test "a pick doesn't take an infinite t for a hit, though its ray has no end" {
  ray = Ray([-1.0, 0.5, 0.5], [1.0, 0.0, 0.0])
  expect Tree(street(3), 1000).pick(ray, _ => F64.infinity()) is none
}

test "a ray with no direction is a point, where a pick only takes a t of 0" {
  var tree = row_of(10)
  expect tree.apply([:add(unit_cube(3))], plenty) == [10]
  point = Ray([6.5, 0.5, 0.5], [0.0; 3])
  expect tree.along_ray(point).sorted() == [3, 10]
  expect tree.pick(point, _ => 0.0) == Hit { part: 3, t: 0.0 }
  expect tree.pick(point, part => if part == 10 { 0.0 } else { none }) == Hit { part: 10, t: 0.0 }
  expect tree.pick(point, _ => 1.0) is none
}

fn pick_down_within(tree: Tree, reach: F64) -> Hit? {
  down = Ray([6.5, 0.5, 20.0], [0.0, 0.0, -1.0], reach)
  tree.pick(down, part => if part == 3 { 19.0 } else { none })
}

test "a pick takes a hit at the very end of its ray, whether the part was built or placed" {
  var tree = row_of(10)
  if each(false, true) { tree.apply([:place(3, unit_cube(3))], plenty) }
  expect pick_down_within(tree, 19.0) == Hit { part: 3, t: 19.0 }
  expect pick_down_within(tree, 18.999) is none
}
