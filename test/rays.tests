// Searches trees as they were built, along rays.
import citybox { BadRay, Bounds, Effort, Hit, Ray, Tree }
import random { Rng }
import ../core/geometry { Axis, per_axis }
import ../demo/city { entry_into }
import ./support/exact
import ./support/fixtures { at_three_bits, cube, street, widened }
import ./support/inputs { Terrain, any_tree }

test "a ray finds each part that it touches in exact arithmetic, once" (seed: u32) {
  var rng = random.new(seed)
  terrain = each(Terrain.all)
  parts = inputs.boxes(edit rng, terrain, 1 + rng.below(80))
  tree = any_tree(edit rng, terrain, parts)

  from = inputs.point(edit rng, if rng.chance(0.7) { terrain } else { :extreme })
  to = inputs.corner(edit rng, parts)
  heading = inputs.point(edit rng, if rng.chance(0.5) { :lattice } else { :extreme })
  reach = if rng.chance(0.5) { F64.infinity() } else { inputs.coordinate(edit rng, :extreme).abs() }

  ray = Ray(if rng.chance(0.5) { from } else { to }, heading, reach)
  found = tree.along_ray(ray)
  expect Set.of(found).size == found.size
  for number, part in parts { expect found.has(number) or not exact.ray_touches(ray, part) }

  if [0, 1, 2].any(axis => not (to[axis] - from[axis]).is_finite()) {
    expect Ray.between(from, to) fails BadRay {}
    return
  }

  seen = tree.along_ray(Ray.between(from, to))
  for number, part in parts {
    expect seen.has(number) or not exact.segment_touches(from, to, part)
  }
}

// A box's low faces lie on the grid here, so that only the ray test's own margin can save the hit.
test "a ray that grazes an edge finds the part, at any scale" {
  part = cube(0.0, 1.0)
  tree = Tree([part], 1000)
  size = F64(1).ldexp(each(-1060, -500, 0, 500, 1010))
  for a in 1..20 {
    for b in 40..60 {
      (x, y) = (F64(a) * size, F64(b) * size)
      expect tree.along_ray(Ray([-3.0 * x, 3.0 * y, 0.0], [x, -y, 0.0])) == [0]
    }
  }
}

test "a part is found though its distance is too large for an F64" {
  part = cube(1e308, 1.5e308)
  ray = Ray([-1e308; 3], [1e308; 3], 2.0)
  expect exact.ray_touches(ray, part)
  expect Tree([part], 1000).along_ray(ray) == [0]
}

test "a ray leaves out what's behind it, beside it and beyond its reach" {
  tree = Tree(street(100), citybox.budget_for(100, 8))
  expect tree.along_ray(Ray([15.0, 0.5, 0.5], [2.0, 0.0, -0.0], 12.5)).sorted() == [2, 3, 4]
  expect tree.along_ray(Ray([15.0, 0.0, 1.0], [-1.0, 0.0, 0.0])).sorted() == [0, 1]
  expect tree.along_ray(Ray([15.0, each(-1.0, 2.0), 0.5], [1.0, 0.0, 0.0])).is_empty()
  expect tree.along_ray(Ray([20.5, 0.5, 0.5], [0.0; 3])) == [2]

  across = Ray.between([20.5, -5.0, 0.5], [20.5, 5.0, 0.5])
  expect tree.effort([across, across]) == Effort { nodes_visited: 4, candidates: 2 }
}

// A camera's tilt or speed gets this small if it's damped for a few minutes.
test "a ray that passes far from the model finds nothing, though it barely moves on some axes" {
  tree = Tree(street(100), citybox.budget_for(100, 8))
  direction = each([1.0, 1e-310, -1e-310], [1e-310, 1e-310, -1e-310])
  expect tree.along_ray(Ray([-9000.0, -50.0, 70.0], direction, each(1.0, F64.infinity()))) == []
}

test "a ray that isn't finite, or has a negative reach, is refused" {
  bad = each(F64.nan(), F64.infinity())
  expect Ray([0.0, bad, 0.0], [1.0; 3]) fails BadRay {}
  expect Ray([0.0; 3], [1.0, 1.0, bad]) fails BadRay {}
  expect Ray([0.0; 3], [1.0; 3], -bad) fails BadRay {}
  expect "{BadRay {}}" == "a ray needs a finite origin and direction, and a reach of at least 0"
}

test "a ray's candidates are the decoded boxes that it meets or grazes, from near or far" (
  seed: u32,
  count: u8,
) {
  var rng = random.new(seed)
  terrain: Terrain = each(:lattice, :local, :surveyed)
  parts = inputs.boxes(edit rng, terrain, 1 + Int(count))
  tree = any_tree(edit rng, terrain, parts)
  decoded = tree.decoded_boxes()
  for distance in [0.0, 1.0, 30.0, 1e3, 1e6] {
    (target, heading) = (inputs.corner(edit rng, parts), inputs.point(edit rng, :local))
    origin = per_axis(axis => target[axis] - distance * heading[axis])
    ray = Ray(origin, heading, distance + rng.float())
    found = tree.along_ray(ray)
    for number, box in decoded {
      if found.has(number) {
        expect entry_into(widened(box, 0.01), ray) is not none
      } else {
        expect entry_into(box, ray) is none
      }
    }
  }
}

// Returns a power of two, which is often so small that dividing by it overflows.
fn any_power_of_two(edit rng: Rng) -> F64 {
  F64(1).ldexp(if rng.chance(0.5) { rng.between(-1074, -990) } else { rng.between(-990, 990) })
}

test "a ray's candidates are what it meets or grazes, whatever its speed on each axis" (seed: u32) {
  var rng = random.new(seed)
  terrain: Terrain = each(:lattice, :local, :surveyed)
  parts = inputs.boxes(edit rng, terrain, 1 + rng.below(20))
  tree = any_tree(edit rng, terrain, parts)

  // It's aimed at a corner, until an axis is slowed down or the origin is moved aside.
  var origin = inputs.corner(edit rng, parts), direction = inputs.point(edit rng, :local)
  distance = F64(1).ldexp(rng.between(0, 20))
  scale = if rng.chance(0.5) { 1.0 } else { any_power_of_two(edit rng) }
  for axis in 0..3 {
    slowing = if rng.chance(0.6) {
      1.0
    } else {
      any_power_of_two(edit rng) / F64(1 << rng.below(60))
    }

    direction[axis] *= min(slowing, 1.0)
    origin[axis] -= distance * direction[axis]
    if rng.chance(0.2) { origin[axis] += inputs.coordinate(edit rng, :local) }
    direction[axis] *= scale
  }

  ray = Ray(origin, direction, [1.0, distance / scale, F64.infinity()][rng.below(3)])
  found = tree.along_ray(ray)
  for number, box in tree.decoded_boxes() {
    if found.has(number) {
      expect exact.ray_touches(ray, widened(box, 0.01))
    } else {
      expect not exact.ray_touches(ray, box)
    }
  }
}

test "a ray from afar that slips in through a side finds the part" {
  part = Bounds { low: [0.0; 3], high: [1000.0, 1.0, 1.0] }
  tree = at_three_bits([part])
  (gap, slope) = each((5.25, 0.0005), (1.05e-9, 1e-13))
  ray = Ray([-10_000.0, -gap, 0.5], [1.0, slope, 0.0])
  expect tree.along_ray(ray) == [0]
  expect tree.pick(ray, _ => entry_into(part, ray)) is some(hit)
    and hit.part == 0
    and hit.t.is_near(10_500.0, 1e-6)
}

// One side of a box. `inward` is 1 for its low side along `axis`, and -1 for its high one.
data Face { axis: Axis, inward: F64 }

// Returns a model's box. The grid has least to spare if its sides are just under a power of two,
// and only a face at zero can be missed by much less than a cell.
fn any_block(edit rng: Rng, face: Face) -> Bounds {
  size = [1.0, 1.0 - 1e-8, 1.0 + rng.float()][rng.below(3)].ldexp(rng.between(-40, 40))
  var block = cube(0.0, 0.0)
  for axis in 0..3 {
    length = if rng.chance(0.7) { size } else { size * rng.float().ldexp(-rng.below(40)) }
    place = if axis == face.axis and rng.chance(0.7) {
      0.0
    } else {
      (size * inputs.coordinate(edit rng, :lattice)).ldexp(rng.below(25))
    }

    (block.low[axis], block.high[axis]) = if axis == face.axis and face.inward < 0.0 {
      (place - length, place)
    } else {
      (place, place + length)
    }
  }

  block
}

// Returns an endless ray that's aimed at a point on a face, from outside the block. It closes
// in on the face at about `slope`, and may cross most of the block's length before it gets there.
fn slipping_ray(edit rng: Rng, block: Bounds, face: Face, slope: F64) -> Ray {
  var target = per_axis(axis => {
    block.low[axis] + [0.01, 0.99, rng.float()][rng.below(3)] * (block.high[axis] - block.low[axis])
  })

  target[face.axis] = if face.inward > 0.0 { block.low[face.axis] } else { block.high[face.axis] }

  var direction = per_axis(_ => { [0.0, slope, 1.0][rng.below(3)] * (2.0 * rng.float() - 1.0) })

  along = (face.axis + rng.between(1, 2)) % 3
  direction[along] = if rng.chance(0.5) { 1.0 } else { -1.0 }
  direction[face.axis] = face.inward * slope * (1.0 + rng.float())

  size = [0, 1, 2].map(axis => block.high[axis] - block.low[axis]).max() else 0.0
  distance = size * (1.0 + rng.float()).ldexp(rng.below(if rng.chance(0.7) { 12 } else { 70 }))
  speed = F64(1).ldexp(if rng.chance(0.5) { 0 } else { rng.between(-800, 800) })
  origin = per_axis(axis => target[axis] - distance * direction[axis])
  Ray(origin, per_axis(axis => speed * direction[axis]))
}

// Such a ray is still beside the model when its other axes have arrived, by any amount from most of
// the model's size down to a sliver of a cell.
test "a ray from afar finds what it touches, through any face and at any slope" (seed: u32) {
  var rng = random.new(seed), touches = 0
  for axis in 0..3 {
    for inward in [1.0, -1.0] {
      face = Face { axis, inward }
      for octave in 0..50 {
        block = any_block(edit rng, face)
        slope = F64(1).ldexp(-if octave < 45 { octave } else { rng.between(45, 200) })
        endless = slipping_ray(edit rng, block, face, slope)
        entry = exact.ray_entry(endless, block) else continue

        // It may end as soon as it's in.
        t = entry.nextafter(F64.infinity())
        ray = Ray(
          endless.origin,
          endless.direction,
          if rng.chance(0.3) { t } else { endless.reach },
        )
        tree = Tree([block], 1000)
        expect tree.along_ray(ray) == [0]
        expect tree.pick(ray, _ => t) == Hit { part: 0, t }
        touches += 1
      }
    }
  }

  // Rounding its origin turns some of the rays aside.
  expect touches > 150
}
