import random
import ../test/support/exact
import ../test/support/fixtures { cube }
import ../test/support/inputs { Terrain }
import ./geometry { BadRay, Bounds }

fn meets(ray: Ray, box: Bounds) -> Bool {
  var row = PlainRow {}
  row.put(3, box)
  mask = Beam(ray).cross(row).lanes.mask
  expect mask == 0 or mask == 1 << 3
  mask != 0
}

// Whether a ray comes as near to a box as a beam may miss it by. It works at half the size, since a
// box that reaches the largest F64 couldn't be widened.
fn grazes(ray: Ray, box: Bounds) -> Bool {
  origin = per_axis(axis => ray.origin[axis] / 2.0)
  distances = [0, 1, 2].flat_map(axis => {
    [box.low[axis], box.high[axis]].map(x => (x / 2.0 - origin[axis]).abs())
  })

  slack = (distances.max() else 0.0).ldexp(-47) + 0.5e-306
  widened = Bounds {
    low: per_axis(axis => (box.low[axis] / 2.0 - slack).nextafter(-F64.infinity())),
    high: per_axis(axis => (box.high[axis] / 2.0 + slack).nextafter(F64.infinity())),
  }

  exact.ray_touches(
    Ray(origin, ray.direction, max(ray.reach / 2.0, min(ray.reach, 5e-324))),
    widened,
  )
}

fn expect_exact(ray: Ray, box: Bounds) {
  if meets(ray, box) { expect grazes(ray, box) } else { expect not exact.ray_touches(ray, box) }
}

test "a beam meets what its ray touches, and little else, at any size and speed" (seed: u32) {
  var rng = random.new(seed)
  terrain = each(Terrain.all)
  for _ in 0..10 {
    box = inputs.box(edit rng, terrain)
    var origin = inputs.corner(edit rng, [box])
    for edit x in origin {
      if rng.chance(0.5) {
        x = inputs.coordinate(edit rng, if rng.chance(0.7) { terrain } else { :extreme })
      }
    }

    heading = inputs.point(edit rng, if rng.chance(0.3) { :lattice } else { :extreme })
    reach = if rng.chance(0.5) {
      F64.infinity()
    } else {
      inputs.coordinate(edit rng, :extreme).abs()
    }

    expect_exact(Ray(origin, heading, reach), box)
  }
}

test "a segment that ends at a corner meets the box, however its direction is rounded" (seed: u32) {
  var rng = random.new(seed)
  terrain = each(Terrain.all)
  for _ in 0..50 {
    box = inputs.box(edit rng, terrain)
    from = inputs.point(edit rng, Terrain.all[rng.below(Terrain.all.size)])
    ray = Ray.between(from, inputs.corner(edit rng, [box])) catch BadRay(_) { continue }
    expect meets(ray, box)
  }
}

// Each axis has its own power of two, so a ray may be too slow on one for its pace to be an F64.
test "a ray that only touches a point meets it, at any scale on each axis" (seed: u32) {
  var rng = random.new(seed)
  for _ in 0..200 {
    steps = F64(rng.below(1 << rng.below(20)))
    var origin = [0.0; 3], direction = [0.0; 3], target = [0.0; 3]
    for axis in 0..3 {
      unit =
        F64(1).ldexp([-1074, rng.between(-1074, -1000), rng.between(-1000, 980), 0][rng.below(4)])
      direction[axis] = F64(rng.between(-99, 99)) * unit
      target[axis] = F64(rng.between(-9, 9) << rng.below(30)) * unit
      origin[axis] = target[axis] - steps * direction[axis]
    }

    reach = if rng.chance(0.5) { steps } else { F64.infinity() }
    expect meets(Ray(origin, direction, reach), Bounds { low: target, high: target })
  }
}

test "a box is met though its distance or its t is too large for an F64" {
  most = F64.max_value()
  expect meets(Ray([-most; 3], [most; 3], 2.0), cube(most, most))
  expect meets(Ray([0.0; 3], [5e-324; 3]), cube(1e300, 1e300))
  expect not meets(Ray([0.0; 3], [5e-324; 3], most), cube(1.0, 2.0))
  expect not meets(Ray([-most, 2.0, 0.0], [1.0, 0.0, 0.0]), Bounds {
    low: [most, 0.0, 0.0],
    high: [most, 1.0, 1.0],
  })
}

test "a ray just above an endless plane misses it, and one along its face doesn't" {
  most = F64.max_value()
  plane = Bounds { low: [-most, -most, -1.0], high: [most, most, 0.0] }
  level = [1.0, 0.5, each(0.0, -0.0)]
  expect not meets(Ray([0.0, 0.0, 1e-9], level), plane)
  expect meets(Ray([0.0, 0.0, each(-1.0, 0.0)], level), plane)
}

test "a ray that slips off a face at the largest F64 only grazes the box" {
  most = F64.max_value()
  box = Bounds { low: [-most, -most, 0.0], high: [0.0, -1e308, 1.0] }
  expect_exact(Ray([-most, 1.0, 0.5], [-1e-200, -9e307, 0.0], 3.0), box)
}
