import random { Rng }
import ../test/support/exact
import ../test/support/fixtures { cube }
import ../test/support/inputs { Terrain }

// Returns the low and the high that a point gets, on one axis.
fn sides_of(x: F64, origin: F64) -> (F32, F32) {
  sides = sides_from([origin; 3], cube(x, x))
  (sides[0], sides[3])
}

const step = F32.epsilon()
const most = F32.max_value()
const endless = F32.infinity()

test "a difference that an F32 can hold is exact" {
  box = Bounds { low: [6.0, 0.0, 0.5], high: [7.0, 1.0, 2.0] }
  expect sides_from([100.0, -8.0, 0.5], box) == [-94.0, 8.0, 0.0, -93.0, 9.0, 1.5]
  expect sides_of(5_403_000.125, 5_403_000.0) == (0.125, 0.125)
  expect sides_of(1e300, 1e300) == (0.0, 0.0)
  expect sides_of(F64(most), 0.0) == (most, most)
}

test "any other difference lies between its low and its high, which are a step apart" {
  expect sides_of(1.0 + each(1e-15, 1.1e-7), 0.0) == (1.0, 1.0 + step)
  expect sides_of(0.0, 1.0 + each(1e-15, 1.1e-7)) == (-1.0 - step, -1.0)

  least = F32.from_bits(1)
  expect sides_of(5e-324, 0.0) == (0.0, least) and sides_of(0.0, 5e-324) == (-least, 0.0)
}

test "a difference isn't taken as exact just because it rounds to an F32 in 64 bits" {
  hair = each(1e-20, 5e-324)
  expect sides_of(1.0, hair) == (1.0 - step / 2.0, 1.0)
  expect sides_of(1.0, -hair) == (1.0, 1.0 + step)
  expect sides_of(hair, 1.0) == (-1.0, -1.0 + step / 2.0)
  expect sides_of(F64(most), -hair) == (most, endless)
}

test "a difference that's too large for an F32, or an F64, lies between the largest and infinity" {
  far = each(1e39, F64.max_value())
  origin = each(0.0, F64.max_value())
  expect sides_of(far, -origin) == (most, endless)
  expect sides_of(-far, origin) == (-endless, -most)
}

// Returns an F32 of any size, or an F64 just beside one, or a coordinate of any terrain.
fn any_coordinate(edit rng: Rng) -> F64 {
  if rng.chance(0.4) {
    return inputs.coordinate(edit rng, Terrain.all[rng.below(Terrain.all.size)])
  }

  last = most.bits()
  size = F64(F32.from_bits([u32(rng.below(3)), u32(rng.below(Int(last))), last][rng.below(3)]))
  size.nextafter([size, 0.0, F64.infinity()][rng.below(3)])
    * if rng.chance(0.5) { 1.0 } else { -1.0 }
}

test "each side is rounded outward to the next F32, in exact arithmetic" (seed: u32) {
  var rng = random.new(seed)
  for _ in 0..50 {
    [origin, a, b] = per_axis(_ => per_axis(_ => any_coordinate(edit rng)))
    box = Bounds { low: a, high: a }.union(Bounds { low: b, high: b })
    expect exact.is_rounded_outward(sides_from(origin, box), box, origin)
  }
}
