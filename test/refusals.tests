// Which builds are refused, and what their failures say.
import citybox { Bounds, BuildError, Ray, Tree }
import random { Rng }
import ./support/exact
import ./support/fixtures { at_three_bits, blamed_in, cube, spot, unit_cubes, widened }
import ./support/inputs

test "the first bad part is named" {
  var bad = cube(0.0, 1.0)
  axis = each(0..3)
  if each(true, false) {
    bad.low[axis] = each(2.0, F64.nan(), -F64.infinity())
  } else {
    bad.high[axis] = each(-1.0, F64.nan(), F64.infinity())
  }

  expect Tree([cube(0.0, 1.0), bad, bad], 1000) fails :bad_part(1)
  expect "{BuildError.bad_part(1)}"
    == "part 1 has a coordinate that isn't finite, or a low above its high"
}

test "a budget is refused only if it's below one bit for each side" {
  parts = List.filled(9, cube(0.0, 1.0))
  expect Tree(parts, each(Int.min_value(), 0, 248)) fails :budget_too_small(249)
  expect "{BuildError.budget_too_small(249)}" == "these parts need a budget of at least 249 bytes"
  expect Tree(parts, 249).size_in_bytes() == 249

  // After the header and padding, that's a root with one link, and a leaf with nine 4-bit numbers.
  expect Tree(parts, Int.max_value()).size_in_bytes() == 168 + 34 + (4 + 6 + 7) + (4 + 9 * 6 + 5)
}

test "a far point or a huge ground plane is refused, and the furthest part is named" {
  most = F64.max_value()
  plane = Bounds { low: [-most, -most, -1.0], high: [most, most, 0.0] }
  expect at_three_bits(unit_cubes(2000) + [spot(3.4e38)]) fails :far_part(2000)
  expect at_three_bits(unit_cubes(2000) + [plane]) fails :far_part(2000)
  expect at_three_bits(unit_cubes(2000) + [spot(1e30), spot(0.0, -1e30)]) fails :far_part(2000)
  expect at_three_bits(unit_cubes(2000) + [spot(1e30), spot(0.0, -2e30)]) fails :far_part(2001)
}

fn far_part_text(number: Int) -> Text {
  "most parts are too small for a model this large: remove any stray or huge part (part {number} "
    + "reaches furthest from zero, but may not be the one), or enlarge the tiny parts"
}

test "a refusal doesn't blame a good part for tiny ones, or for a stray at zero" {
  points = List.filled_by(1001, i => {
    point = [512_000.0 + F64(5 * i), 5_403_000.0, 240.0]
    Bounds { low: point, high: point }
  })

  expect at_three_bits(points.map(point => widened(point, 1e-6))) fails :far_part(0)
  expect "{BuildError.far_part(0)}" == far_part_text(0)
  expect at_three_bits(points.map(point => widened(point, 1e-5))).part_count() == 1001

  small = List.filled_by(2000, i => {
    y = 5_403_000.0 + F64(i)
    Bounds { low: [512_000.0, y, 0.0], high: [512_000.004, y + 0.004, 0.004] }
  })

  expect at_three_bits(small + [cube(0.0, 1.0)]) fails :far_part(1999)
  expect "{BuildError.far_part(1999)}" == far_part_text(1999)
}

test "a refusal names a cure that works, and isn't sure of a part that's not at fault" (seed: u32) {
  var rng = random.new(seed)
  [x, y, z] = inputs.point(edit rng, if rng.chance(0.7) { :surveyed } else { :local })
  points = List.filled_by(1100, i => Bounds { low: [x + F64(i), y, z], high: [x + F64(i), y, z] })
  good = points.map(point => widened(point, 1e-4))
  stray = [spot(0.0), spot(-1e7), spot(0.0, 1e30), cube(-1e6, 1e6)][rng.below(4)]
  (parts, cure) = each(
    (points.map(point => widened(point, 1e-8)), "enlarge the tiny parts"),
    (good + [stray], "remove any stray or huge part"),
  )

  expect blamed_in(good) is none

  // A stray at zero is no stray if the site is there too.
  blamed = blamed_in(parts)
  expect blamed is not none or (parts.has(spot(0.0)) and x.abs() <= 100.0)
  number = blamed else return
  text = "{BuildError.far_part(number)}"
  expect text.contains(cure)
  expect text.contains("may not be the one")
    or blamed_in(parts[..number] + parts[number + 1..]) is none
}

test "a part that's exactly 2^-30 of the model isn't a speck" {
  edge = F64(1 << 30)
  expect at_three_bits(unit_cubes(2000) + [spot(edge)]).part_count() == 2001
  expect at_three_bits(unit_cubes(2000) + [spot(edge + 1.0)]) fails :far_part(2000)

  // This model's size only rounds to 2^30.
  expect at_three_bits(unit_cubes(2000) + [spot(edge), spot(-5e-324)]) fails :far_part(2000)
}

test "a speck may be as small as the smallest F64" {
  least = 5e-324
  parts = List.filled(2000, cube(0.0, least))
  expect blamed_in(parts + [spot(F64(1 << 30) * least)]) is none
  expect blamed_in(parts + [spot(F64((1 << 30) + 1) * least)]) == 2000
}

test "a far part is only refused among over 1,000 parts, of which over half are specks" {
  expect at_three_bits(unit_cubes(999) + [spot(3.4e38)]).part_count() == 1000
  parts = unit_cubes(1000) + [spot(3.4e38)]
  expect at_three_bits(parts) fails :far_part(1000)
  expect at_three_bits(parts + List.filled(999, spot(0.0))).part_count() == 2000
  expect at_three_bits(parts + List.filled(998, spot(0.0))) fails :far_part(1000)
}

test "a bad part or too small a budget is reported before a far part" {
  parts = unit_cubes(2000) + [spot(3.4e38)]
  expect at_three_bits(parts + [spot(F64.nan())]) fails :bad_part(2001)
  expect Tree(parts, 0) fails :budget_too_small(_)
}

// Returns a box whose longest side is twice `half_size`, or so close to that as to round to it.
fn any_box_of(edit rng: Rng, half_size: F64) -> Bounds {
  var box = cube(0.0, if rng.chance(0.5) { 0.0 } else { half_size })
  hair = half_size.ldexp(-[52, 53, 60, 83, 2000][rng.below(5)]) + 5e-324
  size = min(2.0 * half_size, F64.max_value())
  (low, high) = match rng.below(5) {
    0 => (0.0, size)
    1 => (-hair, size)
    2 => (min(hair, size), size)
    3 => (-half_size, half_size.nextafter(if rng.chance(0.5) { 0.0 } else { size }))
    else => (-half_size, half_size)
  }

  axis = rng.below(3)
  (box.low[axis], box.high[axis]) = if rng.chance(0.5) { (low, high) } else { (-high, -low) }
  box
}

test "a build is refused just when exact arithmetic finds mostly specks, at any scale" (seed: u32) {
  var rng = random.new(seed)
  exponent = [rng.between(-1074, -1000), rng.between(-1000, 993), 993][rng.below(3)]
  half_size = (if rng.chance(0.5) { 1.0 } else { 1.0 + rng.float() }).ldexp(exponent)
  small = any_box_of(edit rng, half_size)
  large = List.filled_by(rng.between(1, 3), _ => any_box_of(edit rng, half_size.ldexp(30)))

  // About half of the parts are small ones, which may be listed first, last or anywhere.
  count = [1000, 1001, 1001, 1002, 1002, 1003][rng.below(6)]
  small_count = count / 2 + [0, 1, 1, 400][rng.below(4)]
  var parts = List.filled(small_count, small) + large
  parts.grow_to(count, spot(0.0))
  if rng.chance(0.5) { parts.reverse() }
  if rng.chance(0.3) { rng.shuffle(edit parts) }

  if count > 1000
      and 2 * small_count > count
      and exact.is_speck(small, large + [small, spot(0.0)]) {
    distances = parts.flat_map(part => (part.low[..] + part.high[..]).map(x => x.abs()))
    expect blamed_in(parts) == distances.find(distances.max() else 0.0).map(at => at / 6)
  } else {
    expect blamed_in(parts) is none
  }
}

test "however far out a stray part is, it's named or else a ray still lists few parts" (seed: u32) {
  var rng = random.new(seed)
  distance = F64(1).ldexp(if rng.chance(0.7) { rng.between(13, 45) } else { rng.between(45, 1023) })
  var stray = spot(-1.0, -1.0)
  axis = rng.below(3)
  stray.high[axis] = distance
  stray.low[axis] = [distance, -1.0, -distance][rng.below(3)]
  number = rng.below(1200)
  var parts = unit_cubes(1200)
  parts.insert(number, stray)
  if blamed_in(parts) is some(blamed) {
    expect blamed == number
  } else {
    down = Ray([F64(2 * rng.below(1200)) + 0.5, 0.5, 5.0], [0.0, 0.0, -1.0])

    // Three levels of 8 bits narrow a model of 2^30 m down to a step of 128 m, or 64 cubes.
    expect 1 <= Tree(parts, citybox.budget_for(parts.size, 8)).along_ray(down).size <= 64
  }
}
