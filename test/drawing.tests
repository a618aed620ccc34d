// Asks for the decoded boxes in 32-bit floats, as a viewer would.
import citybox { BadOrigin, Bounds, Ray, Tree }
import ./support/fixtures { at_three_bits, plenty, row_of, shifted, unit_cube, unit_cubes }

const zero = [0.0; 3]
const site = [512_000.0, 5_403_000.0, 40.0]
const far = F32.infinity()
const removed = [far, far, far, -far, -far, -far]

fn row_on_site(count: Size) -> Tree {
  at_three_bits(unit_cubes(count).map(box => shifted(box, site)))
}

test "a part's six floats are its lows and then its highs, less the origin" {
  floats = row_of(10).decoded_floats(zero)
  expect floats.size == 60 and floats[18..24] == [6.0, 0.0, 0.0, 7.0, 1.0, 1.0]
  expect row_of(10).decoded_floats([100.0, -8.0, 0.5])[18..24]
    == [-94.0, 8.0, -0.5, -93.0, 9.0, 0.5]
}

test "a surveyed site is exact when it's measured from its own corner" {
  tree = row_on_site(2000)
  floats = tree.decoded_floats(site)
  expect floats.size == 12_000 and floats[..6] == [0.0, 0.0, 0.0, 1.0, 1.0, 1.0]
  for number, box in tree.decoded_boxes() {
    for axis in 0..3 {
      expect F64(floats[6 * number + axis]) == box.low[axis] - site[axis]
      expect F64(floats[6 * number + 3 + axis]) == box.high[axis] - site[axis]
    }
  }
}

test "an added part's floats come last, and leave the others as they were" {
  var tree = row_on_site(2000)
  before = tree.decoded_floats(site)
  box = Bounds { low: [512_000.25, 5_403_000.125, 40.0], high: [512_001.5, 5_403_002.375, 43.0] }
  tree.apply([:add(box)], plenty)
  after = tree.decoded_floats(site)
  expect after.size == 12_006 and after[..12_000] == before
  expect after[12_000..] == [0.25, 0.125, 0.0, 1.5, 2.375, 3.0]
}

test "the floats follow parts that are placed, removed and brought back" {
  var tree = row_of(10)
  origin = [10.0, 0.0, 0.0]
  tree.apply([:place(3, unit_cube(50)), :remove(5), :remove(9)], plenty)
  floats = tree.decoded_floats(origin)
  expect floats.size == 60 and floats[18..24] == [90.0, 0.0, 0.0, 91.0, 1.0, 1.0]
  expect floats[30..36] == removed and floats[54..] == removed
  expect tree.decoded_floats([each(F64.max_value(), -F64.max_value()); 3])[30..36] == removed

  tree.apply([:place(5, unit_cube(5))], plenty)
  expect tree.decoded_floats(origin)[30..36] == [0.0, 0.0, 0.0, 1.0, 1.0, 1.0]
}

test "an origin that isn't finite is refused, even by a tree with no parts" {
  expect row_of(0).decoded_floats([1.0, 2.0, 3.0]) == []
  var origin = zero
  origin[each(0..3)] = each(F64.nan(), F64.infinity(), -F64.infinity())
  expect row_of(each(0, 10)).decoded_floats(origin) fails BadOrigin {}
  expect "{BadOrigin {}}" == "the origin has a coordinate that isn't finite"
}

// This far from zero, F32s are half a meter apart.
test "a thin wall far from the origin is still inside its floats" {
  wall = Bounds { low: [0.0, 5_403_000.3, 0.0], high: [8.0, 5_403_000.4, 3.0] }
  expect Tree([wall], 1000).decoded_floats(zero) == [0.0, 5_403_000.0, 0.0, 8.0, 5_403_000.5, 3.0]
}

test "asking for the floats changes nothing in the tree" {
  var tree = row_of(100)
  if each(false, true) { tree.apply([:place(3, unit_cube(250)), :remove(5)], plenty) }
  along = Ray([-1.0, 0.5, 0.5], [1.0, 0.0, 0.0])
  before = (tree.size_in_bytes(), tree.decoded_boxes(), tree.along_ray(along))
  _ = tree.decoded_floats(site)
  expect (tree.size_in_bytes(), tree.decoded_boxes(), tree.along_ray(along)) == before
}
