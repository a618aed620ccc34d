// Asks for the decoded boxes in 32-bit floats, as a viewer would.
import citybox { BadOrigin, Bounds, Point, Ray, Tree }

const plenty = Int.max_value()
const zero = [0.0; 3]
const site = [512_000.0, 5_403_000.0, 40.0]
const far = F32.infinity()
const removed = [far, far, far, -far, -far, -far]

fn cube_at(x: F64, shift: Point = zero) -> Bounds {
  [east, north, up] = shift
  Bounds { low: [east + x, north, up], high: [east + x + 1.0, north + 1.0, up + 1.0] }
}

fn cubes(count: Size, shift: Point = zero) -> Tree {
  Tree(List.filled_by(count, i => cube_at(F64(2 * i), shift)), citybox.budget_for(count, 3))
}

test "a part's six floats are its lows and then its highs, less the origin" {
  floats = cubes(10).decoded_floats(zero)
  expect floats.size == 60 and floats[18..24] == [6.0, 0.0, 0.0, 7.0, 1.0, 1.0]
  expect cubes(10).decoded_floats([100.0, -8.0, 0.5])[18..24] == [-94.0, 8.0, -0.5, -93.0, 9.0, 0.5]
}

test "a surveyed site is exact when it's measured from its own corner" {
  tree = cubes(2000, site)
  floats = tree.decoded_floats(site)
  expect floats.size == 12_000 and floats[..6] == [0.0, 0.0, 0.0, 1.0, 1.0, 1.0]
  for number, box in tree.decoded_boxes() {
    for axis in 0..3 {
      expect F64(floats[6 * number + axis]) == box.low[axis] - site[axis]
      expect F64(floats[6 * number + 3 + axis]) == box.high[axis] - site[axis]
    }
  }
}

test "an added part's floats come last, and leave the others as they were" {
  var tree = cubes(2000, site)
  before = tree.decoded_floats(site)
  box = Bounds { low: [512_000.25, 5_403_000.125, 40.0], high: [512_001.5, 5_403_002.375, 43.0] }
  tree.apply([:add(box)], plenty)
  after = tree.decoded_floats(site)
  expect after.size == 12_006 and after[..12_000] == before
  expect after[12_000..] == [0.25, 0.125, 0.0, 1.5, 2.375, 3.0]
}

test "the floats follow parts that are placed, removed and brought back" {
  var tree = cubes(10)
  origin = [10.0, 0.0, 0.0]
  tree.apply([:place(3, cube_at(100.0)), :remove(5), :remove(9)], plenty)
  floats = tree.decoded_floats(origin)
  expect floats.size == 60 and floats[18..24] == [90.0, 0.0, 0.0, 91.0, 1.0, 1.0]
  expect floats[30..36] == removed and floats[54..] == removed
  expect tree.decoded_floats([each(F64.max_value(), -F64.max_value()); 3])[30..36] == removed

  tree.apply([:place(5, cube_at(10.0))], plenty)
  expect tree.decoded_floats(origin)[30..36] == [0.0, 0.0, 0.0, 1.0, 1.0, 1.0]
}

test "an origin that isn't finite is refused, even by a tree with no parts" {
  expect cubes(0).decoded_floats([1.0, 2.0, 3.0]) == []
  var origin = zero
  origin[each(0..3)] = each(F64.nan(), F64.infinity(), -F64.infinity())
  expect cubes(each(0, 10)).decoded_floats(origin) fails BadOrigin {}
  expect "{BadOrigin {}}" == "the origin has a coordinate that isn't finite"
}

// This far from zero, F32s are half a meter apart.
test "a thin wall far from the origin is still inside its floats" {
  wall = Bounds { low: [0.0, 5_403_000.3, 0.0], high: [8.0, 5_403_000.4, 3.0] }
  expect Tree([wall], 1000).decoded_floats(zero) == [0.0, 5_403_000.0, 0.0, 8.0, 5_403_000.5, 3.0]
}

test "asking for the floats changes nothing in the tree" {
  var tree = cubes(100)
  if each(false, true) { tree.apply([:place(3, cube_at(500.0)), :remove(5)], plenty) }
  along = Ray([-1.0, 0.5, 0.5], [1.0, 0.0, 0.0])
  before = (tree.size_in_bytes(), tree.decoded_boxes(), tree.along_ray(along))
  _ = tree.decoded_floats(site)
  expect (tree.size_in_bytes(), tree.decoded_boxes(), tree.along_ray(along)) == before
}
