import ../test/support/fixtures { cube }

test "a box includes its faces, on each axis" {
  axis = each(0..3)
  var other = cube(0.0, 1.0)
  expect cube(0.0, 1.0).contains(other)

  other.low[axis] = 1.0
  other.high[axis] = 2.0
  expect cube(0.0, 1.0).overlaps(other) and other.overlaps(cube(0.0, 1.0))
  expect not cube(0.0, 1.0).contains(other) and not other.contains(cube(0.0, 1.0))

  other.low[axis] = 1.5
  expect not cube(0.0, 1.0).overlaps(other) and not other.overlaps(cube(0.0, 1.0))
}
