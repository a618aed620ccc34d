import random
import ../test/support/fixtures { box_around, cube }
import ../test/support/inputs { Terrain }

test "bundles cover the parts in order, and each has the box of its own" (seed: u32, count: u8) {
  var rng = random.new(seed)
  parts = inputs.boxes(edit rng, each(Terrain.all), count)
  var next = 0
  for bundle in (of(parts) else panic("the parts are good")).flatten() {
    expect bundle.first == next and 1 <= bundle.count <= max_bundle_size
    next += bundle.count
    expect bundle.box == box_around(parts[bundle.first..next])
  }

  expect next == count
}

test "a run is cut where one building ends and the next starts" {
  parts = List.filled(10, cube(0.0, 1.0)) + List.filled(30, cube(50.0, 51.0))
  expect of(parts)?.flatten().map(bundle => bundle.count) == [10, 22, 8]
}

test "a bad part is noticed in any job" {
  var parts = List.filled(parts_per_job + 40, cube(0.0, 1.0))
  parts[each(0, 31, parts_per_job - 1, parts_per_job + 39)] = cube(1.0, 0.0)
  expect of(parts) is none
}
