import random
import ../test/support/fixtures { box_around, cube }
import ../test/support/inputs { Terrain }
import ./model { Model }

test "a box's cells contain it" (seed: u32) {
  var rng = random.new(seed)
  parts = inputs.boxes(edit rng, each(Terrain.all), 1 + Int(seed % 5))
  grid = Grid(box_around(parts))
  expect parts.all(part => grid.bounds_of(grid.covering(part)).contains(part))
}

test "a row of parts gets the cells that each gets alone" (seed: u32) {
  var rng = random.new(seed)
  parts = inputs.boxes(edit rng, each(Terrain.all), 16)
  grid = Grid(box_around(parts))
  row = Model { parts, grid }.boxes(16, i => i)
  for lane, part in parts {
    expect row.box_within(lane, everything) == grid.covering(part)
  }
}

const everything = GridBox { spans: [Span { low: 0, high: last_cell }; 3] }

test "a row only needs the slow way if a coordinate underflows" {
  grid = Grid(cube(-1e300, 1e300))
  var lows = [-1e299; 16], first = [i32(0); 16], last = [i32(0); 16]
  expect grid.try_spans(0, lows, [0.0; 16], edit first, edit last)

  lows[each(0, 15)] = -5e-324
  expect not grid.try_spans(0, lows, [0.0; 16], edit first, edit last)
}

test "a model of 100 km has cells of an eighth of a millimeter" {
  expect Grid(cube(5_400_000.0, 5_500_000.0)).cell_size == 1.0 / 8192.0
}

test "a tiny negative coordinate stays below zero in a huge model" {
  grid = Grid(cube(-1e300, 1e300))
  expect grid.bounds_of(grid.covering(cube(-5e-324, 0.0))).low[0] < 0.0
}
