// Makes up a surveyed city of 5 km, and the searches that its planners make. Lengths are in meters.
import citybox { Bounds, Change, Point, Ray }
import math { tau }
import random { Rng }

const west = 512_000.0
const south = 5_403_000.0
const ground = 240.0

// A road runs along the west and south sides of each plot.
const plot_size = 62.5
const road_width = 12.0
const storey_height = 3.2

// This is about the average.
pub const parts_per_plot = 625

pub data Town { boxes: List<Bounds> = [], row_size: Size }

// With 80 plots in a row, the town is 5 km across and has about 4 million parts.
pub fn Town.new(row_size: Size) -> Town {
  var town = Town { row_size }, rng = random.new(5)
  town.boxes.reserve(row_size * row_size * parts_per_plot * 11 / 10)
  for plot in 0..row_size * row_size {
    (column, row) = (F64(plot % row_size), F64(plot / row_size))
    town.add_building(edit rng, west + column * plot_size, south + row * plot_size)
  }

  length = town.width()
  for road in 0..row_size {
    (x, y) = (west + F64(road) * plot_size, south + F64(road) * plot_size)
    town.boxes.push(Bounds {
      low: [x, south, ground - 0.3],
      high: [x + road_width, south + length, ground],
    })

    town.boxes.push(Bounds {
      low: [west, y, ground - 0.3],
      high: [west + length, y + road_width, ground],
    })
  }

  town
}

fn Town.width(self) -> F64 { F64(@row_size) * plot_size }

// Where a building's middle is, and how it's turned.
data Site { x: F64, y: F64, cos: F64, sin: F64 }

fn Town.add_building(edit self, edit rng: Rng, x: F64, y: F64) {
  turn = if rng.chance(0.5) { 0.0 } else { rng.float() * tau }
  middle = (plot_size + road_width) / 2.0
  site = Site { x: x + middle, y: y + middle, cos: turn.cos(), sin: turn.sin() }
  (width, depth) = (16.0 + 20.0 * rng.float(), 16.0 + 20.0 * rng.float())
  for storey in 0..rng.between(2, 20) {
    z = ground + F64(storey) * storey_height
    @add(site, [0.0, 0.0, z], [width, depth, 0.3])
    for side in [-0.5, 0.5] {
      for bay in 0..8 {
        along = (F64(bay) + 0.5) / 8.0 - 0.5
        @add(site, [along * width, side * depth, z + 0.3], [width / 8.0, 0.2, 2.9])
        @add(site, [side * width, along * depth, z + 0.3], [0.2, depth / 8.0, 2.9])
      }
    }

    for _ in 0..24 {
      spot = [
        (rng.float() - 0.5) * (width - 2.0),
        (rng.float() - 0.5) * (depth - 2.0),
        z + 0.3 + 1.8 * rng.float(),
      ]
      @add(site, spot, [0.2 + rng.float(), 0.2 + rng.float(), 0.2 + 0.8 * rng.float()])
    }
  }
}

// `foot` is the middle of the part's underside, measured along the building's own axes.
fn Town.add(edit self, site: Site, foot: Point, size: Point) {
  x = site.x + foot[0] * site.cos - foot[1] * site.sin
  y = site.y + foot[0] * site.sin + foot[1] * site.cos
  half_x = (size[0] * site.cos.abs() + size[1] * site.sin.abs()) / 2.0
  half_y = (size[0] * site.sin.abs() + size[1] * site.cos.abs()) / 2.0
  @boxes.push(Bounds {
    low: [x - half_x, y - half_y, foot[2]],
    high: [x + half_x, y + half_y, foot[2] + size[2]],
  })
}

fn Town.street_spot(self, edit rng: Rng) -> (F64, F64) {
  across = F64(rng.below(@row_size)) * plot_size + rng.float() * road_width
  along = rng.float() * @width()
  if rng.chance(0.5) { (west + across, south + along) } else { (west + along, south + across) }
}

// Half of these are 300 m lines from eye height, and half slant down from 400 m without end.
pub fn Town.sight_line(self, edit rng: Rng) -> Ray {
  turn = rng.float() * tau
  if rng.chance(0.5) {
    (x, y) = @street_spot(edit rng)
    Ray([x, y, ground + 1.7], heading(turn, rng.float() * 0.12 - 0.02), reach: 300.0)
  } else {
    eye = [west + rng.float() * @width(), south + rng.float() * @width(), ground + 400.0]
    Ray(eye, heading(turn, -0.4 - 0.8 * rng.float()))
  }
}

// Returns a direction of length 1. Both angles are in radians.
fn heading(turn: F64, tilt: F64) -> Point {
  [turn.cos() * tilt.cos(), turn.sin() * tilt.cos(), tilt.sin()]
}

// Returns a cube of 20 m that stands on the ground.
pub fn Town.region(self, edit rng: Rng) -> Bounds {
  (x, y) = (west + rng.float() * @width(), south + rng.float() * @width())
  Bounds { low: [x, y, ground], high: [x + 20.0, y + 20.0, ground + 20.0] }
}

// Moves some consecutive parts by (30, 20, 0), and returns the edit that does the same to a tree.
pub fn drag_run(edit boxes: [Bounds], first: Int, count: Size) -> List<Change> {
  var changes = List<Change>()
  for number in first..first + count {
    edit box = boxes[number]
    for axis, step in [30.0, 20.0] {
      box.low[axis] += step
      box.high[axis] += step
    }

    changes.push(:place(number, box))
  }

  changes
}
