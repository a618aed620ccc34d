// Makes up a city to search. Lengths are in meters, and z is up.
import citybox { Bounds, Point, Ray }
import math { tau }
import random { Rng }

// Each building stands on a square plot, with a street along its west and south sides.
const plot_size = 50.0
const street_width = 12.0
const storey_height = 3.2

// This is about the average, and only decides how many plots are in a row.
const parts_per_plot = 480

pub type Kind = ground | slab | column | window | pipe | fitting

pub data City { boxes: List<Bounds> = [], kinds: List<Kind> = [], width: F64 }

// allow(may-not-terminate): each plot adds parts.
pub fn City.new(part_count: Size) -> City {
  row_size = (part_count / parts_per_plot).isqrt() + 1
  var city = City { width: F64(row_size) * plot_size }, rng = random.new(2027), plot = 0
  while city.boxes.size < part_count {
    (column, row) = (plot % row_size, plot / row_size)
    city.add_plot(edit rng, F64(column) * plot_size, F64(row) * plot_size)
    plot += 1
  }

  city.boxes.truncate(part_count)
  city.kinds.truncate(part_count)
  city
}

fn City.add_plot(edit self, edit rng: Rng, x: F64, y: F64) {
  @add(:ground, [x, y, -0.5], [plot_size, plot_size, 0.5])
  (width, depth) = (15.0 + 20.0 * rng.float(), 15.0 + 20.0 * rng.float())
  storeys = if rng.chance(0.1) { rng.between(12, 40) } else { rng.between(2, 8) }
  for storey in 0..storeys {
    @add_storey(
      edit rng,
      [x + street_width, y + street_width, F64(storey) * storey_height],
      width,
      depth,
    )
  }
}

fn City.add_storey(edit self, edit rng: Rng, corner: Point, width: F64, depth: F64) {
  [x, y, z] = corner
  @add(:slab, [x, y, z + 2.9], [width, depth, 0.3])
  for side in [0.0, 1.0] {
    for end in [0.0, 1.0] {
      @add(:column, [x + side * (width - 0.4), y + end * (depth - 0.4), z], [0.4, 0.4, 2.9])
    }

    for bay in 0..8 {
      along = (F64(bay) + 0.2) / 8.0
      @add(:window, [x + along * width, y + side * depth, z + 0.8], [width / 13.0, 0.08, 1.6])
      @add(:window, [x + side * width, y + along * depth, z + 0.8], [0.08, depth / 13.0, 1.6])
    }

    @add(:pipe, [x, y + rng.float() * depth, z + 2.7], [width, 0.1, 0.1])
  }

  for _ in 0..28 {
    spot = [x + rng.float() * (width - 2.0), y + rng.float() * (depth - 2.0), z]
    @add(:fitting, spot, [0.3 + rng.float(), 0.3 + rng.float(), 0.4 + rng.float()])
  }
}

fn City.add(edit self, kind: Kind, low: Point, size: Point) {
  @boxes.push(Bounds { low, high: [low[0] + size[0], low[1] + size[1], low[2] + size[2]] })
  @kinds.push(kind)
}

// Returns lines of 300 m, from the eyes of people in the streets. They stand around the center,
// within `spread` of the city's width.
pub fn City.street_views(self, seed: Int, count: Size, spread: F64) -> List<Ray> {
  var rng = random.new(seed)
  List.filled_by(count, _ => {
    street = ((0.5 + spread * (rng.float() - 0.5)) * @width / plot_size).floor()
    eye = [
      street * plot_size + rng.float() * street_width,
      (0.5 + spread * (rng.float() - 0.5)) * @width,
      1.7,
    ]
    (turn, tilt) = (rng.float() * tau, rng.float() * 0.25 - 0.02)
    Ray(eye, [turn.cos() * tilt.cos(), turn.sin() * tilt.cos(), tilt.sin()], reach: 300.0)
  })
}

// Returns the t at which a ray meets a part. A real program would test the part's mesh here.
pub fn City.hit_at(self, part: Int, ray: Ray) -> F64? { entry_into(@boxes[part], ray) }

pub fn entry_into(box: Bounds, ray: Ray) -> F64? {
  var entry = 0.0, exit = ray.reach
  for axis, speed in ray.direction {
    (to_low, to_high) = (box.low[axis] - ray.origin[axis], box.high[axis] - ray.origin[axis])
    if speed != 0.0 {
      entry = max(entry, min(to_low / speed, to_high / speed))
      exit = min(exit, max(to_low / speed, to_high / speed))
    } else if to_low > 0.0 or to_high < 0.0 {
      return none
    }
  }

  if entry <= exit { entry } else { none }
}
