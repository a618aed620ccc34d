import random { Rng }
import ../test/support/exact
import ../test/support/fixtures { cube }
import ../test/support/inputs { Terrain }
import ../test/support/measure
import ./geometry { Ray }

// The parts' numbers are in no order, and have gaps.
fn any_parts(edit rng: Rng, terrain: Terrain) -> List<Placed> {
  count = [1, 16, 17, 256, 257, rng.between(1, 300)][rng.below(6)]
  var parts =
    List.filled_by(count, i => Placed { number: 3 * i, box: inputs.box(edit rng, terrain) })
  rng.shuffle(edit parts)
  parts
}

test "a layer has each of its parts once, and a region finds just those that it touches" (
  seed: u32,
) {
  var rng = random.new(seed)
  terrain = each(Terrain.all)
  parts = any_parts(edit rng, terrain)
  layer = Layer(parts)
  var walked = List<Placed>()
  layer.each_part((number, box) => walked.push(Placed { number, box }))
  expect walked.sorted_by(part => part.number) == parts.sorted_by(part => part.number)
  for number in -1..=3 * parts.size {
    expect layer.has(number) == (number % 3 == 0 and number < 3 * parts.size)
  }

  for region in inputs.boxes(edit rng, terrain, 5) + [cube(-F64.infinity(), F64.infinity())] {
    var found = List<Int>()
    layer.within(region, edit found)
    expect found.sorted()
      == parts.filter(part => part.box.overlaps(region)).map(part => part.number).sorted()
  }
}

test "a layer's rays and picks agree with exact arithmetic, however the hits are rounded" (
  seed: u32,
) {
  var rng = random.new(seed)
  terrain = Terrain.all[rng.below(Terrain.all.size)]
  parts = inputs.boxes(edit rng, terrain, rng.between(1, 40))
  layer = Layer(List.filled_by(parts.size, number => Placed { number, box: parts[number] }))
  (from, to) =
    (inputs.point(edit rng, if rng.chance(0.7) { terrain } else { :extreme }), parts[0].low)
  speed = F64(1).ldexp(if rng.chance(0.5) { -2 } else { -rng.between(2, 1000) })
  ray = if rng.chance(0.7) {
    Ray(from, geometry.per_axis(axis => speed * to[axis] - speed * from[axis]))
  } else {
    Ray(to, inputs.point(edit rng, :extreme))
  }

  var beam = Beam(ray), found = List<Int>()
  _ = layer.along(beam, edit found)
  expect Set.of(found).size == found.size

  var times = List.filled(parts.size, F64.nan()), hits = [pick.miss(ray)].list()
  for part, box in parts {
    entry = exact.ray_entry(ray, box) else continue
    expect found.has(part)
    times[part] = if rng.chance(0.5) { entry } else { entry.nextafter(ray.reach) }

    // A t that's been rounded down to the largest F64 isn't in the box.
    if entry == F64.max_value() { times[part] = F64.infinity() }
    hits.push(Hit { part, t: times[part] })
  }

  var best = pick.miss(ray)
  layer.pick(edit beam, edit best, part => times[part])
  expect best == hits.min_by(hit => (hit.t, hit.part))
}

test "a ray visits few rows, though some parts are huge or far away" {
  var rng = random.new(1)
  var boxes = List.filled_by(4096, i => {
    (x, y) = (F64(2 * (i % 64)), F64(2 * (i / 64)))
    Bounds { low: [x, y, 0.0], high: [x + 1.0, y + 1.0, 1.0] }
  })

  // These are sheets under the site, each around one of its parts, and points in every direction.
  for i in 0..32 {
    [x, y, _] = boxes[rng.below(4096)].low
    boxes.push(Bounds { low: [x - 1e9, y - 1e9, -2.0], high: [x + 1e9, y + 1e9, -1.0] })
    var stray = [x, y, 0.0]
    stray[i % 3] = if i % 2 == 0 { 3.4e38 } else { -F64.max_value() }
    boxes.push(Bounds { low: stray, high: stray })
  }

  layer = Layer(List.filled_by(boxes.size, number => Placed { number, box: boxes[number] }))
  for number, box in boxes[..4096] {
    var found = List<Int>()
    ray = Ray([box.low[0] + 0.5, box.low[1] + 0.5, 5.0], [0.0, 0.0, -1.0], 5.0)
    expect layer.along(Beam(ray), edit found) <= 10 and found == [number]
  }
}

test "a ray visits few rows among long bars, whether they're parallel or cross" {
  var rng = random.new(1)
  are_parallel = each(true, false)
  bars = List.filled_by(8192, number => {
    var box = cube(0.0, 0.0)
    along = if are_parallel { 0 } else { number % 2 }
    for axis, room in [1000.0, if are_parallel { 5.0 } else { 1000.0 }, 5.0] {
      place = room * rng.float()
      (box.low[axis], box.high[axis]) = if axis != along {
        (place, place + 0.01)
      } else if are_parallel {
        (place / 2.0, room - rng.float() * room / 2.0)
      } else {
        (0.0, room)
      }
    }

    Placed { number, box }
  })

  layer = Layer(bars)
  var found = List<Int>()
  visited =
    bars[..100].sum(bar => layer.along(Beam(Ray(bar.box.low, [0.0, 0.0, 1.0], 1.0)), edit found))
  expect visited <= 100 * 20
}

test "a layer holds nothing but what it's charged for" {
  expect measure.has_size(Layer { levels: [], numbers: [], by_number: [] }, 3 * list_size)
  expect measure.has_size(List<PlainRow>(), list_size) and measure.has_size(PlainRow {}, row_size)

  count = each(1, 16, 17, 257, 5000)
  layer = Layer(List.filled_by(count, number => Placed { number, box: cube(0.0, 1.0) }))
  expect size_for(count)
    == 3 * list_size
      + layer.levels.sum(rows => list_size + rows.size * row_size)
      + 8 * (layer.numbers.size + layer.by_number.size)
}
