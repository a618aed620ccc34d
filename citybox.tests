import bytes
import random { Rng }
import tasks
import ./core/grouping
import ./core/packing
import ./demo/city { entry_into }
import ./test/support/exact
import ./test/support/fixtures {
  MeshMissing, at_three_bits, blamed_in, cube, spot, street, unit_cubes, widened,
}
import ./test/support/inputs { Terrain }

// Returns a budget from the least that's accepted to a little more than can be used.
fn any_budget(edit rng: Rng, part_count: Size) -> Int {
  least = budget_for(part_count, 1)
  least + rng.below(budget_for(part_count, 8) - least + 20)
}

fn any_sight_lines(edit rng: Rng, terrain: Terrain) -> List<Ray> {
  List.filled_by(
    rng.below(3) * 10,
    _ => Ray(inputs.point(edit rng, terrain), inputs.point(edit rng, :lattice)),
  )
}

fn any_tree(edit rng: Rng, terrain: Terrain, parts: [Bounds]) -> Tree {
  sight_lines = any_sight_lines(edit rng, terrain)
  Tree(parts, any_budget(edit rng, parts.size), sight_lines)
}

test "every part is listed once, in a box that contains its original" (seed: u32, count: u8) {
  var rng = random.new(seed)
  terrain = each(Terrain.all)
  parts = inputs.boxes(edit rng, terrain, count)
  tree = any_tree(edit rng, terrain, parts)
  var listed = List<Int>()
  tree.each_part((number, box) => {
    expect box.contains(parts[number]) and box.is_finite()
    listed.push(number)
  })

  expect listed.sorted() == List.filled_by(count, i => i)
  expect tree.part_count() == count
}

test "a tree fits its budget, and uses all that it can" (seed: u32, count: u8) {
  var rng = random.new(seed)
  allowed = any_budget(edit rng, count)
  parts = inputs.boxes(edit rng, :local, count)
  size = Tree(parts, allowed).size_in_bytes()
  expect size <= allowed
  expect size > allowed - 6 or size == Tree(parts, Int.max_value()).size_in_bytes()
}

// The proof of the budget takes the header's size on trust. `memory_size` includes the allocator's
// rounding, which the budget doesn't, so this takes away a list of the same size. A list's own
// fields are 24 bytes of the header.
test "a tree holds nothing but its header and its bytes" {
  tree = Tree(street(each(0, 1, 300)), each(1300, 100_000))
  alone = bytes.memory_size(List.filled(tree.size_in_bytes() - header_size, u8(0)))
  expect bytes.memory_size(tree) == alone.map(size => size + header_size - 24)
}

test "a larger budget never enlarges a part" (seed: u32, count: u8) {
  var rng = random.new(seed)
  terrain = each(Terrain.all)
  parts = inputs.boxes(edit rng, terrain, count)
  smaller = any_budget(edit rng, count)
  sight_lines = any_sight_lines(edit rng, terrain)
  loose = Tree(parts, smaller, sight_lines).decoded_boxes()
  tight = Tree(parts, smaller + rng.below(100), sight_lines).decoded_boxes()
  for number, box in tight { expect loose[number].contains(box) }
}

test "budgets, worked by hand" {
  expect budget_for(0, 8) == 215
  expect budget_for(9, 1) == 215 + 2 * (4 + 6) + (8 + 6)
  expect budget_for(4_026_298, 3) == 22_001_135
}

// Each of these points is so far beyond the next that it would get a leaf of its own.
fn outposts(count: Size) -> List<Bounds> {
  List.filled_by(count, i => cube(F64(1).ldexp(-i), F64(1).ldexp(-i)))
}

test "parts whose best tree is too large for the least budget get a full one" {
  parts = outposts(46)
  least = budget_for(parts.size, 1)
  runs = checked_bundles(parts)
  compact = grouping.group(Model { parts, grid: Grid(bundles.enclose(runs)) }, runs, :compact)
  expect header_size + packing.bare_size(compact) > least

  tree = Tree(parts, least)
  expect tree.size_in_bytes() <= least
  for number, part in parts { expect tree.in_region(part).has(number) }
}

test "outposts only shrink as the budget grows, even once a compact tree would fit it" {
  parts = outposts(each(46, 60))
  least = budget_for(parts.size, 1)
  sight_lines = List.filled(each(0, 5), Ray([0.0; 3], [1.0; 3]))
  var loose = Tree(parts, least, sight_lines).decoded_boxes()
  for allowed in least + 1..=budget_for(parts.size, 8) + 200 by 3 {
    tree = Tree(parts, allowed, sight_lines)
    tight = tree.decoded_boxes()
    expect tree.size_in_bytes() <= allowed
    for number, box in tight {
      expect loose[number].contains(box) and box.contains(parts[number])
    }

    loose = tight
  }
}

test "the least budget is enough for any parts, in any order" (seed: u32, count: u8) {
  var rng = random.new(seed)
  var parts = if rng.chance(0.5) {
    outposts(count % 64)
  } else {
    inputs.boxes(edit rng, each(Terrain.all), count)
  }

  rng.shuffle(edit parts)
  least = budget_for(parts.size, 1)
  tree = Tree(parts, least)
  expect tree.size_in_bytes() <= least
  for number, box in tree.decoded_boxes() { expect box.contains(parts[number]) }
}

fn numbers_where(boxes: [Bounds], is_wanted: fn(Bounds) -> Bool) -> List<Int> {
  List.filled_by(boxes.size, i => i).filter(number => is_wanted(boxes[number]))
}

test "a region finds each part that it touches once, and only parts whose decoded boxes it touches" (
  seed: u32,
  count: u8,
) {
  var rng = random.new(seed)
  terrain = each(Terrain.all)
  parts = inputs.boxes(edit rng, terrain, count)
  tree = any_tree(edit rng, terrain, parts)
  decoded = tree.decoded_boxes()
  for _ in 0..10 {
    area = inputs.box(edit rng, if rng.chance(0.8) { terrain } else { :extreme })
    found = tree.in_region(area)
    expect Set.of(found).size == found.size
    expect numbers_where(parts, part => part.overlaps(area)).all(number => found.has(number))
    expect found.sorted() == numbers_where(decoded, box => box.overlaps(area))
  }
}

test "a region may only touch a part, or be infinite" {
  tree = Tree(street(100), budget_for(100, 8))
  far = F64.infinity()
  expect tree.in_region(Bounds { low: [11.0, 1.0, 1.0], high: [30.0, 1.0, far] }).sorted()
    == [1, 2, 3]
  expect tree.in_region(cube(-far, far)).sorted() == List.filled_by(100, i => i)
  expect tree.in_region(cube(far, far)).is_empty()
  expect tree.in_region(cube(-2.0, -1.0)).is_empty()
}

test "a region that's inside out or NaN is refused" {
  expect Tree(street(3), 1000).in_region(cube(1.0, each(0.0, F64.nan()))) fails BadRegion {}
}

test "a ray finds each part that it touches in exact arithmetic, once" (seed: u32) {
  var rng = random.new(seed)
  terrain = each(Terrain.all)
  parts = inputs.boxes(edit rng, terrain, 1 + rng.below(80))
  tree = any_tree(edit rng, terrain, parts)

  from = inputs.point(edit rng, if rng.chance(0.7) { terrain } else { :extreme })
  to = inputs.corner(edit rng, parts)
  heading = inputs.point(edit rng, if rng.chance(0.5) { :lattice } else { :extreme })
  reach = if rng.chance(0.5) { F64.infinity() } else { inputs.coordinate(edit rng, :extreme).abs() }

  ray = Ray(if rng.chance(0.5) { from } else { to }, heading, reach)
  found = tree.along_ray(ray)
  expect Set.of(found).size == found.size
  for number, part in parts { expect found.has(number) or not exact.ray_touches(ray, part) }

  if [0, 1, 2].any(axis => not (to[axis] - from[axis]).is_finite()) {
    expect Ray.between(from, to) fails BadRay {}
    return
  }

  seen = tree.along_ray(Ray.between(from, to))
  for number, part in parts {
    expect seen.has(number) or not exact.segment_touches(from, to, part)
  }
}

// A box's low faces lie on the grid here, so that only the ray test's own margin can save the hit.
test "a ray that grazes an edge finds the part, at any scale" {
  part = cube(0.0, 1.0)
  tree = Tree([part], 1000)
  size = F64(1).ldexp(each(-1060, -500, 0, 500, 1010))
  for a in 1..20 {
    for b in 40..60 {
      (x, y) = (F64(a) * size, F64(b) * size)
      expect tree.along_ray(Ray([-3.0 * x, 3.0 * y, 0.0], [x, -y, 0.0])) == [0]
    }
  }
}

test "a part is found though its distance is too large for an F64" {
  part = cube(1e308, 1.5e308)
  ray = Ray([-1e308; 3], [1e308; 3], 2.0)
  expect exact.ray_touches(ray, part)
  expect Tree([part], 1000).along_ray(ray) == [0]
}

test "a ray leaves out what's behind it, beside it and beyond its reach" {
  tree = Tree(street(100), budget_for(100, 8))
  expect tree.along_ray(Ray([15.0, 0.5, 0.5], [2.0, 0.0, -0.0], 12.5)).sorted() == [2, 3, 4]
  expect tree.along_ray(Ray([15.0, 0.0, 1.0], [-1.0, 0.0, 0.0])).sorted() == [0, 1]
  expect tree.along_ray(Ray([15.0, each(-1.0, 2.0), 0.5], [1.0, 0.0, 0.0])).is_empty()
  expect tree.along_ray(Ray([20.5, 0.5, 0.5], [0.0; 3])) == [2]

  across = Ray.between([20.5, -5.0, 0.5], [20.5, 5.0, 0.5])
  expect tree.effort([across, across]) == Effort { nodes_visited: 4, candidates: 2 }
}

// A camera's tilt or speed gets this small if it's damped for a few minutes.
test "a ray that passes far from the model finds nothing, though it barely moves on some axes" {
  tree = Tree(street(100), budget_for(100, 8))
  direction = each([1.0, 1e-310, -1e-310], [1e-310, 1e-310, -1e-310])
  expect tree.along_ray(Ray([-9000.0, -50.0, 70.0], direction, each(1.0, F64.infinity()))) == []
}

test "a ray that isn't finite, or has a negative reach, is refused" {
  bad = each(F64.nan(), F64.infinity())
  expect Ray([0.0, bad, 0.0], [1.0; 3]) fails BadRay {}
  expect Ray([0.0; 3], [1.0, 1.0, bad]) fails BadRay {}
  expect Ray([0.0; 3], [1.0; 3], -bad) fails BadRay {}
}

test "a ray's candidates are the decoded boxes that it meets or grazes, from near or far" (
  seed: u32,
  count: u8,
) {
  var rng = random.new(seed)
  terrain: Terrain = each(:lattice, :local, :surveyed)
  parts = inputs.boxes(edit rng, terrain, 1 + Int(count))
  tree = any_tree(edit rng, terrain, parts)
  decoded = tree.decoded_boxes()
  for distance in [0.0, 1.0, 30.0, 1e3, 1e6] {
    (target, heading) = (inputs.corner(edit rng, parts), inputs.point(edit rng, :local))
    origin = geometry.per_axis(axis => target[axis] - distance * heading[axis])
    ray = Ray(origin, heading, distance + rng.float())
    found = tree.along_ray(ray)
    for number, box in decoded {
      if found.has(number) {
        expect entry_into(widened(box, 0.01), ray) is not none
      } else {
        expect entry_into(box, ray) is none
      }
    }
  }
}

// Returns a power of two, which is often so small that dividing by it overflows.
fn any_scale(edit rng: Rng) -> F64 {
  F64(1).ldexp(if rng.chance(0.5) { rng.between(-1074, -990) } else { rng.between(-990, 990) })
}

test "a ray's candidates are what it meets or grazes, whatever its speed on each axis" (seed: u32) {
  var rng = random.new(seed)
  terrain: Terrain = each(:lattice, :local, :surveyed)
  parts = inputs.boxes(edit rng, terrain, 1 + rng.below(20))
  tree = any_tree(edit rng, terrain, parts)

  // It's aimed at a corner, until an axis is slowed down or the origin is moved aside.
  var origin = inputs.corner(edit rng, parts), direction = inputs.point(edit rng, :local)
  distance = F64(1).ldexp(rng.between(0, 20))
  scale = if rng.chance(0.5) { 1.0 } else { any_scale(edit rng) }
  for axis in 0..3 {
    slowing = if rng.chance(0.6) { 1.0 } else { any_scale(edit rng) / F64(1 << rng.below(60)) }
    direction[axis] *= min(slowing, 1.0)
    origin[axis] -= distance * direction[axis]
    if rng.chance(0.2) { origin[axis] += inputs.coordinate(edit rng, :local) }
    direction[axis] *= scale
  }

  ray = Ray(origin, direction, [1.0, distance / scale, F64.infinity()][rng.below(3)])
  found = tree.along_ray(ray)
  for number, box in tree.decoded_boxes() {
    if found.has(number) {
      expect exact.ray_touches(ray, widened(box, 0.01))
    } else {
      expect not exact.ray_touches(ray, box)
    }
  }
}

test "a ray from afar that slips in through a side finds the part" {
  part = Bounds { low: [0.0; 3], high: [1000.0, 1.0, 1.0] }
  tree = at_three_bits([part])
  (gap, slope) = each((5.25, 0.0005), (1.05e-9, 1e-13))
  ray = Ray([-10_000.0, -gap, 0.5], [1.0, slope, 0.0])
  expect tree.along_ray(ray) == [0]
  expect tree.pick(ray, _ => entry_into(part, ray)) is some(hit)
    and hit.part == 0
    and hit.t.is_near(10_500.0, 1e-6)
}

// One side of a box. `inward` is 1 for its low side along `axis`, and -1 for its high one.
data Face { axis: geometry.Axis, inward: F64 }

// Returns a model's box. The grid has least to spare if its sides are just under a power of two,
// and only a face at zero can be missed by much less than a cell.
fn any_block(edit rng: Rng, face: Face) -> Bounds {
  size = [1.0, 1.0 - 1e-8, 1.0 + rng.float()][rng.below(3)].ldexp(rng.between(-40, 40))
  var block = cube(0.0, 0.0)
  for axis in 0..3 {
    length = if rng.chance(0.7) { size } else { size * rng.float().ldexp(-rng.below(40)) }
    place = if axis == face.axis and rng.chance(0.7) {
      0.0
    } else {
      (size * inputs.coordinate(edit rng, :lattice)).ldexp(rng.below(25))
    }

    (block.low[axis], block.high[axis]) = if axis == face.axis and face.inward < 0.0 {
      (place - length, place)
    } else {
      (place, place + length)
    }
  }

  block
}

// Returns an endless ray that's aimed at a point on a face, from outside the block. It closes
// in on the face at about `slope`, and may cross most of the block's length before it gets there.
fn slipping_ray(edit rng: Rng, block: Bounds, face: Face, slope: F64) -> Ray {
  var target = geometry.per_axis(axis => {
    block.low[axis] + [0.01, 0.99, rng.float()][rng.below(3)] * (block.high[axis] - block.low[axis])
  })

  target[face.axis] = if face.inward > 0.0 { block.low[face.axis] } else { block.high[face.axis] }

  var direction =
    geometry.per_axis(_ => { [0.0, slope, 1.0][rng.below(3)] * (2.0 * rng.float() - 1.0) })

  along = (face.axis + rng.between(1, 2)) % 3
  direction[along] = if rng.chance(0.5) { 1.0 } else { -1.0 }
  direction[face.axis] = face.inward * slope * (1.0 + rng.float())

  size = [0, 1, 2].map(axis => block.high[axis] - block.low[axis]).max() else 0.0
  distance = size * (1.0 + rng.float()).ldexp(rng.below(if rng.chance(0.7) { 12 } else { 70 }))
  speed = F64(1).ldexp(if rng.chance(0.5) { 0 } else { rng.between(-800, 800) })
  origin = geometry.per_axis(axis => target[axis] - distance * direction[axis])
  Ray(origin, geometry.per_axis(axis => speed * direction[axis]))
}

// Such a ray is still beside the model when its other axes have arrived, by any amount from most of
// the model's size down to a sliver of a cell.
test "a ray from afar finds what it touches, through any face and at any slope" (seed: u32) {
  var rng = random.new(seed), touches = 0
  for axis in 0..3 {
    for inward in [1.0, -1.0] {
      face = Face { axis, inward }
      for octave in 0..50 {
        block = any_block(edit rng, face)
        slope = F64(1).ldexp(-if octave < 45 { octave } else { rng.between(45, 200) })
        endless = slipping_ray(edit rng, block, face, slope)
        entry = exact.ray_entry(endless, block) else continue

        // It may end as soon as it's in.
        t = entry.nextafter(F64.infinity())
        ray = Ray(
          endless.origin,
          endless.direction,
          if rng.chance(0.3) { t } else { endless.reach },
        )
        tree = Tree([block], 1000)
        expect tree.along_ray(ray) == [0]
        expect tree.pick(ray, _ => t) == Hit { part: 0, t }
        touches += 1
      }
    }
  }

  // Rounding its origin turns some of the rays aside.
  expect touches > 150
}

test "a pick agrees with trying every part" (seed: u32, count: u8) {
  var rng = random.new(seed)
  terrain: Terrain = each(:lattice, :local, :surveyed)
  parts = inputs.boxes(edit rng, terrain, count)
  tree = any_tree(edit rng, terrain, parts)
  for _ in 0..10 {
    ray = Ray.between(inputs.point(edit rng, terrain), inputs.point(edit rng, terrain))

    // Every third part has a hole where the ray goes through.
    times =
      List.filled_by(count, part => if part % 3 == 0 { none } else { entry_into(parts[part], ray) })

    var hits = List<Hit>()
    for part, time in times {
      if time is some(t) { hits.push(Hit { part, t }) }
    }

    expect tree.pick(ray, part => times[part]) == hits.min_by(hit => (hit.t, hit.part))
  }
}

// Returns a ray that passes exactly through a point, from up to 2^1000 steps away. It goes along an
// axis, unless its origin can be exact too.
fn ray_through(edit rng: Rng, target: Point) -> Ray {
  distance = F64(1).ldexp(if rng.chance(0.6) { rng.between(0, 56) } else { rng.between(57, 1000) })
  var heading = inputs.point(edit rng, :lattice)
  var origin = geometry.per_axis(axis => target[axis] - distance * heading[axis])
  if not exact.ray_touches(Ray(origin, heading), Bounds { low: target, high: target }) {
    (axis, speed) = (rng.below(3), if rng.chance(0.5) { 3.0 } else { -0.7 })
    (origin, heading) = (target, [0.0; 3])
    (origin[axis], heading[axis]) = (target[axis] - distance * speed, speed)
  }

  Ray(origin, heading)
}

// From far enough away, all the hits round to the same t, and the lowest number has to win.
test "a pick from far away agrees with exact arithmetic, however its hits are rounded" (seed: u32) {
  var rng = random.new(seed)
  terrain: Terrain = each(:lattice, :local, :surveyed, :microscopic)
  parts = inputs.boxes(edit rng, terrain, 1 + rng.below(40))
  tree = any_tree(edit rng, terrain, parts)
  ray = ray_through(edit rng, inputs.corner(edit rng, parts))
  times = parts.map(part => {
    t = exact.ray_entry(ray, part) else return none
    if rng.chance(0.5) { t } else { t.nextafter(ray.reach) }
  })

  found = tree.along_ray(ray)
  var hits = List<Hit>()
  for part, time in times {
    if time is some(t) { hits.push(Hit { part, t }) }
  }

  expect not hits.is_empty() and hits.all(hit => found.has(hit.part))
  expect tree.pick(ray, part => times[part]) == hits.min_by(hit => (hit.t, hit.part))
}

test "a pick from far away finds the nearest part of a street, until it can't tell them apart" {
  parts = street(600)
  tree = Tree(parts, budget_for(600, each(1, 8)))
  for (distance, nearest) in [(1e4, 599), (1e9, 599), (1e15, 599), (1e30, 0), (1e300, 0)] {
    ray = Ray([distance, 1.0, 0.0], [-1.0, 0.0, 0.0])
    hit = tree.pick(ray, part => entry_into(parts[part], ray))
    expect hit == Hit { part: nearest, t: distance - 5991.0 }
  }
}

// Lists runs of parts that are each inside one box, so that the tree's top is made from bundles.
fn buildings(edit rng: Rng, terrain: Terrain, count: Size) -> List<Bounds> {
  var parts = List<Bounds>()
  while parts.size < count {
    outline = inputs.box(edit rng, terrain)
    for _ in 0..rng.between(1, 90) {
      var part = outline
      axis = rng.below(3)
      if rng.chance(0.5) {
        part.high[axis] = part.low[axis]
      } else {
        part.low[axis] = part.high[axis]
      }

      parts.push(part)
    }
  }

  parts
}

// Adds a point at each part's corner. At most half are then specks, so a far part is accepted.
fn with_corners(parts: [Bounds]) -> List<Bounds> {
  parts + parts.map(part => Bounds { low: part.low, high: part.low })
}

test "a model that's listed by buildings is searched as a scan of its parts would be" (seed: u32) {
  var rng = random.new(seed)
  terrain = Terrain.all[rng.below(Terrain.all.size)]
  var parts = buildings(edit rng, terrain, rng.between(500, 1500))
  if blamed_in(parts) is not none { parts = with_corners(parts) }
  tree = any_tree(edit rng, terrain, parts)
  decoded = tree.decoded_boxes()
  for number, box in decoded { expect box.contains(parts[number]) }

  far = F64.infinity()
  for area in [inputs.box(edit rng, terrain), cube(-far, far)] {
    expect tree.in_region(area).sorted() == numbers_where(decoded, box => box.overlaps(area))
  }

  // A ray that starts at a part's corner touches it, whichever way it goes.
  corner = inputs.corner(edit rng, parts)
  found = Set.of(tree.along_ray(Ray(corner, inputs.point(edit rng, :lattice))))
  for number, part in parts {
    expect found.has(number) or not part.contains(Bounds { low: corner, high: corner })
  }
}

test "a pick doesn't ask about what's hidden" {
  parts = street(100)
  ray = Ray([555.0, 0.5, 0.5], [-1.0, 0.0, 0.0])
  var asked = List<Int>()
  hit = Tree(parts, budget_for(100, 8)).pick(ray, part => {
    asked.push(part)
    entry_into(parts[part], ray)
  })

  expect hit == Hit { part: 55, t: 4.0 } and asked == [55]
}

test "a pick passes on its caller's failure, and ignores a hit that's off the ray" {
  tree = Tree(street(3), 1000)
  ray = Ray([-1.0, 0.5, 0.5], [1.0, 0.0, 0.0], 50.0)
  t = each(-1.0, 51.0, F64.nan())
  expect tree.pick(ray, _ => t) is none
  expect tree.pick(ray, part => if part == 1 {
    fail MeshMissing {}
  } else {
    none
  }) fails MeshMissing {}
}

// Dividing by zero gives this t for a ray that runs beside a part's face and never meets it.
test "a pick doesn't take an infinite t for a hit, though its ray has no end" {
  ray = Ray([-1.0, 0.5, 0.5], [1.0, 0.0, 0.0])
  expect Tree(street(3), 1000).pick(ray, _ => F64.infinity()) is none
}

test "round coordinates decode exactly, once the steps are fine enough" {
  expect Tree(street(64), budget_for(64, 8)).decoded_boxes() == street(64)
}

test "bits go to whichever end of a street the sight lines cross" {
  start = each(0.0, 4480.0)

  // These pass between the parts, a meter from one, so every candidate is a false one.
  gaps = List.filled_by(64, i => Ray([start + F64(10 * i + 2), -5.0, 0.5], [0.0, 1.0, 0.0]))
  parts = street(512)
  expect Tree(parts, budget_for(512, 2)).effort(gaps).candidates >= 32
  expect Tree(parts, budget_for(512, 2), gaps).effort(gaps).candidates == 0
}

// The test fails if the build takes more memory than this.
fn build_within(memory: Int, parts: [Bounds], sight_lines: [Ray]) {
  allowed = budget_for(parts.size, 3)
  size = tasks.isolated(limits: tasks.Limits { memory }, () => {
    Tree(parts, allowed, sight_lines).size_in_bytes()
  })

  expect size <= allowed
}

// The stray part makes the whole street one cell, so every sight line reaches every node.
test "a stray part doesn't make the sight lines fill memory" {
  set_time_limit(120s)
  parts = each(street(50_000), with_corners(street(25_000) + [cube(1e30, 1e30)]))
  gaps = List.filled_by(20_000, i => Ray([F64(10 * i + 2), -5.0, 0.5], [0.0, 1.0, 0.0]))
  build_within(12_000_000, parts, gaps)
}

// Many of these parts overlap, so a line may meet most of the tree.
test "a build's memory grows with its parts plus its sight lines, however they lie" {
  set_time_limit(120s)
  var rng = random.new(1)
  terrain = each(Terrain.all)
  (part_count, line_count) = each((50_000, 10_000), (10_000, 20_000), (300, 20_000))
  parts = match each(0..3) {
    0 => inputs.boxes(edit rng, terrain, part_count)
    1 => buildings(edit rng, terrain, part_count)
    else => List.filled(part_count, inputs.box(edit rng, terrain))
  }

  sight_lines = List.filled_by(line_count, _ => {
    Ray(inputs.corner(edit rng, parts), inputs.point(edit rng, :local))
  })

  build_within(100 * parts.size + 500 * sight_lines.size, parts, sight_lines)
}
