import random { Rng }
import ./core/samples { Terrain, cube }

// Returns a budget from the least that's accepted to a little more than can be used.
fn any_budget(edit rng: Rng, part_count: Size) -> Int {
  least = budget_for(part_count, 1)
  least + rng.below(budget_for(part_count, 8) - least + 20)
}

test "every part is listed once, in a box that contains its original" (seed: u32, count: u8) {
  var rng = random.new(seed)
  parts = samples.boxes(edit rng, each(Terrain.all), count)
  tree = Tree(parts, any_budget(edit rng, count))
  var numbers = List<Int>()
  tree.each_part((number, box) => {
    expect box.contains(parts[number]) and box.is_finite()
    numbers.push(number)
  })

  expect numbers.sorted() == List.filled_by(count, i => i)
  expect tree.part_count() == count
}

test "a tree fits its budget, and uses all that it can" (seed: u32, count: u8) {
  var rng = random.new(seed)
  allowed = any_budget(edit rng, count)
  size = Tree(samples.boxes(edit rng, :local, count), allowed).size_in_bytes()
  expect size <= allowed
  expect size > allowed - 6 or size == budget_for(count, 8)
}

test "a larger budget never enlarges a part" (seed: u32, count: u8) {
  var rng = random.new(seed)
  terrain = each(Terrain.all)
  parts = samples.boxes(edit rng, terrain, count)
  smaller = any_budget(edit rng, count)
  loose = Tree(parts, smaller).decoded_boxes()
  tight = Tree(parts, smaller + rng.below(100)).decoded_boxes()
  for number, box in tight { expect loose[number].contains(box) }
}

test "a budget is refused only if it's below one bit for each side" {
  parts = List.filled(9, cube(0.0, 1.0))
  expect Tree(parts, each(Int.min_value(), 0, 232)) fails :budget_too_small(233)
  expect Tree(parts, 233).size_in_bytes() == 233
  expect Tree(parts, Int.max_value()).size_in_bytes() == 233 + 3 * 7 * 6
}

test "the first bad part is named" {
  var bad = cube(0.0, 1.0)
  axis = each(0..3)
  if each(true, false) {
    bad.low[axis] = each(2.0, F64.nan(), -F64.infinity())
  } else {
    bad.high[axis] = each(-1.0, F64.nan(), F64.infinity())
  }

  expect Tree([cube(0.0, 1.0), bad, bad], 1000) fails :bad_part(1)
}

fn numbers_where(boxes: [Bounds], is_wanted: fn(Bounds) -> Bool) -> List<Int> {
  List.filled_by(boxes.size, i => i).filter(number => is_wanted(boxes[number]))
}

// Unit cubes along the x axis, of which part i starts at 10 × i.
fn street(count: Size) -> List<Bounds> {
  List.filled_by(count, i => Bounds {
    low: [F64(10 * i), 0.0, 0.0],
    high: [F64(10 * i + 1), 1.0, 1.0],
  })
}

test "a region finds each part that it touches once, and only parts whose decoded boxes it touches" (
  seed: u32,
  count: u8,
) {
  var rng = random.new(seed)
  terrain = each(Terrain.all)
  parts = samples.boxes(edit rng, terrain, count)
  tree = Tree(parts, any_budget(edit rng, count))
  decoded = tree.decoded_boxes()
  for _ in 0..10 {
    area = samples.box(edit rng, if rng.chance(0.8) { terrain } else { :extreme })
    found = tree.in_region(area)
    expect Set.of(found).size == found.size
    expect numbers_where(parts, part => part.overlaps(area)).all(number => found.has(number))
    expect found.all(number => decoded[number].overlaps(area))
  }
}

test "a region may only touch a part, or be infinite" {
  tree = Tree(street(100), budget_for(100, 8))
  far = F64.infinity()
  expect tree.in_region(Bounds { low: [11.0, 1.0, 1.0], high: [30.0, 1.0, far] }).sorted()
    == [1, 2, 3]
  expect tree.in_region(cube(-far, far)).sorted() == List.filled_by(100, i => i)
  expect tree.in_region(cube(far, far)).is_empty()
  expect tree.in_region(cube(-2.0, -1.0)).is_empty()
}

test "a region that's inside out or NaN is refused" {
  expect Tree(street(3), 1000).in_region(cube(1.0, each(0.0, F64.nan()))) fails BadRegion {}
}
