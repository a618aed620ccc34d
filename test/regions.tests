// Searches trees as they were built, by regions.
import citybox { BadRegion, Bounds, Tree }
import random
import ./support/fixtures { cube, numbers_where, street }
import ./support/inputs { Terrain, any_tree }

test "a region finds each part that it touches once, and only parts whose decoded boxes it touches" (
  seed: u32,
  count: u8,
) {
  var rng = random.new(seed)
  terrain = each(Terrain.all)
  parts = inputs.boxes(edit rng, terrain, count)
  tree = any_tree(edit rng, terrain, parts)
  decoded = tree.decoded_boxes()
  for _ in 0..10 {
    area = inputs.box(edit rng, if rng.chance(0.8) { terrain } else { :extreme })
    found = tree.in_region(area)
    expect Set.of(found).size == found.size
    expect numbers_where(parts, part => part.overlaps(area)).all(number => found.has(number))
    expect found.sorted() == numbers_where(decoded, box => box.overlaps(area))
  }
}

test "a region may only touch a part, or be infinite" {
  tree = Tree(street(100), citybox.budget_for(100, 8))
  far = F64.infinity()
  expect tree.in_region(Bounds { low: [11.0, 1.0, 1.0], high: [30.0, 1.0, far] }).sorted()
    == [1, 2, 3]
  expect tree.in_region(cube(-far, far)).sorted() == List.filled_by(100, i => i)
  expect tree.in_region(cube(far, far)).is_empty()
  expect tree.in_region(cube(-2.0, -1.0)).is_empty()
}

test "a region that's inside out or NaN is refused" {
  expect Tree(street(3), 1000).in_region(cube(1.0, each(0.0, F64.nan()))) fails BadRegion {}
  expect "{BadRegion {}}" == "the region has a coordinate that's NaN, or a low above its high"
}
