// What a build stores, and how it spends its budget.
import citybox { Bounds, Effort, Ray, Tree }
import random
import ../core/build { header_size }
import ../core/bundles
import ../core/grid { Grid }
import ../core/grouping
import ../core/model { Model }
import ../core/packing
import ./support/fixtures { blamed_in, cube, numbers_where, street, with_corners }
import ./support/inputs { Terrain, any_budget, any_sight_lines, any_tree, buildings }

test "every part is listed once, in a box that contains its original" (seed: u32, count: u8) {
  var rng = random.new(seed)
  terrain = each(Terrain.all)
  parts = inputs.boxes(edit rng, terrain, count)
  tree = any_tree(edit rng, terrain, parts)
  var listed = List<Int>()
  tree.each_part((number, box) => {
    expect box.contains(parts[number]) and box.is_finite()
    listed.push(number)
  })

  expect listed.sorted() == List.filled_by(count, i => i)
  expect tree.part_count() == count
}

test "a tree fits its budget, and uses all that it can" (seed: u32, count: u8) {
  var rng = random.new(seed)
  allowed = any_budget(edit rng, count)
  parts = inputs.boxes(edit rng, :local, count)
  size = Tree(parts, allowed).size_in_bytes()
  expect size <= allowed
  expect size > allowed - 6 or size == Tree(parts, Int.max_value()).size_in_bytes()
}

test "a larger budget never enlarges a part" (seed: u32, count: u8) {
  var rng = random.new(seed)
  terrain = each(Terrain.all)
  parts = inputs.boxes(edit rng, terrain, count)
  smaller = any_budget(edit rng, count)
  sight_lines = any_sight_lines(edit rng, terrain)
  loose = Tree(parts, smaller, sight_lines).decoded_boxes()
  tight = Tree(parts, smaller + rng.below(100), sight_lines).decoded_boxes()
  for number, box in tight { expect loose[number].contains(box) }
}

test "a tree of no parts needs the least budget, and has nothing to find" {
  ray = Ray([0.0; 3], [1.0; 3])
  sight_lines = List.filled(each(0, 1), ray)
  expect Tree([], 214, sight_lines) fails :budget_too_small(215)

  tree = Tree([], 215, sight_lines)
  expect tree.size_in_bytes() == 202
  expect tree.effort([ray]) == Effort { nodes_visited: 0, candidates: 0 }
  expect tree.pick(ray, _ => 0.0) is none
  expect tree.decoded_boxes() == []
}

test "budgets, worked by hand" {
  expect citybox.budget_for(0, 8) == 215
  expect citybox.budget_for(9, 1) == 215 + 2 * (4 + 6) + (8 + 6)
  expect citybox.budget_for(4_026_298, 3) == 22_001_135
}

// Each of these points is so far beyond the next that it would get a leaf of its own.
fn outposts(count: Size) -> List<Bounds> {
  List.filled_by(count, i => cube(F64(1).ldexp(-i), F64(1).ldexp(-i)))
}

test "parts whose best tree is too large for the least budget get a full one" {
  parts = outposts(46)
  least = citybox.budget_for(parts.size, 1)
  bundle_lists = bundles.of(parts) else panic("the parts are good")
  compact = grouping.group(
    Model { parts, grid: Grid(bundles.enclose(bundle_lists)) },
    bundle_lists,
    :compact,
  )
  expect header_size + packing.bare_size(compact) > least

  tree = Tree(parts, least)
  expect tree.size_in_bytes() <= least
  for number, part in parts { expect tree.in_region(part).has(number) }
}

test "outposts only shrink as the budget grows, even once a compact tree would fit it" {
  parts = outposts(each(46, 60))
  least = citybox.budget_for(parts.size, 1)
  sight_lines = List.filled(each(0, 5), Ray([0.0; 3], [1.0; 3]))
  var loose = Tree(parts, least, sight_lines).decoded_boxes()
  for allowed in least + 1..=citybox.budget_for(parts.size, 8) + 200 by 3 {
    tree = Tree(parts, allowed, sight_lines)
    tight = tree.decoded_boxes()
    expect tree.size_in_bytes() <= allowed
    for number, box in tight {
      expect loose[number].contains(box) and box.contains(parts[number])
    }

    loose = tight
  }
}

test "the least budget is enough for any parts, in any order" (seed: u32, count: u8) {
  var rng = random.new(seed)
  var parts = if rng.chance(0.5) {
    outposts(count % 64)
  } else {
    inputs.boxes(edit rng, each(Terrain.all), count)
  }

  rng.shuffle(edit parts)
  least = citybox.budget_for(parts.size, 1)
  tree = Tree(parts, least)
  expect tree.size_in_bytes() <= least
  for number, box in tree.decoded_boxes() { expect box.contains(parts[number]) }
}

test "a model that's listed by buildings is searched as a scan of its parts would be" (seed: u32) {
  var rng = random.new(seed)
  terrain = Terrain.all[rng.below(Terrain.all.size)]
  var parts = buildings(edit rng, terrain, rng.between(500, 1500))
  if blamed_in(parts) is not none { parts = with_corners(parts) }
  tree = any_tree(edit rng, terrain, parts)
  decoded = tree.decoded_boxes()
  for number, box in decoded { expect box.contains(parts[number]) }

  far = F64.infinity()
  for area in [inputs.box(edit rng, terrain), cube(-far, far)] {
    expect tree.in_region(area).sorted() == numbers_where(decoded, box => box.overlaps(area))
  }

  // A ray that starts at a part's corner touches it, whichever way it goes.
  corner = inputs.corner(edit rng, parts)
  found = Set.of(tree.along_ray(Ray(corner, inputs.point(edit rng, :lattice))))
  for number, part in parts {
    expect found.has(number) or not part.contains(Bounds { low: corner, high: corner })
  }
}

test "round coordinates decode exactly, once the steps are fine enough" {
  expect Tree(street(64), citybox.budget_for(64, 8)).decoded_boxes() == street(64)
}

test "bits go to whichever end of a street the sight lines cross" {
  start = each(0.0, 4480.0)

  // These pass between the parts, a meter from one, so every candidate is a false one.
  gaps = List.filled_by(64, i => Ray([start + F64(10 * i + 2), -5.0, 0.5], [0.0, 1.0, 0.0]))
  parts = street(512)
  expect Tree(parts, citybox.budget_for(512, 2)).effort(gaps).candidates >= 32
  expect Tree(parts, citybox.budget_for(512, 2), gaps).effort(gaps).candidates == 0
}
