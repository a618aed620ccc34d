// Runs drawn edits through a tree, and through a plain list that follows the rules to the letter.
import citybox { Bounds, Change, EditError, Hit, Ray, Tree }
import random { Rng }
import ../demo/city { entry_into }
import ./support/exact
import ./support/fixtures { cube, refusal_of }
import ./support/inputs { Terrain }

// `boxes` has each part's latest box, or none if it's been removed.
data Model { boxes: List<Bounds?>, changed: Set<Int> = Set() }

fn is_sound(box: Bounds) -> Bool {
  [0, 1, 2].all(axis => -F64.max_value() <= box.low[axis] <= box.high[axis] <= F64.max_value())
}

fn Model.after(self, changes: [Change]) -> Model fails EditError {
  var next = copy self
  for at, change in changes {
    number = match change {
      :add(_) => next.boxes.size
      :place(named, _) | :remove(named) => named
    }

    if change is :add(_) { next.boxes.push(none) }
    if not (0 <= number < next.boxes.size) { fail :no_such_part(at) }
    match change {
      :add(box) | :place(_, box) => {
        if not is_sound(box) { fail :bad_box(at) }
        next.boxes[number] = box
      }
      :remove(_) => {
        if next.boxes[number] is none { fail :no_such_part(at) }
        next.boxes[number] = none
      }
    }

    next.changed.add(number)
  }

  next
}

fn Model.numbers_where(self, is_wanted: fn(Bounds) -> Bool) -> List<Int> {
  List.filled_by(@boxes.size, i => i).filter(i => @boxes[i] is some(box) and is_wanted(box))
}

// An edit may be of any size, and may lean toward one kind of change. Some have a fault or two.
fn any_edit(edit rng: Rng, terrain: Terrain, model: Model) -> List<Change> {
  var changes = List<Change>(), is_there = model.boxes.map(box => box is not none)
  (adding, removing) = ([0.0, 0.2, 0.9][rng.below(3)], [0.0, 0.3, 1.0][rng.below(3)])
  for _ in 0..rng.below(1 << rng.below(9)) {
    box = inputs.box(edit rng, if rng.chance(0.97) { terrain } else { :extreme })
    if is_there.is_empty() or rng.chance(adding) {
      changes.push(:add(box))
      is_there.push(true)
      continue
    }

    number = rng.below(is_there.size)
    is_there[number] = not (is_there[number] and rng.chance(removing))
    changes.push(if is_there[number] { :place(number, box) } else { :remove(number) })
  }

  while rng.chance(0.2) {
    number = [-1, is_there.size, rng.below(is_there.size + 1)][rng.below(3)]
    box = cube(0.0, [1.0, -1.0, F64.nan(), F64.infinity()][rng.below(4)])
    doubtful: [Change; 3] = [:add(box), :place(number, box), :remove(number)]
    changes.insert(rng.below(changes.size + 1), doubtful[rng.below(3)])
  }

  changes
}

// Tries an edit with too small a budget, and then makes it with the least, unless it's faulty.
fn make_edit(edit tree: Tree, edit model: Model, changes: [Change], built: Tree) {
  (size, boxes) = (tree.size_in_bytes(), tree.decoded_boxes())
  refusal = refusal_of(edit tree, changes, 0)
  expect tree.size_in_bytes() == size and tree.decoded_boxes() == boxes
  next = model.after(changes) catch fault {
    expect refusal == fault and refusal_of(edit tree, changes, Int.max_value()) == fault
    return
  }

  :budget_too_small(least) = refusal else panic("a sound edit was faulty")
  enough = built.size_in_bytes() + 4096 + built.part_count().ceil_div(8) + 100 * next.changed.size
  expect least <= enough and tree.budget_for_edits(next.changed.size) == enough
  expect refusal_of(edit tree, changes, least - 1) == refusal
  expect tree.apply(changes, least)
    == List.filled_by(next.boxes.size - model.boxes.size, i => model.boxes.size + i)
  expect tree.size_in_bytes() == least
  model = next
}

fn check_parts(tree: Tree, model: Model, built: Tree) {
  (decoded, as_built) = (tree.decoded_boxes(), built.decoded_boxes())
  expect decoded.size == model.boxes.size
  for number, latest in model.boxes {
    if latest is some(box) {
      expect decoded[number] == if model.changed.has(number) { box } else { as_built[number] }
      expect decoded[number].contains(box)
    } else {
      expect decoded[number] == cube(F64.infinity(), -F64.infinity())
    }
  }

  var walked = List<Int>()
  tree.each_part((number, box) => {
    expect box == decoded[number]
    walked.push(number)
  })

  there = model.numbers_where(_ => true)
  expect walked.sorted() == there and tree.part_count() == there.size
}

fn check_floats(edit rng: Rng, terrain: Terrain, tree: Tree, model: Model) {
  origin = inputs.point(edit rng, if rng.chance(0.7) { terrain } else { :extreme })
  (floats, decoded) = (tree.decoded_floats(origin), tree.decoded_boxes())
  expect floats.size == 6 * model.boxes.size
  for number, latest in model.boxes {
    sides = floats[6 * number..6 * number + 6]
    if latest is none {
      expect sides == List.filled(3, F32.infinity()) + List.filled(3, -F32.infinity())
    } else {
      expect exact.is_rounded_outward(sides, decoded[number], origin)
    }
  }
}

fn check_searches(edit rng: Rng, terrain: Terrain, tree: Tree, model: Model) {
  decoded = tree.decoded_boxes()
  there = model.numbers_where(_ => true)
  for region in [inputs.box(edit rng, terrain), cube(-F64.infinity(), F64.infinity())] {
    expect tree.in_region(region).sorted()
      == there.filter(number => decoded[number].overlaps(region))
  }

  // The ray starts at a corner, which it touches whichever way it goes.
  number = rng.choice(there) else return
  corner = (model.boxes[number] else panic("the part is there")).low
  ray = Ray(corner, inputs.point(edit rng, :lattice))
  found = tree.along_ray(ray)
  expect Set.of(found).size == found.size and Set.of(there).has_all(Set.of(found))
  expect found.has(number) and tree.effort([ray]).candidates == found.size
}

test "a tree agrees with a plain list, through any edits" (seed: u32, count: u8) {
  set_time_limit(120s)
  var rng = random.new(seed)
  terrain = Terrain.all[rng.below(Terrain.all.size)]
  parts = inputs.boxes(edit rng, terrain, count)
  built = Tree(parts, citybox.budget_for(count, 1 + rng.below(8)))
  var tree = copy built, model = Model { boxes: parts.map(part => some(part)) }
  for _ in 0..20 {
    make_edit(edit tree, edit model, any_edit(edit rng, terrain, model), built)
    check_parts(tree, model, built)
    check_searches(edit rng, terrain, tree, model)
  }
}

test "after any edits, each part's floats are its decoded box rounded outward" (seed: u32) {
  var rng = random.new(seed)
  terrain = Terrain.all[rng.below(Terrain.all.size)]
  parts = inputs.boxes(edit rng, terrain, rng.below(100))
  built = Tree(parts, citybox.budget_for(parts.size, 1 + rng.below(8)))
  var tree = copy built, model = Model { boxes: parts.map(part => some(part)) }
  for _ in 0..rng.below(6) {
    make_edit(edit tree, edit model, any_edit(edit rng, terrain, model), built)
  }

  check_floats(edit rng, terrain, tree, model)
}

// On the lattice there are many ties, between parts as they were built and parts that were placed.
test "after any edits, rays miss nothing and picks agree with trying every part" (seed: u32) {
  var rng = random.new(seed)
  terrain: Terrain = if rng.chance(0.5) { :lattice } else { :surveyed }
  parts = inputs.boxes(edit rng, terrain, rng.below(60))
  built = Tree(parts, citybox.budget_for(parts.size, 1 + rng.below(8)))
  var tree = copy built, model = Model { boxes: parts.map(part => some(part)) }
  for _ in 0..4 {
    make_edit(edit tree, edit model, any_edit(edit rng, terrain, model), built)
  }

  ray = Ray.between(inputs.point(edit rng, terrain), inputs.point(edit rng, terrain))
  found = tree.along_ray(ray)
  var hits = List<Hit>(), times = List.filled(model.boxes.size, F64.nan())
  for part in model.numbers_where(box => exact.ray_touches(ray, box)) {
    expect found.has(part)

    // Every third part has a hole where the ray goes through.
    if part % 3 != 0 and model.boxes[part] is some(box) and entry_into(box, ray) is some(t) {
      times[part] = t
      hits.push(Hit { part, t })
    }
  }

  picked = tree.pick(ray, part => {
    expect model.boxes[part] is not none
    times[part]
  })

  expect picked == hits.min_by(hit => (hit.t, hit.part))
}
