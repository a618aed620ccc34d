// Edits trees as a caller would.
import citybox { Bounds, Change, Hit, Ray, Tree }
import tasks
import ../demo/city { entry_into }
import ./support/fixtures {
  MeshMissing, plenty, refusal_of, row_of, shifted, spot, unit_cube, unit_cubes,
}

const everywhere = Bounds { low: [-F64.infinity(); 3], high: [F64.infinity(); 3] }
const nothing = Bounds { low: [F64.infinity(); 3], high: [-F64.infinity(); 3] }

fn down_at(x: F64) -> Ray { Ray([x, 0.5, 20.0], [0.0, 0.0, -1.0]) }

fn numbers(from: Int, to: Int) -> List<Int> { List.filled_by(to - from, i => from + i) }

// Checks that a tree has just these parts, each once.
fn expect_parts(tree: Tree, wanted: [Int]) {
  var walked = List<Int>()
  tree.each_part((number, _) => walked.push(number))
  expect walked.sorted() == wanted
  expect tree.in_region(everywhere).sorted() == wanted
  expect tree.part_count() == wanted.size
}

test "a removed part is never listed, counted or offered to a pick" {
  var tree = row_of(10)
  before = tree.decoded_boxes()
  tree.apply([:remove(5), :remove(0)], plenty)
  left = [1, 2, 3, 4, 6, 7, 8, 9]
  expect_parts(tree, left)

  along = Ray([-1.0, 0.5, 0.5], [1.0, 0.0, 0.0])
  expect tree.along_ray(along).sorted() == left
  expect tree.effort([along]).candidates == 8
  var offered = List<Int>()
  _ = tree.pick(along, part => {
    offered.push(part)
    none
  })

  expect offered.sorted() == left
  for number, box in tree.decoded_boxes() {
    expect box == if left.has(number) { before[number] } else { nothing }
  }
}

test "a part can't be removed if it was never there, or is gone" {
  var tree = row_of(10)
  size = tree.size_in_bytes()
  expect tree.apply([:remove(2), :remove(2)], plenty) fails :no_such_part(1)
  expect tree.apply(
    [:remove(each(Int.min_value(), -1, 10, 16, Int.max_value()))],
    0,
  ) fails :no_such_part(0)
  expect_parts(tree, numbers(0, 10))
  expect tree.size_in_bytes() == size

  tree.apply([:remove(2)], plenty)
  expect tree.apply([:remove(3), :remove(2)], plenty) fails :no_such_part(1)
  expect tree.part_count() == 9
}

test "an edit with no changes needs only the tree's own size" {
  var tree = row_of(10)
  if each(false, true) { tree.apply([:remove(2)], plenty) }
  size = tree.size_in_bytes()
  expect tree.apply([], size - 1) fails :budget_too_small(least) and least == size
  expect tree.apply([], size) == []
  expect tree.size_in_bytes() == size
}

test "the budget that's always enough, worked by hand" {
  var tree = row_of(2000)
  built = tree.size_in_bytes()
  tree.apply([:remove(2)], tree.budget_for_edits(1))
  expect tree.budget_for_edits(500) == built + 4096 + 250 + 50_000
  expect row_of(9).budget_for_edits(0) == row_of(9).size_in_bytes() + 4096 + 2
}

// A tree, with each part's latest box for picks to test.
data Plan { tree: Tree, boxes: List<Bounds> }

fn Plan.new(count: Size, bits: citybox.Bits = 3) -> Plan {
  Plan { tree: row_of(count, bits), boxes: unit_cubes(count) }
}

fn Plan.apply(edit self, changes: [Change]) -> ignorable List<Int> {
  added = @tree.apply(changes, plenty)
  for change in changes {
    if change is :add(box) { @boxes.push(box) }
    if change is :place(number, box) { @boxes[number] = box }
  }

  added
}

fn Plan.pick_down(self, x: F64) -> Hit? {
  @tree.pick(down_at(x), part => entry_into(@boxes[part], down_at(x)))
}

fn first_edit() -> List<Change> { [:place(3, unit_cube(50)), :remove(5), :add(unit_cube(3))] }

test "one edit places, removes and adds a part" {
  var plan = Plan(10)
  before = plan.tree.decoded_boxes()
  expect plan.apply(first_edit()) == [10]
  expect plan.pick_down(6.5) == Hit { part: 10, t: 19.0 }
  expect plan.pick_down(100.5) == Hit { part: 3, t: 19.0 }
  expect plan.pick_down(10.5) is none
  expect not plan.tree.along_ray(down_at(6.5)).has(3)
  expect_parts(plan.tree, numbers(0, 5) + numbers(6, 11))

  after = plan.tree.decoded_boxes()
  expect after.size == 11 and after[5] == nothing
  for number in [0, 1, 2, 4, 6, 7, 8, 9] { expect after[number] == before[number] }
}

test "a removed part can be brought back, and the lowest number still wins a tie" {
  var plan = Plan(10)
  plan.apply(first_edit())
  expect plan.apply([:add(unit_cube(100))]) == [11]
  plan.apply([:place(5, unit_cube(5)), :place(1, unit_cube(8)), :place(9, unit_cube(0))])
  expect plan.tree.part_count() == 12
  expect [10.5, 16.5, 0.5, 2.5].map(x => plan.pick_down(x)?.part else -1) == [5, 1, 0, -1]
}

test "an edit may name a part more than once, or leave no parts" {
  var plan = Plan(10)
  expect plan.apply([
    :add(unit_cube(20)),
    :place(10, unit_cube(30)),
    :remove(10),
    :add(unit_cube(40)),
  ]) == [10, 11]
  left = numbers(0, 10) + [11]
  expect_parts(plan.tree, left)

  before = plan.tree
  expect plan.apply([]) == []
  expect_same(plan.tree, before)

  plan.apply(left.map(number => Change.remove(number)))
  expect_parts(plan.tree, [])
  along = Ray([-1.0, 0.5, 0.5], [1.0, 0.0, 0.0])
  expect plan.tree.along_ray(along) == [] and plan.tree.pick(along, _ => 1.0) is none
}

// Compares two trees' answers, down to their order.
fn expect_same(tree: Tree, other: Tree) {
  along = Ray([-1.0, 0.5, 0.5], [1.0, 0.0, 0.0])
  expect tree.size_in_bytes() == other.size_in_bytes() and tree.part_count() == other.part_count()
  expect tree.decoded_boxes() == other.decoded_boxes()
  expect tree.in_region(everywhere) == other.in_region(everywhere)
  expect tree.along_ray(along) == other.along_ray(along)
  expect tree.effort([along]) == other.effort([along])
}

test "a part can be added to a tree that was built with none" {
  var plan = Plan(0)
  expect plan.apply([:add(unit_cube(7))]) == [0]
  expect plan.pick_down(14.5) == Hit { part: 0, t: 19.0 }
}

test "an edit fails at its first faulty change, and changes nothing" {
  var tree = row_of(10), bad = unit_cube(0)
  bad.low[each(0..3)] = each(F64.nan(), 2.0, -F64.infinity())
  expect tree.apply([:remove(2), :remove(2)], plenty) fails :no_such_part(1)
  expect tree.apply([:remove(-1)], plenty) fails :no_such_part(0)
  expect tree.apply([:place(each(10, -1), bad)], plenty) fails :no_such_part(0)
  expect tree.apply(
    [:add(unit_cube(20)), :place(0, bad), :remove(99)],
    each(plenty, 0),
  ) fails :bad_box(1)
  expect tree.apply([:add(bad)], plenty) fails :bad_box(0)
  expect tree.apply([:add(nothing)], plenty) fails :bad_box(0)
  expect_same(tree, row_of(10))
  expect_parts(tree, numbers(0, 10))
  expect tree.apply([:add(unit_cube(20))], plenty) == [10]
}

test "a failure says what was wrong" {
  expect "{citybox.EditError.no_such_part(3)}"
    == "change 3 names a part that was never added, or removes one twice"
  expect "{citybox.EditError.bad_box(0)}"
    == "change 0 has a coordinate that isn't finite, or a low above its high"
  expect "{citybox.EditError.budget_too_small(9)}" == "this edit needs a budget of at least 9 bytes"
}

test "an edit names the least budget that would do" {
  var tree = row_of(2000)
  built = tree.size_in_bytes()
  changes = numbers(2000, 2500).map(i => Change.add(unit_cube(i)))
  :budget_too_small(least) = refusal_of(edit tree, changes, 0) else panic("no change is faulty")
  expect least <= built + 4096 + 250 + 50_000
  expect tree.apply(changes, least - 1) fails :budget_too_small(again) and again == least
  expect tree.apply(changes, least) == numbers(2000, 2500)
  expect tree.size_in_bytes() <= least
}

test "a part counts once, however often it's moved" {
  set_time_limit(120s)
  var tree = row_of(2000)
  allowed = tree.size_in_bytes() + 4096 + 250 + 10_000
  for step in 1..=10_000 {
    tree.apply(
      List.filled_by(100, i => Change.place(i, shifted(unit_cube(i), [0.0, F64(step), 0.0]))),
      allowed,
    )
    expect tree.size_in_bytes() <= allowed
  }

  expect tree.decoded_boxes()[99] == shifted(unit_cube(99), [0.0, 10_000.0, 0.0])
}

test "a far point and an endless plane don't spoil searches for other parts" {
  var plan = Plan(2000)
  plan.apply(List.filled_by(2000, i => Change.place(i, shifted(unit_cube(i), [0.0, 0.0, 10.0]))))
  most = F64.max_value()
  point = spot(3.4e38)
  plane = Bounds { low: [-most, -most, -1.0], high: [most, most, 0.0] }
  expect plan.apply([:add(point), :add(plane)]) == [2000, 2001]
  expect plan.tree.in_region(point).sorted() == [2000, 2001]
  expect plan.tree.along_ray(down_at(14.5)).sorted() == [7, 2001]
  expect plan.pick_down(14.5) == Hit { part: 7, t: 9.0 }
  expect plan.pick_down(15.5) == Hit { part: 2001, t: 20.0 }
}

test "after the same edit, a larger build still has no larger box" {
  var loose = Plan(2000, bits: 1), tight = Plan(2000, bits: 4)
  expect loose.apply(first_edit()) == [2000] and tight.apply(first_edit()) == [2000]
  (outer, inner) = (loose.tree.decoded_boxes(), tight.tree.decoded_boxes())
  for number in numbers(0, 5) + numbers(6, 2001) {
    expect outer[number].contains(inner[number]) and inner[number].contains(tight.boxes[number])
  }
}

test "a pick of added parts stops at its hit, ignores a t off the ray, and passes on a failure" {
  var plan = Plan(0)
  plan.apply(List.filled_by(300, i => Change.add(unit_cube(i))))
  ray = Ray([111.5, 0.5, 0.5], [-1.0, 0.0, 0.0], each(50.0, F64.infinity()))
  var asked = List<Int>()
  hit = plan.tree.pick(ray, part => {
    asked.push(part)
    entry_into(plan.boxes[part], ray)
  })

  expect hit == Hit { part: 55, t: 0.5 } and asked == [55]
  for t in [-1.0, ray.reach + 1.0, F64.infinity(), F64.nan()] {
    expect plan.tree.pick(ray, _ => t) is none
  }

  expect plan.tree.pick(ray, part => if part == 54 {
    fail MeshMissing {}
  } else {
    none
  }) fails MeshMissing {}
}

// The limit is on all that's allocated, so it would catch a list's spare room too. It leaves 5% for
// the allocator's rounding, and some for one edit's scratch memory.
test "an edited tree keeps no more memory than its size" {
  set_time_limit(120s)
  built = row_of(2000)
  edits = [17_000, 1100, 70].map(count => List.filled_by(count, i => Change.add(unit_cube(i))))
  size = edited(built, edits).size_in_bytes()
  kept = tasks.isolated(limits: tasks.Limits { memory: 60 * size * 105 / 100 + 5_000_000 }, () => {
    List.filled_by(60, _ => edited(built, edits)).sum(tree => tree.size_in_bytes())
  })

  expect kept == 60 * size
}

fn edited(take tree: Tree, edits: [List<Change>]) -> Tree {
  for changes in edits { tree.apply(changes, plenty) }
  tree
}

// This is README.md's recipe.
test "a fresh build can keep every number, by stand-ins for removed and far parts" {
  var plan = Plan(2000)
  far = spot(3.4e38)
  plan.apply(first_edit() + [:add(far), :add(unit_cube(9)), :remove(2002)])

  var parts = copy plan.boxes
  for number in [5, 2001, 2002] { parts[number] = parts[number - 1] }
  var fresh = Tree(parts, citybox.budget_for(parts.size, 3))
  fresh.apply([:remove(5), :place(2001, far), :remove(2002)], fresh.budget_for_edits(3))
  expect_parts(fresh, plan.tree.in_region(everywhere).sorted())
  expect fresh.in_region(far) == [2001]
  expect fresh.apply([:add(unit_cube(9)), :place(5, unit_cube(5))], plenty) == [2003]
}

test "placed parts tie if their hits both round to a t of 0" {
  var tree = row_of(0)
  tree.apply(
    [2e-200, 1e-200].map(x => Change.add(Bounds { low: [x, 0.0, 0.0], high: [x, 1.0, 1.0] })),
    plenty,
  )
  expect tree.pick(Ray([0.0; 3], [1e200, 0.0, 0.0]), _ => 0.0) == Hit { part: 0, t: 0.0 }
}

test "a ray visits few nodes, however many small edits there have been" {
  var tree = row_of(0)
  for i in 0..3000 {
    tree.apply([:add(unit_cube(i * 7 % 3000))], plenty)
    expect tree.effort([down_at(14.5)]).nodes_visited <= 12
  }
}

test "removing placed parts gives their memory back" {
  var tree = row_of(0)
  tree.apply(List.filled_by(3000, i => Change.add(unit_cube(i))), plenty)
  for left in reverse 0..3000 { tree.apply([:remove(left)], tree.budget_for_edits(left)) }
  expect_parts(tree, [])
}

data Enough { calls: Int }

test "a walk stops at its function's first failure, among built parts or added ones" {
  var tree = row_of(10), calls = 0
  tree.apply([:add(unit_cube(10)), :add(unit_cube(11)), :remove(4)], plenty)
  tree.each_part((_, _) => { calls += 1 })
  expect calls == 11

  last = each(1, 3, 10, 11)
  calls = 0
  expect tree.each_part((_, _) => {
    calls += 1
    if calls == last { fail Enough { calls } }
  }) fails Enough { calls: failed_at } and failed_at == last

  expect calls == last
}

test "editing a copy of a tree leaves the original as it was" {
  var original = row_of(10)
  original.apply([:add(unit_cube(10))], plenty)
  size = original.size_in_bytes()

  var other = copy original
  expect other.apply([:remove(10), :remove(0), :add(unit_cube(20))], plenty) == [11]
  expect_parts(other, numbers(1, 10) + [11])
  expect_parts(original, numbers(0, 11))
  expect original.size_in_bytes() == size
  expect original.apply([:add(unit_cube(30))], plenty) == [11]
}

test "an edit that removes added parts needs less than the tree's size, and frees no number" {
  var tree = row_of(2000)
  expect tree.size_in_bytes() == 8427
  tree.apply(numbers(2000, 2500).map(i => Change.add(unit_cube(i))), plenty)
  expect tree.size_in_bytes() == 44_061

  removals = numbers(2000, 2500).map(number => Change.remove(number))
  expect tree.apply(removals, 0) fails :budget_too_small(8757)
  tree.apply(removals, 8757)
  expect tree.size_in_bytes() == 8757
  expect tree.apply([:add(unit_cube(2000))], plenty) == [2500]
}
