// Edits trees as a caller would.
import bytes
import citybox { Bounds, Change, EditError, Hit, Ray, Tree }
import ../core/samples { cube }
import ../demo/city { entry_into }

const plenty = Int.max_value()
const everywhere = Bounds { low: [-F64.infinity(); 3], high: [F64.infinity(); 3] }
const nothing = Bounds { low: [F64.infinity(); 3], high: [-F64.infinity(); 3] }

fn slot(i: Int) -> Bounds {
  Bounds { low: [F64(2 * i), 0.0, 0.0], high: [F64(2 * i + 1), 1.0, 1.0] }
}

fn cubes(count: Size, bits: citybox.Bits = 3) -> Tree {
  Tree(List.filled_by(count, slot), citybox.budget_for(count, bits))
}

fn down_at(x: F64) -> Ray { Ray([x, 0.5, 20.0], [0.0, 0.0, -1.0]) }

fn numbers(from: Int, to: Int) -> List<Int> { List.filled_by(to - from, i => from + i) }

// Checks that a tree has just these parts, each once.
fn expect_parts(tree: Tree, wanted: [Int]) {
  var walked = List<Int>()
  tree.each_part((number, _) => walked.push(number))
  expect walked.sorted() == wanted
  expect tree.in_region(everywhere).sorted() == wanted
  expect tree.part_count() == wanted.size
}

test "a removed part is never listed, counted or offered to a pick" {
  var tree = cubes(10)
  before = tree.decoded_boxes()
  tree.apply([:remove(5), :remove(0)], plenty)
  left = [1, 2, 3, 4, 6, 7, 8, 9]
  expect_parts(tree, left)

  along = Ray([-1.0, 0.5, 0.5], [1.0, 0.0, 0.0])
  expect tree.along_ray(along).sorted() == left
  expect tree.effort([along]).candidates == 8
  var offered = List<Int>()
  _ = tree.pick(along, part => {
    offered.push(part)
    none
  })

  expect offered.sorted() == left
  for number, box in tree.decoded_boxes() {
    expect box == if left.has(number) { before[number] } else { nothing }
  }
}

test "a part can't be removed if it was never there, or is gone" {
  var tree = cubes(10)
  size = tree.size_in_bytes()
  expect tree.apply([:remove(2), :remove(2)], plenty) fails :no_such_part(1)
  expect tree.apply(
    [:remove(each(Int.min_value(), -1, 10, 16, Int.max_value()))],
    0,
  ) fails :no_such_part(0)
  expect_parts(tree, numbers(0, 10))
  expect tree.size_in_bytes() == size

  tree.apply([:remove(2)], plenty)
  expect tree.apply([:remove(3), :remove(2)], plenty) fails :no_such_part(1)
  expect tree.part_count() == 9
}

test "an edit with no changes needs only the tree's own size" {
  var tree = cubes(10)
  if each(false, true) { tree.apply([:remove(2)], plenty) }
  size = tree.size_in_bytes()
  expect tree.apply([], size - 1) fails :budget_too_small(least) and least == size
  tree.apply([], size)
  expect tree.size_in_bytes() == size
}

test "the budget that's always enough, worked by hand" {
  var tree = cubes(2000)
  built = tree.size_in_bytes()
  tree.apply([:remove(2)], tree.budget_for_edits(1))
  expect tree.budget_for_edits(500) == built + 4096 + 250 + 50_000
  expect cubes(9).budget_for_edits(0) == cubes(9).size_in_bytes() + 4096 + 2
}
