import random
import ../test/support/fixtures { cube }
import ../test/support/inputs
import ./geometry { Bounds }
import ./grid { GridBox }
import ./hierarchy { parts_in_leaf }
import ./span { Span }

fn plate(x: Int, y: Int, length: Int) -> Bounds {
  Bounds { low: [F64(x), F64(y), 0.0], high: [F64(x + length), F64(y + length), 1000.0] }
}

fn shuffled(take parts: List<Bounds>) -> List<Bounds> {
  var rng = random.new(1)
  rng.shuffle(edit parts)
  parts
}

// Lists blocks of 50 parts, one after another, with a stray now and then.
fn blocks(count: Size) -> List<Bounds> {
  List.filled_by(count, i => {
    block = if i % 997 == 0 { i * i } else { i / 50 }
    plate(block % 13 * 100_000 + i % 7 * 1000, block / 13 % 13 * 100_000 + i % 5 * 1000, 1000)
  })
}

// Returns the parts of each leaf.
fn leaves_of(parts: [Bounds]) -> List<List<Bounds>> {
  inputs.hierarchy(inputs.model(parts), :compact).branches.flat_map(branch => {
    List.filled_by(branch.foliage.leaves.size, lane => {
      parts_in_leaf(branch.foliage, lane).map(number => parts[number])
    })
  })
}

test "each part and each node has exactly one parent, which contains it" {
  count = each(0, 1, 15, 16, 17, 255, 256, 257, 4096, 4097, 8200)
  scattered = List.filled_by(count, i => plate(i * 7919 % 50_000, i * i % 30_000, 1 + i % 900))
  parts = each(shuffled(scattered), blocks(count))
  model = inputs.model(parts)
  tree = inputs.hierarchy(model, each(:compact, :full))
  var listed = List<Int>(), children = List<Int>()
  for branch in tree.branches {
    for lane in 0..Int(branch.count) {
      box = tree.child_boxes(branch).box_within(lane, model.grid.touching(model.grid.model))
      expect branch.box.contains(box)
      children.push(branch.first + lane)
      if not branch.holds_leaves() { continue }

      for number in parts_in_leaf(branch.foliage, lane) {
        expect box.contains(model.grid.covering(parts[number]))
        listed.push(number)
      }
    }
  }

  expect listed.sorted() == List.filled_by(count, i => i)
  expect children.sorted() == List.filled_by(max(tree.node_count() - 1, 0), i => i + 1)
}

test "neighbors along a street share a leaf" {
  for leaf in leaves_of(shuffled(List.filled_by(512, i => plate(0, i * 1000, 1000)))) {
    starts = leaf.map(part => part.low[1]).sorted()
    expect starts == List.filled_by(16, i => starts[0] + F64(i * 1000))
  }
}

test "large parts are kept apart from the small ones among them" {
  small = List.filled_by(16, i => plate(500_000 + i * 1000, 500_000, 1000))
  large = List.filled_by(16, i => plate(i * 1000, 0, 1_001_000))
  small_counts = leaves_of(shuffled(small + large)).map(leaf => leaf.count(part => small.has(part)))
  expect small_counts.sorted() == [0, 16]
}

test "a full tree has no more leaves than it needs" {
  count = each(1, 16, 17, 300, 4097)
  parts = shuffled(List.filled_by(count, i => plate(i * i % 30_000, 0, 1 << (i % 24))))
  tree = inputs.hierarchy(inputs.model(parts), :full)
  expect tree.node_count() - tree.branches.size == count.ceil_div(16)
  expect tree.branches.count(branch => branch.holds_leaves()) == count.ceil_div(256)
}

test "parts that are all alike are still grouped" {
  expect leaves_of(List.filled(600, plate(5, 5, 10))).size == 38
}

test "bundles that can't be told apart are opened" {
  // Each bundle is a thin rod, and all of them cross at the middle of their box.
  rods = List.filled_by(3 * 1024, i => {
    var rod = cube(0.0, 0.0)
    (rod.low[i / 1024], rod.high[i / 1024]) = (-1e6, 1e6)
    rod
  })

  expect leaves_of(rods).sum(leaf => leaf.size) == rods.size
}

test "a crowd stays together, though strays around it are mixed into the list" {
  var rng = random.new(1), parts = List<Bounds>()
  for i in 0..16_384 {
    parts.push(plate(500_000 + i % 128 * 200, 500_000 + i / 128 * 200, 100))
    if i % 20 == 0 {
      parts.push(plate(rng.below(1_000_000), rng.below(1_000_000), 100))
    }
  }

  model = inputs.model(each(parts, shuffled(parts)))
  middle = model.grid.covering(plate(512_800, 512_800, 100))
  expect inputs.hierarchy(model, :compact).branches.count(branch => branch.box.contains(middle))
    <= 6
}

test "roads are set apart at the root" {
  roads = List.filled_by(8, i => {
    var road = plate(0, 0, 1_300_000)
    (road.low[i % 2], road.high[i % 2]) = (F64(i * 150_000), F64(i * 150_000 + 1000))
    road
  })

  houses = List.filled_by(4096, i => plate(i % 64 * 20_000, i / 64 * 20_000, 9000))
  parts = houses + roads
  tree = inputs.hierarchy(inputs.model(parts), :compact)
  root = tree.branches[0]
  expect tree.branches[root.first..root.first + root.count].any(child => {
    child.holds_leaves()
      and parts_in_leaf(child.foliage, 0).sorted() == List.filled_by(8, i => 4096 + i)
  })
}

test "an even cut puts the lower middles first, however many tie" (places: [u8; 40]) {
  var items = List.filled_by(40, i => {
    cell = i32(places[i] % 8)
    Item.of_box(GridBox { spans: [Span { low: cell, high: cell }; 3] }, i, 1)
  })

  halves = cut.evenly(edit items, summarize(items).box)
  expect halves.at == 16 and halves.first.high(0) <= halves.second.low(0)
}
