import random { Rng }
import ../test/support/inputs
import ./build
import ./geometry { per_axis }
import ./hierarchy { parts_in_leaf }
import ./span { Bits, Span }

// Returns the decoded boxes in the caller's order, having checked that each part came once.
fn decoded_parts(tree: Hierarchy, model: Model, precisions: [Precision]) -> List<GridBox> {
  var found = List<(Int, GridBox)>()
  pack(tree, model, precisions).each_part((number, box) => found.push((number, box)))
  found.sort_by(entry => entry.0)
  expect found.map(entry => entry.0) == List.filled_by(model.parts.size, i => i)
  found.map(entry => entry.1)
}

// The plain version doubles the step until few enough steps cover the parent.
fn plain_rounding(parent: Span, child: Span, bits: Int) -> Span {
  var step = 1
  while parent.high / step - parent.low / step + 1 > 2.pow(bits) { step *= 2 }
  Span {
    low: i32(max(child.low / step * step, parent.low)),
    high: i32(min(child.high / step * step + step - 1, parent.high)),
  }
}

fn plain_box(parent: GridBox, child: GridBox, precision: Precision) -> GridBox {
  GridBox {
    spans: per_axis(axis => plain_rounding(parent.spans[axis], child.spans[axis], precision[axis])),
  }
}

// Replaces the exact box of each part under a branch with its decoded one.
fn plain_decode(tree: Hierarchy, bits: [Precision], at: Int, box: GridBox, edit parts: [GridBox]) {
  branch = tree.branches[at]
  for lane in 0..Int(branch.count) {
    child = branch.first + lane
    if not branch.holds_leaves() {
      child_box = plain_box(box, tree.branches[child].box, bits[at])
      plain_decode(tree, bits, child, child_box, edit parts)
      continue
    }

    own = parts_in_leaf(branch.foliage, lane)
    var exact = parts[own[0]]
    for part in own { exact = exact.union(parts[part]) }
    for part in own {
      parts[part] = plain_box(plain_box(box, exact, bits[at]), parts[part], bits[child])
    }
  }
}

fn any_precision(edit rng: Rng, least: Precision) -> Precision {
  var precision = least
  for edit bits in precision { bits = u8(rng.between(bits, 8)) }
  precision
}

test "each part decodes once, as in a plain version, and contains its original" (seed: u32) {
  var rng = random.new(seed)
  parts = inputs.parts(edit rng, each(1, 2, 16, 17, 256, 257, 513) + rng.below(2) * rng.below(60))
  model = inputs.model(parts)
  tree = inputs.hierarchy(model, :compact)
  bits = List.filled_by(tree.node_count(), _ => any_precision(edit rng, [0; 3]))
  decoded = decoded_parts(tree, model, bits)
  var expected = parts.map(part => model.grid.covering(part))
  for number, box in decoded { expect box.contains(expected[number]) }

  plain_decode(tree, bits, 0, tree.branches[0].box, edit expected)
  expect decoded == expected
}

test "more bits at any nodes never enlarge a part" (seed: u32, count: u8) {
  var rng = random.new(seed)
  parts = inputs.parts(edit rng, 2 * Int(count))
  model = inputs.model(parts)
  tree = inputs.hierarchy(model, :compact)
  few = List.filled_by(tree.node_count(), _ => any_precision(edit rng, [0; 3]))
  many = few.map(least => if rng.chance(0.5) { least } else { any_precision(edit rng, least) })
  loose = decoded_parts(tree, model, few)
  for number, tight in decoded_parts(tree, model, many) { expect loose[number].contains(tight) }
}

test "the last child is found behind the widest siblings" {
  var rng = random.new(1)
  parts = inputs.parts(edit rng, 4096)
  model = inputs.model(parts)
  tree = inputs.hierarchy(model, :full)
  for number, box in decoded_parts(tree, model, List<Precision>.filled(tree.node_count(), [8; 3])) {
    expect box.contains(model.grid.covering(parts[number]))
  }
}

// Its top is cut on several threads, and its last leaf and twig have a single part.
test "a large full tree is packed in the least budget, and loses no part" {
  set_time_limit(120s)
  var rng = random.new(1)
  parts = inputs.parts(edit rng, 64 * 256 + 1)
  model = inputs.model(parts)
  least = build.plain_size(parts.size, 1)
  tree = build.packed_within(inputs.hierarchy(model, :full), model, [], least)
  expect build.header_size + tree.bytes.size <= least

  var appearances = List.filled(parts.size, 0)
  tree.each_part((number, box) => {
    expect box.contains(model.grid.covering(parts[number]))
    appearances[number] += 1
  })

  expect appearances.all(count => count == 1)
}

test "nine parts take a root with one link, and a leaf with 4-bit numbers" {
  var rng = random.new(1)
  parts = inputs.parts(edit rng, 9)
  expect bare_size(inputs.hierarchy(inputs.model(parts), :compact)) == (4 + 5 + 2) + (4 + 5) + 34
}
