import random
import ./geometry { per_axis }
import ./samples
import ./span { Span }

// Returns the decoded boxes in the caller's order, having checked that each part came once.
fn decoded_parts(tree: Hierarchy, bits: [Bits]) -> List<GridBox> {
  packed = Packed(tree, bits)
  var found = List<(Int, GridBox)>()
  if packed.root is some(root) {
    packed.each_part(root, (number, box) => found.push((number, box)))
  }

  found.sort_by(entry => entry.0)
  expect found.map(entry => entry.0) == List.filled_by(tree.parts.size, i => i)
  found.map(entry => entry.1)
}

// The plain version doubles the step until few enough steps cover the parent.
fn plain_rounding(parent: Span, child: Span, bits: Int) -> Span {
  var step = 1
  while parent.high / step - parent.low / step + 1 > 2.pow(bits) { step *= 2 }
  Span {
    low: i32(max(child.low / step * step, parent.low)),
    high: i32(min(child.high / step * step + step - 1, parent.high)),
  }
}

fn plain_decode(tree: Hierarchy, bits: [Bits], at: Int, box: GridBox, edit found: [GridBox]) {
  node = tree.nodes[at]
  for child in node.first..node.first + node.count {
    exact = if node.is_leaf { tree.parts[child].box } else { tree.nodes[child].box }
    rounded = GridBox {
      spans: per_axis(axis => plain_rounding(box.spans[axis], exact.spans[axis], bits[at])),
    }

    if node.is_leaf {
      found[tree.parts[child].number] = rounded
    } else {
      plain_decode(tree, bits, child, rounded, edit found)
    }
  }
}

test "each part decodes once, as in a plain version, and contains its original" (seed: u32) {
  var rng = random.new(seed)
  parts = samples.parts(edit rng, each(1, 2, 8, 9, 64, 65, 513) + rng.below(2) * rng.below(60))
  tree = Hierarchy(parts)
  bits = List<Bits>.filled_by(tree.nodes.size, _ => 1 + rng.below(8))
  decoded = decoded_parts(tree, bits)
  expect parts.all(part => decoded[part.number].contains(part.box))

  var expected = parts.map(part => part.box)
  root = tree.nodes.size - 1
  plain_decode(tree, bits, root, tree.nodes[root].box, edit expected)
  expect decoded == expected
}

test "more bits at any nodes never enlarge a part" (seed: u32, count: u8) {
  var rng = random.new(seed)
  tree = Hierarchy(samples.parts(edit rng, count))
  few = List<Bits>.filled_by(tree.nodes.size, _ => 1 + rng.below(8))
  many = List<Bits>.filled_by(few.size, i => few[i] + rng.below(2) * rng.below(9 - few[i]))
  loose = decoded_parts(tree, few)
  for number, tight in decoded_parts(tree, many) { expect loose[number].contains(tight) }
}

test "the last child is found behind seven of the widest siblings" {
  var rng = random.new(1)
  parts = samples.parts(edit rng, 512)
  decoded = decoded_parts(Hierarchy(parts), List<Bits>.filled(73, 8))
  expect parts.all(part => decoded[part.number].contains(part.box))
}

// Nine parts take two leaves with 4-bit numbers, and a root.
expect packed_size(9, 3) == 2 * (4 + 6) + (8 + 6) + 7
