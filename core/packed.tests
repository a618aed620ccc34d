import random { Rng }
import ./geometry { per_axis }
import ./samples
import ./span { Span }

// Returns the decoded boxes in the caller's order, having checked that each part came once.
fn decoded_parts(tree: Hierarchy, bits: [Precision]) -> List<GridBox> {
  packed = Packed(tree, bits)
  var found = List<(Int, GridBox)>()
  packed.each_part((number, box) => found.push((number, box)))
  found.sort_by(entry => entry.0)
  expect found.map(entry => entry.0) == List.filled_by(tree.parts.size, i => i)
  found.map(entry => entry.1)
}

// The plain version doubles the step until few enough steps cover the parent.
fn plain_rounding(parent: Span, child: Span, bits: Int) -> Span {
  var step = 1
  while parent.high / step - parent.low / step + 1 > 2.pow(bits) { step *= 2 }
  Span {
    low: i32(max(child.low / step * step, parent.low)),
    high: i32(min(child.high / step * step + step - 1, parent.high)),
  }
}

fn plain_decode(tree: Hierarchy, bits: [Precision], at: Int, box: GridBox, edit found: [GridBox]) {
  node = tree.nodes[at]
  for child in node.first..node.first + node.count {
    exact = if node.is_leaf { tree.parts[child].box } else { tree.nodes[child].box }
    rounded = GridBox {
      spans: per_axis(axis => plain_rounding(box.spans[axis], exact.spans[axis], bits[at][axis])),
    }

    if node.is_leaf {
      found[tree.parts[child].number] = rounded
    } else {
      plain_decode(tree, bits, child, rounded, edit found)
    }
  }
}

fn any_precision(edit rng: Rng, least: Precision) -> Precision {
  per_axis<Bits>(axis => rng.between(least[axis], 8))
}

test "each part decodes once, as in a plain version, and contains its original" (seed: u32) {
  var rng = random.new(seed)
  parts = samples.parts(edit rng, each(1, 2, 16, 17, 256, 257, 513) + rng.below(2) * rng.below(60))
  tree = Hierarchy(parts)
  bits = List.filled_by(tree.nodes.size, _ => any_precision(edit rng, [0; 3]))
  decoded = decoded_parts(tree, bits)
  expect parts.all(part => decoded[part.number].contains(part.box))

  var expected = parts.map(part => part.box)
  root = tree.nodes.size - 1
  plain_decode(tree, bits, root, tree.nodes[root].box, edit expected)
  expect decoded == expected
}

test "more bits at any nodes never enlarge a part" (seed: u32, count: u8) {
  var rng = random.new(seed)
  tree = Hierarchy(samples.parts(edit rng, count))
  few = List.filled_by(tree.nodes.size, _ => any_precision(edit rng, [0; 3]))
  many = few.map(least => if rng.chance(0.5) { least } else { any_precision(edit rng, least) })
  loose = decoded_parts(tree, few)
  for number, tight in decoded_parts(tree, many) { expect loose[number].contains(tight) }
}

test "the last child is found behind fifteen of the widest siblings" {
  var rng = random.new(1)
  parts = samples.parts(edit rng, 4096)
  decoded = decoded_parts(Hierarchy(parts), List<Precision>.filled(273, [8; 3]))
  expect parts.all(part => decoded[part.number].contains(part.box))
}

test "seventeen parts take two leaves with 5-bit numbers, and a root" {
  var rng = random.new(1)
  expect bare_size(Hierarchy(samples.parts(edit rng, 17))) == (4 + 10) + (4 + 1) + (4 + 5 + 4) + 40
}
