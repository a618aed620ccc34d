import ../test/support/inputs
import ./geometry { Bounds }

// This has a root, a few branches, and 32 twigs of 256 parts each.
fn street() -> Hierarchy {
  parts = List.filled_by(8192, i => {
    Bounds { low: [F64(1000 * i), 0.0, 0.0], high: [F64(1000 * i + 500), 500.0, 500.0] }
  })

  inputs.hierarchy(inputs.model(parts), :full)
}

test "nothing gains if every part is as busy, however busy that is" {
  tree = street()
  counts = part_counts(tree)
  per_part = each(1e-30, 1.0)
  expect counts[0] == 8192
  expect doublings(tree, i => per_part * F64(counts[i])).all(times => times == 0)
}

test "a quiet branch gains, with all that's under it and nothing else" {
  tree = street()
  counts = part_counts(tree)
  quiet = tree.branches[..].find_last_where(branch => not branch.holds_leaves()) else 0
  (first, count) = (tree.branches[quiet].first, tree.branches[quiet].count)
  expect quiet > 0

  // It has a thousandth of its share, which five doublings bring to between 1/40 and 1/20.
  for i, times in doublings(tree, i => F64(counts[i]) / if i == quiet { 1000.0 } else { 1.0 }) {
    expect times == if i == quiet or first <= i < first + count { 5 } else { 0 }
  }
}

test "a quiet twig's leaves gain as much as it does, and no other node gains" {
  tree = street()
  counts = part_counts(tree)
  quiet = tree.branches.size - 1
  (first, count) = (tree.branches[quiet].first, tree.branches[quiet].count)
  var curves = [[F32(0); 4]; 9]
  curves[0] = [1.0; 4]
  usual = Bid(curves)

  var bids = List.filled(tree.node_count(), usual)
  raise_bids(tree, edit bids, i => F64(counts[i]) / if i == quiet { 1000.0 } else { 1.0 })
  expect usual.doubled(5) != usual
  for i, bid in bids {
    expect bid == if i == quiet or first <= i < first + count { usual.doubled(5) } else { usual }
  }
}
