// Makes sure that small things get bits too. People zoom in on them, which neither their areas nor
// samples of a whole site foresee.
//
// So a branch that's far quieter than the rest, for the parts that it holds, is taken to be busier.
// All that's under it gains as much, so that areas and samples still share out its bits.
import sorted
import ./budget { Bid }
import ./hierarchy { Hierarchy }

// Branches are compared with the twig that one in this many are busier than, for each part. Those
// few can't use up the bits, however busy they are.
const twigs_per_busier = 4

// A branch gets at least about this share of that twig's searches, for each part. More would help
// fine objects further, at the cost of the views that were sampled.
const least_share = 0.05

// Raises the bids of the quiet branches and of all that's under them. `bids` has one for each node,
// and `share_of` gives a branch's share of the searches.
pub fn raise_bids(tree: Hierarchy, edit bids: [Bid], share_of: fn(Size) -> F64) {
  for i, times in doublings(tree, share_of) {
    if times == 0 { continue }

    bids[i] = bids[i].doubled(times)
    branch = tree.branches[i]
    if branch.holds_leaves() {
      for edit bid in bids[branch.first..branch.first + branch.count] { bid = bid.doubled(times) }
    }
  }
}

// Returns how many times to double each branch's share of the searches.
fn doublings(tree: Hierarchy, share_of: fn(Size) -> F64) -> List<Size> {
  counts = part_counts(tree)
  var twig_shares = List<F64>()
  for i, branch in tree.branches {
    if branch.holds_leaves() { twig_shares.push(share_of(i) / F64(counts[i])) }
  }

  busier = twig_shares.size / twigs_per_busier
  sorted.select_nth(edit twig_shares, busier, (a, b) => a > b)
  least_per_part = least_share * twig_shares[busier]

  var times = List.filled(tree.branches.size, Size(0))
  for i, branch in tree.branches {
    (_, exponent) = (least_per_part * F64(counts[i]) / share_of(i)).frexp()
    times[i] = max(times[i], exponent - 1)
    if not branch.holds_leaves() {
      times[branch.first..branch.first + branch.count].fill(times[i])
    }
  }

  times
}

// Returns how many parts are under each branch.
fn part_counts(tree: Hierarchy) -> List<Int> {
  var counts = List.filled(tree.branches.size, 0)
  for i, branch in reverse tree.branches {
    counts[i] = if branch.holds_leaves() {
      branch.foliage.leaves.sum(leaf => Int(leaf.count))
    } else {
      counts[branch.first..branch.first + branch.count].sum()
    }
  }

  counts
}
