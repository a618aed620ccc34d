// Shares out a fixed number of extra bits among the nodes.
import sorted
import ./span { Bits, max_bits, min_bits }

pub const upgrades_per_node = max_bits - min_bits

// The work that a node is expected to waste at each precision, starting from `min_bits`.
pub type WasteCurve = [F32; upgrades_per_node + 1]

// One more bit for each side, at one node. Every upgrade takes the same memory.
data Upgrade { node: Size, saving: F32 }

// Returns each node's bits per side, after making the `spare` upgrades that save the most.
//
// Their order doesn't depend on `spare`, and settles every tie between nodes. That's why a larger
// budget never takes a bit from any node.
pub fn allocate(curves: [WasteCurve], spare: Int) -> List<Bits> {
  require spare >= 0

  claim result.size == curves.size
  claim result.sum() <= curves.size * min_bits + spare

  var upgrades = List<Upgrade>()
  for node, curve in curves {
    for saving in savings(curve) { upgrades.push(Upgrade { node, saving }) }
  }

  if spare < upgrades.size {
    sorted.select_nth(edit upgrades, spare, is_better)
    upgrades.truncate(spare)
  }

  var bits = List<Bits>.filled(curves.size, min_bits)
  for upgrade in upgrades { bits[upgrade.node] += 1 }
  bits
}

// A tie goes to the later node, which is at least as near to the root.
fn is_better(a: Upgrade, b: Upgrade) -> Bool {
  if a.saving == b.saving { a.node > b.node } else { a.saving > b.saving }
}

// Returns what each of a node's upgrades saves. One that only pays off together with the next few
// gets their average, so that a node isn't passed over because its first bit doesn't help.
fn savings(curve: WasteCurve) -> [F32; upgrades_per_node] {
  var saved = [F32(0); upgrades_per_node], start = 0
  while start < upgrades_per_node {
    var end = start + 1, best = curve[start] - curve[end]
    for later in start + 2..=upgrades_per_node {
      average = (curve[start] - curve[later]) / F32(later - start)
      if average > best { (end, best) = (later, average) }
    }

    saved[start..end].fill(best)
    start = end
  }

  saved
}
