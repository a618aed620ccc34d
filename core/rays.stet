// Searches the packed tree along a ray.
import ./packed { Node, Packed }
import ./probe { Probe }

// Adds the number of each part under `node` whose decoded box the ray may touch, and returns how
// many nodes were visited.
pub simd fn search(tree: Packed, node: Node, probe: Probe, edit found: List<Int>) -> Int {
  row = tree.decode(node)
  var visits = 1
  for lane in probe.cross(row).lanes.below(node.child_count()) {
    if node.is_leaf() {
      found.push(tree.part_number(node, lane))
    } else {
      visits += search(tree, tree.child(node, lane, row.box(lane)), probe, edit found)
    }
  }

  visits
}
