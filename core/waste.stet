// Estimates the needless work that rounding would cause at each node, for each precision.
//
// A node is judged as if its own box had decoded exactly. So the estimates don't depend on the
// budget, which `budget.allocate` relies on.
import parallel
import ./budget { WasteCurve, upgrades_per_node }
import ./hierarchy { Group, Hierarchy }
import ./row { Row }
import ./span { min_bits }

// A needless visit to a node counts as this many false candidates. It decodes eight boxes, and a
// loose node also makes the steps coarser for all of its children.
const node_weight: F32 = 4.0

// Returns a curve for each node, supposing that searches are equally likely along any line.
pub fn estimate(tree: Hierarchy) -> List<WasteCurve> {
  parallel.map(tree.nodes, node => curve_for(tree, node))
}

simd fn curve_for(tree: Hierarchy, node: Group) -> WasteCurve {
  exact = Row.of_children(tree, node)
  weight = if node.is_leaf { 1.0 } else { node_weight }
  var curve = [F32(0); upgrades_per_node + 1]
  for extra, edit waste in curve {
    waste = weight * (exact.rounded(node.box, min_bits + extra).area() - exact.area())
  }

  curve
}
