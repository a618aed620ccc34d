// Estimates the needless work that rounding would cause at each node, for each precision.
//
// Sample sight lines are followed down the exact tree. At each node, a line that meets a child's
// rounded box but not its true one is a needless visit. Most nodes of a large tree see few lines or
// none, so the counts are blended with what surface areas predict for random lines.
//
// A node is judged as if its own box had decoded exactly. So the estimates don't depend on the
// budget, which `budget.allocate` relies on.
import ./budget { WasteCurve, upgrades_per_node }
import ./hierarchy { Group, Hierarchy }
import ./probe { Probe }
import ./row { Lanes, Row }
import ./span { min_bits }

const precisions = upgrades_per_node + 1

// A needless visit to a node counts as this many false candidates. It decodes eight boxes, and a
// loose node also makes the steps coarser for all of its children.
const node_weight = 4.0

// At each node, what areas predict counts as much as this many sight lines.
const prior_lines = 8.0

// Returns a curve for each node.
pub fn estimate(tree: Hierarchy, sight_lines: [Probe]) -> List<WasteCurve> {
  var curves = List.filled(tree.nodes.size, [F32(0); precisions])
  if not tree.nodes.is_empty() {
    everything = Traffic { lines: List.filled_by(sight_lines.size, i => i), share: 1.0 }
    survey(tree, tree.nodes.size - 1, sight_lines, everything, edit curves)
  }

  curves
}

// The sight lines that reach a node, and the share of all searches that are expected to.
data Traffic { lines: List<Int>, share: F64 }

// Fills in the curves of a node and all that's under it.
// allow(may-not-terminate): each call is one level nearer to the leaves.
fn survey(tree: Hierarchy, at: Size, probes: [Probe], traffic: Traffic, edit curves: [WasteCurve]) {
  node = tree.nodes[at]
  findings = examine(tree, node, probes, traffic.lines)
  share_per_line = traffic.share / (F64(traffic.lines.size) + prior_lines)
  weight = if node.is_leaf { 1.0 } else { node_weight }
  for extra, visits in findings.needless_visits {
    curves[at][extra] = F32(weight * share_per_line * visits)
  }

  if node.is_leaf { return }
  for lane in 0..node.count {
    var lines = List<Int>()
    for i, hits in findings.true_hits {
      if hits.has(lane) { lines.push(traffic.lines[i]) }
    }

    predicted = prior_lines * tree.child_box(node, lane).area() / node.box.area()
    share = share_per_line * (F64(lines.size) + predicted)
    survey(tree, node.first + lane, probes, Traffic { lines, share }, edit curves)
  }
}

// This has the children that each line truly hits, and a blended count for each precision.
data Findings { true_hits: List<Lanes>, needless_visits: [F64; precisions] }

simd fn examine(tree: Hierarchy, node: Group, probes: [Probe], lines: [Int]) -> Findings {
  exact = Row.of_children(tree, node)
  var rounded = [Row {}; precisions], needless_visits = [0.0; precisions]
  for extra in 0..precisions {
    rounded[extra] = exact.rounded(node.box, min_bits + extra)
    needless_visits[extra] =
      prior_lines * F64(rounded[extra].area() - exact.area()) / node.box.area()
  }

  var true_hits = List<Lanes>()
  for line in lines {
    hits = probes[line].cross(exact).lanes
    true_hits.push(hits)
    for extra, row in rounded {
      false_hits = probes[line].cross(row).lanes.size() - hits.size()
      if false_hits == 0 { break }  // More bits only shrink the boxes further.
      needless_visits[extra] += F64(false_hits)
    }
  }

  Findings { true_hits, needless_visits }
}
