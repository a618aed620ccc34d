// Estimates the needless work that rounding would cause at each node, for each axis and precision.
//
// Sample sight lines are followed down the exact tree. At each node, a line that meets a child's
// rounded box but not its true one is a needless visit. Most nodes of a large tree see few lines or
// none, so the counts are blended with what surface areas predict for random lines.
//
// An axis is judged as if the other two, and the node's own box, had decoded exactly. So the
// estimates don't depend on the budget, which `budget.allocate` relies on.
import ./budget { Bid, WasteCurve }
import ./geometry { Axis, per_axis }
import ./grid { GridBox }
import ./hierarchy { ChildCount, Hierarchy, fan_out }
import ./probe { Probe, Windows }
import ./row { Cells, Lanes, Row }
import ./span { Ruler, max_bits }

const precisions = max_bits + 1

// A needless visit to a node counts as this many false candidates. It decodes sixteen boxes, and a
// loose node also makes the steps coarser for all of its children.
const node_weight = 4.0

// At each node, what areas predict counts as much as this many sight lines.
const prior_lines = 8.0

// Returns a bid for each node.
pub fn estimate(tree: Hierarchy, sight_lines: [Probe]) -> List<Bid> {
  var bids = List.filled(tree.nodes.size, Bid { ranks: [[0; max_bits]; 3], count: 1 })
  if not tree.nodes.is_empty() {
    everything = Traffic { lines: List.filled_by(sight_lines.size, i => i), share: 1.0 }
    survey(tree, tree.nodes.size - 1, sight_lines, everything, edit bids)
  }

  bids
}

// The sight lines that reach a node, and the share of all searches that are expected to.
data Traffic { lines: List<Int>, share: F64 }

// Fills in the bids of a node and all that's under it.
// allow(may-not-terminate): each call is one level nearer to the leaves.
fn survey(tree: Hierarchy, at: Size, probes: [Probe], traffic: Traffic, edit bids: [Bid]) {
  node = tree.nodes[at]
  children = Row.of_children(tree, node)
  share_per_line = traffic.share / (F64(traffic.lines.size) + prior_lines)
  weight = share_per_line * if node.is_leaf { 1.0 } else { node_weight }
  bids[at] = examine(node.box, children, node.count, probes, traffic.lines, weight)
  if node.is_leaf { return }

  for lane, lines in lines_by_child(children, node.count, probes, traffic.lines) {
    predicted = prior_lines * tree.child_box(node, lane).area() / node.box.area()
    share = share_per_line * (F64(lines.size) + predicted)
    survey(tree, node.first + lane, probes, Traffic { lines, share }, edit bids)
  }
}

simd fn lines_by_child(
  children: Row,
  count: ChildCount,
  probes: [Probe],
  lines: [Int],
) -> List<List<Int>> {
  var by_child = List.filled(count, List<Int>())
  for line in lines {
    probe = probes[line]
    for lane in probe.cross(children, probe.window()).open().below(count) {
      by_child[lane].push(line)
    }
  }

  by_child
}

// One axis of a row.
data Sides { low: Cells = [0; fan_out], high: Cells = [0; fan_out] }

// Makes the bid of a node whose box is `box`. Each needless visit there costs `weight`.
simd fn examine(
  box: GridBox,
  exact: Row,
  count: ChildCount,
  probes: [Probe],
  lines: [Int],
  weight: F64,
) -> Bid {
  var rounded = [[Sides {}; precisions]; 3]
  for axis in 0..3 {
    for bits in 0..precisions {
      ruler = Ruler(box.spans[axis], bits)
      for lane in 0..fan_out {
        rounded[axis][bits].low[lane] = ruler.low_at(ruler.offset(exact.low[axis][lane]))
        rounded[axis][bits].high[lane] = ruler.high_at(ruler.offset(exact.high[axis][lane]))
      }
    }
  }

  // A lane with no child has the node's own box, which rounding doesn't change.
  var needless = [[0; precisions]; 3]
  for line in lines {
    probe = probes[line]
    true_hits = probe.cross(exact, probe.window()).open().size()
    for axis in 0..3 {
      var others = Windows(probe.window())
      for other in 0..3 {
        if other != axis {
          probe.narrow(edit others, other, exact.low[other], exact.high[other])
        }
      }

      for bits in 0..precisions {
        var windows = copy others
        probe.narrow(edit windows, axis, rounded[axis][bits].low, rounded[axis][bits].high)
        false_hits = windows.open().size() - true_hits
        if false_hits == 0 { break }  // More bits only shrink the boxes further.
        needless[axis][bits] += false_hits
      }
    }
  }

  lines_per_area = F32(prior_lines / box.area())
  cost = F32(weight / F64(count))
  ranks = per_axis(axis => {
    var curve: WasteCurve = [0.0; precisions]
    for bits in 0..precisions {
      predicted = lines_per_area * added_area(exact, axis, rounded[axis][bits])
      curve[bits] = cost * (F32(needless[axis][bits]) + predicted)
    }

    budget.ranks_of(curve)
  })

  Bid { ranks, count }
}

// Returns how much a row's `GridBox.area` grows in all, when one axis is rounded.
inline fn added_area(exact: Row, axis: Axis, rounded: Sides) -> F32 {
  (a, b) = ((axis + 1) % 3, (axis + 2) % 3)
  var areas = [F32(0); fan_out]
  for lane in 0..fan_out {
    growth = cells_between(rounded.low[lane], exact.low[axis][lane])
      + cells_between(exact.high[axis][lane], rounded.high[lane])
    girth = cells_between(exact.low[a][lane], exact.high[a][lane])
      + cells_between(exact.low[b][lane], exact.high[b][lane])
    areas[lane] = growth * (girth + 2.0)
  }

  var halves = [F32(0); 8], quarters = [F32(0); 4]
  for k in 0..8 { halves[k] = areas[k] + areas[k + 8] }
  for k in 0..4 { quarters[k] = halves[k] + halves[k + 4] }
  (quarters[0] + quarters[2]) + (quarters[1] + quarters[3])
}

// Two cells' difference can't wrap.
inline fn cells_between(low: i32, high: i32) -> F32 { F32(high -% low) }
