// Estimates the needless work that rounding would cause at each node, for each axis and precision.
//
// Sample sight lines are followed down the tree. At each node, a line that meets a child's
// rounded box but not its true one is a needless visit. Most nodes of a large tree see few lines or
// none, so the counts are blended with what surface areas predict for random lines.
//
// An axis is judged as if the other two were exact, and the node's ancestors had all the bits that
// they can. So the estimates don't depend on the budget, which `budget.allocate` relies on.
import parallel
import ./budget { Bid, WasteCurve }
import ./geometry { Axis, per_axis }
import ./grid { GridBox }
import ./hierarchy { Branch, Foliage, Hierarchy }
import ./model { Model }
import ./probe { Probe, Windows }
import ./row { Cells, ChildCount, Row, fan_out }
import ./span { Ruler, max_bits }

const precisions = max_bits + 1

// What a needless visit to a node's child costs, and what any visit to the node costs for each axis
// that has less than 8 bits. The unit is a false candidate.
data Price { needless_visit: F64, coarseness: F64 }

const leaf_price = Price { needless_visit: 1.0, coarseness: 0.0 }

// A visit decodes sixteen boxes, and a loose node also makes the steps coarser for its children.
// `Packed.decode_branch` is quickest with 8 bits.
const branch_price = Price { needless_visit: 4.0, coarseness: 1.0 }

// At each node, what areas predict counts as much as this many sight lines.
const prior_lines = 8.0

// Returns a bid for each node.
pub fn estimate(tree: Hierarchy, model: Model, sight_lines: [Probe]) -> List<Bid> {
  var bids = List.filled(tree.node_count, Bid { ranks: [[0; max_bits]; 3], count: 1 })
  if tree.branches.is_empty() { return bids }

  // Each pass is a level of the branches, whose traffic the pass before it has found.
  var traffic: List<Traffic> = [
    Traffic {
      box: tree.branches[0].box,
      lines: List.filled_by(sight_lines.size, i => i),
      share: 1.0,
    },
  ]
  var done = 0

  // allow(may-not-terminate): each branch has one parent.
  while done < traffic.size {
    start = replace(edit done, traffic.size)
    below = parallel.filled_by(done - start, i => {
      branch = tree.branches[start + i]
      if branch.holds_leaves() { [] } else { route(tree, branch, sight_lines, traffic[start + i]) }
    })

    for children in take below { traffic.append(children) }
  }

  bids[..done].parallel_each((i, edit bid) => {
    bid = examine_branch(tree, tree.branches[i], sight_lines, traffic[i])
  })

  var bounds: List<Int> = [0]
  for branch in tree.branches {
    bounds.push(bounds[bounds.size - 1] + branch.foliage.leaves.size)
  }

  parallel.parts(edit bids[done..], bounds, (i, edit leaf_bids) => {
    if leaf_bids.is_empty() { return }
    leaf_traffic = route(tree, tree.branches[i], sight_lines, traffic[i])
    examine_leaves(tree.branches[i].foliage, model, sight_lines, leaf_traffic, edit leaf_bids)
  })

  bids
}

// A node's box at its tightest, the sight lines that reach that, and the share of all searches that
// are expected to.
data Traffic { box: GridBox, lines: List<Int>, share: F64 }

inline fn Traffic.share_per_line(self) -> F64 { @share / (F64(@lines.size) + prior_lines) }

// Returns the traffic of each of a branch's children.
simd fn route(tree: Hierarchy, branch: Branch, probes: [Probe], traffic: Traffic) -> List<Traffic> {
  exact = tree.child_boxes(branch)
  var boxes = Row {}
  for axis in 0..3 {
    sides = round(exact, axis, Ruler(traffic.box.spans[axis], max_bits))
    (boxes.low[axis], boxes.high[axis]) = (sides.low, sides.high)
  }

  var children = List.filled_by(branch.count, lane => {
    Traffic { box: boxes.box_within(lane, traffic.box), lines: [], share: 0.0 }
  })

  for line in traffic.lines {
    probe = probes[line]
    for lane in probe.cross(boxes, probe.window()).open().below(branch.count) {
      children[lane].lines.push(line)
    }
  }

  for edit child in children {
    predicted = prior_lines * child.box.area() / traffic.box.area()
    child.share = traffic.share_per_line() * (F64(child.lines.size) + predicted)
  }

  children
}

simd fn examine_branch(tree: Hierarchy, branch: Branch, probes: [Probe], traffic: Traffic) -> Bid {
  examine(tree.child_boxes(branch), branch.count, probes, traffic, branch_price)
}

simd fn examine_leaves(
  foliage: Foliage,
  model: Model,
  probes: [Probe],
  traffic: [Traffic],
  edit bids: [Bid],
) {
  foliage.each_leaf(model, (lane, boxes, _) => {
    bids[lane] = examine(boxes, foliage.leaves[lane].count, probes, traffic[lane], leaf_price)
  })
}

// One axis of a row.
data Sides { low: Cells = [0; fan_out], high: Cells = [0; fan_out] }

inline fn round(exact: Row, axis: Axis, ruler: Ruler) -> Sides {
  var sides = Sides {}
  for lane in 0..fan_out {
    sides.low[lane] = ruler.low_at(ruler.offset(exact.low[axis][lane]))
    sides.high[lane] = ruler.high_at(ruler.offset(exact.high[axis][lane]))
  }

  sides
}

// Makes the bid of a node, given its children.
inline fn examine(
  exact: Row,
  count: ChildCount,
  probes: [Probe],
  traffic: Traffic,
  price: Price,
) -> Bid {
  var rounded = [[Sides {}; precisions]; 3]
  for axis in 0..3 {
    for bits in 0..precisions {
      rounded[axis][bits] = round(exact, axis, Ruler(traffic.box.spans[axis], bits))
    }
  }

  var needless = [[0; precisions]; 3]
  for line in traffic.lines {
    probe = probes[line]
    true_hits = probe.cross(exact, probe.window()).open().below(count).size()
    for axis in 0..3 {
      var others = Windows(probe.window())
      for other in 0..3 {
        if other != axis {
          probe.narrow(edit others, other, exact.low[other], exact.high[other])
        }
      }

      for bits in 0..precisions {
        var windows = copy others
        probe.narrow(edit windows, axis, rounded[axis][bits].low, rounded[axis][bits].high)
        false_hits = windows.open().below(count).size() - true_hits
        if false_hits == 0 { break }  // More bits only shrink the boxes further.
        needless[axis][bits] += false_hits
      }
    }
  }

  lines_per_area = F32(prior_lines / traffic.box.area())
  cost = F32(price.needless_visit * traffic.share_per_line() / F64(count))
  slowness = F32(price.coarseness * traffic.share / F64(count))
  ranks = per_axis(axis => {
    var curve: WasteCurve = [0.0; precisions]
    for bits in 0..precisions {
      predicted = lines_per_area * added_area(exact, axis, rounded[axis][bits], count)
      curve[bits] = cost * (F32(needless[axis][bits]) + predicted)
        + if bits < max_bits { slowness } else { 0.0 }
    }

    budget.ranks_of(curve)
  })

  Bid { ranks, count }
}

// Returns how much a row's `GridBox.area` grows in all, when one axis is rounded.
inline fn added_area(exact: Row, axis: Axis, rounded: Sides, count: ChildCount) -> F32 {
  (a, b) = ((axis + 1) % 3, (axis + 2) % 3)
  var areas = [F32(0); fan_out]
  for lane in 0..fan_out {
    growth = cells_between(rounded.low[lane], exact.low[axis][lane])
      + cells_between(exact.high[axis][lane], rounded.high[lane])
    girth = cells_between(exact.low[a][lane], exact.high[a][lane])
      + cells_between(exact.low[b][lane], exact.high[b][lane])
    areas[lane] = if lane < count { growth * (girth + 2.0) } else { 0.0 }
  }

  var halves = [F32(0); 8], quarters = [F32(0); 4]
  for k in 0..8 { halves[k] = areas[k] + areas[k + 8] }
  for k in 0..4 { quarters[k] = halves[k] + halves[k + 4] }
  (quarters[0] + quarters[2]) + (quarters[1] + quarters[3])
}

// Two cells' difference can't wrap.
inline fn cells_between(low: i32, high: i32) -> F32 { F32(high -% low) }
