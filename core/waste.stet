// Estimates the needless work that rounding would cause at each node, for each axis and precision.
//
// Sample sight lines are followed down the tree. At each node, a line that meets a child's
// rounded box but not its true one is a needless visit. Most nodes of a large tree see few lines or
// none, so the counts are blended with what surface areas predict for lines that run the same ways.
//
// An axis is judged as if the other two were exact, and the node's ancestors had all the bits that
// they can. So the estimates don't depend on the budget, which `budget.allocate` relies on.
//
// Each node's estimates become its bid for bits. Last, zoom.stet raises the bids of small things,
// which people look at more closely than areas or samples predict.
import parallel
import random
import ./budget { Bid, WasteCurves }
import ./geometry { lesser, per_axis }
import ./grid { GridBox }
import ./hierarchy { Branch, Foliage, Hierarchy }
import ./model { Model }
import ./probe { Probe, Windows }
import ./row { ChildCount, Row, fan_out }
import ./span { Ruler, max_bits }
import ./zoom

const precisions = max_bits + 1

// What a needless visit to a node's child costs, and what any visit to the node costs for each axis
// that has less than 8 bits. The unit is a false candidate.
data Price { needless_visit: F64, coarseness: F64 }

const leaf_price = Price { needless_visit: 1.0, coarseness: 0.0 }

// A visit decodes sixteen boxes, and a loose node also makes the steps coarser for its children.
// `Packed.decode_branch` is quickest with 8 bits.
const branch_price = Price { needless_visit: 4.0, coarseness: 1.0 }

// For a node's needless visits, what areas predict counts as much as this many sight lines.
const prior_lines = 100.0

// For the ways that searches run, every axis starts with this many sight lines of its own.
const prior_lines_per_axis = 24.0

// A node that more lines reach is judged by an even sample of about this many.
const enough_lines = 24

// A level of branches has room to list each line this many times, and one more line for each part.
const listings_per_line = 8

// Returns a bid for each node.
pub fn estimate(tree: Hierarchy, model: Model, sight_lines: [Probe]) -> List<Bid> {
  var bids = parallel.filled_by(tree.node_count(), _ => Bid.blank())
  if tree.branches.is_empty() { return bids }

  first_leaf = tree.branches.size
  traffic = bid_for_branches(tree, model, sight_lines, edit bids[..first_leaf])
  bid_for_leaves(tree, model, sight_lines, traffic, edit bids[first_leaf..])

  // A tiny branch may be rounded to many times its size, and only searches of its exact box count.
  zoom.raise_bids(tree, edit bids, i => {
    traffic[i].share * tree.branches[i].box.area() / traffic[i].box.area()
  })

  bids
}

// Goes down the branches a level at a time, and returns the traffic of each. A level bids before
// it's routed, so that its lines needn't be kept.
fn bid_for_branches(
  tree: Hierarchy,
  model: Model,
  probes: [Probe],
  edit bids: [Bid],
) -> List<Traffic> {
  var traffic: List<Traffic> = [Traffic.at_root(tree, model, probes)], done = 0
  traffic.reserve_exact(tree.branches.size - 1)

  // allow(may-not-terminate): each branch has one parent.
  while done < traffic.size {
    start = replace(edit done, traffic.size)
    bids[start..done].parallel_each((i, edit bid) => {
      bid = examine_branch(tree, tree.branches[start + i], probes, traffic[start + i])
    })

    route_level(tree, probes, edit traffic, start)
  }

  traffic
}

// The last level in `traffic` begins at `start`. This adds that of the branches below it.
fn route_level(tree: Hierarchy, probes: [Probe], edit traffic: List<Traffic>, start: Size) {
  below = parallel.filled_by(traffic.size - start, i => {
    branch = tree.branches[start + i]
    if branch.holds_leaves() { return [] }
    var children = route(tree, branch, probes, traffic[start + i])
    share_room(edit children, traffic[start + i].room)
    children
  })

  // Only the lines that go on to leaves are needed again.
  for at in start..traffic.size {
    if not tree.branches[at].holds_leaves() { traffic[at].lines = [] }
  }

  for children in take below { traffic.append(children) }
}

// `traffic` is that of the branches, and `bids` are those of the leaves.
fn bid_for_leaves(
  tree: Hierarchy,
  model: Model,
  probes: [Probe],
  traffic: [Traffic],
  edit bids: [Bid],
) {
  var bounds: List<Int> = [0]
  for branch in tree.branches {
    bounds.push(bounds[bounds.size - 1] + branch.foliage.leaves.size)
  }

  parallel.parts(edit bids, bounds, (i, edit leaf_bids) => {
    if leaf_bids.is_empty() { return }
    leaf_traffic = route(tree, tree.branches[i], probes, traffic[i])
    examine_leaves(tree.branches[i].foliage, model, probes, leaf_traffic, edit leaf_bids)
  })
}

// A node's box at its tightest, the sight lines that reach that, and the share of all searches that
// are expected to. A branch's `room` is how many lines any one level of its subtree may list.
data Traffic { box: GridBox, lines: List<Int>, share: F64, flow: Flow, room: Int = 0 }

fn Traffic.at_root(tree: Hierarchy, model: Model, probes: [Probe]) -> Traffic {
  Traffic {
    box: tree.branches[0].box,
    lines: List.filled_by(probes.size, i => i),
    share: 1.0,
    flow: flow_of(probes),
    room: listings_per_line * probes.size + model.parts.size,
  }
}

inline fn Traffic.share_per_line(self) -> F64 { @share / (F64(@lines.size) + prior_lines) }

// Returns half of the box's surface area, with each face weighed by the flow through it. The chance
// that a search meets the box is in proportion, if searches are spread evenly.
inline fn Traffic.area(self) -> F64 {
  [x, y, z] = per_axis(axis => F64(@box.spans[axis].high - @box.spans[axis].low + 1))
  x * y * @flow[2] + y * z * @flow[0] + z * x * @flow[1]
}

// How much searches move along each axis, in the whole model. It's 1 on average.
type Flow = [F64; 3]

fn flow_of(sight_lines: [Probe]) -> Flow {
  sums = per_axis(axis => prior_lines_per_axis + sight_lines.sum(probe => probe.speed(axis)))
  per_axis(axis => 3.0 * sums[axis] / sums.sum())
}

// Returns the traffic of each of a branch's children.
simd fn route(tree: Hierarchy, branch: Branch, probes: [Probe], traffic: Traffic) -> List<Traffic> {
  exact = tree.child_boxes(branch)
  var boxes = Row {}
  for axis in 0..3 {
    ruler = Ruler(traffic.box.spans[axis], max_bits)
    for lane in 0..fan_out {
      boxes.low[axis][lane] = ruler.low_at(ruler.offset(exact.low[axis][lane]))
      boxes.high[axis][lane] = ruler.high_at(ruler.offset(exact.high[axis][lane]))
    }
  }

  var children = List.filled_by(branch.count, lane => {
    Traffic { box: boxes.box_within(lane, traffic.box), lines: [], share: 0.0, flow: traffic.flow }
  })

  for i, line in traffic.lines {
    if traffic.lines.get(i + 8) is some(later) { probes.prefetch(later) }
    probe = probes[line]
    for lane in probe.cross(boxes, probe.window()).open().below(branch.count) {
      children[lane].lines.push(line)
    }
  }

  share_searches(edit children, traffic)
  children
}

// Gives each child the share that its area predicts, corrected by how many lines it really has.
//
// Any sample falls unevenly, and bits that follow its chance ups and downs are wasted. So the
// counts are only trusted as far as they stray from the areas by more than chance would.
inline fn share_searches(edit children: [Traffic], parent: Traffic) {
  for edit child in children { child.share = parent.share * child.area() / parent.area() }
  listed = children.sum(child => child.lines.size)
  if listed == 0 { return }

  // By chance alone, each child would add about 1 to the misfit. Dividing by the mean of the two
  // counts keeps one line that happens to meet a tiny child from looking like a pattern.
  lines_per_area = F64(listed) / children.sum(child => child.area())
  misfit = children.sum(child => {
    (seen, expected) = (F64(child.lines.size), lines_per_area * child.area())
    (seen - expected) * (seen - expected) / ((seen + expected) / 2.0)
  })

  if misfit <= F64(children.size) { return }

  doubt = F64(children.size) / misfit
  for edit child in children {
    crowding = doubt + (1.0 - doubt) * F64(child.lines.size) / (lines_per_area * child.area())

    // Axes are judged one at a time, so it looks cheaper than it is to take bits from all three.
    // That outweighs what a small difference could gain, so the first doubling or halving counts
    // for half.
    child.share *= crowding / crowding.clamp(0.5, 2.0).sqrt()
  }
}

// Where boxes overlap, every line may reach every node, which would take time and memory for parts
// times lines. So a branch that's short of room keeps a sample of its lines. Its `share` is already
// known, and stays as it is.
fn share_room(edit children: [Traffic], room: Int) {
  listed = children.sum(child => child.lines.size)
  if listed == 0 { return }

  // The sample is random, since every nth line might all be from one of several cameras.
  var rng = random.new(listed)
  for edit child in children {
    child.room = room.mul_div(child.lines.size, listed, :floor) else panic("a share always fits")
    if child.lines.size > child.room { child.lines = rng.sample(child.lines, child.room) }
  }
}

simd fn examine_branch(tree: Hierarchy, branch: Branch, probes: [Probe], traffic: Traffic) -> Bid {
  examine(tree.child_boxes(branch), branch.count, probes, traffic, branch_price)
}

simd fn examine_leaves(
  foliage: Foliage,
  model: Model,
  probes: [Probe],
  traffic: [Traffic],
  edit bids: [Bid],
) {
  listing = foliage.listing()
  for lane, leaf in foliage.leaves {
    boxes = foliage.boxes_of(lane, listing, model)
    bids[lane] = examine(boxes, leaf.count, probes, traffic[lane], leaf_price)
  }
}

// Makes the bid of a node, given its children.
inline fn examine(
  exact: Row,
  count: ChildCount,
  probes: [Probe],
  traffic: Traffic,
  price: Price,
) -> Bid {
  // A step is a power of two, so rounding to it is masking.
  var masks = [[i32(0); 4]; precisions]
  for bits in 0..precisions {
    for axis in 0..3 {
      masks[bits][axis] = (i32(1) << Ruler(traffic.box.spans[axis], bits).shift) - 1
    }
  }

  needless = count_needless(exact, count, masks, probes, traffic)
  lines_per_area = F32(prior_lines / traffic.area())
  cost = F32(price.needless_visit * traffic.share_per_line() / F64(count))
  slowness = F32(price.coarseness * traffic.share / F64(count))
  growth = Growth(exact, count, traffic.box, traffic.flow)
  var curves = [[F32(0); 4]; precisions]
  for bits in 0..precisions {
    for k in 0..4 {
      predicted = lines_per_area * lesser(growth.per_cell[k] * F32(masks[bits][k]), growth.most[k])
      curves[bits][k] = cost * (needless[bits][k] + predicted)
        + if bits < max_bits { slowness } else { 0.0 }
    }
  }

  Bid(curves)
}

// Counts the children that the lines meet only because an axis is rounded, by bits and then by
// axis.
inline fn count_needless(
  exact: Row,
  count: ChildCount,
  masks: [[i32; 4]; precisions],
  probes: [Probe],
  traffic: Traffic,
) -> WasteCurves {
  stride = traffic.lines.size / enough_lines + 1
  var needless = [[F32(0); 4]; precisions]
  for i in 0..traffic.lines.size by stride {
    probe = probes[traffic.lines[i]]
    window = probe.window_in(traffic.box)
    true_hits = probe.cross(exact, window).open().below(count).size()
    for axis in 0..3 {
      var others = Windows(window)
      for other in 0..3 {
        if other != axis {
          probe.narrow(edit others, other, exact.low[other], exact.high[other])
        }
      }

      var bits = 0
      while bits < precisions {
        var windows = copy others, low = exact.low[axis], high = exact.high[axis]
        for lane in 0..fan_out { low[lane] &= ~masks[bits][axis] }
        for lane in 0..fan_out { high[lane] |= masks[bits][axis] }
        probe.narrow(edit windows, axis, low, high)
        false_hits = windows.open().below(count).size() - true_hits
        if false_hits == 0 { break }  // More bits only shrink the boxes further.
        needless[bits][axis] += F32(false_hits * stride)
        bits += 1
      }
    }
  }

  needless
}

// How the children's `Traffic.area` grows in all as they get longer on each axis. Rounding adds a
// step to each on average, until they're as long as their parent.
data Growth { per_cell: [F32; 4], most: [F32; 4] }

inline fn Growth.new(children: Row, count: ChildCount, parent: GridBox, flow: Flow) -> Growth {
  var lengths = [[F32(0); fan_out]; 3]
  for axis in 0..3 {
    for lane in 0..fan_out {
      length = F32(children.high[axis][lane] - children.low[axis][lane]) + 1.0
      lengths[axis][lane] = if lane < count { length } else { 0.0 }
    }
  }

  var growth = Growth { per_cell: [0.0; 4], most: [0.0; 4] }
  for axis in 0..3 {
    room = F32(parent.spans[axis].high - parent.spans[axis].low) + 1.0
    (next, last) = ((axis + 1) % 3, (axis + 2) % 3)
    var girths = [F32(0); fan_out], gains = [F32(0); fan_out]
    for lane in 0..fan_out {
      girths[lane] = lengths[next][lane] * F32(flow[last]) + lengths[last][lane] * F32(flow[next])
      gains[lane] = girths[lane] * (room - lengths[axis][lane])
    }

    (growth.per_cell[axis], growth.most[axis]) = (total(girths), total(gains))
  }

  growth
}

inline fn total(row: [F32; fan_out]) -> F32 {
  var halves = [F32(0); 8], quarters = [F32(0); 4]
  for k in 0..8 { halves[k] = row[k] + row[k + 8] }
  for k in 0..4 { quarters[k] = halves[k] + halves[k + 4] }
  (quarters[0] + quarters[2]) + (quarters[1] + quarters[3])
}
