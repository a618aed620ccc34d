// Finds all the candidates along a ray or in a region.
//
// It goes down the tree breadth first, a few nodes at a time. No branch depends on any one node's
// result, so the processor overlaps their work, and their waits for memory.
import ./grid { GridBox }
import ./packed { Node, Opened, Packed }
import ./probe { Probe, Window, Windows }
import ./row { Lanes, Row, fan_out }

// Adds the number of each part whose decoded box a ray may touch, and returns how many nodes were
// visited.
pub simd fn along(tree: Packed, probe: Probe, edit found: List<Int>) -> Int {
  walk(tree, probe.window_in(tree.box), edit found, (boxes, window) => {
    windows = probe.cross(boxes, window)
    Meeting { lanes: windows.open(), windows }
  })
}

// Adds the number of each part whose decoded box overlaps a region, which must overlap the model.
pub simd fn within(tree: Packed, region: GridBox, edit found: List<Int>) {
  unused = Window { entry: 0.0, exit: 0.0 }
  _ = walk(tree, unused, edit found, (boxes, _) => {
    Meeting { lanes: overlapping(boxes, region), windows: Windows(unused) }
  })
}

// The boxes needn't be clipped. A region that overlaps one and its parent overlaps what they share.
inline fn overlapping(row: Row, region: GridBox) -> Lanes {
  [x, y, z] = region.spans
  Lanes.matching(lane => {
    in_x = (row.low[0][lane] <= x.high) & (x.low <= row.high[0][lane])
    in_y = (row.low[1][lane] <= y.high) & (y.low <= row.high[1][lane])
    in_z = (row.low[2][lane] <= z.high) & (z.low <= row.high[2][lane])
    in_x & in_y & in_z
  })
}

// The children that a search meets, and for a ray, where it does.
data Meeting { lanes: Lanes, windows: Windows }

data Visit { node: Node, window: Window }

// The lanes of this many branches fit in a u64.
const batch_size = 4

// Leaves wait until there are this many, or no branch is left.
const enough_leaves = 64

inline fn walk(
  tree: Packed,
  window: Window,
  edit found: List<Int>,
  meet: fn(Row, Window) -> Meeting,
) -> Int {
  root = tree.root() else return 0
  var branches = List<Visit>(), leaves = List<Visit>()
  branches.reserve(32)
  leaves.reserve(32)
  branches.push(Visit { node: root, window })

  var opened = [Opened {}; batch_size], windows = [Windows(window); batch_size]
  var done = 0, leaves_done = 0

  // allow(may-not-terminate): each node is queued once at most.
  loop {
    // allow(may-not-terminate): as above.
    while done < branches.size and leaves.size < enough_leaves {
      batch = branches[done..min(done + batch_size, branches.size)]
      done += batch.size
      var to_branches = u64(0), to_leaves = u64(0)
      for slot, visit in batch {
        decoded = tree.decode(visit.node)
        meeting = meet(decoded.boxes, visit.window)
        opened[slot] = tree.open(visit.node, decoded)
        windows[slot] = meeting.windows
        lanes = u64(meeting.lanes.below(visit.node.count).mask) << (slot * fan_out)
        leaf_lanes = if decoded.tail.holds_leaves() { lanes } else { 0 }
        to_leaves |= leaf_lanes
        to_branches |= lanes ^ leaf_lanes
      }

      enqueue(tree, opened, windows, to_branches, edit branches)
      enqueue(tree, opened, windows, to_leaves, edit leaves)
    }

    if leaves.is_empty() { return done + leaves_done }

    var count = found.size
    found.grow_by(leaves.size * fan_out, 0)
    for visit in leaves {
      decoded = tree.decode(visit.node)
      lanes = meet(decoded.boxes, visit.window).lanes.below(visit.node.count)
      tree.part_numbers(decoded.tail, lanes, edit found[count..count + fan_out])
      count += lanes.size()
    }

    found.truncate(count)
    leaves_done += leaves.size
    leaves.clear()
  }
}

inline fn enqueue(
  tree: Packed,
  opened: [Opened; batch_size],
  windows: [Windows; batch_size],
  lanes: u64,
  edit queue: List<Visit>,
) {
  var left = lanes
  while left != 0 {
    bit = left.trailing_zeros()
    left &= left - 1
    node = opened[bit >> 4].child(bit & 15)
    tree.prefetch(node)
    queue.push(Visit { node, window: windows[bit >> 4].at(bit & 15) })
  }
}
