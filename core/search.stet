// Finds all the candidates along a ray or in a region.
//
// It goes down the tree breadth first, a few nodes at a time. No branch depends on any one node's
// result, so the processor overlaps their work, and their waits for memory.
import ./grid { GridBox }
import ./numbers { Form }
import ./packed { Node, Opened, Packed, Tail }
import ./probe { Probe, Window, Windows }
import ./row { Lanes, Row, fan_out }

// Adds the number of each part whose decoded box a ray may touch, and returns how many nodes were
// visited.
pub simd fn along(tree: Packed, probe: Probe, edit found: List<Int>) -> Int {
  walk(tree, probe.window_in(tree.box), edit found, (boxes, window) => {
    windows = probe.cross(boxes, window)
    Meeting { lanes: windows.open(), windows }
  })
}

// Adds the number of each part whose decoded box overlaps a region, which must overlap the model.
pub simd fn within(tree: Packed, region: GridBox, edit found: List<Int>) {
  unused = Window { entry: 0.0, exit: 0.0 }
  _ = walk(tree, unused, edit found, (boxes, _) => {
    Meeting { lanes: overlapping(boxes, region), windows: Windows(unused) }
  })
}

// The boxes needn't be clipped. A region that overlaps one and its parent overlaps what they share.
inline fn overlapping(row: Row, region: GridBox) -> Lanes {
  [x, y, z] = region.spans
  Lanes.matching(lane => {
    in_x = (row.low[0][lane] <= x.high) & (x.low <= row.high[0][lane])
    in_y = (row.low[1][lane] <= y.high) & (y.low <= row.high[1][lane])
    in_z = (row.low[2][lane] <= z.high) & (z.low <= row.high[2][lane])
    in_x & in_y & in_z
  })
}

// The children that a search meets, and for a ray, where it does.
data Meeting { lanes: Lanes, windows: Windows }

data Visit { node: Node, window: Window }

// The lanes of this many branches fit in a u64.
const batch_size = 4
const batch_lanes = batch_size * fan_out

// What was found at a few branches.
data Batch {
  opened: Opened<batch_size, batch_lanes>,
  entries: [F32; batch_lanes] = [0.0; batch_lanes],
  exits: [F32; batch_lanes] = [0.0; batch_lanes],
}

// Leaves wait until there are this many, or no branch is left.
const enough_leaves = 64

inline fn walk(
  tree: Packed,
  window: Window,
  edit found: List<Int>,
  meet: fn(Row, Window) -> Meeting,
) -> Int {
  root = tree.root() else return 0
  var branches = List<Visit>(), leaves = List<Visit>()
  branches.reserve(32)
  leaves.reserve(32)
  branches.push(Visit { node: root, window })

  var batch = Batch { opened: Opened() }, done = 0, leaves_done = 0

  // allow(may-not-terminate): each node is queued once at most.
  while done < branches.size {
    visits = branches[done..min(done + batch_size, branches.size)]
    done += visits.size
    var to_all = u64(0), to_leaves = u64(0)
    for slot, visit in visits {
      tree.decode_branch(visit.node, decoded => {
        meeting = meet(decoded.boxes, visit.window)
        batch.opened.put(slot, tree, visit.node, decoded)
        for lane in 0..fan_out {
          batch.entries[slot * fan_out + lane] = meeting.windows.entries[lane]
        }

        for lane in 0..fan_out {
          batch.exits[slot * fan_out + lane] = meeting.windows.exits[lane]
        }

        to_all |= u64(meeting.lanes.below(visit.node.count).mask) << (slot * fan_out)
        to_leaves |= (u64(Int(decoded.tail.holds_leaves())) * 0xffff) << (slot * fan_out)
      })
    }

    batch.enqueue(tree, to_all & ~to_leaves, edit branches)
    batch.enqueue(tree, to_all & to_leaves, edit leaves)
    if done == branches.size or leaves.size >= enough_leaves {
      collect(tree, leaves, edit found, meet)
      leaves_done += leaves.size
      leaves.clear()
    }
  }

  done + leaves_done
}

inline fn Batch.enqueue(self, tree: Packed, lanes: u64, edit queue: List<Visit>) {
  var left = lanes
  while left != 0 {
    lane = left.trailing_zeros()
    left &= left - 1
    node = @opened.child(lane)
    tree.prefetch(node)
    queue.push(Visit { node, window: Window { entry: @entries[lane], exit: @exits[lane] } })
  }
}

const leaves_per_pass = 32

// Adds the candidates in some leaves. It counts them first, so that `found` has little to spare.
inline fn collect(
  tree: Packed,
  leaves: [Visit],
  edit found: List<Int>,
  meet: fn(Row, Window) -> Meeting,
) {
  for some_leaves in leaves.chunks(leaves_per_pass) {
    var finds = [Find { at: 0, form: 0, lanes: Lanes { mask: 0 } }; leaves_per_pass]
    var size = 0
    var total = 0
    for visit in some_leaves {
      decoded = tree.decode(visit.node)
      lanes = meet(decoded.boxes, visit.window).lanes.below(visit.node.count)
      finds[size] = Find { at: decoded.tail.at, form: decoded.tail.form, lanes }
      size += Int(lanes.mask != 0)
      total += lanes.size()
    }

    if total == 0 { continue }

    var count = found.size
    found.grow_by(total + numbers.overrun, 0)
    for find in finds[..size] {
      tree.part_numbers(Tail { at: find.at, form: find.form }, find.lanes, edit found[count..])
      count += find.lanes.size()
    }

    found.truncate(count)
  }
}

// A leaf that has candidates, and where its numbers are.
data Find { at: Int, lanes: Lanes, form: Form }
