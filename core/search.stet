// Finds all the candidates along a ray or in a region.
//
// It goes down the tree breadth first, a few nodes at a time. No branch depends on any one node's
// result, so the processor overlaps their work, and their waits for memory.

part proofs/search

import ./format { Entry }
import ./grid { GridBox }
import ./numbers { Form }
import ./packed { Decoded, Node, Opened, Packed, Tail }
import ./probe { Probe, Progress, Window, Windows }
import ./row { Lane, Lanes, Row, fan_out }

// Adds the number of each part whose decoded box a ray may touch, and returns how many nodes were
// visited.
pub simd fn along(tree: Packed, probe: Probe, edit found: List<Int>) -> Int {
  claim every entry in format.entries(tree) {
    every progress: Progress {
      if probe.is_in(entry.box, progress) { found.has(entry.part) }
    }
  }

  window = probe.window_in(tree.box)
  visited = walk(tree, :ray(probe), window, edit found)
  prove every entry in format.entries(tree) {
    every progress: Progress {
      if probe.is_in(entry.box, progress) { found.has(entry.part) }
    }
  } by {
    root_leads_to(tree, entry)
    probe.keeps_root(tree.box, entry.box, progress)
    prove starts_toward(tree, :ray(probe), window, Goal { entry, progress })
  }

  visited
}

// Adds the number of each part whose decoded box overlaps a region, which must overlap the model.
pub simd fn within(tree: Packed, region: GridBox, edit found: List<Int>) {
  claim every entry in format.entries(tree) {
    if region.overlaps(entry.box) { found.has(entry.part) }
  }

  _ = walk(tree, :region(region), unused, edit found)
  prove every entry in format.entries(tree) {
    if region.overlaps(entry.box) { found.has(entry.part) }
  } by {
    root_leads_to(tree, entry)
    prove starts_toward(tree, :region(region), unused, Goal { entry, progress: 0.0 })
  }
}

const unused = Window { entry: 0.0, exit: 0.0 }

// `walk` is inline, so each search only gets the code for its own case.
type Query = ray(Probe) | region(GridBox)

// The children that a search meets, and for a ray, where it does.
data Meeting { lanes: Lanes, windows: Windows }

inline fn Query.meet(self, boxes: Row, window: Window) -> Meeting {
  claim every goal: Goal {
    every lane in 0..fan_out {
      if @is_heading(window, goal) and boxes.surrounds(lane, goal.entry.box) {
        result.lanes.has(lane) and @is_heading(result.windows.at(lane), goal)
      }
    }
  }

  match self {
    :ray(probe) => {
      windows = probe.cross(boxes, window)
      lanes = windows.open()
      prove every goal: Goal {
        every lane in 0..fan_out {
          if @is_heading(window, goal) and boxes.surrounds(lane, goal.entry.box) {
            lanes.has(lane) and windows.at(lane).holds(goal.progress)
          }
        }
      } by {
        probe.keeps_lane(boxes, window, lane, goal.entry.box, goal.progress)
      }

      Meeting { lanes, windows }
    }
    :region(cells) => Meeting { lanes: overlapping(boxes, cells), windows: Windows(unused) }
  }
}

// The boxes needn't be clipped. A region that overlaps one and its parent overlaps what they share.
inline fn overlapping(row: Row, region: GridBox) -> Lanes {
  [x, y, z] = region.spans
  Lanes.matching(lane => {
    in_x = (row.low[0][lane] <= x.high) & (x.low <= row.high[0][lane])
    in_y = (row.low[1][lane] <= y.high) & (y.low <= row.high[1][lane])
    in_z = (row.low[2][lane] <= z.high) & (z.low <= row.high[2][lane])
    in_x & in_y & in_z
  })
}

data Visit { node: Node, window: Window }

// The lanes of this many branches fit in a u64.
const batch_size = 4
const batch_lanes = batch_size * fan_out

// What was found at a few branches. `to_all` has the lanes that were met, and `to_leaves` has those
// of the branches that hold leaves.
data Batch {
  opened: Opened<batch_size, batch_lanes>,
  entries: [F32; batch_lanes] = [0.0; batch_lanes],
  exits: [F32; batch_lanes] = [0.0; batch_lanes],
  to_all: u64 = 0,
  to_leaves: u64 = 0,
}

// Leaves wait until there are this many, or no branch is left.
const enough_leaves = 64

inline fn walk(tree: Packed, query: Query, window: Window, edit found: List<Int>) -> Int {
  claim every goal: Goal {
    if starts_toward(tree, query, window, goal) { found.has(goal.entry.part) }
  }

  root = tree.root() else return 0
  var branches = List<Visit>(), leaves = List<Visit>()
  branches.reserve(32)
  leaves.reserve(32)
  branches.push(Visit { node: root, window })

  var batch = Batch { opened: Opened() }, done = 0, leaves_done = 0

  // allow(may-not-terminate): each node is queued once at most.
  while done < branches.size {
    // Whatever the search should find has been found, or is under a node that's waiting.
    invariant every goal: Goal {
      if starts_toward(tree, query, window, goal) {
        found.has(goal.entry.part)
          or any_leads(tree, query, branches[done..], false, goal)
          or any_leads(tree, query, leaves, true, goal)
      }
    }

    end = min(done + batch_size, branches.size)
    spec (taken, waiting, earlier_leaves) = (branches[done..end], branches[end..], leaves)
    batch.open_all(tree, query, branches[done..end])
    done = end
    batch.enqueue(tree, batch.to_all & ~batch.to_leaves, edit branches)
    batch.enqueue(tree, batch.to_all & batch.to_leaves, edit leaves)
    prove every goal: Goal {
      if any_leads(tree, query, taken + waiting, false, goal)
          or any_leads(tree, query, earlier_leaves, true, goal) {
        any_leads(tree, query, branches[done..], false, goal)
          or any_leads(tree, query, leaves, true, goal)
      }
    }

    if done == branches.size or leaves.size >= enough_leaves {
      collect(tree, query, leaves, edit found)
      leaves_done += leaves.size
      leaves.clear()
    }
  }

  done + leaves_done
}

inline fn Batch.open_all(edit self, tree: Packed, query: Query, visits: [Visit]) {
  require visits.size <= batch_size

  claim every goal: Goal {
    if any_leads(tree, query, visits, false, goal) { @leads(tree, query, batch_lanes, goal) }
  }

  (@to_all, @to_leaves) = (0, 0)
  for slot, visit in visits {
    tree.decode_branch(visit.node, decoded => @open(slot, tree, query, visit, decoded))
  }
}

inline fn Batch.open(
  edit self,
  slot: Size,
  tree: Packed,
  query: Query,
  visit: Visit,
  decoded: Decoded,
) {
  require slot < batch_size
  proved require decoded.is_of(tree.bytes, visit.node) and @is_clear_from(slot * fan_out)

  claim @is_clear_from((slot + 1) * fan_out)
  claim every goal: Goal {
    if (old self).leads(tree, query, slot * fan_out, goal)
        or visit.leads(tree, query, false, goal) {
      @leads(tree, query, (slot + 1) * fan_out, goal)
    }
  }

  meeting = query.meet(decoded.boxes, visit.window)
  lanes = meeting.lanes.below(visit.node.count)
  @opened.put(slot, tree, visit.node, decoded)
  for lane in 0..fan_out {
    @entries[slot * fan_out + lane] = meeting.windows.entries[lane]
  }

  for lane in 0..fan_out { @exits[slot * fan_out + lane] = meeting.windows.exits[lane] }
  @to_all |= u64(lanes.mask) << (slot * fan_out)
  @to_leaves |= (u64(Int(decoded.tail.holds_leaves())) * 0xffff) << (slot * fan_out)

  prove every lane in 0..slot * fan_out { identical(@visit(lane), (old self).visit(lane)) }
  prove every goal: Goal {
    every lane in 0..Int(visit.node.count) {
      if query.is_heading(visit.window, goal)
          and format.lane_leads(tree, visit.node, false, lane, goal.entry) {
        @lane_leads(tree, query, slot * fan_out + lane, goal)
      }
    }
  } by {
    prove decoded.boxes.surrounds(lane, goal.entry.box) and lanes.has(lane)
  }
}

inline fn Batch.visit(self, lane: Size) -> Visit {
  require lane < batch_lanes

  Visit { node: @opened.child(lane), window: Window { entry: @entries[lane], exit: @exits[lane] } }
}

inline fn Batch.enqueue(self, tree: Packed, lanes: u64, edit queue: List<Visit>) {
  claim @has_queued(lanes, old queue, queue)

  var left = lanes
  while left != 0 {
    invariant @has_queued(lanes & ~left, old queue, queue)

    lane = left.trailing_zeros()
    prove every other in 0..batch_lanes {
      if has_bit(lanes & ~(left & (left - 1)), other) {
        other == lane or has_bit(lanes & ~left, other)
      }
    }

    left &= left - 1
    visit = @visit(lane)
    tree.prefetch(visit.node)
    queue.push(visit)
  }
}

const leaves_per_pass = 32

// Adds the candidates in some leaves.
inline fn collect(tree: Packed, query: Query, leaves: [Visit], edit found: List<Int>) {
  claim (old found).is_prefix_of(found)
  claim every goal: Goal {
    if any_leads(tree, query, leaves, true, goal) { found.has(goal.entry.part) }
  }

  var done = 0
  while done < leaves.size {
    end = min(done + leaves_per_pass, leaves.size)
    collect_few(tree, query, leaves[done..end], edit found)
    done = end
  }
}

// This counts the candidates first, so that `found` has little to spare.
inline fn collect_few(tree: Packed, query: Query, leaves: [Visit], edit found: List<Int>) {
  require leaves.size <= leaves_per_pass

  claim (old found).is_prefix_of(found)
  claim every goal: Goal {
    if any_leads(tree, query, leaves, true, goal) { found.has(goal.entry.part) }
  }

  var finds = [Find { at: 0, form: 0, lanes: Lanes { mask: 0 } }; leaves_per_pass]
  var size = 0
  var total = 0
  for i, visit in leaves {
    invariant 0 <= size <= min(i, total)
    invariant every goal: Goal {
      if any_leads(tree, query, leaves[..i], true, goal) {
        any k in 0..size { finds[k].has(tree, goal.entry.part) }
      }
    }

    find = query.find(tree, visit)
    finds[size] = find
    size += Int(find.lanes.mask != 0)
    total += find.lanes.size()
  }

  if total == 0 { return }

  var count = found.size
  found.grow_by(total + numbers.overrun, 0)
  for i, find in finds[..size] {
    invariant every k in 0..i { finds[k].is_listed(tree, found, count) }

    tree.part_numbers(find.tail(), find.lanes, edit found[count..])
    proof find.lists(tree, found, count)

    count += find.lanes.size()
  }

  found.truncate(count)
}

// A leaf's candidates, and where its numbers are.
data Find { at: Int, lanes: Lanes, form: Form }

inline fn Find.tail(self) -> Tail { Tail { at: @at, form: @form } }

inline fn Query.find(self, tree: Packed, leaf: Visit) -> Find {
  claim every goal: Goal {
    if leaf.leads(tree, self, true, goal) {
      result.has(tree, goal.entry.part) and result.lanes.mask != 0
    }
  }

  decoded = tree.decode(leaf.node)
  lanes = @meet(decoded.boxes, leaf.window).lanes.below(leaf.node.count)
  prove every goal: Goal {
    every lane in 0..Int(leaf.node.count) {
      if @is_heading(leaf.window, goal)
          and format.lane_leads(tree, leaf.node, true, lane, goal.entry) {
        lanes.has(lane) and tree.number_in(decoded.tail, lane) == goal.entry.part
      }
    }
  } by {
    prove decoded.boxes.surrounds(lane, goal.entry.box)
  }

  Find { at: decoded.tail.at, form: decoded.tail.form, lanes }
}
