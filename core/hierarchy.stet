// Groups parts into a tree of exact boxes, which only lasts until it has been packed.
//
// Every node is full except the last of each level. So the tree's shape, and the least memory that
// it needs, depend only on the number of parts.
import parallel
import sorted
import ./grid { GridBox }

pub const fan_out = 16

pub type ChildCount = Int where 1 <= it <= fan_out

// `number` is the part's position in the caller's list.
pub data Part { box: GridBox, number: Size }

// The children are consecutive, starting at `first`. They're parts in a leaf, and otherwise nodes.
pub data Group { box: GridBox, first: Size, count: ChildCount, is_leaf: Bool }

// The nodes are listed a level at a time, so the leaves are first and the root is last.
pub data Hierarchy { parts: List<Part>, nodes: List<Group> }

pub fn Hierarchy.new(take parts: List<Part>) -> Hierarchy {
  arrange(edit parts)
  var nodes = group(0, parts.size, true, at => parts[at].box)
  var level_start = 0
  while nodes.size - level_start > 1 {
    decreases nodes.size - level_start

    parents = group(level_start, nodes.size, false, at => nodes[at].box)
    level_start = nodes.size
    nodes.append(parents)
  }

  Hierarchy { parts, nodes }
}

pub inline fn Hierarchy.child_box(self, node: Group, child: Size) -> GridBox {
  if node.is_leaf { @parts[node.first + child].box } else { @nodes[node.first + child].box }
}

fn group(start: Size, end: Size, is_leaf: Bool, box_at: fn(Size) -> GridBox) -> List<Group> {
  require start <= end

  var groups = List<Group>()
  for first in start..end by fan_out {
    count = min(fan_out, end - first)
    var box = box_at(first)
    for at in first + 1..first + count { box = box.union(box_at(at)) }
    groups.push(Group { box, first, count, is_leaf })
  }

  groups
}

const smallest_parallel_job = 8192

// Reorders the parts so that each aligned run of 16, 256, 4096… of them is compact.
// allow(may-not-terminate): a cut leaves at least one subtree on each side.
fn arrange(edit parts: [Part]) {
  if parts.size <= fan_out { return }

  cut = best_cut(parts)
  sorted.select_nth(edit parts, cut.at, (a, b) => cut.order.key(a.box) < cut.order.key(b.box))
  if parts.size < smallest_parallel_job {
    arrange(edit parts[..cut.at])
    arrange(edit parts[cut.at..])
  } else {
    parallel.parts(edit parts, [0, cut.at, parts.size], (_, edit side) => arrange(edit side))
  }
}

// Ordering by length keeps a road or a floor slab out of a leaf of small fittings.
type Order = x | y | z | length

// A city is full of ties, such as the windows of one floor. They're settled by position, or a cut
// through them would scatter neighbors to both sides.
inline fn Order.key(self, box: GridBox) -> Int {
  [x, y, z] = box.spans
  measure = match self {
    :x => x.low + x.high
    :y => y.low + y.high
    :z => z.low + z.high
    :length => max(x.high - x.low, max(y.high - y.low, z.high - z.low))
  }

  (Int(measure) << 32) + Int(x.low) + y.low + z.low
}

// Separates the first `at` parts in an order from the rest.
data Cut { order: Order, at: Size }

const max_samples = 128

// Finds the cut between whole subtrees that has the least surface area for each part, as judged
// from an even sample.
simd fn best_cut(parts: [Part]) -> Cut {
  require parts.size > fan_out

  var subtree_size = fan_out
  while subtree_size * fan_out < parts.size { subtree_size *= fan_out }

  count = min(parts.size, max_samples)
  sample = List.filled_by(count, i => parts[i * parts.size / count].box)
  var in_order = copy sample, keys = [0; max_samples]
  var best = Cut { order: :x, at: subtree_size }, least_cost = F64.infinity()
  for order in Order.all {
    for i, box in sample { keys[i] = distinct_key(order.key(box), i) }
    for i, box in sample { in_order[rank(keys[..count], keys[i])] = box }

    (at, cost) = cheapest_position(in_order, parts.size, subtree_size)
    if cost < least_cost { (best, least_cost) = (Cut { order, at }, cost) }
  }

  best
}

// Puts the index in the lowest bits, so that no two samples have the same rank.
inline fn distinct_key(key: Int, index: Size) -> Int { (key & -max_samples) | index }

// For so few keys, counting in vector lanes is quicker than sorting.
inline fn rank(keys: [Int], key: Int) -> Int {
  var smaller = 0
  for other in keys { smaller += Int(other < key) }

  smaller
}

// Returns where to cut `total` parts, of which `sample` is an ordered sample, and what that costs.
inline fn cheapest_position(sample: [GridBox], total: Size, subtree_size: Size) -> (Size, F64) {
  subtrees = total.ceil_div(subtree_size)
  var boxes = [sample[0]; fan_out]
  for k in 0..subtrees {
    start = k * subtree_size * sample.size / total
    end = min((k + 1) * subtree_size * sample.size / total, sample.size)
    var box = sample[start]
    for other in sample[start..end] { box = box.union(other) }
    boxes[k] = box
  }

  var after = copy boxes
  for k in reverse 1..subtrees - 1 { after[k] = after[k].union(after[k + 1]) }

  var before = boxes[0], best = subtree_size, least_cost = F64.infinity()
  for k in 1..subtrees {
    at = k * subtree_size
    cost = before.area() * F64(at) + after[k].area() * F64(total - at)
    if cost < least_cost { (best, least_cost) = (at, cost) }
    before = before.union(boxes[k])
  }

  (best, least_cost)
}
