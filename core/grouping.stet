// Groups parts into a hierarchy, in which every node is full except the last of each level.
import parallel
import sorted
import ./grid { GridBox }
import ./hierarchy { Branch, Foliage, Hierarchy }
import ./model { Model }
import ./row { ChildCount, fan_out }

// `number` is the part's position in the caller's list.
data Part { box: GridBox, number: Size }

pub fn group(model: Model) -> Hierarchy {
  var parts = parallel.filled_by(model.parts.size, number => Part {
    box: model.grid.covering(model.parts[number]),
    number,
  })

  arrange(edit parts)
  var level = parallel.map(parts.chunks(fan_out * fan_out).list(), run => twig(run, parts.size))
  var below = List<Branch>()

  // allow(may-not-terminate): each level is smaller than the last.
  while level.size > 1 {
    parents = List.filled_by(level.size.ceil_div(fan_out), i => {
      children = level.chunk_up_to(i, fan_out)
      var box = children[0].box
      for child in children { box = box.union(child.box) }
      Branch { box, first: i * fan_out, count: ChildCount(children.size) }
    })

    below = replace(edit level, parents) + below
    for edit branch in below { branch.first += level.size }
    for edit branch in level { branch.first += parents.size }
  }

  Hierarchy(level + below)
}

// Returns a branch that holds leaves.
fn twig(parts: [Part], part_count: Size) -> Branch {
  var foliage = Foliage(part_count)
  for leaf in parts.chunks(fan_out) { foliage.add(enclose(leaf), leaf.map(part => part.number)) }
  Branch { box: enclose(parts), first: 0, count: ChildCount(foliage.leaves.size), foliage }
}

fn enclose(parts: [Part]) -> GridBox {
  var box = parts[0].box
  for part in parts { box = box.union(part.box) }
  box
}

const smallest_parallel_job = 8192

// Reorders the parts so that each aligned run of 16, 256, 4096… of them is compact.
// allow(may-not-terminate): a cut leaves at least one subtree on each side.
fn arrange(edit parts: [Part]) {
  if parts.size <= fan_out { return }

  cut = best_cut(parts)
  sorted.select_nth(edit parts, cut.at, (a, b) => cut.order.key(a.box) < cut.order.key(b.box))
  if parts.size < smallest_parallel_job {
    arrange(edit parts[..cut.at])
    arrange(edit parts[cut.at..])
  } else {
    parallel.parts(edit parts, [0, cut.at, parts.size], (_, edit side) => arrange(edit side))
  }
}

// Ordering by length keeps a road or a floor slab out of a leaf of small fittings.
type Order = x | y | z | length

// A city is full of ties, such as the windows of one floor. They're settled by position, or a cut
// through them would scatter neighbors to both sides.
inline fn Order.key(self, box: GridBox) -> Int {
  [x, y, z] = box.spans
  measure = match self {
    :x => x.low + x.high
    :y => y.low + y.high
    :z => z.low + z.high
    :length => max(x.high - x.low, max(y.high - y.low, z.high - z.low))
  }

  (Int(measure) << 32) + Int(x.low) + y.low + z.low
}

// Separates the first `at` parts in an order from the rest.
data Cut { order: Order, at: Size }

const max_samples = 128

// Finds the cut between whole subtrees that has the least surface area for each part, as judged
// from an even sample.
simd fn best_cut(parts: [Part]) -> Cut {
  require parts.size > fan_out

  var subtree_size = fan_out
  while subtree_size * fan_out < parts.size { subtree_size *= fan_out }

  count = min(parts.size, max_samples)
  sample = List.filled_by(count, i => parts[i * parts.size / count].box)
  var in_order = copy sample, keys = [0; max_samples]
  var best = Cut { order: :x, at: subtree_size }, least_cost = F64.infinity()
  for order in Order.all {
    for i, box in sample { keys[i] = distinct_key(order.key(box), i) }
    for i, box in sample { in_order[rank(keys[..count], keys[i])] = box }

    (at, cost) = cheapest_position(in_order, parts.size, subtree_size)
    if cost < least_cost { (best, least_cost) = (Cut { order, at }, cost) }
  }

  best
}

// Puts the index in the lowest bits, so that no two samples have the same rank.
inline fn distinct_key(key: Int, index: Size) -> Int { (key & -max_samples) | index }

// For so few keys, counting in vector lanes is quicker than sorting.
inline fn rank(keys: [Int], key: Int) -> Int {
  var smaller = 0
  for other in keys { smaller += Int(other < key) }

  smaller
}

// Returns where to cut `total` parts, of which `sample` is an ordered sample, and what that costs.
inline fn cheapest_position(sample: [GridBox], total: Size, subtree_size: Size) -> (Size, F64) {
  subtrees = total.ceil_div(subtree_size)
  var boxes = [sample[0]; fan_out]
  for k in 0..subtrees {
    start = k * subtree_size * sample.size / total
    end = min((k + 1) * subtree_size * sample.size / total, sample.size)
    var box = sample[start]
    for other in sample[start..end] { box = box.union(other) }
    boxes[k] = box
  }

  var after = copy boxes
  for k in reverse 1..subtrees - 1 { after[k] = after[k].union(after[k + 1]) }

  var before = boxes[0], best = subtree_size, least_cost = F64.infinity()
  for k in 1..subtrees {
    at = k * subtree_size
    cost = before.area() * F64(at) + after[k].area() * F64(total - at)
    if cost < least_cost { (best, least_cost) = (at, cost) }
    before = before.union(boxes[k])
  }

  (best, least_cost)
}
