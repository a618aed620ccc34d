// Groups parts into a hierarchy, by cutting them in two until each set fits in a leaf.
import parallel
import ./bundles { Bundle }
import ./cluster { Cluster }
import ./cut
import ./hierarchy { Foliage, Hierarchy }
import ./item { Item, Sides, summarize }
import ./model { Model }
import ./row { ChildCount, fan_out }

// A `compact` tree is quicker to search. A `full` one fills its nodes, so it always fits the least
// budget.
pub type Shape = compact | full

// Cheap cuts can be lopsided. Any that are needed below this depth are even.
const max_cheap_depth = 48

const smallest_parallel_job = 8192
const items_per_job = 4096

// A set of fewer parts than this is cut a part at a time, and not by bundles.
const smallest_bundled_set = 512

// A bundle is opened once it has this share of its set's area, since it would blur any cut.
const loose_share: F32 = 0.4

pub fn group(model: Model, take bundles: List<List<Bundle>>, shape: Shape) -> Hierarchy {
  if model.parts.is_empty() { return Hierarchy([]) }

  var items = items_of(model, bundles)
  cheap_cuts = if shape is :compact { max_cheap_depth } else { 0 }
  cluster_of(model, edit items, cheap_cuts).into_hierarchy()
}

fn items_of(model: Model, take bundles: List<List<Bundle>>) -> List<Item> {
  var bounds: List<Int> = [0]
  for i, job in bundles { bounds.push(bounds[i] + job.size) }

  var items = List.filled(bounds[bundles.size], Item.blank())
  parallel.parts(edit items, bounds, (job, edit out) => {
    for i, bundle in bundles[job] {
      out[i] = Item.of_box(model.grid.covering(bundle.box), bundle.first, bundle.count)
    }
  })

  items
}

// allow(may-not-terminate): each call has fewer bundles, or fewer parts.
fn cluster_of(model: Model, edit items: [Item], cheap_cuts: Int) -> Cluster {
  set = summarize(items)
  has_bundles = items.size < set.part_count
  if not has_bundles and items.size < smallest_parallel_job {
    var leaves = List<Sprout>()
    cluster = divide(model, edit items, set.box, cheap_cuts, edit leaves)
    return cluster else twig(model, items, set.box, leaves)
  }

  // If few bundles would be left, all are opened, so that a long list is only copied once. With an
  // area of 0, every bundle is loose.
  var loose_area = loose_share * set.box.area()
  size_when_opened = opened_size(items, loose_area)
  if set.part_count < smallest_bundled_set or size_when_opened > set.part_count / 4 {
    loose_area = 0.0
  }

  must_open = has_bundles and (loose_area == 0.0 or size_when_opened > items.size)
  cheap = if cheap_cuts > 0 and not must_open { cut.cheaply(edit items, set.box) } else { none }
  if has_bundles and cheap is none {
    var opened = open(model, items, if must_open { loose_area } else { 0.0 })
    return cluster_of(model, edit opened, cheap_cuts)
  }

  halves = cheap else cut.evenly(edit items, set.box)
  var both = parallel.map_parts(edit items, [0, halves.at, items.size], (_, edit half) => {
    cluster_of(model, edit half, cheap_cuts - 1)
  })

  second = both.remove(1)
  Cluster.pair(both.remove(0), second)
}

inline fn is_loose(item: Item, loose_area: F32) -> Bool {
  item.count() > 1 and item.sides.area() > loose_area
}

simd fn opened_size(items: [Item], loose_area: F32) -> Int {
  items.sum(item => if is_loose(item, loose_area) { item.count() } else { 1 })
}

// Replaces each loose bundle with its parts.
fn open(model: Model, items: [Item], loose_area: F32) -> List<Item> {
  var bounds: List<Int> = [0]
  for job in items.chunks(items_per_job) {
    bounds.push(bounds[bounds.size - 1] + opened_size(job, loose_area))
  }

  var opened = List.filled(bounds[bounds.size - 1], Item.blank())
  parallel.parts(edit opened, bounds, (job, edit out) => {
    open_into(edit out, model, items.chunk_up_to(job, items_per_job), loose_area)
  })

  opened
}

simd fn open_into(edit out: [Item], model: Model, items: [Item], loose_area: F32) {
  var at = 0
  for i, item in items {
    if not is_loose(item, loose_area) {
      out[at] = item
      at += 1
      continue
    }

    if items.get(i + 2) is some(later) {
      for k in 0..later.count() { model.parts.prefetch(later.first() + k) }
    }

    end = item.first() + item.count()
    for first in item.first()..end by fan_out {
      count = min(fan_out, end - first)
      boxes = model.boxes(count, lane => first + lane)
      for lane in 0..count { out[at + lane] = Item.of_lane(boxes, lane, first + lane) }
      at += count
    }
  }
}

// A leaf that has no twig yet. Its items come straight after those of the one before it.
data Sprout { box: Sides, count: Size }

// Returns the items' cluster. But if they make few enough leaves for one twig, it adds those to
// `leaves` instead, since their neighbors may fit in that twig too.
// allow(may-not-terminate): a cut leaves items on both sides.
fn divide(
  model: Model,
  edit items: [Item],
  box: Sides,
  cheap_cuts: Int,
  edit leaves: List<Sprout>,
) -> Cluster? {
  if items.size <= fan_out {
    leaves.push(Sprout { box, count: items.size })
    return none
  }

  cheap = if cheap_cuts > 0 { cut.cheaply(edit items, box) } else { none }
  halves = cheap else cut.evenly(edit items, box)
  start = leaves.size
  first = divide(model, edit items[..halves.at], halves.first, cheap_cuts - 1, edit leaves)
  middle = leaves.size
  second = divide(model, edit items[halves.at..], halves.second, cheap_cuts - 1, edit leaves)
  if first is none and second is none and leaves.size - start <= fan_out { return none }

  pair = Cluster.pair(
    first else twig(model, items[..halves.at], halves.first, leaves[start..middle]),
    second else twig(model, items[halves.at..], halves.second, leaves[middle..]),
  )

  leaves.truncate(start)
  pair
}

simd fn twig(model: Model, items: [Item], box: Sides, leaves: [Sprout]) -> Cluster {
  var at = 0
  foliage = Foliage(box.box(), ChildCount(leaves.size), model.parts.size, (lane, edit parts) => {
    leaf = leaves[lane]
    for i, item in items[at..at + leaf.count] { parts[i] = item.first() }
    at += leaf.count
    (leaf.box.box(), ChildCount(leaf.count))
  })

  Cluster.twig(box.box(), foliage)
}
