// Groups parts into a hierarchy, by cutting them in two until each set fits in a leaf.
import parallel
import ./bundles { Bundle, parts_in, parts_in_all }
import ./cluster { Cluster }
import ./cut { Halves }
import ./hierarchy { Foliage, Hierarchy, Sprout, items_in }
import ./item { Item, Sides, Summary, parts_of, summarize }
import ./loose { Limit, every_bundle }
import ./model { Model }
import ./numbers
import ./packed { head_size, link_size }
import ./packing { branch_size }
import ./row { fan_out }

// A `compact` tree is quicker to search. A `full` one fills its nodes, so it always fits the least
// budget.
pub type Shape = compact | full

// Cheap cuts can be lopsided. Any that are needed below this depth are even.
const max_cheap_depth = 48

const smallest_parallel_job = 8192

// Whether the bytes for some parts are no more than full twigs and leaves would take, with a branch
// for each twig but the first. It counts in bits, and each leaf may waste 7 after its numbers.
pub spec fn fits_when_full(bytes: Int, count: Int, model: Model) -> Bool {
  twigs = count.ceil_div(fan_out * fan_out)
  leaves = count.ceil_div(fan_out)
  bare =
    twigs * branch_size(0) + max(twigs - 1, 0) * branch_size(2) + leaves * (link_size + head_size)
  8 * bytes <= 8 * bare + count * numbers.width_for(model.parts.size) + 7 * leaves
}

pub fn group(model: Model, take bundle_lists: List<List<Bundle>>, shape: Shape) -> Hierarchy {
  proved require parts_in_all(bundle_lists) == range_list(0, model.parts.size)

  claim result.has_each_part_once(model.parts.size)
  claim if shape is :full {
    fits_when_full(packing.bare_bytes(result.branches), model.parts.size, model)
  }

  if model.parts.is_empty() { return Hierarchy([]) }

  var items = items_of(model, bundle_lists)
  cheap_cuts = if shape is :compact { max_cheap_depth } else { 0 }
  cluster_of(model, edit items, cheap_cuts).into_hierarchy()
}

fn items_of(model: Model, take bundle_lists: List<List<Bundle>>) -> List<Item> {
  claim parts_of(result) == parts_in_all(bundle_lists)

  var bounds: List<Int> = [0]
  for i, list in bundle_lists { bounds.push(bounds[i] + list.size) }

  var items = List.filled(bounds[bundle_lists.size], Item.blank())
  parallel.parts(edit items, bounds, (job, edit out) => {
    invariant parts_of(items[..bounds[job]]) == parts_in_all(bundle_lists[..job])

    spec before = items
    snap_into(edit out, model, bundle_lists[job])
    prove items[..bounds[job + 1]] == before[..bounds[job]] + out
  })

  items
}

inline fn snap_into(edit out: [Item], model: Model, bundles: [Bundle]) {
  require out.size == bundles.size

  claim parts_of(out) == parts_in(bundles)

  for i, bundle in bundles {
    invariant parts_of(out[..i]) == parts_in(bundles[..i])

    out[i] = Item.of_box(model.grid.covering(bundle.box), bundle.first, bundle.count)
  }
}

// allow(may-not-terminate): each call has fewer bundles, or fewer parts.
fn cluster_of(model: Model, edit items: [Item], cheap_cuts: Int) -> Cluster {
  claim is_permutation(result.parts(), parts_of(old items))
  claim if cheap_cuts <= 0 and items.size > 0 {
    fits_when_full(result.most_bytes(), parts_of(old items).size, model)
  }

  proof item.has_no_bundles(items)
  set = summarize(items)
  has_bundles = items.size < set.part_count
  if not has_bundles and items.size < smallest_parallel_job {
    var leaves = List<Sprout>()
    cluster = divide(model, edit items, set.box, cheap_cuts, edit leaves)
    return cluster else twig(model, items, set.box, leaves)
  }

  step = next_step(edit items, set, cheap_cuts)
  proof item.reordered_parts(items, old items)
  at = match step {
    :cut(at) => at
    :too_loose(limit) => {
      var opened = loose.open(model, items, limit)
      return cluster_of(model, edit opened, cheap_cuts)
    }
  }

  // If the items have no bundles, the first half has as many parts as items.
  proof item.has_no_bundles(items[..at])

  // So has the second.
  proof item.has_no_bundles(items[at..])
  prove parts_of(items) == parts_of(items[..at]) + parts_of(items[at..])
  pair_of(model, edit items, at, cheap_cuts - 1)
}

// Groups the items on each side of a cut, at the same time.
// allow(may-not-terminate): each side has fewer items.
fn pair_of(model: Model, edit items: [Item], at: Size, cheap_cuts: Int) -> Cluster {
  require at <= items.size

  spec low = parts_of((old items)[..at])
  spec high = parts_of((old items)[at..])
  claim is_permutation(result.parts(), low + high)
  claim if cheap_cuts <= 0 and 0 < at < items.size and low.size % (fan_out * fan_out) == 0 {
    fits_when_full(result.most_bytes(), low.size + high.size, model)
  }

  var both = parallel.map_parts(edit items, [0, at, items.size], (_, edit half) => {
    cluster_of(model, edit half, cheap_cuts)
  })

  prove is_permutation(both[0].parts(), low) and is_permutation(both[1].parts(), high)
  proof item.has_no_bundles((old items)[..at])
  second = both.remove(1)
  Cluster.pair(both.remove(0), second)
}

// The items have been cut in two at a position, or else the bundles over a limit are in the way.
type Step = cut(Size) | too_loose(Limit)

fn next_step(edit items: [Item], set: Summary, cheap_cuts: Int) -> Step {
  claim is_permutation(items, old items)
  claim if cheap_cuts <= 0 and result is :cut(at) {
    items.size >= set.part_count
      and 0 < at < items.size
      and if items.size > fan_out * fan_out { at % (fan_out * fan_out) == 0 }
  }

  if items.size >= set.part_count { return :cut(cut_parts(edit items, set.box, cheap_cuts).at) }

  // An even cut counts parts, so bundles can only be cut cheaply.
  if cheap_cuts <= 0 { return :too_loose(every_bundle) }
  if loose.limit_before_cut(items, set) is some(limit) { return :too_loose(limit) }

  halves = cut.cheaply(edit items, set.box) else return :too_loose(every_bundle)
  if loose.limit_after_cut(items, set, halves.at) is some(limit) { return :too_loose(limit) }
  :cut(halves.at)
}

// Cuts items that have no bundles: cheaply if that's still allowed and possible, or else evenly.
inline fn cut_parts(edit items: [Item], box: Sides, cheap_cuts: Int) -> Halves {
  cheap = if cheap_cuts > 0 { cut.cheaply(edit items, box) } else { none }
  cheap else cut.evenly(edit items, box)
}

// Returns the items' cluster. But if they make few enough leaves for one twig, it adds those to
// `leaves` instead, since their neighbors may fit in that twig too.
// allow(may-not-terminate): a cut leaves items on both sides.
fn divide(
  model: Model,
  edit items: [Item],
  box: Sides,
  cheap_cuts: Int,
  edit leaves: List<Sprout>,
) -> Cluster? {
  claim is_permutation(items, old items)
  claim (old leaves).is_prefix_of(leaves)
  claim if result is some(cluster) {
    leaves.size == old leaves.size and is_permutation(cluster.parts(), firsts(old items))
  } else {
    items_in(leaves[old leaves.size..]) == items.size
  }

  claim if cheap_cuts <= 0 {
    if result is some(cluster) {
      items.size > fan_out * fan_out and fits_when_full(cluster.most_bytes(), items.size, model)
    } else {
      items.size <= fan_out * fan_out
        and leaves.size - old leaves.size == max(items.size.ceil_div(fan_out), 1)
    }
  }

  if items.size <= fan_out {
    leaves.push(Sprout { box, count: items.size })
    return none
  }

  halves = cut_parts(edit items, box, cheap_cuts)
  start = leaves.size
  spec cut_items = items
  first = divide(model, edit items[..halves.at], halves.first, cheap_cuts - 1, edit leaves)
  middle = leaves.size
  second = divide(model, edit items[halves.at..], halves.second, cheap_cuts - 1, edit leaves)
  prove is_permutation(items[..halves.at], cut_items[..halves.at])
  prove is_permutation(items[halves.at..], cut_items[halves.at..])
  if first is none and second is none and leaves.size - start <= fan_out { return none }

  pair = Cluster.pair(
    first else twig(model, items[..halves.at], halves.first, leaves[start..middle]),
    second else twig(model, items[halves.at..], halves.second, leaves[middle..]),
  )

  leaves.truncate(start)
  pair
}

simd fn twig(model: Model, items: [Item], box: Sides, leaves: [Sprout]) -> Cluster {
  proved require items_in(leaves) == items.size

  claim result.parts() == firsts(items)
  claim if 0 < items.size <= fan_out * fan_out and leaves.size == items.size.ceil_div(fan_out) {
    fits_when_full(result.most_bytes(), items.size, model)
  }

  Cluster.twig(box.box(), Foliage(box.box(), items, leaves, numbers.width_for(model.parts.size)))
}

spec fn firsts(items: [Item]) -> [Int] { items.map(item => item.first()) }
