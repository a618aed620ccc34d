// Reads the caller's list once, to check it and to find runs of parts that lie together.
//
// A model is usually listed a building at a time. So the top of the tree can be made from a few
// bundles of consecutive parts, and needn't look at each part at every level.
//
// Each parallel job makes one list of bundles. Those `bundle_lists` are passed on as they are,
// since joining them would take a copy.
import parallel
import ./geometry { Bounds, is_good, per_axis }

pub const max_bundle_size = 32

// A run is cut in two if that leaves less than this share of its area for each part.
const worthwhile_share = 0.3

// A run is cut this many times over at most. A bundle that's still loose is opened sooner.
const max_cuts = 2

const parts_per_job = 512 * max_bundle_size

pub data Bundle { box: Bounds, first: Size, count: Size }

// Lists the parts of some bundles.
pub spec fn parts_in(bundles: [Bundle]) -> [Int] {
  bundles.flat_map(bundle => range_list(bundle.first, bundle.first + bundle.count))
}

pub spec fn parts_in_all(bundle_lists: [List<Bundle>]) -> [Int] {
  bundle_lists.flat_map(list => parts_in(list))
}

// Each part is inside the box of some bundle, and those boxes are all ordered.
spec fn surround(bundles: [Bundle], parts: [Bounds]) -> Bool {
  bundles.all(bundle => bundle.box.is_ordered()) and every part in parts {
    any bundle in bundles { bundle.box.contains(part) }
  }
}

pub spec fn all_surround(bundle_lists: [List<Bundle>], parts: [Bounds]) -> Bool {
  bundle_lists.size == parts.size.ceil_div(parts_per_job)
    and every i, list in bundle_lists { surround(list, parts.chunk_up_to(i, parts_per_job)) }
}

// Returns bundles that cover the parts in order, or none if a part isn't good.
pub fn of(parts: [Bounds]) -> List<List<Bundle>>? {
  claim (result is not none) == parts.all(is_good)
  claim if result is some(bundle_lists) { all_surround(bundle_lists, parts) }
  claim if result is some(bundle_lists) { parts_in_all(bundle_lists) == range_list(0, parts.size) }

  answers = parallel.filled_by(parts.size.ceil_div(parts_per_job), job => {
    bundles_in(parts.chunk_up_to(job, parts_per_job), job * parts_per_job)
  })

  // Every part is in some job.
  prove every i in 0..parts.size {
    if answers[i / parts_per_job] is not none { is_good(parts[i]) }
  }

  var bundle_lists = List<List<Bundle>>()
  for i, answer in take answers {
    invariant bundle_lists.size == i and every k in 0..i {
      surround(bundle_lists[k], parts.chunk_up_to(k, parts_per_job))
    }

    invariant parts_in_all(bundle_lists) == range_list(0, min(i * parts_per_job, parts.size))

    bundle_lists.push(try answer)
  }

  bundle_lists
}

simd fn bundles_in(parts: [Bounds], first: Size) -> List<Bundle>? {
  claim (result is not none) == parts.all(is_good)
  claim if result is some(all) { surround(all, parts) }
  claim if result is some(all) { parts_in(all) == range_list(first, first + parts.size) }

  var bundles = List<Bundle>()
  for i in 0..parts.size.ceil_div(max_bundle_size) {
    start = i * max_bundle_size
    run = parts[start..min(start + max_bundle_size, parts.size)]
    if not run.all(is_good) { return none }
    add_run(run, first + start, max_cuts, edit bundles)
  }

  bundles
}

// allow(may-not-terminate): each call has a cut less.
simd fn add_run(run: [Bounds], first: Size, cuts: Int, edit bundles: List<Bundle>) {
  require 1 <= run.size <= max_bundle_size
  proved require run.all(is_good)

  claim bundles.size >= old bundles.size
    and every k in 0..old bundles.size { identical(bundles[k], (old bundles)[k]) }
  claim surround(bundles[old bundles.size..], run)
  claim parts_in(bundles) == parts_in(old bundles) + range_list(first, first + run.size)

  var costs_after = [0.0; max_bundle_size], box = run[run.size - 1]
  for at in reverse 0..run.size {
    invariant box.is_ordered() and every k in at..run.size { box.contains(run[k]) }

    box = box.union(run[at])
    costs_after[at] = area(box) * F64(run.size - at)
  }

  var before = run[0], best = 0, least_cost = worthwhile_share * costs_after[0]
  for at in 1..run.size {
    cost = area(before) * F64(at) + costs_after[at]
    if cost < least_cost { (best, least_cost) = (at, cost) }
    before = before.union(run[at])
  }

  if best == 0 or cuts == 0 { return bundles.push(Bundle { box, first, count: run.size }) }

  add_run(run[..best], first, cuts - 1, edit bundles)
  add_run(run[best..], first + best, cuts - 1, edit bundles)
}

// If this overflows, the run just isn't cut.
inline fn area(box: Bounds) -> F64 {
  [x, y, z] = per_axis(axis => box.high[axis] - box.low[axis])
  x * y + (x + y) * z
}

// With no parts, there's nothing to find in any box.
pub fn enclose(bundle_lists: [List<Bundle>]) -> Bounds {
  claim if bundle_lists.all(list => list.all(bundle => bundle.box.is_ordered())) {
    every list in bundle_lists {
      every bundle in list { result.contains(bundle.box) }
    }
  }

  var box = bundle_lists.first()?.first()?.box else Bounds { low: [0.0; 3], high: [0.0; 3] }
  spec are_ordered = bundle_lists.all(list => list.all(bundle => bundle.box.is_ordered()))
  for i, list in bundle_lists {
    invariant if are_ordered {
      box.is_ordered() and every done in bundle_lists[..i] {
        every bundle in done { box.contains(bundle.box) }
      }
    }

    spec before = box
    for k, bundle in list {
      invariant if are_ordered {
        box.contains(before) and every done in list[..k] { box.contains(done.box) }
      }

      box = box.union(bundle.box)
    }
  }

  box
}

pub proof fn enclosed_parts(bundle_lists: [List<Bundle>], parts: [Bounds]) {
  require all_surround(bundle_lists, parts)

  claim every part in parts { enclose(bundle_lists).contains(part) }

  prove every i in 0..parts.size { enclose(bundle_lists).contains(parts[i]) } by {
    job = i / parts_per_job
    prove surround(bundle_lists[job], parts.chunk_up_to(job, parts_per_job))
  }
}
