// Decides which bundles are too loose to be moved as a whole, and opens them into their parts.
import parallel
import ./item { Item, Sides, Summary, parts_of }
import ./model { Model }
import ./row { fan_out }

// A set of fewer parts than this is cut a part at a time, and not by bundles.
const smallest_bundled_set = 512

// A bundle is opened once it has this share of its set's area, since it would blur any cut.
const loose_share: F32 = 0.4

// A cut is blurred if more than one part in this many, and a few besides, are where its halves
// overlap. The bundles that are over about an eighth of that overlap's length are then opened.
const parts_per_blurred = 8
const few_blurred = 1024
const bundles_across_overlap = 8

const items_per_job = 4096

// A bundle is loose if its area or its longest side is over the limit.
pub type Limit { area: F32 = F32.infinity(), length: Int = Int.max_value() }

// A box has at least one cell, so every bundle's area is over 0.
pub const every_bundle = Limit { area: 0.0 }

inline fn is_loose(item: Item, limit: Limit) -> Bool {
  item.count() > 1 and (item.sides.area() > limit.area or item.sides.longest() > limit.length)
}

// Returns the limit for a set's bundles, or none if it can be cut as it is.
pub fn limit_before_cut(items: [Item], set: Summary) -> Limit? {
  if set.part_count < smallest_bundled_set { return every_bundle }
  limit_to_use(items, set, Limit { area: loose_share * set.box.area() })
}

// Returns the limit for the bundles that blur a cut at this position, or none if the cut can stand.
pub fn limit_after_cut(items: [Item], set: Summary, at: Size) -> Limit? {
  limit_to_use(items, set, try limit_if_blurred(items, set, at))
}

// There's none if no bundle is over the limit that's wanted. If few bundles would be left, all are
// opened, so that a long list is only copied once.
fn limit_to_use(items: [Item], set: Summary, wanted: Limit) -> Limit? {
  size = opened_size(items, wanted)
  if size > set.part_count / 4 { return every_bundle }
  if size > items.size { wanted } else { none }
}

// A bundle may be small for its set, and still reach from the outskirts into a crowd of parts. If a
// cut left it with the outskirts, each search of the crowd would have to visit both halves. So an
// overlap is measured by its parts, and not by its area.
simd fn limit_if_blurred(items: [Item], set: Summary, at: Size) -> Limit? {
  overlap = around_bundles(items[..at]).shared_with(around_bundles(items[at..]))
  blurred = items.sum(item => {
    if item.sides.shared_with(overlap).is_empty() { 0 } else { item.count() }
  })

  if blurred <= set.part_count / parts_per_blurred + few_blurred { return none }

  // It's rounded down, so that an overlap which shrinks a little doesn't cost another opening.
  length = 1 << (u64(overlap.longest()).bit_width() - 1)
  Limit { length: length / bundles_across_overlap }
}

inline fn around_bundles(items: [Item]) -> Sides {
  var box = item.nothing
  for one in items {
    if one.count() > 1 { box = box.union(one.sides) }
  }

  box
}

spec fn size_when_opened(items: [Item], limit: Limit) -> Int {
  items.sum(item => if is_loose(item, limit) { item.count() } else { 1 })
}

simd fn opened_size(items: [Item], limit: Limit) -> Int {
  claim result == size_when_opened(items, limit)

  items.sum(item => if is_loose(item, limit) { item.count() } else { 1 })
}

// Replaces each loose bundle with its parts.
pub fn open(model: Model, items: [Item], limit: Limit) -> List<Item> {
  claim parts_of(result) == parts_of(items)

  var bounds: List<Int> = [0]
  for job in 0..items.size.ceil_div(items_per_job) {
    invariant every k in 0..job {
      bounds[k + 1] == bounds[k] + size_when_opened(items.chunk_up_to(k, items_per_job), limit)
    }

    bounds.push(bounds[job] + opened_size(items.chunk_up_to(job, items_per_job), limit))
  }

  var opened = List.filled(bounds[bounds.size - 1], Item.blank())
  parallel.parts(edit opened, bounds, (job, edit out) => {
    invariant parts_of(opened[..bounds[job]])
      == parts_of(items[..min(job * items_per_job, items.size)])

    spec before = opened
    write_items(edit out, model, items.chunk_up_to(job, items_per_job), limit)
    prove opened[..bounds[job + 1]] == before[..bounds[job]] + out
  })

  opened
}

// Fills `out` with each item, or with its parts if it's a loose bundle.
simd fn write_items(edit out: [Item], model: Model, items: [Item], limit: Limit) {
  proved require out.size == size_when_opened(items, limit)

  claim parts_of(out) == parts_of(items)

  var at = 0
  for i, item in items {
    invariant at == size_when_opened(items[..i], limit)
    invariant at <= out.size and parts_of(out[..at]) == parts_of(items[..i])

    if not is_loose(item, limit) {
      out[at] = item
      at += 1
      continue
    }

    if items.get(i + 2) is some(later) {
      for k in 0..later.count() { model.parts.prefetch(later.first() + k) }
    }

    spec done = out[..at]
    list_parts(edit out[at..at + item.count()], model, item.first())
    prove out[..at + item.count()] == done + out[at..at + item.count()]
    at += item.count()
  }
}

// Fills `out` with consecutive parts.
inline fn list_parts(edit out: [Item], model: Model, first: Size) {
  claim parts_of(out) == range_list(first, first + out.size)

  for row in 0..out.size.ceil_div(fan_out) {
    invariant every k in 0..min(row * fan_out, out.size) {
      out[k].first() == first + k and out[k].count() == 1
    }

    at = row * fan_out
    count = min(fan_out, out.size - at)
    boxes = model.boxes(count, lane => first + at + lane)
    for lane in 0..count {
      invariant every k in 0..at + lane { out[k].first() == first + k and out[k].count() == 1 }

      out[at + lane] = Item.of_lane(boxes, lane, first + at + lane)
    }
  }
}
