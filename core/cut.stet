// Cuts a set of items in two, so that the halves have little surface area for what they hold.
import sorted
import ./geometry { per_axis }
import ./item { Item, Sides, Summary, nothing, summarize }
import ./row { fan_out }

// An order is an axis, or this. Ordering by length keeps a road or a floor slab out of a leaf of
// small fittings.
const by_length = 3

const order_count = 4
const bin_count = 16

type Order = Int where 0 <= it < order_count

// Sorts the items of a box into bins, by their middles along an axis or by their length's octave.
data Binning { starts: [Int; 3], scales: [Int; 3], top_octave: Int }

inline fn Binning.new(box: Sides) -> Binning {
  Binning {
    starts: per_axis(axis => 2 * box.low(axis)),
    scales: per_axis(axis => (bin_count << 31) / box.length(axis)),
    top_octave: u64(box.longest()).bit_width(),
  }
}

inline fn Binning.bin(self, sides: Sides, order: Order) -> Int {
  if order == by_length {
    min(@top_octave - u64(sides.longest()).bit_width(), bin_count - 1)
  } else {
    ((sides.low(order) + sides.high(order) - @starts[order]) * @scales[order]) >> 32
  }
}

// The items are now in two runs, of which the second starts at `at`.
pub data Halves { at: Size, first: Summary, second: Summary }

// Makes the cheapest cut between two bins. There's none if the items are all alike.
pub simd fn cheaply(edit items: [Item], box: Sides) -> Halves? {
  binning = Binning(box)
  var boxes = [[nothing; bin_count]; order_count], counts = [[0; bin_count]; order_count]
  for item in items {
    for order in 0..order_count {
      bin = binning.bin(item.sides, order)
      boxes[order][bin] = boxes[order][bin].union(item.sides)
      counts[order][bin] += item.count()
    }
  }

  var least_cost = F32.infinity(), best = 0
  for order in 0..order_count {
    var costs = [F32(0); bin_count], after = nothing, before = nothing, count = 0
    for bin in reverse 1..bin_count {
      after = after.union(boxes[order][bin])
      count += counts[order][bin]
      costs[bin] = cost(after, count)
    }

    count = 0
    for bin in 1..bin_count {
      before = before.union(boxes[order][bin - 1])
      count += counts[order][bin - 1]
      total = costs[bin] + cost(before, count)
      best = if total < least_cost { order * bin_count + bin } else { best }
      least_cost = if total < least_cost { total } else { least_cost }
    }
  }

  if best == 0 { return none }

  (order, bin) = (best / bin_count, best % bin_count)
  var at = 0
  for i in 0..items.size {
    item = items[i]
    items[i] = items[at]
    items[at] = item
    at += Int(binning.bin(item.sides, order) < bin)
  }

  first = total_of(boxes[order][..bin], counts[order][..bin])
  Halves { at, first, second: total_of(boxes[order][bin..], counts[order][bin..]) }
}

inline fn total_of(boxes: [Sides], counts: [Int]) -> Summary {
  var box = nothing
  for other in boxes { box = box.union(other) }
  Summary { box, part_count: counts.sum() }
}

// Searches meet a box in proportion to its area, and then visit the leaves that its parts need.
inline fn cost(box: Sides, part_count: Int) -> F32 {
  if part_count == 0 { F32.infinity() } else { box.area() * F32((part_count + fan_out - 1) >> 4) }
}

// Cuts the box's longest side near the middle item, so that the first half fills its nodes.
pub fn evenly(edit items: [Item], box: Sides) -> Halves {
  require items.size > fan_out

  unit = if items.size > fan_out * fan_out { fan_out * fan_out } else { fan_out }
  at = items.size.ceil_div(unit) / 2 * unit
  axis = [0, 1, 2].find_max_by(axis => box.length(axis)) else 0
  sorted.select_nth(edit items, at, (a, b) => {
    a.sides.low(axis) + a.sides.high(axis) < b.sides.low(axis) + b.sides.high(axis)
  })

  Halves { at, first: summarize(items[..at]), second: summarize(items[at..]) }
}
