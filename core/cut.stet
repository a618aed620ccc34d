// Cuts a set of items in two, so that the halves have little surface area for what they hold.
import sorted
import ./geometry { lesser, per_axis }
import ./item { Item, Side, Sides, last_side, nothing, summarize }
import ./row { fan_out }

// An order is an axis, or this. Ordering by length keeps a road or a floor slab out of a leaf of
// small fittings.
const by_length = 3

const order_count = 4
const bin_count = 16

// A few parts that cross a large set, such as roads, are cut off first. That saves next to nothing
// by itself, so the costs don't show it, but any subtree that kept one would be as large as the
// set. Such a part is at least half as long as the set, which puts it in the first two bins.
const long_bins = 2
const least_crossed_set: F32 = 2048.0
const parts_per_crosser: F32 = 64.0

type Order = Int where 0 <= it < order_count

// Returns each item's bin in each order: by its middle on an axis, or by half octaves of its
// length.
//
// It takes four items at a time, and gives each one four lanes.
inline fn bins_of(items: [Item], box: Sides) -> List<u8> {
  require items.size >= 4

  first_keys = per_axis(axis => i32(2 * box.low(axis)))
  axis_scales = per_axis(axis => F32(bin_count / 2) / F32(box.length(axis)))
  var starts = [octaves(i32(box.longest() - 1)); 16], scales = [-2.0 / F32(1 << 23); 16]
  for k in 0..16 {
    if k % 4 != by_length {
      (starts[k], scales[k]) = (first_keys[k % 4], axis_scales[k % 4])
    }
  }

  var bins = List.filled(items.size * order_count, u8(0))
  for next in 0..items.size by 4 {
    at = min(next, items.size - 4)
    four = items[at..at + 4]
    var lanes = [Side(0); 32], spans = [i32(0); 16], middles = [i32(0); 16], keys = [i32(0); 16]
    for k in 0..32 { lanes[k] = four[k / 8].sides.lanes[k % 8] }

    for k in 0..16 { spans[k] = -lanes[low_lane(k)] - lanes[low_lane(k) + 4] }
    for k in 0..16 { middles[k] = lanes[low_lane(k)] - lanes[low_lane(k) + 4] }
    for k in 0..16 {
      keys[k] = max(spans[k / 4 * 4], max(spans[k / 4 * 4 + 1], spans[k / 4 * 4 + 2]))
    }

    for k in 0..16 { keys[k] = octaves(keys[k]) }
    for k in 0..16 {
      keys[k] = if k % 4 == by_length { keys[k] } else { middles[k] }
    }

    edit out = bins[at * order_count..at * order_count + 16]
    for k in 0..16 {
      out[k] = u8((F32(keys[k] - starts[k]) * scales[k]).to_int_clamped(0, bin_count - 1))
    }
  }

  bins
}

// A float's bits are roughly its logarithm, in units of 2^-23.
inline fn octaves(length: i32) -> i32 { i32.wrap(F32(length).bits()) }

// Where four boxes have 8 lanes each, this is the low side that goes with one of 4 lanes each.
inline fn low_lane(lane: Int) -> Int { lane / 4 * 8 + lane % 4 }

// What's in one bin of each order. An order has 8 lanes of `sides`, and the first of 4 in `counts`.
data Bins { sides: [Side; 32] = [last_side; 32], counts: [F32; 16] = [0.0; 16] }

inline fn Bins.add(edit self, other: Bins) {
  for k in 0..32 { @sides[k] = min(@sides[k], other.sides[k]) }
  for k in 0..16 { @counts[k] += other.counts[k] }
}

inline fn Bins.box(self, order: Order) -> Sides {
  var lanes = [Side(0); 8]
  for k in 0..8 { lanes[k] = @sides[8 * order + k] }
  Sides { lanes }
}

// Returns each order's cost in the first of its 4 lanes. Searches meet a box in proportion to its
// area, and then visit the leaves that its parts need.
inline fn Bins.costs(self) -> [F32; 16] {
  var lengths = [F32(0); 16], faces = [F32(0); 16], costs = [F32(0); 16]
  for k in 0..16 {
    lengths[k] = F32(1 - @sides[low_lane(k)] - @sides[low_lane(k) + 4])
  }

  for k in 0..16 { faces[k] = lengths[k] * lengths[next_axis(k)] }
  for k in 0..16 {
    area = faces[k] + faces[next_axis(k)] + faces[next_axis(next_axis(k))]
    leaves = (@counts[k] * (1.0 / F32(fan_out))).ceil()
    costs[k] = if leaves > 0.0 { area * leaves } else { F32.infinity() }
  }

  costs
}

inline fn next_axis(lane: Int) -> Int { lane / 4 * 4 + (lane % 4 + 1) % 3 }

// The items are now in two runs, of which the second starts at `at`.
pub data Halves { at: Size, first: Sides, second: Sides }

// Makes the cheapest cut between two bins. There's none if the items are all alike.
pub simd fn cheaply(edit items: [Item], box: Sides) -> Halves? {
  require items.size >= 4

  claim is_permutation(items, old items)

  places = bins_of(items, box)
  var all = [Bins {}; bin_count]
  for i, item in items {
    own = places.chunk(i, order_count)
    count = F32(item.count())
    for order in 0..order_count {
      edit bins = all[Int(own[order])]
      for k in 0..8 {
        bins.sides[8 * order + k] = min(bins.sides[8 * order + k], item.sides.lanes[k])
      }

      bins.counts[4 * order] += count
    }
  }

  var costs_after = [[F32(0); 16]; bin_count], after = Bins {}, before = Bins {}
  for bin in reverse 1..bin_count {
    after.add(all[bin])
    costs_after[bin] = after.costs()
  }

  var least_costs = [F32.infinity(); 16], best_bins = [i32(0); 16]
  for bin in 1..bin_count {
    before.add(all[bin - 1])
    costs = before.costs()
    for k in 0..16 {
      total = costs[k] + costs_after[bin][k]
      best_bins[k] = if total < least_costs[k] { i32(bin) } else { best_bins[k] }
      least_costs[k] = lesser(total, least_costs[k])
    }
  }

  var order: Order = 0
  for other in 1..order_count {
    order = if least_costs[4 * other] < least_costs[4 * order] { other } else { order }
  }

  var cut = best_bins[4 * order]
  long_count = all[..long_bins].sum(bins => bins.counts[4 * by_length])
  part_count = all[0].counts[0] + after.counts[0]
  if long_count > 0.0 and part_count >= max(least_crossed_set, parts_per_crosser * long_count) {
    (order, cut) = (by_length, long_bins)
  }

  if cut == 0 { return none }

  var at = 0
  for i in 0..items.size {
    is_first = places[i * order_count + order] < cut
    items.swap(i, at)
    at += Int(is_first)
  }

  var first = nothing, second = nothing
  for bins in all[..cut] { first = first.union(bins.box(order)) }
  for bins in all[cut..] { second = second.union(bins.box(order)) }
  Halves { at, first, second }
}

// Cuts the box's longest side near the middle item, so that the first half fills its nodes.
pub fn evenly(edit items: [Item], box: Sides) -> Halves {
  require items.size > fan_out

  claim is_permutation(items, old items)
  claim 0 < result.at < items.size and result.at % fan_out == 0
  claim if items.size > fan_out * fan_out { result.at % (fan_out * fan_out) == 0 }

  unit = if items.size > fan_out * fan_out { fan_out * fan_out } else { fan_out }
  at = items.size.ceil_div(unit) / 2 * unit
  axis = [0, 1, 2].find_max_by(axis => box.length(axis)) else 0
  var middles = items.map(item => item.sides.middle(axis))
  sorted.select_nth(edit middles, at, (a, b) => a < b)

  // Items that tie with the first of the second half may go on either side.
  lower = move_ahead(edit items, item => item.sides.middle(axis) < middles[at])
  _ = move_ahead(edit items[lower..], item => item.sides.middle(axis) == middles[at])
  Halves { at, first: summarize(items[..at]).box, second: summarize(items[at..]).box }
}

// Moves some items ahead of the rest, and returns how many there are.
inline fn move_ahead(edit items: [Item], is_first: fn(Item) -> Bool) -> Size {
  claim is_permutation(items, old items) and result <= items.size

  var at = 0
  for i in 0..items.size {
    is_moved = is_first(items[i])
    items.swap(i, at)
    at += Int(is_moved)
  }

  at
}
