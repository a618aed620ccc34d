// Orders boxes so that neighbors come together, by cutting the list in two again and again. Each
// cut is at a power of two, so every run of 16, 256 or 4,096 boxes that starts at a multiple is
// compact.
//
// Cuts are chosen by rank, which far boxes can't skew. Those are all sent toward the end of the
// list, so that few runs have one.
import sorted
import ./geometry { Axis, Bounds, greater, per_axis }
import ./row { fan_out }

// Returns each position from 0 up to `count` once.
pub fn order(count: Size, box_at: pure fn(Int) -> Bounds) -> List<Int> {
  claim result.size == count

  var items = List.filled_by(count, index => Item { index })
  arrange(edit items, box_at)
  items.map(item => item.index)
}

data Item { index: Int, key: F64 = 0.0 }

// allow(may-not-terminate): each call has fewer items.
fn arrange(edit items: [Item], box_at: pure fn(Int) -> Bounds) {
  if items.size <= fan_out { return }

  crowd = crowd_of(items, box_at)
  for edit item in items { item.key = crowd.key_of(box_at(item.index)) }
  cut = 1 << (u64(items.size - 1).bit_width() - 1)
  sorted.select_nth(edit items, cut, (a, b) => a.key < b.key)
  arrange(edit items[..cut], box_at)
  arrange(edit items[cut..], box_at)
}

// Where most of some boxes are, with room to spare, and the axis that parts them best.
data Crowd { around: Bounds, axis: Axis }

inline fn Crowd.key_of(self, box: Bounds) -> F64 {
  if @around.contains(box) { box.low[@axis] / 2.0 + box.high[@axis] / 2.0 } else { F64.infinity() }
}

const sample_size = 12

fn crowd_of(items: [Item], box_at: pure fn(Int) -> Bounds) -> Crowd {
  var sample = [geometry.empty; sample_size]
  for i in 0..sample_size {
    sample[i] = box_at(items[i * items.size / sample_size].index)
  }

  ends = per_axis(axis => Ends {
    lows: middle_half(i => sample[i].low[axis]),
    highs: middle_half(i => sample[i].high[axis]),
  })

  Crowd { around: fence_around(ends), axis: best_axis(sample, ends) }
}

// Where most of a sample's boxes start and end, along one axis.
data Ends { lows: Stretch, highs: Stretch }

inline fn Ends.length(self) -> F64 { @highs.last - @lows.first }

// A box is far or huge if it reaches beyond the crowd by this many times the crowd's length.
const room = 4.0

inline fn fence_around(ends: [Ends; 3]) -> Bounds {
  var length = 0.0
  for along in ends { length = greater(length, along.length()) }
  Bounds {
    low: per_axis(axis => ends[axis].lows.first - room * length),
    high: per_axis(axis => ends[axis].highs.last + room * length),
  }
}

inline fn best_axis(sample: [Bounds], ends: [Ends; 3]) -> Axis {
  var chosen: Axis = 0, best = Parting.overlap(F64.infinity())
  for axis in 0..3 {
    parting = parting_along(axis, sample, ends[axis])
    if parting.beats(best) { (chosen, best) = (axis, parting) }
  }

  chosen
}

// How well a cut across an axis would part some boxes.
type Parting =
  // The last boxes start this far after the first ones end.
  | gap(F64)

  // Long bars bridge any gap, but a cut still parts the thin ones that lie across the axis. That's
  // as good as a gap of this length.
  | crossing(F64)

  // The first and last boxes overlap by this share of the crowd's length, from 0 to 1. It's a share
  // so that it doesn't favor a short axis.
  | overlap(F64)

inline fn Parting.beats(self, other: Parting) -> Bool {
  match (self, other) {
    (:gap(own) | :crossing(own), :gap(theirs) | :crossing(theirs)) => own > theirs
    (:gap(_) | :crossing(_), :overlap(_)) => true
    (:overlap(_), :gap(_) | :crossing(_)) => false
    (:overlap(own), :overlap(theirs)) => own < theirs
  }
}

// The bars that run along the axis reach into both halves, so such a cut is worth much less than
// the range of the boxes' ends. This is a measured compromise. With 2, crossing bars of unequal
// lengths took over a third more visits, and with 32, those of equal lengths took 7% more.
const crossing_discount = 8.0

// It goes by the gap, and not by how much the boxes' ends vary. Long boxes may vary a lot along an
// axis and still overlap, and then each half of a cut would be nearly as long as the whole.
inline fn parting_along(axis: Axis, sample: [Bounds], ends: Ends) -> Parting {
  (gap, length) = (ends.lows.last - ends.highs.first, ends.length())

  // The sum is the range of the lows plus the range of the highs.
  worth = (length + gap) / crossing_discount
  if worth > greater(gap, 0.0) and sample.count(box => lies_across(box, axis)) >= sample_size / 4 {
    return :crossing(worth)
  }

  if gap > 0.0 {
    :gap(gap)
  } else {
    :overlap(if length > 0.0 { -gap / length } else { 1.0 })
  }
}

// This only has to tell bars and plates from blocks. Values from 2 to 256 measured about the same.
const least_slenderness = 32.0

// The box is a bar or a plate that's thin along this axis.
inline fn lies_across(box: Bounds, axis: Axis) -> Bool {
  sides = per_axis(k => box.high[k] - box.low[k])
  least_slenderness * sides[axis] < greater(sides[0], greater(sides[1], sides[2]))
}

data Stretch { first: F64, last: F64 }

// Leaves out the lowest and the highest quarter of a sample's coordinates.
inline fn middle_half(coordinate_at: fn(Size) -> F64) -> Stretch {
  var coordinates = [0.0; sample_size]
  for i in 0..sample_size { coordinates[i] = coordinate_at(i) }
  sorted.sort_unstable(edit coordinates, (a, b) => a < b)
  Stretch {
    first: coordinates[sample_size / 4],
    last: coordinates[sample_size - 1 - sample_size / 4],
  }
}
