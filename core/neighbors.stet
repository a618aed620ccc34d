// Orders boxes so that neighbors come together, by cutting the list in two again and again. Each
// cut is at a power of two, so every run of 16, 256 or 4,096 boxes that starts at a multiple is
// compact.
//
// Cuts are chosen by rank, which far boxes can't skew. Those are all sent toward the end of the
// list, so that few runs have one.
import sorted
import ./geometry { Axis, Bounds, greater, per_axis }
import ./row { fan_out }

// Returns each position from 0 up to `count` once.
pub fn order(count: Size, box_at: pure fn(Int) -> Bounds) -> List<Int> {
  claim result.size == count

  var items = List.filled_by(count, index => Item { index })
  arrange(edit items, box_at)
  items.map(item => item.index)
}

data Item { index: Int, key: F64 = 0.0 }

// allow(may-not-terminate): each call has fewer items.
fn arrange(edit items: [Item], box_at: pure fn(Int) -> Bounds) {
  if items.size <= fan_out { return }

  crowd = crowd_of(items, box_at)
  for edit item in items { item.key = crowd.key_of(box_at(item.index)) }
  cut = 1 << (u64(items.size - 1).bit_width() - 1)
  sorted.select_nth(edit items, cut, (a, b) => a.key < b.key)
  arrange(edit items[..cut], box_at)
  arrange(edit items[cut..], box_at)
}

// Where most of some boxes are, with room to spare, and the axis that parts them best.
data Crowd { around: Bounds, axis: Axis }

inline fn Crowd.key_of(self, box: Bounds) -> F64 {
  if @around.contains(box) { box.low[@axis] / 2.0 + box.high[@axis] / 2.0 } else { F64.infinity() }
}

const sample_size = 12

// A box is far or huge if it reaches beyond the crowd by this many times the crowd's length.
const room = 4.0

fn crowd_of(items: [Item], box_at: pure fn(Int) -> Bounds) -> Crowd {
  var sample = [geometry.empty; sample_size]
  for i in 0..sample_size {
    sample[i] = box_at(items[i * items.size / sample_size].index)
  }

  var crowd = Crowd { around: geometry.empty, axis: 0 }, widest = -F64.infinity(), length = 0.0
  for axis in 0..3 {
    lows = middle_half(i => sample[i].low[axis])
    highs = middle_half(i => sample[i].high[axis])
    (crowd.around.low[axis], crowd.around.high[axis]) = (lows.first, highs.last)
    length = greater(length, highs.last - lows.first)
    gap = gap_along(axis, sample, lows, highs)
    if gap > widest { (crowd.axis, widest) = (axis, gap) }
  }

  for axis in 0..3 {
    crowd.around.low[axis] -= room * length
    crowd.around.high[axis] += room * length
  }

  crowd
}

// Returns how far the last boxes start after the first ones end. Long boxes may vary a lot along an
// axis and still overlap, and then each half of a cut would be nearly as long as the whole.
inline fn gap_along(axis: Axis, sample: [Bounds], lows: Stretch, highs: Stretch) -> F64 {
  (gap, whole) = (lows.last - highs.first, highs.last - lows.first)

  // Where bars cross, a cut still parts those that lie across it from the rest.
  least = (whole + gap) / 8.0
  if least > greater(gap, 0.0) and sample.count(box => lies_across(box, axis)) >= sample_size / 4 {
    return least
  }

  // An overlap is a share of the whole, from 0 to -1, so that it doesn't favor a short axis.
  if gap > 0.0 { gap } else if whole > 0.0 { gap / whole } else { -1.0 }
}

// The box is a bar or a plate that's thin along this axis.
inline fn lies_across(box: Bounds, axis: Axis) -> Bool {
  sides = per_axis(k => box.high[k] - box.low[k])
  32.0 * sides[axis] < greater(sides[0], greater(sides[1], sides[2]))
}

data Stretch { first: F64, last: F64 }

// Leaves out the lowest and the highest quarter of a sample's coordinates.
inline fn middle_half(coordinate_at: fn(Size) -> F64) -> Stretch {
  var coordinates = [0.0; sample_size]
  for i in 0..sample_size { coordinates[i] = coordinate_at(i) }
  sorted.sort_unstable(edit coordinates, (a, b) => a < b)
  Stretch {
    first: coordinates[sample_size / 4],
    last: coordinates[sample_size - 1 - sample_size / 4],
  }
}
