// Orders boxes so that neighbors come together, by cutting the list in two again and again. Each
// cut is at a power of two, so every run of 16, 256 or 4,096 boxes that starts at a multiple is
// compact.
//
// Cuts are chosen by rank, which far boxes can't skew. Those are all sent toward the end of the
// list, so that few runs have one.
import sorted
import ./geometry { Axis, Bounds, greater }
import ./row { fan_out }

// Returns each position from 0 up to `count` once.
pub fn order(count: Size, box_at: pure fn(Int) -> Bounds) -> List<Int> {
  claim result.size == count

  var items = List.filled_by(count, index => Item { index })
  arrange(edit items, box_at)
  items.map(item => item.index)
}

data Item { index: Int, key: F64 = 0.0 }

// allow(may-not-terminate): each call has fewer items.
fn arrange(edit items: [Item], box_at: pure fn(Int) -> Bounds) {
  if items.size <= fan_out { return }

  crowd = crowd_of(items, box_at)
  for edit item in items { item.key = crowd.key_of(box_at(item.index)) }
  cut = 1 << (u64(items.size - 1).bit_width() - 1)
  sorted.select_nth(edit items, cut, (a, b) => a.key < b.key)
  arrange(edit items[..cut], box_at)
  arrange(edit items[cut..], box_at)
}

// Where most of some boxes are, with room to spare, and the axis along which they vary most.
data Crowd { around: Bounds, axis: Axis }

inline fn Crowd.key_of(self, box: Bounds) -> F64 {
  if @around.contains(box) { box.low[@axis] / 2.0 + box.high[@axis] / 2.0 } else { F64.infinity() }
}

const sample_size = 12

// A box is far or huge if it reaches beyond the crowd by this many times the crowd's length.
const room = 4.0

fn crowd_of(items: [Item], box_at: pure fn(Int) -> Bounds) -> Crowd {
  var sample = [geometry.empty; sample_size]
  for i in 0..sample_size {
    sample[i] = box_at(items[i * items.size / sample_size].index)
  }

  var crowd = Crowd { around: geometry.empty, axis: 0 }, widest = 0.0, length = 0.0
  for axis in 0..3 {
    lows = middle_half(i => sample[i].low[axis])
    highs = middle_half(i => sample[i].high[axis])
    (crowd.around.low[axis], crowd.around.high[axis]) = (lows.first, highs.last)
    length = greater(length, highs.last - lows.first)
    spread = (lows.last - lows.first) + (highs.last - highs.first)
    if spread > widest { (crowd.axis, widest) = (axis, spread) }
  }

  for axis in 0..3 {
    crowd.around.low[axis] -= room * length
    crowd.around.high[axis] += room * length
  }

  crowd
}

data Stretch { first: F64, last: F64 }

// Leaves out the lowest and the highest quarter of a sample's coordinates.
inline fn middle_half(coordinate_at: fn(Size) -> F64) -> Stretch {
  var coordinates = [0.0; sample_size]
  for i in 0..sample_size { coordinates[i] = coordinate_at(i) }
  sorted.sort_unstable(edit coordinates, (a, b) => a < b)
  Stretch {
    first: coordinates[sample_size / 4],
    last: coordinates[sample_size - 1 - sample_size / 4],
  }
}
