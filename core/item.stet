// What's being grouped, in a form that fills one vector.
import ./geometry { Axis, per_axis }
import ./grid { GridBox }
import ./row { Lane, Row }
import ./span { Span, grid_bits }

// A box's low cells are at 0 to 2, and its high cells are at 4 to 6, negated. So a union is just
// the least of each lane. Lanes 3 and 7 have no part in the box.
pub data Sides { lanes: [Side; 8] }

pub const last_side = (1 << grid_bits) - 1

// Any two of these can be added in an i32.
pub type Side = i32 where -last_side <= it <= last_side

// A union with this changes nothing.
pub const nothing = Sides { lanes: [last_side; 8] }

pub inline fn Sides.union(self, other: Sides) -> Sides {
  var lanes = [Side(0); 8]
  for k in 0..8 { lanes[k] = min(@lanes[k], other.lanes[k]) }
  Sides { lanes }
}

// The result is empty if the boxes don't overlap.
pub inline fn Sides.shared_with(self, other: Sides) -> Sides {
  var lanes = [Side(0); 8]
  for k in 0..8 { lanes[k] = max(@lanes[k], other.lanes[k]) }
  Sides { lanes }
}

pub inline fn Sides.is_empty(self) -> Bool { min(@length(0), min(@length(1), @length(2))) <= 0 }

pub inline fn Sides.low(self, axis: Axis) -> Int { @lanes[axis] }
pub inline fn Sides.high(self, axis: Axis) -> Int { -Int(@lanes[4 + axis]) }
pub inline fn Sides.length(self, axis: Axis) -> Int { @high(axis) - @low(axis) + 1 }

// This is in half cells.
pub inline fn Sides.middle(self, axis: Axis) -> i32 { @lanes[axis] - @lanes[4 + axis] }

pub inline fn Sides.longest(self) -> Int { max(@length(0), max(@length(1), @length(2))) }

// This is the same measure as `GridBox.area`.
pub inline fn Sides.area(self) -> F32 {
  [x, y, z] = per_axis(axis => F32(@length(axis)))
  x * y + (x + y) * z
}

pub inline fn Sides.box(self) -> GridBox {
  GridBox { spans: per_axis(axis => Span { low: i32(@low(axis)), high: i32(@high(axis)) }) }
}

// A part or a bundle of them. The two spare lanes of its box hold its first number and its count.
pub type Item { pub readonly sides: Sides }

const count_bits = 5

inline fn Item.new(low: [i32; 3], high: [i32; 3], first: Size, count: Size) -> Item {
  require 1 <= count <= 1 << count_bits

  claim result.first() == first and result.count() == count

  (bottom, top) = (i32(first & last_side), i32(((first >> grid_bits) << count_bits) | (count - 1)))
  Item {
    sides: Sides { lanes: [low[0], low[1], low[2], bottom, -high[0], -high[1], -high[2], top] },
  }
}

pub inline fn Item.blank() -> Item { Item { sides: Sides { lanes: [0; 8] } } }

pub inline fn Item.of_box(box: GridBox, first: Size, count: Size) -> Item {
  Item(per_axis(axis => box.spans[axis].low), per_axis(axis => box.spans[axis].high), first, count)
}

pub inline fn Item.of_lane(row: Row, lane: Lane, number: Size) -> Item {
  Item(per_axis(axis => row.low[axis][lane]), per_axis(axis => row.high[axis][lane]), number, 1)
}

pub inline fn Item.first(self) -> Int {
  ((Int(@sides.lanes[7]) >> count_bits) << grid_bits) | Int(@sides.lanes[3])
}

pub inline fn Item.count(self) -> Int { (Int(@sides.lanes[7]) & ((1 << count_bits) - 1)) + 1 }

// Lists the parts of some items.
pub spec fn parts_of(items: [Item]) -> [Int] { items.flat_map(item => item.parts()) }

pub spec fn Item.parts(self) -> [Int] {
  claim result.size == @count() >= 1

  range_list(@first(), @first() + @count())
}

// Reordering items only reorders their parts.
pub proof fn reordered_parts(a: [Item], b: [Item]) {
  require is_permutation(a, b)

  claim is_permutation(parts_of(a), parts_of(b))

  prove every part in parts_of(a) + parts_of(b) {
    parts_of(a).count_of(part) == parts_of(b).count_of(part)
  } by {
    copies_add_up(a, part)
  }
}

proof fn copies_add_up(items: [Item], part: Int) {
  claim parts_of(items).count_of(part) == items.sum(item => item.parts().count_of(part))
}

// There are only as few parts as items if none is a bundle.
pub proof fn has_no_bundles(items: [Item]) {
  claim parts_of(items).size >= items.size
  claim (parts_of(items).size == items.size) == items.all(item => item.count() == 1)
  claim if parts_of(items).size == items.size { parts_of(items) == items.map(item => item.first()) }
}

// What's known of a set of items.
pub data Summary { box: Sides, part_count: Int }

pub simd fn summarize(items: [Item]) -> Summary {
  claim result.part_count == parts_of(items).size

  var summary = Summary { box: nothing, part_count: 0 }
  for item in items {
    summary.box = summary.box.union(item.sides)
    summary.part_count += item.count()
  }

  summary
}
