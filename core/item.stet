// What's being grouped, in a form that fills one vector.
import ./geometry { Axis, per_axis }
import ./grid { GridBox }
import ./span { Span }

// A box's low cells are at 0 to 2, and its high cells are at 4 to 6, negated. So a union is just
// the least of each lane. Lanes 3 and 7 have no part in the box.
pub data Sides { lanes: [i32; 8] }

// A union with this changes nothing.
pub const nothing = Sides { lanes: [i32.max_value(); 8] }

pub inline fn Sides.union(self, other: Sides) -> Sides {
  var lanes = [i32(0); 8]
  for k in 0..8 { lanes[k] = min(@lanes[k], other.lanes[k]) }
  Sides { lanes }
}

pub inline fn Sides.low(self, axis: Axis) -> Int { @lanes[axis] }
pub inline fn Sides.high(self, axis: Axis) -> Int { -Int(@lanes[4 + axis]) }
pub inline fn Sides.length(self, axis: Axis) -> Int { @high(axis) - @low(axis) + 1 }
pub inline fn Sides.longest(self) -> Int { max(@length(0), max(@length(1), @length(2))) }

// This is the same measure as `GridBox.area`.
pub inline fn Sides.area(self) -> F32 {
  [x, y, z] = per_axis(axis => F32(@length(axis)))
  x * y + (x + y) * z
}

pub inline fn Sides.box(self) -> GridBox {
  GridBox { spans: per_axis(axis => Span { low: i32(@low(axis)), high: i32(@high(axis)) }) }
}

// A part's box, with its number in the two spare lanes.
pub type Item { pub readonly sides: Sides }

pub inline fn Item.new(box: GridBox, number: Size) -> Item {
  [x, y, z] = box.spans
  (bottom, top) = (i32(number & 0x7fff_ffff), i32(number >> 31))
  Item { sides: Sides { lanes: [x.low, y.low, z.low, bottom, -x.high, -y.high, -z.high, top] } }
}

pub inline fn Item.number(self) -> Size { (Int(@sides.lanes[7]) << 31) | Int(@sides.lanes[3]) }

pub inline fn enclose(items: [Item]) -> Sides {
  var sides = nothing
  for item in items { sides = sides.union(item.sides) }
  sides
}
