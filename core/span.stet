// Codes one axis of a box as two small offsets within its decoded parent.
//
// The usual scheme cuts the parent into equal steps. Those move when the parent shrinks, so a
// tighter parent can give a looser child. Here a step is a power of two, and starts at a multiple
// of itself on one grid that the whole model shares. A finer step then only adds places to round
// to.

// The grid has 2^grid_bits cells along each axis.
pub const grid_bits = 30
pub const min_bits = 1
pub const max_bits = 8

pub type Cell = i32 where 0 <= it < 1 << grid_bits

// How many bits an offset has.
pub type Bits = Int where min_bits <= it <= max_bits

// A step is 2^shift cells long.
pub type Shift = Int where 0 <= it <= grid_bits

// The cells from low to high, including both.
pub data Span { low: Cell, high: Cell } where low <= high

pub fn Span.contains(self, other: Span) -> Bool { @low <= other.low and other.high <= @high }

// Measures offsets in whole steps, inward from each end of a decoded parent.
pub data Ruler { parent: Span, shift: Shift }

// Returns the ruler with the finest step for which every offset fits in `bits`.
pub inline fn Ruler.new(parent: Span, bits: Bits) -> Ruler {
  shift = max(u32(parent.high - parent.low).bit_width() - bits, 0)
  largest_offset = (parent.high >> shift) - (parent.low >> shift)
  Ruler { parent, shift: shift + Int(largest_offset >> bits != 0) }
}

pub inline fn Ruler.low_offset(self, low: i32) -> i32 { (low >> @shift) - (@parent.low >> @shift) }

pub inline fn Ruler.high_offset(self, high: i32) -> i32 {
  (@parent.high >> @shift) - (high >> @shift)
}

// These two run in vector lanes, where an overflow guard costs more than the sum. The claims on
// `round_trip` show that nothing wraps.
pub inline fn Ruler.low_at(self, offset: i32) -> i32 {
  max(((@parent.low >> @shift) +% offset) <<% @shift, @parent.low)
}

pub inline fn Ruler.high_at(self, offset: i32) -> i32 {
  min((((@parent.high >> @shift) +% 1 -% offset) <<% @shift) -% 1, @parent.high)
}

// Returns what a child decodes to.
pub fn Ruler.round_trip(self, child: Span) -> Span {
  require @parent.contains(child)

  claim never panics
  claim @parent.low <= result.low <= child.low and child.high <= result.high <= @parent.high

  // Neither end moves by a whole step.
  claim child.low - result.low < 1 << @shift and result.high - child.high < 1 << @shift

  Span { low: @low_at(@low_offset(child.low)), high: @high_at(@high_offset(child.high)) }
}
