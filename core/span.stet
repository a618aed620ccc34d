// Codes one axis of a box as two small offsets within its decoded parent.
//
// The usual scheme cuts the parent into equal steps. Those move when the parent shrinks, so a
// tighter parent can give a looser child. Here a step is a power of two, and starts at a multiple
// of itself on one grid that the whole model shares. A finer step then only adds places to round
// to.

part proofs/span

// The grid has 2^grid_bits cells along each axis.
pub const grid_bits = 30
pub const max_bits = 8

pub type Cell = i32 where 0 <= it < 1 << grid_bits

// How many bits an offset has. With none, a child decodes to the whole of its parent.
pub type Bits = Int where 0 <= it <= max_bits

// A step is 2^shift cells long.
pub type Shift = Int where 0 <= it <= grid_bits

// The cells from low to high, including both.
pub data Span { low: Cell, high: Cell } where low <= high

pub fn Span.contains(self, other: Span) -> Bool { @low <= other.low and other.high <= @high }

pub spec fn Span.is_between(self, low: Int, high: Int) -> Bool {
  0 <= low <= @low and @high <= high < 1 << grid_bits
}

pub spec fn span_or_zero(low: i32, high: i32) -> Span {
  if 0 <= low <= high < 1 << grid_bits { Span { low, high } } else { Span { low: 0, high: 0 } }
}

// Measures offsets in whole steps, from the step in which a decoded parent starts.
pub data Ruler { parent: Span, shift: Shift }

// Returns the ruler with the finest step for which every offset fits in `bits`.
pub inline fn Ruler.new(parent: Span, bits: Bits) -> Ruler {
  if bits == 0 { return Ruler { parent, shift: grid_bits } }

  shift = max(u32(parent.high - parent.low).bit_width() - bits, 0)
  largest_offset = (parent.high >> shift) - (parent.low >> shift)
  Ruler { parent, shift: shift + Int(largest_offset >> bits != 0) }
}

pub inline fn Ruler.offset(self, cell: i32) -> i32 { (cell >> @shift) - (@parent.low >> @shift) }

// These return the first and last cells of the step at an offset, which may be outside the parent.
//
// They run in vector lanes, where an overflow guard costs more than the sum. The
// claims on `round_trip` show that nothing wraps.
pub inline fn step_start(parent_low: i32, shift: Int, offset: i32) -> i32 {
  ((parent_low >> shift) +% offset) <<% shift
}

pub inline fn step_end(parent_low: i32, shift: Int, offset: i32) -> i32 {
  step_start(parent_low, shift, offset +% 1) -% 1
}

pub inline fn Ruler.low_at(self, offset: i32) -> i32 {
  max(step_start(@parent.low, @shift, offset), @parent.low)
}

pub inline fn Ruler.high_at(self, offset: i32) -> i32 {
  min(step_end(@parent.low, @shift, offset), @parent.high)
}

// Returns what a child decodes to.
pub fn Ruler.round_trip(self, child: Span) -> Span {
  require @parent.contains(child)

  claim never panics
  claim @parent.low <= result.low <= child.low and child.high <= result.high <= @parent.high

  // Neither end moves by a whole step.
  claim child.low - result.low < 1 << @shift and result.high - child.high < 1 << @shift

  Span { low: @low_at(@offset(child.low)), high: @high_at(@offset(child.high)) }
}
