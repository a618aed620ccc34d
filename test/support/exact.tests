// Decides whether a ray touches a box, whether a part is a speck and which F32s a difference lies
// between, in big integers with no rounding at all.
import big { Integer }
import ../../core/geometry { Bounds, Point, Ray }

// Every finite F64 is a whole multiple of 2^-1074.
fn scaled(x: F64) -> Integer {
  exponent = Int((x.bits() >> 52) & 0x7ff)
  fraction = Int(x.bits() & ((1 << 52) - 1)) + if exponent > 0 { 1 << 52 } else { 0 }
  Integer.from_int(if x < 0.0 { -fraction } else { fraction }).shl(max(exponent - 1, 0))
}

// `bottom` is positive.
data Fraction { top: Integer, bottom: Integer }

fn Fraction.of(x: F64) -> Fraction { Fraction { top: scaled(x), bottom: scaled(1.0) } }

fn Fraction.is_at_most(self, other: Fraction) -> Bool {
  @top.mul(other.bottom).compare(other.top.mul(@bottom)) <= 0
}

pub fn ray_touches(ray: Ray, box: Bounds) -> Bool {
  entry_of(ray.origin, ray.direction.map(scaled), ray.reach, box) is not none
}

pub fn segment_touches(from: Point, to: Point, box: Bounds) -> Bool {
  direction = [0, 1, 2].map(axis => scaled(to[axis]).sub(scaled(from[axis])))
  entry_of(from, direction, 1.0, box) is not none
}

// Returns the t at which a ray enters a box, rounded down.
pub fn ray_entry(ray: Ray, box: Bounds) -> F64? {
  entry = try entry_of(ray.origin, ray.direction.map(scaled), ray.reach, box)

  // Floats that aren't negative are in the order of their bits.
  var low = u64(0), high = F64.infinity().bits()
  while high - low > 1 {
    middle = low + (high - low) / 2
    if Fraction.of(F64.from_bits(middle)).is_at_most(entry) { low = middle } else { high = middle }
  }

  F64.from_bits(low)
}

fn entry_of(origin: Point, direction: [Integer], reach: F64, box: Bounds) -> Fraction? {
  var entry = Fraction.of(0.0), exits = List<Fraction>()
  if reach.is_finite() { exits.push(Fraction.of(reach)) }
  for axis, speed in direction {
    to_low = scaled(box.low[axis]).sub(scaled(origin[axis]))
    to_high = scaled(box.high[axis]).sub(scaled(origin[axis]))
    if speed.is_zero() {
      if to_low.sign() > 0 or to_high.sign() < 0 { return none }
    } else {
      (near, far) = if speed.sign() > 0 { (to_low, to_high) } else { (to_high.neg(), to_low.neg()) }
      crossing = Fraction { top: near, bottom: speed.abs() }
      if entry.is_at_most(crossing) { entry = crossing }
      exits.push(Fraction { top: far, bottom: speed.abs() })
    }
  }

  if exits.all(exit => entry.is_at_most(exit)) { entry } else { none }
}

// Whether a part's size is above 0, and under 2^-30 of the size of the box around all of these.
pub fn is_speck(part: Bounds, all: [Bounds]) -> Bool {
  size = size_around([part])
  not size.is_zero() and size.shl(30).compare(size_around(all)) < 0
}

fn size_around(boxes: [Bounds]) -> Integer {
  var longest = Integer.from_int(0)
  for axis in 0..3 {
    var low = F64.infinity(), high = -F64.infinity()
    for box in boxes {
      (low, high) = (min(low, box.low[axis]), max(high, box.high[axis]))
    }

    side = scaled(high).sub(scaled(low))
    if side.compare(longest) > 0 { longest = side }
  }

  longest
}

// Whether these are a box's lows less an origin, each rounded down to the next F32, and then its
// highs less that origin, each rounded up.
pub fn is_rounded_outward(floats: [F32], box: Bounds, origin: Point) -> Bool {
  floats.size == 6 and [0, 1, 2].all(axis => {
    (low, high) = (floats[axis], floats[3 + axis])
    to_low = scaled(box.low[axis]).sub(scaled(origin[axis]))
    to_high = scaled(box.high[axis]).sub(scaled(origin[axis]))
    order_of(low, to_low) <= 0
      and order_of(low.nextafter(F32.infinity()), to_low) > 0
      and order_of(high, to_high) >= 0
      and order_of(high.nextafter(-F32.infinity()), to_high) < 0
  })
}

fn order_of(x: F32, difference: Integer) -> Int {
  if x.is_nan() { panic("a float is NaN") }
  if x.is_finite() { scaled(F64(x)).compare(difference) } else if x > 0.0 { 1 } else { -1 }
}
