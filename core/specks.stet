// Tells when a model is so large that the grid can't tell most of its parts apart.
//
// A box's size is its longest side. A speck is a part whose size is above 0 and under 2^-30 of the
// model's, which makes it smaller than a cell. Sizes are compared exactly.
import parallel
import ./geometry { Bounds, Length, greater, length_between, per_axis }

// A model may have this many parts, whatever their sizes. It's quick to search even in full.
const few_parts = 1000

const specks_across = F64(1 << 30)

const parts_per_job = 16_384

fn size_of(box: Bounds) -> Length {
  [x, y, z] = per_axis(axis => length_between(box.low[axis], box.high[axis]))
  greater(greater(x, y), z)
}

inline fn rounded_size_of(box: Bounds) -> F64 {
  [x, y, z] = per_axis(axis => box.high[axis] - box.low[axis])
  greater(greater(x, y), z)
}

// A part is a speck if `scale` times its size is under `limit`. Dividing the model's size instead
// could underflow.
type Gauge { scale: F64, limit: Length }

fn Gauge.new(model: Bounds) -> Gauge {
  if rounded_size_of(model).is_finite() {
    return Gauge { scale: specks_across, limit: size_of(model) }
  }

  // Both ends of a side that's too long for an F64 are large, so halving them is exact.
  half = Bounds {
    low: per_axis(axis => model.low[axis] / 2.0),
    high: per_axis(axis => model.high[axis] / 2.0),
  }

  Gauge { scale: specks_across / 2.0, limit: size_of(half) }
}

inline fn Gauge.is_speck(self, part: Bounds) -> Bool {
  size = rounded_size_of(part) * @scale
  if size == @limit.0 { return size > 0.0 and size_of(part).1 * @scale < @limit.1 }
  0.0 < size < @limit.0
}

pub spec fn are_mostly_specks(parts: [Bounds], model: Bounds) -> Bool {
  opaque

  parts.size > 1000 and 2 * specks_in(parts, Gauge(model)) > parts.size
}

spec fn specks_in(parts: [Bounds], gauge: Gauge) -> Int {
  parts.count(part => gauge.is_speck(part))
}

// This part has a coordinate that's further from zero than any before it, and as far as any after.
pub spec fn is_first_furthest(parts: [Bounds], number: Int) -> Bool {
  opaque

  0 <= number < parts.size and every other, part in parts {
    if other < number {
      remoteness(part) < remoteness(parts[number])
    } else {
      remoteness(part) <= remoteness(parts[number])
    }
  }
}

// Returns the number of the part that reaches furthest from zero, if most of many parts are specks.
pub fn far_part(parts: [Bounds], model: Bounds) -> Size? {
  claim (result is not none) == are_mostly_specks(parts, model)
  claim if result is some(number) and parts.all(part => part.is_finite()) {
    is_first_furthest(parts, number)
  }

  if parts.size <= few_parts { return none }

  // Half of the parts are usually enough to tell, and reading them is what takes the time.
  gauge = Gauge(model)
  half = parts.size.ceil_div(2)
  early = count_in(parts[..half], gauge)
  if early == 0 or 2 * (early + count_in(parts[half..], gauge)) <= parts.size { return none }

  parts.find_max_by(remoteness)
}

fn count_in(parts: [Bounds], gauge: Gauge) -> Int {
  claim result == specks_in(parts, gauge)

  counts = parallel.filled_by(parts.size.ceil_div(parts_per_job), job => {
    parts.chunk_up_to(job, parts_per_job).count(part => gauge.is_speck(part))
  })

  var total = 0
  for job, count in counts {
    invariant total == specks_in(parts[..min(job * parts_per_job, parts.size)], gauge)

    total += count
  }

  total
}

// Returns how far a part's furthest coordinate is from zero.
fn remoteness(part: Bounds) -> F64 {
  claim if part.is_finite() {
    every axis in 0..3 {
      part.low[axis].abs() <= result and part.high[axis].abs() <= result
    }
  }

  claim if part.is_finite() {
    any axis in 0..3 {
      part.low[axis].abs() == result or part.high[axis].abs() == result
    }
  }

  [x, y, z] = per_axis(axis => greater(part.low[axis].abs(), part.high[axis].abs()))
  greater(greater(x, y), z)
}
