// Tests a ray against eight boxes at once. Rounding can add a hit here, but can't lose one.
import ./geometry { Ray, per_axis }
import ./grid { Grid }
import ./hierarchy { fan_out }
import ./row { Lanes, Row }

// Each t is moved outward by this share of itself. Its own relative error is under 2^-50: 2^-51
// from a reciprocal that's subnormal, and 2^-53 each from `Ray.between`, the scale and the
// distance. The last product is rounded too, but that can't swap two numbers' order.
const margin = 1.0 / F64(1 << 48)

// An origin nearer to zero than this can be subtracted from any F64 without overflow.
const safe_origin = 1e290

// A ray's progress along one axis. A distance from the origin, times a scale, is a bound on t.
data Course { origin: F64, is_backward: Bool, entry_scale: F64, exit_scale: F64 }

fn Course.new(origin: F64, speed: F64) -> Course {
  if speed == 0.0 {
    return Course {
      origin,
      is_backward: false,
      entry_scale: F64.infinity(),
      exit_scale: F64.infinity(),
    }
  }

  // An overflow would put an entry too late. It does no harm to an exit.
  scale = 1.0 / speed
  finite_scale = scale.clamp(-F64.max_value(), F64.max_value())
  Course {
    origin,
    is_backward: speed < 0.0,
    entry_scale: if origin.abs() < safe_origin { finite_scale * (1.0 - margin) } else { 0.0 },
    exit_scale: scale * (1.0 + margin),
  }
}

pub type Probe { grid: Grid, courses: [Course; 3], pub reach: F64 }

pub fn Probe.new(ray: Ray, grid: Grid) -> Probe {
  Probe {
    grid,
    courses: per_axis(axis => Course(ray.origin[axis], ray.direction[axis])),
    reach: ray.reach,
  }
}

// The ray doesn't enter a lane's box before the t in `entries`.
pub data Crossings { lanes: Lanes, entries: [F64; fan_out] }

pub inline fn Probe.cross(self, row: Row) -> Crossings {
  var entries = [0.0; fan_out], exits = [@reach; fan_out]
  for axis in 0..3 {
    course = @courses[axis]
    var near = [i32(0); fan_out], far = [i32(0); fan_out]
    for lane in 0..fan_out {
      (low, high) = (row.low[axis][lane], row.high[axis][lane] +% 1)
      near[lane] = if course.is_backward { high } else { low }
      far[lane] = if course.is_backward { low } else { high }
    }

    // A ray that runs along a face gives 0 × infinity. That's NaN, which these comparisons pass
    // over, where `min` and `max` wouldn't.
    for lane in 0..fan_out {
      entry = (@grid.edge(axis, near[lane]) - course.origin) * course.entry_scale
      exit = (@grid.edge(axis, far[lane]) - course.origin) * course.exit_scale
      entries[lane] = if entry > entries[lane] { entry } else { entries[lane] }
      exits[lane] = if exit < exits[lane] { exit } else { exits[lane] }
    }
  }

  Crossings { lanes: Lanes.matching(lane => entries[lane] <= exits[lane]), entries }
}
