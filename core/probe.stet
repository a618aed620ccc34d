// Tests a ray against a row of boxes at once. Rounding can add a hit here, but can't lose one.
//
// The ray's start is widened to whole cells, so its distance to any face is an exact integer.
// Progress along the ray is measured in cells of the axis on which it moves fastest.
import ./geometry { Axis, Ray, greater, lesser, per_axis }
import ./grid { Grid, GridBox }
import ./row { Cells, Lane, Lanes, Row, fan_out }
import ./span { grid_bits }

// An entry and an exit each have three roundings of 2^-24, which this more than makes up for.
const leeway: F32 = 1.0 + 1.0 / F32(1 << 20)

// A ray that's this many times slower on one axis can't cross a cell of it while it's in the grid.
const slowest = F64(1 << 40)

const least_positive = 5e-324

// A ray can start within `radius` cells of the grid's middle, and its distances still fit an i32.
const middle = 1 << (grid_bits - 1)
const radius = 1 << grid_bits

type Edge = i32 where middle - radius <= it <= middle + radius

// On one axis, the ray starts strictly between two cell edges, and takes `pace` to cross a cell.
data Course { below: Edge, above: Edge, pace: F32 }

// The ray starts somewhere from `low` to `high`, which are in cells.
inline fn Course.new(low: F64, high: F64, pace: F64) -> Course {
  Course {
    below: i32((low.ceil() - 1.0).to_int_clamped(middle - radius, middle + radius)),
    above: i32((high.floor() + 1.0).to_int_clamped(middle - radius, middle + radius)),
    pace: F32(pace.clamp(-slowest, slowest)),
  }
}

// `start` is the ray's t where the probe starts, or a little less.
pub type Probe { courses: [Course; 3], start: F64, top_speed: F64, pub readonly reach: F32 = 0.0 }

pub inline fn Probe.new(ray: Ray, grid: Grid) -> Probe {
  var top_speed = least_positive, is_near = true
  cells = per_axis(axis => grid.position(axis, ray.origin[axis]))
  for axis in 0..3 {
    speed = ray.direction[axis].abs()
    top_speed = if speed > top_speed { speed } else { top_speed }
    is_near &= (cells[axis] - F64(middle)).abs() < F64(radius)
  }

  if not is_near { return Probe.from_afar(ray, grid, top_speed) }

  courses = per_axis(axis => Course(cells[axis], cells[axis], top_speed / ray.direction[axis]))
  var probe = Probe { courses, start: 0.0, top_speed }
  probe.end_at(ray.reach, grid)
  probe
}

// Starts the probe where the ray would enter the model, give or take the error in working that out.
fn Probe.from_afar(ray: Ray, grid: Grid, top_speed: F64) -> Probe {
  var entry = 0.0
  for axis, speed in ray.direction {
    face = if speed > 0.0 { grid.model.low[axis] } else { grid.model.high[axis] }
    if speed != 0.0 { entry = max(entry, (face - ray.origin[axis]) / speed) }
  }

  // The entry has three roundings of 2^-53, counting one in `Ray.between`, and may have
  // underflowed.
  error = entry / F64(1 << 48) + 2.0 * least_positive
  ranges = per_axis(axis => {
    (origin, speed) = (ray.origin[axis], ray.direction[axis])
    x = if speed == 0.0 { origin } else { origin + entry * speed }
    spread = if speed == 0.0 { 0.0 } else { error * speed.abs() + 2.0 * grid.cell_size }

    // After an overflow, it could be anywhere.
    if x.is_finite() {
      (grid.position(axis, x - spread), grid.position(axis, x + spread))
    } else {
      (0.0, F64(radius))
    }
  })

  var probe = Probe {
    courses: per_axis(
      axis => Course(ranges[axis].0, ranges[axis].1, top_speed / ray.direction[axis])
    ),
    start: if entry.is_finite() { entry - error } else { 0.0 },
    top_speed,
    reach: -1.0,
  }

  if ranges.all(((low, high)) => low <= F64(radius) and high >= 0.0) {
    probe.end_at(ray.reach, grid)
  }

  probe
}

// Stops the probe at a t of the ray's.
pub inline fn Probe.end_at(edit self, t: F64, grid: Grid) {
  @reach = F32((t - @start) * @top_speed * grid.cells_per_unit)
}

// Whether the probe goes as far as a box that it enters at `entry`.
pub inline fn Probe.reaches(self, entry: F32) -> Bool { entry <= @reach * leeway }

// The stretch of a probe that's inside a box.
pub data Window { entry: F32, exit: F32 }

pub inline fn Probe.window(self) -> Window { Window { entry: 0.0, exit: @reach } }

pub inline fn Probe.window_in(self, box: GridBox) -> Window {
  var window = @window()
  for axis in 0..3 {
    window = @courses[axis].narrowed(window, box.spans[axis].low, box.spans[axis].high)
  }

  window
}

// Returns the stretch of a window where the ray is from one cell to another.
inline fn Course.narrowed(self, window: Window, low: i32, high: i32) -> Window {
  // A cell is within 1.5 × 2^30 of any Edge, so this only wraps in a lane that has no child. Such a
  // lane holds stray bytes, and is dropped afterward.
  to_low = F32(low -% @above) * @pace
  to_high = F32(high -% (@below - 1)) * @pace
  Window {
    entry: greater(window.entry, lesser(to_low, to_high)),
    exit: lesser(window.exit, greater(to_low, to_high)),
  }
}

// A window for each lane.
pub data Windows { entries: [F32; fan_out], exits: [F32; fan_out] }

pub inline fn Windows.new(window: Window) -> Windows {
  Windows { entries: [window.entry; fan_out], exits: [window.exit; fan_out] }
}

pub inline fn Windows.at(self, lane: Lane) -> Window {
  Window { entry: @entries[lane], exit: @exits[lane] }
}

// Returns the lanes whose boxes the ray may touch.
pub inline fn Windows.open(self) -> Lanes {
  Lanes.matching(lane => @entries[lane] <= @exits[lane] * leeway)
}

// Narrows each window to where the probe is from one cell to another, along an axis.
pub inline fn Probe.narrow(self, edit windows: Windows, axis: Axis, low: Cells, high: Cells) {
  course = @courses[axis]
  for lane in 0..fan_out {
    window = course.narrowed(windows.at(lane), low[lane], high[lane])
    (windows.entries[lane], windows.exits[lane]) = (window.entry, window.exit)
  }
}

// Starting from the parent's window has the same effect as clipping the boxes to the parent.
pub inline fn Probe.cross(self, row: Row, parent: Window) -> Windows {
  var windows = Windows(parent)
  for axis in 0..3 { @narrow(edit windows, axis, row.low[axis], row.high[axis]) }
  windows
}
