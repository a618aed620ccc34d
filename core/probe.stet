// Tests a ray against a row of boxes at once. Rounding can add a hit here, but can't lose one.
//
// The ray's start is widened to whole cells, so its distance to any face is an exact integer.
// Progress along the ray is measured in cells of the axis on which it moves fastest.

part proofs/probe

import ./geometry { Axis, Ray, greater, lesser, per_axis }
import ./grid { Grid, GridBox }
import ./row { Cells, Lane, Lanes, Row, fan_out }
import ./span { Span, grid_bits }

// This makes up for how entries and exits are rounded, as `Window.stays_open` proves.
const leeway: F32 = 1.0 + 1.0 / F32(1 << 20)

// A ray that's this many times slower on one axis can't cross a cell of it while it's in the grid.
const slowest = F64(1 << 40)

const least_positive = 5e-324

// A ray can start within `radius` cells of the grid's middle, and its distances still fit an i32.
const middle = 1 << (grid_bits - 1)
const radius = 1 << grid_bits

type Edge = i32 where middle - radius <= it <= middle + radius

// On one axis, the ray starts strictly between two cell edges, and takes `pace` to cross a cell.
data Course { below: Edge, above: Edge, pace: F32 }

// The ray starts somewhere from `low` to `high`, which are in cells.
inline fn Course.new(low: F64, high: F64, pace: F64) -> Course {
  claim if 1.0 <= pace.abs() <= slowest {
    (F64(result.pace) - pace).abs() <= 0.51 * doubt * pace.abs()
  }

  Course {
    below: i32((low.ceil() - 1.0).to_int_clamped(middle - radius, middle + radius)),
    above: i32((high.floor() + 1.0).to_int_clamped(middle - radius, middle + radius)),
    pace: F32(pace.clamp(-slowest, slowest)),
  }
}

// `start` is the ray's t where the probe starts, or a little less.
pub type Probe { courses: [Course; 3], start: F64, top_speed: F64, pub readonly reach: F32 = 0.0 }

pub inline fn Probe.new(ray: Ray, grid: Grid) -> Probe {
  var top_speed = least_positive, is_near = true
  cells = per_axis(axis => grid.position(axis, ray.origin[axis]))
  for axis in 0..3 {
    speed = ray.direction[axis].abs()
    top_speed = if speed > top_speed { speed } else { top_speed }
    is_near &= (cells[axis] - F64(middle)).abs() < F64(radius)
  }

  if not is_near { return Probe.from_afar(ray, grid, top_speed) }

  courses = per_axis(axis => Course(cells[axis], cells[axis], top_speed / ray.direction[axis]))
  var probe = Probe { courses, start: 0.0, top_speed }
  probe.end_at(ray.reach, grid)
  probe
}

// Starts the probe where the ray would enter the model, give or take the error in working that out.
fn Probe.from_afar(ray: Ray, grid: Grid, top_speed: F64) -> Probe {
  // Dividing by a tiny speed would overflow. So a slow ray is sped up by a power of two, which is
  // exact. And an axis that's too slow to cross a cell has no say in the entry: if the ray meets
  // the model at all, it's within a cell of it there once the other axes have arrived.
  boost = max(-top_speed.frexp().1, 0)
  speeds = per_axis(axis => ray.direction[axis].ldexp(boost))
  var entry = 0.0
  for axis, speed in speeds {
    if ray.direction[axis].abs() * slowest <= top_speed { continue }
    face = if speed > 0.0 { grid.model.low[axis] } else { grid.model.high[axis] }
    entry = max(entry, (face - ray.origin[axis]) / speed)
  }

  // The entry has three roundings of 2^-53, counting one in `Ray.between`, and may have
  // underflowed.
  error = entry / F64(1 << 48) + 2.0 * least_positive
  ranges = per_axis(axis => {
    (origin, speed) = (ray.origin[axis], speeds[axis])
    x = if speed == 0.0 { origin } else { origin + entry * speed }
    spread = if speed == 0.0 { 0.0 } else { error * speed.abs() + 2.0 * grid.cell_size }

    // Only a distance of over 1e295 can overflow, and then the ray could be anywhere.
    if x.is_finite() {
      (grid.position(axis, x - spread), grid.position(axis, x + spread))
    } else {
      (0.0, F64(radius))
    }
  })

  var probe = Probe {
    courses: per_axis(
      axis => Course(ranges[axis].0, ranges[axis].1, top_speed / ray.direction[axis])
    ),
    start: if entry.is_finite() { min((entry - error).ldexp(boost), F64.max_value()) } else { 0.0 },
    top_speed,
    reach: -1.0,
  }

  if ranges.all(((low, high)) => low <= F64(radius) and high >= 0.0) {
    probe.end_at(ray.reach, grid)
  }

  probe
}

// Stops the probe at a t of the ray's.
pub inline fn Probe.end_at(edit self, t: F64, grid: Grid) {
  @reach = F32((t - @start) * @top_speed * grid.cells_per_unit)
}

// How fast the probe moves along an axis, where its fastest is 1.
pub inline fn Probe.speed(self, axis: Axis) -> F64 { 1.0 / F64(@courses[axis].pace).abs() }

// Whether the probe goes as far as a box that it enters at `entry`.
pub inline fn Probe.reaches(self, entry: F32) -> Bool { Window { entry, exit: @reach }.is_open() }

// How far a probe has gone, in cells.
pub type Progress = F64 where it == 0.0 or 1e-30 <= it <= 1e30

// A pace or a reach may be off by this share of itself, which is twice what storing it in an F32
// does.
const doubt = 1.0 / F64(1 << 23)

// The probe may be in a box when it has gone this far. This is in 64 bits, and nothing wraps.
pub spec fn Probe.is_in(self, box: GridBox, progress: Progress) -> Bool {
  progress * (1.0 - doubt) <= F64(@reach)
    and every axis in 0..3 { @courses[axis].is_in(box.spans[axis], progress) }
}

spec fn Course.is_in(self, span: Span, progress: Progress) -> Bool {
  to_low = F64(Int(span.low) - @above) * F64(@pace)
  to_high = F64(Int(span.high) + 1 - @below) * F64(@pace)
  (entry, exit) = if @pace > 0.0 { (to_low, to_high) } else { (to_high, to_low) }
  1.0 <= F64(@pace).abs() <= slowest
    and entry <= progress * (1.0 + doubt)
    and progress * (1.0 - doubt) <= exit
}

// The stretch of a probe that's inside a box.
pub data Window { entry: F32, exit: F32 }

// A window has this point of the probe, but for how its ends were rounded.
pub spec fn Window.holds(self, progress: Progress) -> Bool {
  opaque

  F64(@entry) <= progress * (1.0 + 3.0 * doubt) and progress * (1.0 - 3.0 * doubt) <= F64(@exit)
}

pub inline fn Probe.window(self) -> Window { Window { entry: 0.0, exit: @reach } }

pub inline fn Probe.window_in(self, box: GridBox) -> Window {
  @narrowed(@window(), box.corner(), per_axis(axis => box.spans[axis].high))
}

inline fn Probe.narrowed(self, window: Window, low: [i32; 3], high: [i32; 3]) -> Window {
  [x, y, z] = @courses
  z.narrowed(y.narrowed(x.narrowed(window, low[0], high[0]), low[1], high[1]), low[2], high[2])
}

// Returns the stretch of a window where the ray is from one cell to another.
inline fn Course.narrowed(self, window: Window, low: i32, high: i32) -> Window {
  // This only wraps in a lane that has no child, as `Course.never_wraps` proves. Such a lane holds
  // stray bytes, and is dropped afterward.
  to_low = F32(low -% @above) * @pace
  to_high = F32(high -% (@below - 1)) * @pace
  window.between(to_low, to_high)
}

inline fn Window.between(self, a: F32, b: F32) -> Window {
  Window { entry: greater(@entry, lesser(a, b)), exit: lesser(@exit, greater(a, b)) }
}

inline fn Window.is_open(self) -> Bool { @entry <= @exit * leeway }

// A window for each lane.
pub data Windows { entries: [F32; fan_out], exits: [F32; fan_out] }

pub inline fn Windows.new(window: Window) -> Windows {
  Windows { entries: [window.entry; fan_out], exits: [window.exit; fan_out] }
}

pub inline fn Windows.at(self, lane: Lane) -> Window {
  Window { entry: @entries[lane], exit: @exits[lane] }
}

// Returns the lanes whose boxes the ray may touch.
pub inline fn Windows.open(self) -> Lanes {
  claim every lane in 0..fan_out { result.has(lane) == @at(lane).is_open() }

  Lanes.matching(lane => @at(lane).is_open())
}

// Narrows each window to where the probe is from one cell to another, along an axis.
pub inline fn Probe.narrow(self, edit windows: Windows, axis: Axis, low: Cells, high: Cells) {
  claim every lane in 0..fan_out {
    identical(
      windows.at(lane),
      @courses[axis].narrowed((old windows).at(lane), low[lane], high[lane]),
    )
  }

  course = @courses[axis]
  for lane in 0..fan_out {
    window = course.narrowed(windows.at(lane), low[lane], high[lane])
    (windows.entries[lane], windows.exits[lane]) = (window.entry, window.exit)
  }
}

// Starting from the parent's window has the same effect as clipping the boxes to the parent.
pub inline fn Probe.cross(self, row: Row, parent: Window) -> Windows {
  claim every lane in 0..fan_out {
    identical(
      result.at(lane),
      @narrowed(
        parent,
        per_axis(axis => row.low[axis][lane]),
        per_axis(axis => row.high[axis][lane]),
      ),
    )
  }

  var windows = Windows(parent)
  @narrow(edit windows, 0, row.low[0], row.high[0])
  @narrow(edit windows, 1, row.low[1], row.high[1])
  @narrow(edit windows, 2, row.low[2], row.high[2])
  windows
}
