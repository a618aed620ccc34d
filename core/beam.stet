// Tests a ray against a row of plain boxes. Rounding can add a hit here, but can't lose one.
//
// A probe's margin is a cell of the model's grid. A beam's only depends on how far away each box
// is, so one far box does no harm to the tests of others.
//
// Progress is measured along the axis on which the ray moves fastest, so it doesn't depend on the
// length of the ray's direction.

part proofs/beam

import ./geometry { Axis, Bounds, Ray, greater, lesser, per_axis }
import ./plain_row { PlainRow }
import ./row { Coordinates, Lane, Lanes, fan_out }

// Coordinates are scaled by this, so that no distance overflows, even with its leeway.
const scale = 0.25

// This makes up for anything that underflows.
const margin = F64.smallest_normal()

const least_positive = 5e-324

// An entry or an exit has five roundings of 2^-53, counting one in `Ray.between`.
const leeway = 1.0 / F64(1 << 49)

// The ray gets to one side of a box when its progress is the side's distance from `start`, times
// `pace`. `side` is 0 for the lows, and 1 for the highs.
data Crossing { side: Int where 0 <= it <= 1, start: F64, pace: F64 }

inline fn Crossing.progress_at(self, coordinate: F64) -> F64 {
  (coordinate * scale - @start) * @pace
}

// On one axis, `entry` is never late and `exit` is never early.
data Course { entry: Crossing, exit: Crossing }

inline fn Course.new(origin: F64, speed: F64, top_speed: F64) -> Course {
  (near_side, sign) = if speed < 0.0 { (1, -1.0) } else { (0, 1.0) }
  pace = top_speed / speed.abs()

  // A pace may only have overflowed. Unless the ray stands still on this axis, it does arrive.
  entry_pace = if speed == 0.0 { pace } else { lesser(pace, F64.max_value()) }
  Course {
    entry: Crossing {
      side: near_side,
      start: origin * scale + sign * margin,
      pace: sign * entry_pace * (1.0 - leeway),
    },
    exit: Crossing {
      side: 1 - near_side,
      start: origin * scale - sign * margin,
      pace: sign * pace * (1.0 + leeway),
    },
  }
}

pub type Beam { courses: [Course; 3], top_speed: F64, reach: F64 = 0.0 }

pub inline fn Beam.new(ray: Ray) -> Beam {
  var top_speed = least_positive
  for speed in ray.direction { top_speed = greater(speed.abs(), top_speed) }
  courses = per_axis(axis => Course(ray.origin[axis], ray.direction[axis], top_speed))
  var beam = Beam { courses, top_speed }
  beam.end_at(ray.reach)
  beam
}

// Stops the beam at a t of the ray's.
inline fn Beam.end_at(edit self, t: F64) { @reach = t * @top_speed * scale + margin }

// Stops the beam a little after a hit. The caller's t for another part may tie with this one or
// beat it only by rounding, so this leaves the same share to spare as a probe does.
pub inline fn Beam.end_after(edit self, t: F64) {
  @end_at(t * (1.0 + 1.0 / F64(1 << 20)) + least_positive)
}

// The beam is between a box's sides on every axis at once, somewhere within its reach.
pub spec fn Beam.meets(self, box: Bounds) -> Bool {
  opaque

  any progress: F64 { @is_in(box, progress) }
}

// The lanes whose boxes a ray may touch, and its progress as it enters each.
pub data Entries { lanes: Lanes, progress: Coordinates }

pub inline fn Beam.cross(self, row: PlainRow) -> Entries {
  claim every lane: Lane {
    if row.get(lane) is some(box) and @meets(box) { result.lanes.has(lane) }
  }

  var entries = [0.0; fan_out], exits = [@reach; fan_out]
  for axis in 0..3 {
    invariant every lane: Lane {
      every progress: F64 {
        if @is_in(row.box(lane), progress) { entries[lane] <= progress <= exits[lane] }
      }
    }

    @courses[axis].narrow(row, axis, edit entries, edit exits)
  }

  Entries { lanes: row.matching(lane => entries[lane] <= exits[lane]), progress: entries }
}

inline fn Course.narrow(
  self,
  row: PlainRow,
  axis: Axis,
  edit entries: Coordinates,
  edit exits: Coordinates,
) {
  claim every lane: Lane {
    every progress: F64 {
      if @is_in(row.sides[0][axis][lane], row.sides[1][axis][lane], progress)
          and (old entries)[lane] <= progress <= (old exits)[lane] {
        entries[lane] <= progress <= exits[lane]
      }
    }
  }

  // A ray that runs along a face gives 0 times infinity. These drop that NaN, as it comes first.
  (near, far) = (row.sides[@entry.side][axis], row.sides[@exit.side][axis])
  for lane in 0..fan_out {
    entries[lane] = greater(@entry.progress_at(near[lane]), entries[lane])
  }

  for lane in 0..fan_out {
    exits[lane] = lesser(@exit.progress_at(far[lane]), exits[lane])
  }
}

// Removes and returns the nearest lane, unless it's beyond the beam's reach.
pub inline fn Entries.pop_nearest(edit self, beam: Beam) -> Lane? {
  var nearest = try @lanes.lowest()
  for lane in @lanes.without(nearest) {
    if @progress[lane] < @progress[nearest] { nearest = lane }
  }

  @lanes = @lanes.without(nearest)
  if @progress[nearest] <= beam.reach { nearest } else { none }
}
