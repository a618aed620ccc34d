// Why testing a ray in 32 bits loses no box that it meets in 64.
part of probe

// If the probe is in some cells, each lane that surrounds those is open, and still has that point.
pub proof fn Probe.keeps_lane(
  self,
  row: Row,
  parent: Window,
  lane: Lane,
  box: GridBox,
  progress: Progress,
) {
  require @is_in(box, progress), parent.holds(progress), row.surrounds(lane, box)

  claim @cross(row, parent).at(lane).holds(progress) and @cross(row, parent).open().has(lane)

  @keeps_point(
    parent,
    per_axis(axis => row.low[axis][lane]),
    per_axis(axis => row.high[axis][lane]),
    box,
    progress,
  )
  @cross(row, parent).at(lane).stays_open(progress)
}

pub proof fn Probe.keeps_root(self, root: GridBox, box: GridBox, progress: Progress) {
  require @is_in(box, progress), root.contains(box)

  claim @window_in(root).holds(progress)

  @keeps_point(@window(), root.corner(), per_axis(axis => root.spans[axis].high), box, progress)
}

proof fn Probe.keeps_point(
  self,
  window: Window,
  low: [i32; 3],
  high: [i32; 3],
  box: GridBox,
  progress: Progress,
) {
  require @is_in(box, progress), window.holds(progress)
  require every axis in 0..3 { box.spans[axis].is_between(low[axis], high[axis]) }

  claim @narrowed(window, low, high).holds(progress)

  after_x = @courses[0].narrowed(window, low[0], high[0])
  after_y = @courses[1].narrowed(after_x, low[1], high[1])
  @courses[0].keeps_point(window, low[0], high[0], box.spans[0], progress)
  @courses[1].keeps_point(after_x, low[1], high[1], box.spans[1], progress)
  @courses[2].keeps_point(after_y, low[2], high[2], box.spans[2], progress)
}

proof fn Course.keeps_point(
  self,
  window: Window,
  low: i32,
  high: i32,
  span: Span,
  progress: Progress,
) {
  require @is_in(span, progress), window.holds(progress), span.is_between(low, high)

  claim @narrowed(window, low, high).holds(progress)

  // So the wrapping sums are the true distances.
  @never_wraps(low, high)
  (to_low, to_high) = (low -% @above, high -% (@below - 1))
  if @pace > 0.0 {
    entry_is_early(to_low, Int(span.low) - @above, @pace, progress)
    exit_is_late(to_high, Int(span.high) + 1 - @below, @pace, progress)
    window.holds_between(F32(to_low) * @pace, F32(to_high) * @pace, progress)
  } else {
    entry_is_early(to_high, Int(span.high) + 1 - @below, @pace, progress)
    exit_is_late(to_low, Int(span.low) - @above, @pace, progress)
    window.holds_between(F32(to_high) * @pace, F32(to_low) * @pace, progress)
  }
}

proof fn Window.holds_between(self, entry: F32, exit: F32, progress: Progress) {
  require @holds(progress), Window { entry, exit }.holds(progress)

  claim @between(entry, exit).holds(progress) and @between(exit, entry).holds(progress)

  prove if exit <= entry {
    F64(exit) <= F64(entry)
  } else {
    entry < exit and F64(entry) <= F64(exit)
  }
}

// The distance from any Edge to any cell fits an i32.
proof fn Course.never_wraps(self, low: i32, high: i32) {
  require 0 <= low <= high < 1 << grid_bits

  claim low -% @above == Int(low) - @above and high -% (@below - 1) == Int(high) + 1 - @below
}

// In these, `outer` is the distance to a lane's face, and `inner` to that of a box inside it.
proof fn entry_is_early(outer: i32, inner: Int, pace: F32, progress: Progress) {
  require 1.0 <= F64(pace).abs() <= slowest,
    inner.abs() < 1 << 31,
    if pace > 0.0 { outer <= inner } else { outer >= inner }
  require F64(inner) * F64(pace) <= progress * (1.0 + doubt)

  claim F64(F32(outer) * pace) <= progress * (1.0 + 3.0 * doubt)

  prove F64(outer) * F64(pace) <= F64(inner) * F64(pace)

  product_is_close(outer, pace)
}

proof fn exit_is_late(outer: i32, inner: Int, pace: F32, progress: Progress) {
  require 1.0 <= F64(pace).abs() <= slowest,
    inner.abs() < 1 << 31,
    if pace > 0.0 { outer >= inner } else { outer <= inner }
  require progress * (1.0 - doubt) <= F64(inner) * F64(pace)

  claim progress * (1.0 - 3.0 * doubt) <= F64(F32(outer) * pace)

  prove F64(outer) * F64(pace) >= F64(inner) * F64(pace)
}

// It has two roundings of 2^-24.
proof fn product_is_close(distance: i32, pace: F32) {
  require 1.0 <= F64(pace).abs() <= slowest

  spec exact = F64(distance) * F64(pace)
  claim (F64(F32(distance) * pace) - exact).abs() <= 1.1 * doubt * exact.abs()
}

proof fn Window.stays_open(self, progress: Progress) {
  require @holds(progress)

  claim @is_open()
}
