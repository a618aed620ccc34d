// Why a beam that meets a box also meets any box around it.
part of beam

// The beam may be in a box when it has gone this far.
spec fn Beam.is_in(self, box: Bounds, progress: F64) -> Bool {
  0.0 <= progress <= @reach and every axis in 0..3 {
    @courses[axis].is_in(box.low[axis], box.high[axis], progress)
  }
}

spec fn Course.is_in(self, low: F64, high: F64, progress: F64) -> Bool {
  @entry.start.is_finite()
    and @exit.start.is_finite()
    and if @entry.side == 0 {
      @exit.side == 1
        and @entry.pace > 0.0
        and @exit.pace > 0.0
        and not (@entry.progress_at(low) > progress or @exit.progress_at(high) < progress)
    } else {
      @exit.side == 0
        and @entry.pace < 0.0
        and @exit.pace < 0.0
        and not (@entry.progress_at(high) > progress or @exit.progress_at(low) < progress)
    }
}

// So a search doesn't lose a box on the way down to it.
pub proof fn Beam.meets_larger(self, box: Bounds, around: Bounds) {
  claim if @meets(box) and around.contains(box) { @meets(around) }

  prove every progress: F64 {
    if @is_in(box, progress) and around.contains(box) { @is_in(around, progress) }
  } by {
    @is_in_larger(box, around, progress)
  }
}

proof fn Beam.is_in_larger(self, box: Bounds, around: Bounds, progress: F64) {
  require @is_in(box, progress), around.contains(box)

  claim @is_in(around, progress)

  prove every axis in 0..3 {
    @courses[axis].is_in(around.low[axis], around.high[axis], progress)
  } by {
    @courses[axis].entry.keeps_order(around.low[axis], box.low[axis], progress)
    @courses[axis].exit.keeps_order(around.low[axis], box.low[axis], progress)
    @courses[axis].entry.keeps_order(box.high[axis], around.high[axis], progress)
    @courses[axis].exit.keeps_order(box.high[axis], around.high[axis], progress)
  }
}

proof fn Crossing.keeps_order(self, low: F64, high: F64, progress: F64) {
  require low <= high, @start.is_finite(), progress >= 0.0

  claim if @pace > 0.0 and @progress_at(low) > progress { @progress_at(high) > progress }
  claim if @pace > 0.0 and @progress_at(high) < progress { @progress_at(low) < progress }
  claim if @pace < 0.0 and @progress_at(high) > progress { @progress_at(low) > progress }
  claim if @pace < 0.0 and @progress_at(low) < progress { @progress_at(high) < progress }

  prove low * scale <= high * scale
  prove low * scale - @start <= high * scale - @start
}
