// The caller's parts, as the grid sees them.
import ./geometry { Bounds }
import ./grid { Grid, GridBox, first_cell }
import ./row { Lane, Row, fan_out }

pub data Model { parts: [Bounds], grid: Grid }

// The cells that cover a part.
pub spec fn Model.cells(self, number: Int) -> GridBox {
  opaque

  claim if 0 <= number < @parts.size { @grid.is_covered(@parts[number], result) }

  if 0 <= number < @parts.size { @grid.covering(@parts[number]) } else { first_cell }
}

pub spec fn Model.cells_of(self, numbers: [Int]) -> [GridBox] {
  claim result.size == numbers.size and every i, box in result { box == @cells(numbers[i]) }

  numbers.map(number => @cells(number))
}

pub spec fn Model.is_in(self, row: Row, lane: Lane, number: Int) -> Bool {
  0 <= number < @parts.size and row.has(lane, @cells(number))
}

// Returns the cells that cover some parts. A lane with no part gets a copy of the last one.
pub inline fn Model.boxes(self, count: Size, number_at: pure fn(Size) -> Int) -> Row {
  require 1 <= count <= fan_out

  claim every lane in 0..fan_out { @is_in(result, lane, number_at(min(lane, count - 1))) }

  var lows = [[0.0; fan_out]; 3], highs = [[0.0; fan_out]; 3]
  for lane in 0..fan_out {
    invariant every done in 0..lane {
      number = number_at(min(done, count - 1))
      0 <= number < @parts.size and every axis in 0..3 {
        identical(lows[axis][done], @parts[number].low[axis])
          and identical(highs[axis][done], @parts[number].high[axis])
      }
    }

    part = @parts[number_at(min(lane, count - 1))]
    for axis in 0..3 {
      (lows[axis][lane], highs[axis][lane]) = (part.low[axis], part.high[axis])
    }
  }

  var row = Row {}
  has_x = @grid.try_spans(0, lows[0], highs[0], edit row.low[0], edit row.high[0])
  has_y = @grid.try_spans(1, lows[1], highs[1], edit row.low[1], edit row.high[1])
  has_z = @grid.try_spans(2, lows[2], highs[2], edit row.low[2], edit row.high[2])
  if has_x & has_y & has_z { return row }

  var numbers = [0; fan_out]
  for lane in 0..fan_out { numbers[lane] = number_at(min(lane, count - 1)) }
  @boxes_one_by_one(numbers)
}

fn Model.boxes_one_by_one(self, numbers: [Int; fan_out]) -> Row {
  claim every lane in 0..fan_out { @is_in(result, lane, numbers[lane]) }

  var row = Row {}
  for lane, number in numbers {
    invariant every done in 0..lane { @is_in(row, done, numbers[done]) }

    row.put(lane, @grid.covering(@parts[number]))
  }

  row
}
