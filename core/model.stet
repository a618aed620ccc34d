// The caller's parts, as the grid sees them.
import ./geometry { Bounds }
import ./grid { Grid }
import ./row { Row, fan_out }

pub data Model { parts: [Bounds], grid: Grid }

// Returns the cells that cover some parts. A lane with no part gets a copy of the last one.
pub inline fn Model.boxes(self, count: Size, number_at: fn(Size) -> Int) -> Row {
  require 1 <= count <= fan_out

  var lows = [[0.0; fan_out]; 3], highs = [[0.0; fan_out]; 3]
  for lane in 0..fan_out {
    part = @parts[number_at(min(lane, count - 1))]
    for axis in 0..3 {
      (lows[axis][lane], highs[axis][lane]) = (part.low[axis], part.high[axis])
    }
  }

  var row = Row {}
  for axis in 0..3 {
    for lane in 0..fan_out {
      row.low[axis][lane] = @grid.last_cell_at(axis, lows[axis][lane])
    }

    // A part that ends on a cell's edge doesn't spill into the next, which would cost a whole step.
    for lane in 0..fan_out {
      row.high[axis][lane] = max(row.low[axis][lane], @grid.first_cell_at(axis, highs[axis][lane]))
    }
  }

  row
}
