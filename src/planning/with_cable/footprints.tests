import random
import ../../cable { Cable, Mix }
import ../../drawings { Side, grid_of }
import ../rates { Rate, Span }
import ../vessel { Drift }
import ./strips { Sailed, random_towing }

fn has_cell(area: Area?, column: Int, row: Int) -> Bool {
  Area { first, last } = area else return false
  first.column <= column <= last.column and first.row <= row <= last.row
}

test "a range covers the cells that both of its ends hold, and each channel between holds them" (
  columns: Side,
  rows: Side,
  direction: Direction,
  heading: Heading,
  seed: u32,
) {
  var rng = random.new(seed)
  (vessel, tow) = random_towing(edit rng)
  grid = grid_of(columns, rows)
  block = vessel.block(grid, direction)
  if block == 0 {
    expect not can_cover_a_cell(grid, vessel, tow, direction)
    return
  }

  for lane in -9..9 {
    low = rng.below(14) - 7
    line = Sailed { direction, heading, lane, low, high: low + 1 + rng.below(14) }
    span = Span { start: line.low, end: line.high, rate: Rate { gain: 0, ticks: 1 } }
    course = Course { direction, heading, first_lane: lane, end_lane: lane + block, span }
    offset = rng.below(tow.length.units + 1)
    for range in Range.all {
      area = cover(course, range, grid, vessel, tow)
      expect area is none or can_cover_a_cell(grid, vessel, tow, direction)
      for row in 0..=rows {
        for column in 0..=columns {
          is_covered = has_cell(area, column, row)
          expect is_covered
            == (column < columns and row < rows and line.covers(range, column, row, grid, vessel))
          if is_covered and tow.cable.range_at(Offset.units(offset)) == range {
            expect line.strip_holds(offset, column, row, grid, vessel)
          }
        }
      }
    }
  }
}

test "a millimetre more of drift can leave no range a whole lane" {
  grid = Grid { ..grid_of(4, 3), cell_width: 1000, cell_height: 100 }
  tail_drift: Drift = each(600, -600, 600.001, -600.001)
  tow = Tow { cable: Cable { middle_from: 2000, far_from: 4000 }, length: 6000, tail_drift }
  vessel = Vessel {
    knots: 5,
    turn_minutes: 90,
    swath: 200,
    adds: Mix { near: 1, middle: 1, far: 1 },
    tow,
  }

  expect can_cover_a_cell(grid, vessel, tow, :along_rows) == (-600 <= tail_drift <= 600)
}
