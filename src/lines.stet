// What a line covers when a cable is towed, and what it means for one to be the best. Only claims
// use this. It goes by the lengths themselves, and shares nothing with the search.
import ./cable { Range }
import ./grid { Grid }
import ./ranking { Extent }
import ./vessel { Direction, Heading, Point, Tow, Vessel }

// The vessel sails the length of `steps`, down the middle of `lanes`. Both may be off the grid.
pub spec data Line { direction: Direction, heading: Heading, lanes: Extent, steps: Extent }

// A cell's size along the line and across it, in millimetres.
spec fn Line.cell_length(self, grid: Grid) -> Int {
  if @direction is :along_rows { grid.cell_width.units } else { grid.cell_height.units }
}

spec fn Line.cell_breadth(self, grid: Grid) -> Int {
  if @direction is :along_rows { grid.cell_height.units } else { grid.cell_width.units }
}

// The line's block has as many whole lanes as fit under the swath.
pub spec fn Line.fills_swath(self, grid: Grid, vessel: Vessel) -> Bool {
  @lanes.size() * @cell_breadth(grid)
    <= vessel.swath.units
    < (@lanes.size() + 1) * @cell_breadth(grid)
}

// The channel at this offset sweeps the whole length of a step. Lengths are doubled.
pub spec fn Line.holds_step(self, offset: Int, step: Int, grid: Grid) -> Bool {
  length = 2 * @cell_length(grid)
  astern = if @heading is :forward { -offset } else { offset }
  @steps.first * length + astern <= step * length
    and (step + 1) * length <= @steps.end * length + astern
}

// It sweeps the whole width of a lane. Lengths are multiplied by twice the cable's.
pub spec fn Line.holds_lane(
  self,
  offset: Int,
  lane: Int,
  grid: Grid,
  vessel: Vessel,
  tow: Tow,
) -> Bool {
  (half_lane, half_swath) =
    (@cell_breadth(grid) * tow.length.units, vessel.swath.units * tow.length.units)
  middle = (@lanes.first + @lanes.end) * half_lane + tow.tail_drift.units * offset
  middle - half_swath <= 2 * lane * half_lane and 2 * (lane + 1) * half_lane <= middle + half_swath
}

pub spec fn Line.strip_holds(
  self,
  offset: Int,
  lane: Int,
  step: Int,
  grid: Grid,
  vessel: Vessel,
  tow: Tow,
) -> Bool {
  @holds_lane(offset, lane, grid, vessel, tow) and @holds_step(offset, step, grid)
}

pub spec fn first_offset(range: Range, tow: Tow) -> Int {
  match range {
    :near => 0
    :middle => tow.cable.middle_from.units
    :far => tow.cable.far_from.units
  }
}

pub spec fn last_offset(range: Range, tow: Tow) -> Int {
  match range {
    :near => tow.cable.middle_from.units
    :middle => tow.cable.far_from.units
    :far => tow.length.units
  }
}

// The strips of both of the range's ends hold the whole cell.
pub spec fn Line.covers(
  self,
  range: Range,
  lane: Int,
  step: Int,
  grid: Grid,
  vessel: Vessel,
  tow: Tow,
) -> Bool {
  opaque
  @strip_holds(first_offset(range, tow), lane, step, grid, vessel, tow)
    and @strip_holds(last_offset(range, tow), lane, step, grid, vessel, tow)
}

pub spec fn Line.covers_cell(
  self,
  range: Range,
  column: Int,
  row: Int,
  grid: Grid,
  vessel: Vessel,
  tow: Tow,
) -> Bool {
  (lane, step) = if @direction is :along_rows { (row, column) } else { (column, row) }
  0 <= column < grid.columns
    and 0 <= row < grid.rows
    and @covers(range, lane, step, grid, vessel, tow)
}

// No channel of a range misses any part of a cell that the range is credited with.
pub proof fn Line.whole_range_passes_over(
  self,
  range: Range,
  offset: Int,
  lane: Int,
  step: Int,
  grid: Grid,
  vessel: Vessel,
  tow: Tow,
) {
  require @covers(range, lane, step, grid, vessel, tow)
  require first_offset(range, tow) <= offset <= last_offset(range, tow)
  claim @strip_holds(offset, lane, step, grid, vessel, tow)
}

// The point is on the line at the edge before this step, or is half a millimetre below it.
pub spec fn Line.passes(self, point: Point, step: Int, grid: Grid) -> Bool {
  (x, y) = (point.x.units - grid.origin_x.units, point.y.units - grid.origin_y.units)
  (along, across) = if @direction is :along_rows { (x, y) } else { (y, x) }
  along == step * @cell_length(grid)
    and 0 <= (@lanes.first + @lanes.end) * @cell_breadth(grid) - 2 * across <= 1
}
