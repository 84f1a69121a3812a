// What a line covers when a cable is towed, and what it means for one to be the best. Only claims
// use this. It goes by the lengths themselves, and shares nothing with the search.
part proofs/cable_spec

import ../../cable { Mix, Range }
import ../../gaps { Gaps, less }
import ../../grid { Area, Grid }
import ../courses { Course }
import ../rates { Rate }
import ../vessel { Direction, Heading, Tow, Vessel, parts_per_tick }
import ./extents { Extent }

// The vessel sails the length of `steps`, down the middle of `lanes`. Both may be off the grid.
pub spec data Line { direction: Direction, heading: Heading, lanes: Extent, steps: Extent }

pub spec fn line_of(course: Course) -> Line {
  Line {
    direction: course.direction,
    heading: course.heading,
    lanes: Extent { first: course.first_lane, end: course.end_lane },
    steps: Extent { first: course.span.start, end: course.span.end },
  }
}

// A cell's size along the line and across it, in millimetres.
spec fn Line.cell_length(self, grid: Grid) -> Int {
  if @direction is :along_rows { grid.cell_width.units } else { grid.cell_height.units }
}

spec fn Line.cell_breadth(self, grid: Grid) -> Int {
  if @direction is :along_rows { grid.cell_height.units } else { grid.cell_width.units }
}

// The line's block has as many whole lanes as fit under the swath.
pub spec fn Line.fills_swath(self, grid: Grid, vessel: Vessel) -> Bool {
  @lanes.size() * @cell_breadth(grid)
    <= vessel.swath.units
    < (@lanes.size() + 1) * @cell_breadth(grid)
}

// The channel at this offset sweeps the whole length of a step. Lengths are doubled.
pub spec fn Line.holds_step(self, offset: Int, step: Int, grid: Grid) -> Bool {
  length = 2 * @cell_length(grid)
  astern = if @heading is :forward { -offset } else { offset }
  @steps.first * length + astern <= step * length
    and (step + 1) * length <= @steps.end * length + astern
}

// It sweeps the whole width of a lane. Lengths are multiplied by twice the cable's.
pub spec fn Line.holds_lane(
  self,
  offset: Int,
  lane: Int,
  grid: Grid,
  vessel: Vessel,
  tow: Tow,
) -> Bool {
  (half_lane, half_swath) =
    (@cell_breadth(grid) * tow.length.units, vessel.swath.units * tow.length.units)
  middle = (@lanes.first + @lanes.end) * half_lane + tow.tail_drift.units * offset
  middle - half_swath <= 2 * lane * half_lane and 2 * (lane + 1) * half_lane <= middle + half_swath
}

pub spec fn Line.strip_holds(
  self,
  offset: Int,
  lane: Int,
  step: Int,
  grid: Grid,
  vessel: Vessel,
  tow: Tow,
) -> Bool {
  @holds_lane(offset, lane, grid, vessel, tow) and @holds_step(offset, step, grid)
}

pub spec fn first_offset(range: Range, tow: Tow) -> Int {
  match range {
    :near => 0
    :middle => tow.cable.middle_from.units
    :far => tow.cable.far_from.units
  }
}

pub spec fn last_offset(range: Range, tow: Tow) -> Int {
  match range {
    :near => tow.cable.middle_from.units
    :middle => tow.cable.far_from.units
    :far => tow.length.units
  }
}

// The strips of both of the range's ends hold the whole cell.
pub spec fn Line.covers(
  self,
  range: Range,
  lane: Int,
  step: Int,
  grid: Grid,
  vessel: Vessel,
  tow: Tow,
) -> Bool {
  opaque
  @strip_holds(first_offset(range, tow), lane, step, grid, vessel, tow)
    and @strip_holds(last_offset(range, tow), lane, step, grid, vessel, tow)
}

pub spec fn Line.covers_cell(
  self,
  range: Range,
  column: Int,
  row: Int,
  grid: Grid,
  vessel: Vessel,
  tow: Tow,
) -> Bool {
  (lane, step) = if @direction is :along_rows { (row, column) } else { (column, row) }
  0 <= column < grid.columns
    and 0 <= row < grid.rows
    and @covers(range, lane, step, grid, vessel, tow)
}

spec fn has(area: Area?, column: Int, row: Int) -> Bool {
  Area { first, last } = area else return false
  first.column <= column <= last.column and first.row <= row <= last.row
}

// The area has just the cells that the range covers, and is none if there are none.
pub spec fn Line.has_cover(
  self,
  range: Range,
  area: Area?,
  grid: Grid,
  vessel: Vessel,
  tow: Tow,
) -> Bool {
  (if area is some(Area { first, last }) {
    first.column <= last.column < grid.columns and first.row <= last.row < grid.rows
  })
    and every column: Int, row: Int {
      has(area, column, row) == @covers_cell(range, column, row, grid, vessel, tow)
    }
}

// No channel of a range misses any part of a cell that the range is credited with.
pub proof fn Line.whole_range_passes_over(
  self,
  range: Range,
  offset: Int,
  lane: Int,
  step: Int,
  grid: Grid,
  vessel: Vessel,
  tow: Tow,
) {
  require @covers(range, lane, step, grid, vessel, tow)
  require first_offset(range, tow) <= offset <= last_offset(range, tow)
  claim @strip_holds(offset, lane, step, grid, vessel, tow)
}

// ## What a line removes

spec fn Line.gain_at(
  self,
  range: Range,
  column: Int,
  row: Int,
  gaps: Gaps,
  vessel: Vessel,
  tow: Tow,
) -> Int {
  if not @covers_cell(range, column, row, gaps.grid, vessel, tow) { return 0 }
  gaps.gain_at(vessel.adds.only(range), column, row)
}

spec fn Line.row_gain(self, range: Range, row: Int, gaps: Gaps, vessel: Vessel, tow: Tow) -> Int {
  opaque
  range_list(0, gaps.grid.columns).sum(column => @gain_at(range, column, row, gaps, vessel, tow))
}

pub spec fn Line.range_gain(self, range: Range, gaps: Gaps, vessel: Vessel, tow: Tow) -> Int {
  opaque
  range_list(0, gaps.grid.rows).sum(row => @row_gain(range, row, gaps, vessel, tow))
}

// The shortfall that the line would remove.
pub spec fn Line.gain(self, gaps: Gaps, vessel: Vessel, tow: Tow) -> Int {
  opaque
  @range_gain(:near, gaps, vessel, tow)
    + @range_gain(:middle, gaps, vessel, tow)
    + @range_gain(:far, gaps, vessel, tow)
}

// The gaps once the cells that one range covers have had its readings.
pub spec fn Line.range_leaves(self, range: Range, gaps: Gaps, vessel: Vessel, tow: Tow) -> Gaps {
  opaque

  claim result.grid == gaps.grid

  grid = gaps.grid
  cells = range_list(0, gaps.cells.size).map(index => {
    lacks = gaps.cells.get(index) else Mix { near: 0, middle: 0, far: 0 }
    is_covered = @covers_cell(range, index % grid.columns, index / grid.columns, grid, vessel, tow)
    if is_covered { less(lacks, vessel.adds.only(range)) } else { lacks }
  })

  Gaps { grid, cells }
}

pub spec fn Line.leaves(self, gaps: Gaps, vessel: Vessel, tow: Tow) -> Gaps {
  after_near = @range_leaves(:near, gaps, vessel, tow)
  @range_leaves(:far, @range_leaves(:middle, after_near, vessel, tow), vessel, tow)
}

// ## Ranking

pub spec fn Line.is_allowed(
  self,
  grid: Grid,
  vessel: Vessel,
  tow: Tow,
  directions: [Direction],
) -> Bool {
  directions.has(@direction)
    and (tow.heading is none or tow.heading == @heading)
    and @steps.size() >= 1
    and @lanes.size() >= 1
    and @fills_swath(grid, vessel)
}

pub spec fn Line.time(self, grid: Grid, vessel: Vessel) -> Int {
  vessel.time_for(grid, @direction, @steps.size())
}

pub spec fn Line.has_rate(self, rate: Rate, gaps: Gaps, vessel: Vessel, tow: Tow) -> Bool {
  rate.gain == @gain(gaps, vessel, tow) and rate.ticks * parts_per_tick == @time(gaps.grid, vessel)
}

// One along rows comes first, and then a forward one, the lowest, the longest, and the lowest end.
pub spec fn Line.wins_tie(self, other: Line) -> Bool {
  if @direction != other.direction { return @direction is :along_rows }
  if @heading != other.heading { return @heading is :forward }
  if @lanes.first != other.lanes.first { return @lanes.first < other.lanes.first }
  if @steps.size() != other.steps.size() { return @steps.size() > other.steps.size() }
  @steps.first <= other.steps.first
}

// The line removes more per minute than the other, or as much and wins the tie.
pub spec fn Line.comes_first(self, other: Line, gaps: Gaps, vessel: Vessel, tow: Tow) -> Bool {
  ours = @gain(gaps, vessel, tow) * other.time(gaps.grid, vessel)
  theirs = other.gain(gaps, vessel, tow) * @time(gaps.grid, vessel)
  ours > theirs or ours == theirs and @wins_tie(other)
}

// The line is allowed, removes something, and comes first of all that are allowed.
pub spec fn Line.is_best(
  self,
  gaps: Gaps,
  vessel: Vessel,
  tow: Tow,
  directions: [Direction],
) -> Bool {
  @is_allowed(gaps.grid, vessel, tow, directions)
    and @gain(gaps, vessel, tow) > 0
    and every other: Course {
      if line_of(other).is_allowed(gaps.grid, vessel, tow, directions) {
        @comes_first(line_of(other), gaps, vessel, tow)
      }
    }
}

pub spec fn nothing_helps(gaps: Gaps, vessel: Vessel, tow: Tow, directions: [Direction]) -> Bool {
  every course: Course {
    if line_of(course).is_allowed(gaps.grid, vessel, tow, directions) {
      line_of(course).gain(gaps, vessel, tow) <= 0
    }
  }
}
