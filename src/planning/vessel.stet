// How the vessel sails an extra pass, and how long that takes.
import json { Json }
import ../cable { Cable, Mix, Offset, Range }
import ../grid { Cell, CellSize, Grid, Metres }
import ./rates { Pace, Rate, Ticks, is_below, is_within }

// A pass follows lanes, which are rows or columns, and each cell of a lane is a step.
pub type Direction = along_rows | along_columns
pub Direction is Json

pub fn Direction.lanes(self, grid: Grid) -> Size {
  match self {
    :along_rows => grid.rows
    :along_columns => grid.columns
  }
}

pub fn Direction.steps(self, grid: Grid) -> Size {
  match self {
    :along_rows => grid.columns
    :along_columns => grid.rows
  }
}

pub fn Direction.cell(self, lane: Size, step: Size) -> Cell {
  match self {
    :along_rows => Cell { column: step, row: lane }
    :along_columns => Cell { column: lane, row: step }
  }
}

pub fn Direction.lane_width(self, grid: Grid) -> CellSize {
  match self {
    :along_rows => grid.cell_height
    :along_columns => grid.cell_width
  }
}

pub fn Direction.step_length(self, grid: Grid) -> CellSize {
  match self {
    :along_rows => grid.cell_width
    :along_columns => grid.cell_height
  }
}

// Forward is towards higher x or y.
pub type Heading = forward | backward
pub Heading is Json

pub type Drift = Metres where -50_000 <= it <= 50_000

// The cable as it's towed. `length` is its last channel's offset, and `tail_drift` is how far its
// tail is pushed towards higher lanes. If there's a `heading`, no other may be sailed.
pub data Tow { cable: Cable, length: Offset, tail_drift: Drift = 0, heading: Heading? = none }
  where cable.far_from <= length

pub fn Tow.allows(self, heading: Heading) -> Bool { (@heading else heading) == heading }

// The offsets at which a range begins and ends.
pub fn Tow.ends_of(self, range: Range) -> (Offset, Offset) {
  match range {
    :near => (0, @cable.middle_from)
    :middle => (@cable.middle_from, @cable.far_from)
    :far => (@cable.far_from, @length)
  }
}

pub type Knots = Decimal(2) where 0 < it <= 100
pub type TurnMinutes = Int where 1 <= it <= 10_000
pub type Swath = Metres where 0 < it <= 100_000

// A pass covers a strip that's `swath` wide, and gives each cell in it the readings in `adds`.
// Without a `tow`, the strip is taken to lie under the vessel.
pub data Vessel {
  knots: Knots,
  turn_minutes: TurnMinutes,
  swath: Swath,
  adds: Mix,
  tow: Tow? = none,
}

// How many whole lanes fit under the swath, whether or not the grid has as many.
pub fn Vessel.block(self, grid: Grid, direction: Direction) -> Size {
  spec width = if direction is :along_rows { grid.cell_height.units } else { grid.cell_width.units }
  claim result * width <= @swath.units < (result + 1) * width

  @swath.units / direction.lane_width(grid).units
}

// How many of the grid's lanes a pass with no cable covers.
pub fn Vessel.lanes(self, grid: Grid, direction: Direction) -> Size {
  claim @can_cover(grid, direction, result) and not @can_cover(grid, direction, result + 1)

  min(@block(grid, direction), direction.lanes(grid))
}

// A tick is the time to sail a third of a millimetre. A knot is 1,852 m an hour, so each hundredth
// of a knot makes exactly 926 of them a minute.
const ticks_per_millimetre = 3

fn Vessel.ticks_per_minute(self) -> Ticks {
  claim result * parts_per_tick == @parts_per_minute()

  926 * @knots.units
}

pub fn Vessel.pace(self, grid: Grid, direction: Direction) -> Pace {
  claim every cells: Size {
    (result.turn + cells * result.per_cell) * parts_per_tick == @time_for(grid, direction, cells)
  }

  Pace {
    turn: @turn_minutes * @ticks_per_minute(),
    per_cell: direction.step_length(grid).units * ticks_per_millimetre,
  }
}

pub fn Vessel.minutes(self, rate: Rate) -> F64 { F64(rate.ticks) / F64(@ticks_per_minute()) }

pub data Point is Json { x: Metres, y: Metres }

// Where the middle of a block of lanes crosses the edge before a step, to the millimetre below.
pub fn Direction.point(self, grid: Grid, first_lane: Int, end_lane: Int, step: Int) -> Point {
  along: Metres = @step_length(grid) * step
  across: Metres = (@lane_width(grid) * (first_lane + end_lane)).div(2, :floor)
  match self {
    :along_rows => Point { x: grid.origin_x + along, y: grid.origin_y + across }
    :along_columns => Point { x: grid.origin_x + across, y: grid.origin_y + along }
  }
}

// ## What the claims mean
// These go by the lengths and the speed themselves, and share nothing with the code above.

// The grid has this many lanes, and they all fit under the swath.
pub spec fn Vessel.can_cover(self, grid: Grid, direction: Direction, lanes: Int) -> Bool {
  match direction {
    :along_rows => lanes <= grid.rows and lanes * grid.cell_height.units <= @swath.units
    :along_columns => lanes <= grid.columns and lanes * grid.cell_width.units <= @swath.units
  }
}

// To keep them whole, the claims count time in parts of a minute. A minute has as many parts as the
// millimetres that the vessel sails in a hundred hours, since knots are in hundredths.
spec fn Vessel.parts_per_minute(self) -> Int { @knots.units * 1852 * 1000 }

pub const parts_per_tick = 2000

// The time for a turn, and then for sailing the length of this many cells.
pub spec fn Vessel.time_for(self, grid: Grid, direction: Direction, cells: Int) -> Int {
  millimetres = match direction {
    :along_rows => cells * grid.cell_width.units
    :along_columns => cells * grid.cell_height.units
  }

  @turn_minutes * @parts_per_minute() + millimetres * 100 * 60
}

// ## Lemmas

// Rates compare alike in ticks and in parts of a minute.
pub proof fn in_parts(
  gain: Int,
  most: Int,
  cells: Int,
  pace: Pace,
  rate: Rate,
  rate_time: Int,
  time: Int,
) {
  require gain <= most and rate_time == rate.ticks * parts_per_tick
  require time == (pace.turn + cells * pace.per_cell) * parts_per_tick
  claim if is_within(most, cells, pace, rate) { gain * rate_time <= rate.gain * time }
  claim if is_below(most, cells, pace, rate) { gain * rate_time < rate.gain * time }
}
