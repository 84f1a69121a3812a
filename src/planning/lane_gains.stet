// What some extra readings would gain along a lane, which both searches keep as running totals.
import ../cable { Mix }
import ../gaps { Gaps }
import ../grid { Area }
import ./specs/extents { Extent, lanes_of, steps_of }
import ./vessel { Direction }

// Adds a lane's gains to a line's running totals, or with a sign of -1 takes them out.
pub fn add_lane(
  edit totals: [Int],
  gaps: Gaps,
  adds: Mix,
  direction: Direction,
  lane: Size,
  sign: Int,
) {
  require totals.size == direction.steps(gaps.grid) + 1 and (sign == 1 or sign == -1)
  claim every n in 0..totals.size {
    totals[n] == (old totals)[n] + sign * lane_gain(gaps, adds, direction, lane, 0, n)
  }

  var gain = 0
  for step in 0..direction.steps(gaps.grid) {
    invariant gain == lane_gain(gaps, adds, direction, lane, 0, step)
    invariant every n in 0..totals.size {
      totals[n]
        == (old totals)[n]
          + if n <= step { sign * lane_gain(gaps, adds, direction, lane, 0, n) } else { 0 }
    }

    gain += gaps.at(direction.cell(lane, step)).filled_by(adds).total()
    totals[step + 1] += sign * gain
  }
}

// ## What the claims mean

pub spec fn lane_gain(
  gaps: Gaps,
  adds: Mix,
  direction: Direction,
  lane: Int,
  start: Int,
  end: Int,
) -> Int {
  range_list(start, end).sum(step => match direction {
    :along_rows => gaps.gain_at(adds, column: step, row: lane)
    :along_columns => gaps.gain_at(adds, column: lane, row: step)
  })
}

// The shortfall that a pass over these lanes and steps would remove.
pub spec fn gain_of(
  gaps: Gaps,
  adds: Mix,
  direction: Direction,
  first_lane: Int,
  end_lane: Int,
  start: Int,
  end: Int,
) -> Int {
  range_list(first_lane, end_lane).sum(lane => lane_gain(gaps, adds, direction, lane, start, end))
}

// ## Lemmas

// A span's gain is the difference of two running totals.
pub proof fn split_gain(
  gaps: Gaps,
  adds: Mix,
  direction: Direction,
  first_lane: Int,
  end_lane: Int,
  start: Int,
  end: Int,
) {
  require 0 <= start <= end
  decreases end_lane - first_lane
  claim gain_of(gaps, adds, direction, first_lane, end_lane, start, end)
    == gain_of(gaps, adds, direction, first_lane, end_lane, 0, end)
      - gain_of(gaps, adds, direction, first_lane, end_lane, 0, start)

  if first_lane < end_lane {
    split_gain(gaps, adds, direction, first_lane, end_lane - 1, start, end)
    prove range_list(0, end) == range_list(0, start) + range_list(start, end)
  }
}

// An area gains the same whichever way its cells are added up.
pub proof fn gain_of_area(direction: Direction, area: Area, gaps: Gaps, adds: Mix) {
  spec lanes = lanes_of(direction, area)
  spec steps = steps_of(direction, area)
  claim gain_of(gaps, adds, direction, lanes.first, lanes.end, steps.first, steps.end)
    == gaps.gain_in(adds, area, area.last.row + 1)

  if direction is :along_columns {
    sum_by_rows_or_columns(
      range_list(steps.first, steps.end),
      range_list(lanes.first, lanes.end),
      (row, column) => gaps.gain_at(adds, column, row),
      row => gaps.gain_in_row(adds, row, lanes.first, lanes.end),
      column => lane_gain(gaps, adds, direction, column, steps.first, steps.end),
    )
  }
}

// A pass gains nothing by leaving some of its lanes out.
pub proof fn widen(
  gaps: Gaps,
  adds: Mix,
  direction: Direction,
  narrow: Extent,
  wide: Extent,
  steps: Extent,
) {
  require wide.first <= narrow.first <= narrow.end <= wide.end
  claim 0
    <= gain_of(gaps, adds, direction, narrow.first, narrow.end, steps.first, steps.end)
    <= gain_of(gaps, adds, direction, wide.first, wide.end, steps.first, steps.end)

  prove every lane in wide.first..wide.end {
    lane_gain(gaps, adds, direction, lane, steps.first, steps.end) >= 0
  }
}
