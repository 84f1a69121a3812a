// What it means for a pass with no cable to be the best. Only claims use this, and it shares
// nothing with the search. A pass here is any rectangle of cells, sailed in a direction.
import ../../gaps { Gaps }
import ../../grid { Area, Grid }
import ../rates { Rate }
import ../vessel { Direction, Vessel, parts_per_tick }
import ./extents { lanes_of, steps_of }

// The area is on the grid, and fits under the swath.
pub spec fn can_sail(direction: Direction, area: Area, grid: Grid, vessel: Vessel) -> Bool {
  area.first.column <= area.last.column < grid.columns
    and area.first.row <= area.last.row < grid.rows
    and vessel.can_cover(grid, direction, lanes_of(direction, area).size())
}

pub spec fn uses_whole_swath(direction: Direction, area: Area, grid: Grid, vessel: Vessel) -> Bool {
  not vessel.can_cover(grid, direction, lanes_of(direction, area).size() + 1)
}

// The shortfall that the pass would remove.
pub spec fn gain(area: Area, gaps: Gaps, vessel: Vessel) -> Int {
  gaps.gain_in(vessel.adds, area, area.last.row + 1)
}

pub spec fn time(direction: Direction, area: Area, grid: Grid, vessel: Vessel) -> Int {
  vessel.time_for(grid, direction, steps_of(direction, area).size())
}

pub spec fn is_rate_of(
  rate: Rate,
  direction: Direction,
  area: Area,
  gaps: Gaps,
  vessel: Vessel,
) -> Bool {
  rate.gain == gain(area, gaps, vessel)
    and rate.ticks * parts_per_tick == time(direction, area, gaps.grid, vessel)
}

// One along rows comes first, and then the lowest lane, the longest, and the earliest start.
pub spec fn wins_tie(
  direction: Direction,
  area: Area,
  other_direction: Direction,
  other: Area,
) -> Bool {
  if direction != other_direction { return direction is :along_rows }
  (lanes, other_lanes) = (lanes_of(direction, area), lanes_of(direction, other))
  if lanes.first != other_lanes.first { return lanes.first < other_lanes.first }
  (steps, other_steps) = (steps_of(direction, area), steps_of(direction, other))
  if steps.size() != other_steps.size() { return steps.size() > other_steps.size() }
  steps.first <= other_steps.first
}

// The pass removes more per minute than the other, or as much and wins the tie.
pub spec fn comes_first(
  direction: Direction,
  area: Area,
  other_direction: Direction,
  other: Area,
  gaps: Gaps,
  vessel: Vessel,
) -> Bool {
  ours = gain(area, gaps, vessel) * time(other_direction, other, gaps.grid, vessel)
  theirs = gain(other, gaps, vessel) * time(direction, area, gaps.grid, vessel)
  ours > theirs or ours == theirs and wins_tie(direction, area, other_direction, other)
}

// The pass is allowed, removes something, and comes first of all that the vessel could sail.
pub spec fn is_best(
  direction: Direction,
  area: Area,
  gaps: Gaps,
  vessel: Vessel,
  directions: [Direction],
) -> Bool {
  directions.has(direction)
    and can_sail(direction, area, gaps.grid, vessel)
    and uses_whole_swath(direction, area, gaps.grid, vessel)
    and gain(area, gaps, vessel) > 0
    and every other_direction in directions {
      every other: Area {
        if can_sail(other_direction, other, gaps.grid, vessel) {
          comes_first(direction, area, other_direction, other, gaps, vessel)
        }
      }
    }
}

pub spec fn nothing_helps(gaps: Gaps, vessel: Vessel, directions: [Direction]) -> Bool {
  every direction in directions {
    every area: Area {
      if can_sail(direction, area, gaps.grid, vessel) { gain(area, gaps, vessel) == 0 }
    }
  }
}
