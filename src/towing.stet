// The search for the line that removes the most shortfall per minute, when a cable is towed.
import ./courses { Course, rate_of }
import ./footprints { Footprint }
import ./gaps { Gaps }
import ./sweeps { Sweep, Sweeps }
import ./totals { Totals }
import ./vessel { Direction, Heading, Tow, Vessel }

// Returns the best course in any of these directions, or none if no course would remove anything.
// Lines are tried in the order that settles ties, and each has to beat the best so far.
pub fn best_course(gaps: Gaps, vessel: Vessel, tow: Tow, directions: [Direction]) -> Course? {
  var best: Course? = none
  for direction in Direction.all {
    if directions.has(direction) and vessel.block(gaps.grid, direction) > 0 {
      try_direction(edit best, gaps, vessel, tow, direction)
    }
  }

  best
}

fn try_direction(edit best: Course?, gaps: Gaps, vessel: Vessel, tow: Tow, direction: Direction) {
  near = Totals(gaps, vessel.adds.only(:near), direction)
  middle = Totals(gaps, vessel.adds.only(:middle), direction)
  far = Totals(gaps, vessel.adds.only(:far), direction)
  grid = gaps.grid
  for heading in Heading.all {
    if not tow.allows(heading) { continue }
    sweeps = Sweeps {
      near: Sweep {
        footprint: Footprint(grid, vessel, tow, direction, heading, :near),
        totals: near,
      },
      middle: Sweep {
        footprint: Footprint(grid, vessel, tow, direction, heading, :middle),
        totals: middle,
      },
      far: Sweep { footprint: Footprint(grid, vessel, tow, direction, heading, :far), totals: far },
    }

    if sweeps.best_line(vessel.pace(grid, direction), rate_of(best)) is some((first_lane, span)) {
      end_lane = first_lane + vessel.block(grid, direction)
      best = Course { direction, heading, first_lane, end_lane, span }
    }
  }
}
