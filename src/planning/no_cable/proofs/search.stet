// The lemmas for the search with no cable.
part of search

proof fn raise_from(
  gaps: Gaps,
  vessel: Vessel,
  direction: Direction,
  first_lane: Int,
  low: Rate,
  high: Rate,
) {
  require beats(high, low) and none_from_beats(gaps, vessel, direction, first_lane, low)
  claim none_from_beats(gaps, vessel, direction, first_lane, high)
  claim all_from_are_below(gaps, vessel, direction, first_lane, high)

  (end_lane, pace) =
    (first_lane + vessel.lanes(gaps.grid, direction), vessel.pace(gaps.grid, direction))
  prove every end in 0..direction.steps(gaps.grid) + 1 {
    every start in 0..end {
      is_below(
        gain_of(gaps, vessel.adds, direction, first_lane, end_lane, start, end),
        end - start,
        pace,
        high,
      )
    }
  } by {
    raise(
      gain_of(gaps, vessel.adds, direction, first_lane, end_lane, start, end),
      end - start,
      pace,
      low,
      high,
    )
  }
}

proof fn raise_along(gaps: Gaps, vessel: Vessel, direction: Direction, low: Rate, high: Rate) {
  require beats(high, low) and none_along_beats(gaps, vessel, direction, low)
  claim none_along_beats(gaps, vessel, direction, high)
  claim all_along_are_below(gaps, vessel, direction, high)

  width = vessel.lanes(gaps.grid, direction)
  if width > 0 {
    prove every first_lane in 0..direction.lanes(gaps.grid) + 1 - width {
      none_from_beats(gaps, vessel, direction, first_lane, high)
        and all_from_are_below(gaps, vessel, direction, first_lane, high)
    } by {
      raise_from(gaps, vessel, direction, first_lane, low, high)
    }
  }
}

// The lanes of a pass that the search tries, and that covers all of this area.
spec fn lanes_over(area: Area, direction: Direction, grid: Grid, vessel: Vessel) -> Extent {
  width = vessel.lanes(grid, direction)
  first = min(lanes_of(direction, area).first, direction.lanes(grid) - width)
  Extent { first, end: first + width }
}

proof fn is_searched(area: Area, direction: Direction, gaps: Gaps, vessel: Vessel) {
  require no_cable_spec.can_sail(direction, area, gaps.grid, vessel)

  spec lanes = lanes_over(area, direction, gaps.grid, vessel)
  spec steps = steps_of(direction, area)
  claim 0 <= lanes.first < lanes.end <= direction.lanes(gaps.grid)
  claim 0 <= steps.first < steps.end <= direction.steps(gaps.grid)
  claim 0
    <= no_cable_spec.gain(area, gaps, vessel)
    <= gain_of(gaps, vessel.adds, direction, lanes.first, lanes.end, steps.first, steps.end)

  gain_of_area(direction, area, gaps, vessel.adds)
  widen(gaps, vessel.adds, direction, lanes_of(direction, area), lanes, steps)
}

// If the search finds nothing, no pass at all would help.
proof fn none_helps(gaps: Gaps, vessel: Vessel, directions: [Direction]) {
  require every direction in directions { none_along_beats(gaps, vessel, direction, rate_of(none)) }
  claim no_cable_spec.nothing_helps(gaps, vessel, directions)

  prove every direction in directions {
    every area: Area {
      if no_cable_spec.can_sail(direction, area, gaps.grid, vessel) {
        no_cable_spec.gain(area, gaps, vessel) == 0
      }
    }
  } by {
    is_searched(area, direction, gaps, vessel)
  }
}

// A course's rate is its area's gain and time.
proof fn has_true_rate(course: Course, gaps: Gaps, vessel: Vessel) {
  require is_sailable(course, gaps, vessel)
  claim no_cable_spec.can_sail(course.direction, course.area(), gaps.grid, vessel)
  claim no_cable_spec.uses_whole_swath(course.direction, course.area(), gaps.grid, vessel)
  claim no_cable_spec.is_rate_of(course.span.rate, course.direction, course.area(), gaps, vessel)

  gain_of_area(course.direction, course.area(), gaps, vessel.adds)
}

// What the search finds comes before any other pass.
proof fn comes_before(
  course: Course,
  direction: Direction,
  area: Area,
  gaps: Gaps,
  vessel: Vessel,
) {
  require is_sailable(course, gaps, vessel) and wins_ties(course, gaps, vessel)
  require no_cable_spec.can_sail(direction, area, gaps.grid, vessel)
  require none_along_beats(gaps, vessel, direction, course.span.rate)
  require if Int(direction) < Int(course.direction) {
    all_along_are_below(gaps, vessel, direction, course.span.rate)
  }

  claim no_cable_spec.comes_first(course.direction, course.area(), direction, area, gaps, vessel)

  has_true_rate(course, gaps, vessel)
  is_searched(area, direction, gaps, vessel)
  (lanes, steps) = (lanes_over(area, direction, gaps.grid, vessel), steps_of(direction, area))
  (pace, rate) = (vessel.pace(gaps.grid, direction), course.span.rate)
  most = gain_of(gaps, vessel.adds, direction, lanes.first, lanes.end, steps.first, steps.end)
  if not no_cable_spec.wins_tie(course.direction, course.area(), direction, area) {
    prove is_below(most, steps.size(), pace, rate)
  }

  in_parts(
    no_cable_spec.gain(area, gaps, vessel),
    most,
    steps.size(),
    pace,
    rate,
    no_cable_spec.time(course.direction, course.area(), gaps.grid, vessel),
    no_cable_spec.time(direction, area, gaps.grid, vessel),
  )
}
