// The search for the one straight pass that removes the most shortfall per minute, if its readings
// fall under the vessel.
part proofs/search

import ../../gaps { Gaps }
import ../../grid { Area, Grid }
import ../courses { Course, rate_of }
import ../lane_gains { add_lane, gain_of, gain_of_area, split_gain, widen }
import ../rates { Rate, beats, is_below, is_within, raise }
import ../specs/extents { Extent, lanes_of, steps_of }
import ../specs/no_cable_spec
import ../vessel { Direction, Vessel, in_parts }
import ./spans

// Returns the best course in any of these directions, or none if no course would remove anything.
pub fn best_course(gaps: Gaps, vessel: Vessel, directions: [Direction]) -> Course? {
  claim match result {
    some(course) => no_cable_spec.is_best(course.direction, course.area(), gaps, vessel, directions)
      and no_cable_spec.is_rate_of(course.span.rate, course.direction, course.area(), gaps, vessel)
    none => no_cable_spec.nothing_helps(gaps, vessel, directions)
  }

  claim if result is some(course) { course.stays_on(gaps.grid) and course.heading is :forward }

  best = try_directions(gaps, vessel, directions)
  proof if best is some(course) {
    has_true_rate(course, gaps, vessel)
    prove every direction in directions {
      every area: Area {
        if no_cable_spec.can_sail(direction, area, gaps.grid, vessel) {
          no_cable_spec.comes_first(course.direction, course.area(), direction, area, gaps, vessel)
        }
      }
    } by {
      comes_before(course, direction, area, gaps, vessel)
    }
  } else {
    none_helps(gaps, vessel, directions)
  }

  best
}

// Tries each pass that's as wide as the swath, since a narrower one is no better.
fn try_directions(gaps: Gaps, vessel: Vessel, directions: [Direction]) -> Course? {
  claim if result is some(course) {
    directions.has(course.direction)
      and is_sailable(course, gaps, vessel)
      and course.span.rate.gain > 0
  }

  claim every direction in directions { none_along_beats(gaps, vessel, direction, rate_of(result)) }

  // Of several that are as good, one along rows comes first.
  claim if result is some(course) { wins_ties(course, gaps, vessel) }
  claim if result is some(course)
      and course.direction is :along_columns
      and directions.has(:along_rows) {
    all_along_are_below(gaps, vessel, :along_rows, course.span.rate)
  }

  var best: Course? = none
  if directions.has(:along_rows) { best = best_along(gaps, vessel, :along_rows, rate_of(none)) }
  if not directions.has(:along_columns) { return best }
  better = best_along(gaps, vessel, :along_columns, rate_of(best)) else return best
  proof if directions.has(:along_rows) {
    raise_along(gaps, vessel, :along_rows, rate_of(best), better.span.rate)
  }

  better
}

// Slides the swath across the grid a lane at a time, so its width doesn't add to the work.
fn best_along(gaps: Gaps, vessel: Vessel, direction: Direction, floor: Rate) -> Course? {
  claim if result is some(course) {
    course.direction == direction
      and is_sailable(course, gaps, vessel)
      and beats(course.span.rate, floor)
      and wins_ties(course, gaps, vessel)
  }

  claim none_along_beats(
    gaps,
    vessel,
    direction,
    if result is some(course) { course.span.rate } else { floor },
  )

  (width, pace) = (vessel.lanes(gaps.grid, direction), vessel.pace(gaps.grid, direction))
  if width == 0 { return none }

  var totals = List.filled(direction.steps(gaps.grid) + 1, 0)
  var best: Course? = none, rate = floor
  for lane in 0..direction.lanes(gaps.grid) {
    invariant totals.size == direction.steps(gaps.grid) + 1
    invariant every n in 0..totals.size {
      totals[n] == gain_of(gaps, vessel.adds, direction, max(lane + 1 - width, 0), lane, 0, n)
    }

    invariant if best is some(course) {
      course.direction == direction
        and is_sailable(course, gaps, vessel)
        and rate == course.span.rate
        and beats(rate, floor)
        and wins_ties(course, gaps, vessel)
    } else {
      rate == floor
    }

    invariant every first in 0..lane + 1 - width {
      none_from_beats(gaps, vessel, direction, first, rate)
    }

    add_lane(edit totals, gaps, vessel.adds, direction, lane, sign: 1)
    first_lane = lane + 1 - width
    if first_lane < 0 { continue }

    prove every end in 0..totals.size {
      every start in 0..end {
        gain_of(gaps, vessel.adds, direction, first_lane, lane + 1, start, end)
          == totals[end] - totals[start]
      }
    } by {
      split_gain(gaps, vessel.adds, direction, first_lane, lane + 1, start, end)
    }

    if spans.best_span(totals, pace, rate) is some(span) {
      prove every first in 0..first_lane {
        none_from_beats(gaps, vessel, direction, first, span.rate)
          and all_from_are_below(gaps, vessel, direction, first, span.rate)
      } by {
        raise_from(gaps, vessel, direction, first, rate, span.rate)
      }

      best = Course { direction, first_lane, end_lane: lane + 1, span }
      prove best is some(course) and wins_ties(course, gaps, vessel)
      rate = span.rate
    }

    prove none_from_beats(gaps, vessel, direction, first_lane, rate)
    add_lane(edit totals, gaps, vessel.adds, direction, first_lane, sign: -1)
  }

  best
}

// ## What the claims mean

// The course is on the grid, is as wide as the swath, and has its true gain and time.
spec fn is_sailable(course: Course, gaps: Gaps, vessel: Vessel) -> Bool {
  Course { direction, heading, first_lane, end_lane, span } = course
  pace = vessel.pace(gaps.grid, direction)
  end_lane == first_lane + vessel.lanes(gaps.grid, direction)
    and heading is :forward
    and course.stays_on(gaps.grid)
    and span.rate.gain
      == gain_of(gaps, vessel.adds, direction, first_lane, end_lane, span.start, span.end)
    and span.rate.ticks == pace.turn + (span.end - span.start) * pace.per_cell
}

// No pass whose swath begins at this lane is better than `rate`, wherever it starts and ends.
spec fn none_from_beats(
  gaps: Gaps,
  vessel: Vessel,
  direction: Direction,
  first_lane: Int,
  rate: Rate,
) -> Bool {
  end_lane = first_lane + vessel.lanes(gaps.grid, direction)
  every end in 0..direction.steps(gaps.grid) + 1 {
    every start in 0..end {
      is_within(
        gain_of(gaps, vessel.adds, direction, first_lane, end_lane, start, end),
        end - start,
        vessel.pace(gaps.grid, direction),
        rate,
      )
    }
  }
}

spec fn none_along_beats(gaps: Gaps, vessel: Vessel, direction: Direction, rate: Rate) -> Bool {
  width = vessel.lanes(gaps.grid, direction)
  width == 0 or every first_lane in 0..direction.lanes(gaps.grid) + 1 - width {
    none_from_beats(gaps, vessel, direction, first_lane, rate)
  }
}

// Each pass whose swath begins at this lane is worse than `rate`.
spec fn all_from_are_below(
  gaps: Gaps,
  vessel: Vessel,
  direction: Direction,
  first_lane: Int,
  rate: Rate,
) -> Bool {
  end_lane = first_lane + vessel.lanes(gaps.grid, direction)
  every end in 0..direction.steps(gaps.grid) + 1 {
    every start in 0..end {
      is_below(
        gain_of(gaps, vessel.adds, direction, first_lane, end_lane, start, end),
        end - start,
        vessel.pace(gaps.grid, direction),
        rate,
      )
    }
  }
}

spec fn all_along_are_below(gaps: Gaps, vessel: Vessel, direction: Direction, rate: Rate) -> Bool {
  width = vessel.lanes(gaps.grid, direction)
  width == 0 or every first_lane in 0..direction.lanes(gaps.grid) + 1 - width {
    all_from_are_below(gaps, vessel, direction, first_lane, rate)
  }
}

// Of the passes in its direction that are as good, it's on the lowest lanes, and wins the tie
// there.
spec fn wins_ties(course: Course, gaps: Gaps, vessel: Vessel) -> Bool {
  Course { direction, heading: _, first_lane, end_lane, span } = course
  (every first in 0..first_lane {
    all_from_are_below(gaps, vessel, direction, first, span.rate)
  })
    and every end in 0..direction.steps(gaps.grid) + 1 {
      every start in 0..end {
        span.wins_tie(start, end)
          or is_below(
            gain_of(gaps, vessel.adds, direction, first_lane, end_lane, start, end),
            end - start,
            vessel.pace(gaps.grid, direction),
            span.rate,
          )
      }
    }
}
