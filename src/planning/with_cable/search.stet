// The search for the line that removes the most shortfall per minute, when a cable is towed.
part proofs/search

import ../../cable { Range }
import ../../gaps { Gaps }
import ../../grid { Area }
import ../courses { Course, rate_of }
import ../lane_gains
import ../rates { Rate, beats, is_below, is_within }
import ../specs/cable_spec { Line, line_of }
import ../specs/extents { Extent }
import ../vessel { Direction, Heading, Tow, Vessel, in_parts }
import ./footprints { Footprint, clipped }
import ./sweeps { Sweep, Sweeps }
import ./totals { Totals }

// Returns the best course in any of these directions, or none if no course would remove anything.
pub fn best_course(gaps: Gaps, vessel: Vessel, tow: Tow, directions: [Direction]) -> Course? {
  claim match result {
    some(course) => line_of(course).is_best(gaps, vessel, tow, directions)
      and line_of(course).has_rate(course.span.rate, gaps, vessel, tow)
    none => cable_spec.nothing_helps(gaps, vessel, tow, directions)
  }

  spec problem = Problem { gaps, vessel, tow, directions }

  // Lines are tried in the order that settles ties, and each has to beat the best so far.
  var best: Course? = none
  for d, direction in Direction.all {
    if not directions.has(direction) or vessel.block(gaps.grid, direction) == 0 {
      proof problem.skip(direction, :forward, best)
      proof problem.skip(direction, :backward, best)
      continue
    }

    gains = Gains(gaps, vessel, direction)
    for h, heading in Heading.all {
      invariant problem.is_best_before(2 * d + h, best)

      if not tow.allows(heading) { continue }

      better = best_on(heading, direction, gains, gaps, vessel, tow, rate_of(best))
      proof problem.advance(direction, heading, best, better)
      best = better else best
    }
  }

  proof problem.finish(best)
  best
}

// Each range's totals along one direction, which both headings use.
data Gains { near: Totals, middle: Totals, far: Totals }

fn Gains.new(gaps: Gaps, vessel: Vessel, direction: Direction) -> Gains {
  claim result.are_of(gaps, vessel, direction)

  Gains {
    near: Totals(gaps, vessel.adds.only(:near), direction),
    middle: Totals(gaps, vessel.adds.only(:middle), direction),
    far: Totals(gaps, vessel.adds.only(:far), direction),
  }
}

// Returns the best course on one heading, or none if no course beats `floor`.
fn best_on(
  heading: Heading,
  direction: Direction,
  gains: Gains,
  gaps: Gaps,
  vessel: Vessel,
  tow: Tow,
  floor: Rate,
) -> Course? {
  proved require gains.are_of(gaps, vessel, direction) and floor.gain >= 0
  claim is_best_on(heading, direction, result, floor, gaps, vessel, tow)

  grid = gaps.grid
  ranges = Sweeps {
    near: Sweep {
      footprint: Footprint(grid, vessel, tow, direction, heading, :near),
      totals: gains.near,
    },
    middle: Sweep {
      footprint: Footprint(grid, vessel, tow, direction, heading, :middle),
      totals: gains.middle,
    },
    far: Sweep {
      footprint: Footprint(grid, vessel, tow, direction, heading, :far),
      totals: gains.far,
    },
  }

  proof sweeps_give_gains(ranges, direction, heading, gaps, vessel, tow)
  (first_lane, span) = try ranges.best_line(vessel.pace(grid, direction), floor)
  course = Course {
    direction,
    heading,
    first_lane,
    end_lane: first_lane + vessel.block(grid, direction),
    span,
  }

  course
}

// ## What the claims mean

spec fn Gains.are_of(self, gaps: Gaps, vessel: Vessel, direction: Direction) -> Bool {
  @near.are_of(gaps, vessel.adds.only(:near), direction)
    and @middle.are_of(gaps, vessel.adds.only(:middle), direction)
    and @far.are_of(gaps, vessel.adds.only(:far), direction)
}

spec fn is_on(
  course: Course,
  direction: Direction,
  heading: Heading,
  gaps: Gaps,
  vessel: Vessel,
) -> Bool {
  course.direction == direction
    and course.heading == heading
    and course.end_lane - course.first_lane == vessel.block(gaps.grid, direction)
}

// The line doesn't come before `best`. If there's none, it doesn't beat `floor`.
spec fn gives_way(
  line: Line,
  best: Course?,
  floor: Rate,
  gaps: Gaps,
  vessel: Vessel,
  tow: Tow,
) -> Bool {
  (gain, cells, pace) =
    (line.gain(gaps, vessel, tow), line.steps.size(), vessel.pace(gaps.grid, line.direction))
  course = best else return is_within(gain, cells, pace, floor)
  is_within(gain, cells, pace, course.span.rate)
    and (line_of(course).wins_tie(line) or is_below(gain, cells, pace, course.span.rate))
}

spec fn is_best_on(
  heading: Heading,
  direction: Direction,
  best: Course?,
  floor: Rate,
  gaps: Gaps,
  vessel: Vessel,
  tow: Tow,
) -> Bool {
  (if best is some(course) {
    is_on(course, direction, heading, gaps, vessel)
      and line_of(course).has_rate(course.span.rate, gaps, vessel, tow)
      and beats(course.span.rate, floor)
  })
    and every other: Course {
      if is_on(other, direction, heading, gaps, vessel) {
        gives_way(line_of(other), best, floor, gaps, vessel, tow)
      }
    }
}
