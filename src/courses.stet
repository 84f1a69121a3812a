// The search for the one straight pass that removes the most shortfall per minute.
import ./cable { Mix }
import ./gaps { Gaps }
import ./grid { Area }
import ./spans { Rate, Span, beats, is_within }
import ./vessel { Direction, Vessel }

// A pass over the lanes from `first_lane` up to `end_lane`, which isn't included.
pub data Course { direction: Direction, first_lane: Size, end_lane: Size, span: Span }
  where first_lane < end_lane

pub fn Course.area(self) -> Area {
  Area {
    first: @direction.cell(@first_lane, @span.start),
    last: @direction.cell(@end_lane - 1, @span.end - 1),
  }
}

// Returns the best course in any of these directions, or none if no course would remove anything.
// Of several that are as good, it's one in the earliest direction and the lowest lanes.
pub fn best_course(gaps: Gaps, vessel: Vessel, directions: [Direction]) -> Course? {
  var best: Course? = none
  for direction in directions {
    if best_along(gaps, vessel, direction, rate_of(best)) is some(better) { best = better }
  }

  best
}

pub fn rate_of(course: Course?) -> Rate { course?.span.rate else Rate { gain: 0, ticks: 1 } }

// Slides the swath across the grid a lane at a time, so its width doesn't add to the work.
fn best_along(gaps: Gaps, vessel: Vessel, direction: Direction, floor: Rate) -> Course? {
  (width, pace) = (vessel.lanes(gaps.grid, direction), vessel.pace(gaps.grid, direction))
  if width == 0 { return none }

  var totals = List.filled(direction.steps(gaps.grid) + 1, 0)
  var best: Course? = none, rate = floor
  for lane in 0..direction.lanes(gaps.grid) {
    add_lane(edit totals, gaps, vessel.adds, direction, lane, sign: 1)
    first_lane = lane + 1 - width
    if first_lane < 0 { continue }

    if spans.best_span(totals, pace, rate) is some(span) {
      best = Course { direction, first_lane, end_lane: lane + 1, span }
      rate = span.rate
    }

    add_lane(edit totals, gaps, vessel.adds, direction, first_lane, sign: -1)
  }

  best
}

// Adds a lane's gains to a line's running totals, or with a sign of -1 takes them out.
fn add_lane(
  edit totals: [Int],
  gaps: Gaps,
  adds: Mix,
  direction: Direction,
  lane: Size,
  sign: Int,
) {
  var gain = 0
  for step in 0..direction.steps(gaps.grid) {
    gain += gaps.at(direction.cell(lane, step)).filled_by(adds).total()
    totals[step + 1] += sign * gain
  }
}
