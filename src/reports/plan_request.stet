// What a request for proposals may ask, and every rule by which it gets 400.
import error
import server/http
import ../cable { Mix, Offset }
import ../planning/planner
import ../planning/vessel { Direction, Drift, Heading, Knots, Swath, Tow, TurnMinutes, Vessel }
import ../progress { Target }
import ../surveys { Survey }

type ProposalCount = Int where 1 <= it <= 100

// The vessel is described afresh each time, since its speed and its cables change during a survey.
pub data PlanRequest is http.Query {
  knots: Knots,
  turn_minutes: TurnMinutes,
  swath: Swath,
  near: u16,
  middle: u16,
  far: u16,
  direction: Direction? = none,
  limit: ProposalCount = 10,
  target_percent: Target? = none,
  cable_length: Offset? = none,
  heading: Heading? = none,
  tail_drift: Drift? = none,
}

pub fn PlanRequest.directions(self) -> List<Direction> {
  Direction.all.filter(direction => (@direction else direction) == direction)
}

// The vessel that the request describes. Fails with 400 if it can't be planned for in this survey.
pub fn PlanRequest.vessel_in(self, survey: Survey) -> Vessel {
  ship = Vessel {
    knots: @knots,
    turn_minutes: @turn_minutes,
    swath: @swath,
    adds: Mix { near: @near, middle: @middle, far: @far },
    tow: @tow_in(survey),
  }

  if not @directions().any(direction => planner.can_cover_a_cell(survey.grid, ship, direction)) {
    fail error.bad_request(
      if ship.tow is none {
        "The swath is narrower than a cell."
      } else {
        "With this swath and drift, no range covers a whole cell."
      },
      code: "swath_too_narrow",
    )
  }

  ship
}

// With a cable, the search goes beyond the grid by as many cells as the cable and the swath reach.
const max_reach_in_cells = 4000

// The cable that the request describes, if any. Fails with 400 if it can't be towed in this survey.
fn PlanRequest.tow_in(self, survey: Survey) -> Tow? {
  length = @cable_length else {
    if @heading is none and @tail_drift is none { return none }
    fail error.bad_request("heading and tail_drift need a cable_length.")
  }

  if length < survey.cable.far_from {
    fail error.bad_request("cable_length can't be less than the survey's far_from.")
  }

  tail_drift = @tail_drift else 0
  if 2 * tail_drift.units.abs() > length.units {
    fail error.bad_request("tail_drift can be at most half of cable_length, either way.")
  }

  if tail_drift != 0 and @direction is none {
    fail error.bad_request("tail_drift needs a direction, unless it's 0.")
  }

  shorter_side = min(survey.grid.cell_width.units, survey.grid.cell_height.units)
  if max(length.units, @swath.units) > max_reach_in_cells * shorter_side {
    fail error.bad_request(
      "cable_length and swath can be at most 4,000 times a cell's shorter side."
    )
  }

  Tow { cable: survey.cable, length, tail_drift, heading: @heading }
}
