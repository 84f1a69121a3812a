// What the crew can ask about a survey's coverage.
import error
import json { Json }
import server/http { SignedIn }
import server/verbs { Verbs }
import ./access { Bearer }
import ./cable { Mix, Offset, Tally }
import ./coverage
import ./grid { Area, Cell, Grid }
import ./patches { Patch }
import ./planning/planner { Proposal }
import ./planning/vessel {
  Direction, Drift, Heading, Knots, Point, Swath, Tow, TurnMinutes, Vessel,
}
import ./planning/with_cable/footprints { Covers }
import ./progress { Percent, Progress, Target }
import ./surveys { Survey }

pub fn add_routes(edit router: http.Router<Bearer>) {
  router.read("GET /surveys/:survey/cells", list_cells)

  // These work on a whole grid. They do that in `compute`, so other requests still get their turns.
  router.with(http.Options { memory: 1 << 30, cpu: 60s, time_limit: 2m }, group => {
    group.read("GET /surveys/:survey/patches", list_patches)
    group.read("GET /surveys/:survey/patches/:column/:row", show_patch)
    group.read("GET /surveys/:survey/proposals", list_proposals)
  })
}

// ## Cells

// A rectangle of cells, which may reach past the grid's far edges.
type WindowSize = Int where 1 <= it <= 200

pub data Window is http.Query {
  column: Size = 0,
  row: Size = 0,
  columns: WindowSize = 50,
  rows: WindowSize = 50,
}

data CellView is Json { column: Size, row: Size, accepted: Tally, shortfall: Mix }
data Cells is Json { items: List<CellView> }

fn list_cells(_: SignedIn<Bearer>, survey: Int, window: Window) -> Cells {
  found = surveys.find(survey)
  if window.column >= found.grid.columns or window.row >= found.grid.rows {
    fail error.bad_request("That cell is outside the grid.")
  }

  first = Cell { column: window.column, row: window.row }
  last = Cell {
    column: min(first.column + window.columns, found.grid.columns) - 1,
    row: min(first.row + window.rows, found.grid.rows) - 1,
  }

  counts = coverage.between(survey, first, last)
  var items = List<CellView>()
  for row in first.row..=last.row {
    for column in first.column..=last.column {
      accepted = counts.get(Cell { column, row }) else Tally {}
      items.push(CellView { column, row, accepted, shortfall: found.required.shortfall(accepted) })
    }
  }

  Cells { items }
}

// ## Patches

// Patches aren't stored, so a page of them goes by position.
type PageSize = Int where 1 <= it <= 10_000
pub data Paging is http.Query { skip: Size = 0, limit: PageSize = 100 }

fn Paging.of<T: Copy>(self, all: [T]) -> List<T> {
  copy all[min(@skip, all.size)..].first_items(@limit)
}

// The totals are for the whole survey.
data Patches is Json {
  total_patches: Size,
  deficient_cells: Int,
  percent_complete: Percent,
  items: List<Patch>,
}

fn list_patches(
  _: SignedIn<Bearer>,
  request: http.Request,
  survey: Int,
  paging: Paging,
) -> Patches {
  found = surveys.find(survey)
  gaps = coverage.gaps_of(found)
  request.compute(() => {
    all = patches.find_all(gaps)
    Patches {
      total_patches: all.size,
      deficient_cells: all.sum(patch => patch.cells),
      percent_complete: Progress(gaps, found.required).percent(),
      items: paging.of(all),
    }
  })
}

data PatchView is Json { patch: Patch, total_runs: Size, runs: List<Area> }

fn show_patch(
  _: SignedIn<Bearer>,
  request: http.Request,
  survey: Int,
  column: Int,
  row: Int,
  paging: Paging,
) -> PatchView {
  found = surveys.find(survey)
  cell = error.found(found.grid.cell(column, row))
  gaps = coverage.gaps_of(found)
  request.compute(() => {
    outline = patches.outline_at(gaps, cell)
      else fail error.new(404, "That cell lacks nothing.", code: "not_deficient")
    PatchView { patch: outline.patch, total_runs: outline.runs.size, runs: paging.of(outline.runs) }
  })
}

// ## Proposals

type ProposalCount = Int where 1 <= it <= 100

// The vessel is described afresh each time, since its speed and its cables change during a survey.
pub data PlanRequest is http.Query {
  knots: Knots,
  turn_minutes: TurnMinutes,
  swath: Swath,
  near: u16,
  middle: u16,
  far: u16,
  direction: Direction? = none,
  limit: ProposalCount = 10,
  target_percent: Target? = none,
  cable_length: Offset? = none,
  heading: Heading? = none,
  tail_drift: Drift? = none,
}

// With a cable, the search goes beyond the grid by as many cells as the cable and the swath reach.
const max_reach_in_cells = 4000

// The cable that the request describes, if any. Fails with 400 if it can't be towed in this survey.
fn PlanRequest.tow_in(self, survey: Survey) -> Tow? {
  length = @cable_length else {
    if @heading is none and @tail_drift is none { return none }
    fail error.bad_request("heading and tail_drift need a cable_length.")
  }

  if length < survey.cable.far_from {
    fail error.bad_request("cable_length can't be less than the survey's far_from.")
  }

  tail_drift = @tail_drift else 0
  if 2 * tail_drift.units.abs() > length.units {
    fail error.bad_request("tail_drift can be at most half of cable_length, either way.")
  }

  if tail_drift != 0 and @direction is none {
    fail error.bad_request("tail_drift needs a direction, unless it's 0.")
  }

  shorter_side = min(survey.grid.cell_width.units, survey.grid.cell_height.units)
  if max(length.units, @swath.units) > max_reach_in_cells * shorter_side {
    fail error.bad_request(
      "cable_length and swath can be at most 4,000 times a cell's shorter side."
    )
  }

  Tow { cable: survey.cable, length, tail_drift, heading: @heading }
}

type Rounded = Decimal(3)

// Only a plan with a cable has `heading` and `covers_by_range`.
data ProposalView is Json {
  rank: Int,
  direction: Direction,
  heading: Heading?,
  start: Point,
  end: Point,
  covers: Area,
  covers_by_range: Covers?,
  removes: Tally,
  minutes: Rounded,
  removed_per_minute: Rounded,
  percent_after: Percent,
}

// `remaining` is the shortfall that would be left once all of the proposals were sailed.
// `target_reached` is whether the survey would then be at the target, if there is one.
data Plan is Json {
  shortfall: Tally,
  remaining: Tally,
  percent_complete: Percent,
  target_reached: Bool?,
  items: List<ProposalView>,
}

fn list_proposals(
  _: SignedIn<Bearer>,
  request: http.Request,
  survey: Int,
  asked: PlanRequest,
) -> Plan {
  found = surveys.find(survey)
  adds = Mix { near: asked.near, middle: asked.middle, far: asked.far }
  ship = Vessel {
    knots: asked.knots,
    turn_minutes: asked.turn_minutes,
    swath: asked.swath,
    adds,
    tow: asked.tow_in(found),
  }

  directions = Direction.all.filter(direction => (asked.direction else direction) == direction)
  if not directions.any(direction => planner.can_cover_a_cell(found.grid, ship, direction)) {
    fail error.bad_request(
      if ship.tow is none {
        "The swath is narrower than a cell."
      } else {
        "With this swath and drift, no range covers a whole cell."
      },
      code: "swath_too_narrow",
    )
  }

  gaps = coverage.gaps_of(found)
  request.compute(() => {
    var left = copy gaps, items = List<ProposalView>()
    proposals = planner.propose(
      edit left,
      found.required,
      ship,
      directions,
      asked.limit,
      asked.target_percent,
    )
    for i, proposal in proposals { items.push(view_of(proposal, i + 1, ship, found.grid)) }

    Plan {
      shortfall: gaps.total(),
      remaining: left.total(),
      percent_complete: Progress(gaps, found.required).percent(),
      target_reached: asked.target_percent.map(
        target => Progress(left, found.required).has_reached(target)
      ),
      items,
    }
  })
}

fn view_of(proposal: Proposal, rank: Int, ship: Vessel, on: Grid) -> ProposalView {
  Proposal { course, removes, percent_after } = proposal
  (start, end) = course.ends(on)
  covers_by_range = ship.tow.map(tow => Covers(course, on, ship, tow))
  covers = match covers_by_range {
    some(by_range) => by_range.bounds() else panic("a proposal removes something")
    none => course.area()
  }

  minutes = ship.minutes(course.span.rate)
  ProposalView {
    rank,
    direction: course.direction,
    heading: ship.tow.map(_ => course.heading),
    start,
    end,
    covers,
    covers_by_range,
    removes,
    minutes: rounded(minutes),
    removed_per_minute: rounded(F64(removes.total()) / minutes),
    percent_after,
  }
}

fn rounded(number: F64) -> Rounded {
  Rounded.from_float(number, :half_even) else panic("a pass's time and rate are under 10^15")
}
