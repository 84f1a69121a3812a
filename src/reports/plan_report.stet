// The ranked list of extra passes. plan_request.stet has what may be asked for.
import json { Json }
import server/http { SignedIn }
import server/verbs { Verbs }
import ../access { Bearer }
import ../cable { Tally }
import ../coverage
import ../grid { Area, Grid }
import ../planning/planner { Proposal }
import ../planning/vessel { Direction, Heading, Point, Vessel }
import ../planning/with_cable/footprints { Covers }
import ../progress { Percent, Progress }
import ../queries
import ../surveys
import ./plan_request { PlanRequest }

pub fn add_routes(edit router: http.Router<Bearer>) {
  router.read("GET /surveys/:survey/proposals", list_proposals)
}

pub const query_names: List<queries.Taken> = [
  queries.taken_by<PlanRequest>("GET /surveys/:survey/proposals"),
]

type Rounded = Decimal(3)

// Only a plan with a cable has `heading` and `covers_by_range`.
data ProposalView is Json {
  rank: Int,
  direction: Direction,
  heading: Heading?,
  start: Point,
  end: Point,
  covers: Area,
  covers_by_range: Covers?,
  removes: Tally,
  minutes: Rounded,
  removed_per_minute: Rounded,
  percent_after: Percent,
}

// `remaining` is the shortfall that would be left once all of the proposals were sailed.
// `target_reached` is whether the survey would then be at the target, if there is one.
data Plan is Json {
  shortfall: Tally,
  remaining: Tally,
  percent_complete: Percent,
  target_reached: Bool?,
  items: List<ProposalView>,
}

fn list_proposals(
  _: SignedIn<Bearer>,
  request: http.Request,
  survey: Int,
  asked: PlanRequest,
) -> Plan {
  found = surveys.find(survey)
  ship = asked.vessel_in(found)
  gaps = coverage.gaps_of(found)
  request.compute(() => {
    var left = copy gaps, items = List<ProposalView>()
    proposals = planner.propose(
      edit left,
      found.required,
      ship,
      asked.directions(),
      asked.limit,
      asked.target_percent,
    )
    for i, proposal in proposals { items.push(view_of(proposal, i + 1, ship, found.grid)) }

    Plan {
      shortfall: gaps.total(),
      remaining: left.total(),
      percent_complete: Progress(gaps, found.required).percent(),
      target_reached: asked.target_percent.map(
        target => Progress(left, found.required).has_reached(target)
      ),
      items,
    }
  })
}

fn view_of(proposal: Proposal, rank: Int, ship: Vessel, on: Grid) -> ProposalView {
  Proposal { course, removes, percent_after } = proposal
  (start, end) = course.ends(on)
  covers_by_range = ship.tow.map(tow => Covers(course, on, ship, tow))
  covers = match covers_by_range {
    some(by_range) => by_range.bounds() else panic("a proposal removes something")
    none => course.area()
  }

  minutes = ship.minutes(course.span.rate)
  ProposalView {
    rank,
    direction: course.direction,
    heading: ship.tow.map(_ => course.heading),
    start,
    end,
    covers,
    covers_by_range,
    removes,
    minutes: rounded(minutes),
    removed_per_minute: rounded(F64(removes.total()) / minutes),
    percent_after,
  }
}

fn rounded(number: F64) -> Rounded {
  Rounded.from_float(number, :half_even) else panic("a pass's time and rate are under 10^15")
}
