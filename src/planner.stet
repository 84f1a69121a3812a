// Ranks extra passes, each on the gaps that the ones before it would leave.
import ./cable { Tally }
import ./courses { Course }
import ./gaps { Gaps }
import ./ranking
import ./vessel { Direction, Vessel }

pub data Proposal { course: Course, removes: Tally }

// Returns up to `limit` passes, best first, and leaves `gaps` as they'd be once all were sailed.
pub fn propose(
  edit gaps: Gaps,
  vessel: Vessel,
  directions: [Direction],
  limit: Size,
) -> List<Proposal> {
  // Each missing reading is credited to one proposal or is still missing, and never both.
  claim result.sum(proposal => proposal.removes.near) + gaps.near() == (old gaps).near()
  claim result.sum(proposal => proposal.removes.middle) + gaps.middle() == (old gaps).middle()
  claim result.sum(proposal => proposal.removes.far) + gaps.far() == (old gaps).far()

  var proposals = List<Proposal>()
  while proposals.size < limit {
    proposals.push(sail_best(edit gaps, vessel, directions) else break)
  }

  proposals
}

// Takes the best pass on these gaps, and fills what it covers.
fn sail_best(edit gaps: Gaps, vessel: Vessel, directions: [Direction]) -> Proposal? {
  claim match result {
    some(proposal) => is_best(proposal, old gaps, vessel, directions)
    none => ranking.nothing_helps(old gaps, vessel, directions)
  }

  course = try courses.best_course(gaps, vessel, directions)
  Proposal { course, removes: gaps.fill(course.area(), vessel.adds) }
}

// ## What the claims mean

// It's the best pass on these gaps, has its true time, and is credited with what it would fill.
spec fn is_best(proposal: Proposal, gaps: Gaps, vessel: Vessel, directions: [Direction]) -> Bool {
  Proposal { course, removes } = proposal
  ranking.is_best(course.direction, course.area(), gaps, vessel, directions)
    and ranking.is_rate_of(course.span.rate, course.direction, course.area(), gaps, vessel)
    and removes.near + removes.middle + removes.far == course.span.rate.gain
}
