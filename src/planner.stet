// Ranks extra passes, each on the gaps that the ones before it would leave.
import ./cable { Tally }
import ./courses { Course }
import ./gaps { Gaps }
import ./vessel { Direction, Vessel }

pub data Proposal { course: Course, removes: Tally }

// Returns up to `limit` passes, best first, and leaves `gaps` as they'd be once all were sailed.
pub fn propose(
  edit gaps: Gaps,
  vessel: Vessel,
  directions: [Direction],
  limit: Size,
) -> List<Proposal> {
  // Each missing reading is credited to one proposal or is still missing, and never both.
  claim result.sum(proposal => proposal.removes.near) + gaps.near() == (old gaps).near()
  claim result.sum(proposal => proposal.removes.middle) + gaps.middle() == (old gaps).middle()
  claim result.sum(proposal => proposal.removes.far) + gaps.far() == (old gaps).far()

  var proposals = List<Proposal>()
  while proposals.size < limit {
    course = courses.best_course(gaps, vessel, directions) else break
    proposals.push(Proposal { course, removes: gaps.fill(course.area(), vessel.adds) })
  }

  proposals
}
