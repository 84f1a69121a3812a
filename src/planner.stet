// Ranks extra passes, each on the gaps that the ones before it would leave.
import ./cable { Tally }
import ./courses { Course }
import ./gaps { Gaps }
import ./vessel { Direction, Vessel }

pub data Proposal { course: Course, removes: Tally }

// Returns up to `limit` passes, best first, and leaves `gaps` as they'd be once all were sailed.
pub fn propose(
  edit gaps: Gaps,
  vessel: Vessel,
  directions: [Direction],
  limit: Size,
) -> List<Proposal> {
  var proposals = List<Proposal>()
  while proposals.size < limit {
    course = courses.best_course(gaps, vessel, directions) else break
    proposals.push(Proposal { course, removes: gaps.fill(course.area(), vessel.adds) })
  }

  proposals
}
