// Ranks extra passes, each on the gaps that the ones before it would leave.
import ./cable { Tally }
import ./courses { Course, is_sailable, none_along_beats }
import ./gaps { Gaps }
import ./spans { Rate }
import ./vessel { Direction, Vessel }

pub data Proposal { course: Course, removes: Tally }

// Returns up to `limit` passes, best first, and leaves `gaps` as they'd be once all were sailed.
pub fn propose(
  edit gaps: Gaps,
  vessel: Vessel,
  directions: [Direction],
  limit: Size,
) -> List<Proposal> {
  // Each missing reading is credited to one proposal or is still missing, and never both.
  claim result.sum(proposal => proposal.removes.near) + gaps.near() == (old gaps).near()
  claim result.sum(proposal => proposal.removes.middle) + gaps.middle() == (old gaps).middle()
  claim result.sum(proposal => proposal.removes.far) + gaps.far() == (old gaps).far()

  var proposals = List<Proposal>()
  while proposals.size < limit {
    proposals.push(sail_best(edit gaps, vessel, directions) else break)
  }

  proposals
}

// Takes the best pass on these gaps, and fills what it covers.
fn sail_best(edit gaps: Gaps, vessel: Vessel, directions: [Direction]) -> Proposal? {
  // It's credited with what it fills of the gaps as they are now, and that's what it was ranked by.
  claim if result is some(proposal) {
    directions.has(proposal.course.direction)
      and is_sailable(proposal.course, old gaps, vessel)
      and proposal.removes.near + proposal.removes.middle + proposal.removes.far
        == proposal.course.span.rate.gain
      and proposal.course.span.rate.gain > 0
  }

  // No pass is better, and there's no result only if no pass would remove anything.
  claim every direction in directions {
    none_along_beats(
      old gaps,
      vessel,
      direction,
      if result is some(proposal) { proposal.course.span.rate } else { Rate { gain: 0, ticks: 1 } },
    )
  }

  course = try courses.best_course(gaps, vessel, directions)
  proof courses.gain_of_area(course, gaps, vessel.adds)
  Proposal { course, removes: gaps.fill(course.area(), vessel.adds) }
}
