// Ranks extra passes, each on the gaps that the ones before it would leave.
//
// There are two searches for the best pass, in the folders no_cable and with_cable. What they share
// is in this folder. The folder specs says what "best" means for each, and only claims use it.
part proofs/planner

import ../cable { Mix, Range, Tally }
import ../gaps { Gaps }
import ../grid { Grid }
import ../progress { Percent, Progress, Target }
import ./courses { Course }
import ./no_cable/search as no_cable
import ./rates { Rate, beats }
import ./specs/cable_spec { line_of }
import ./specs/no_cable_spec
import ./vessel { Direction, Tow, Vessel, parts_per_tick }
import ./with_cable/footprints
import ./with_cable/search as with_cable

// `percent_after` is how complete the survey would be after this and the proposals before it.
pub data Proposal { course: Course, removes: Tally, percent_after: Percent }

// Returns up to `limit` passes, best first, and leaves `gaps` as they'd be once all were sailed.
// Each cell requires the mix in `required`, and the list ends once the survey would reach `target`.
pub fn propose(
  edit gaps: Gaps,
  required: Mix,
  vessel: Vessel,
  directions: [Direction],
  limit: Size,
  target: Target? = none,
) -> List<Proposal> {
  // Each is the best on what the earlier ones leave, and is credited only with what it fills of
  // that. Its percentage is that of the gaps that it leaves.
  claim every i in 0..result.size {
    is_next(result[i], left_by(result[..i], old gaps, vessel), required, vessel, directions)
  }

  // The list stops only at the limit or the target, or when nothing would help.
  claim gaps == left_by(result, old gaps, vessel)
  claim result.size == limit
    or result.size < limit
      and (progress.meets(target, gaps, required) or nothing_helps(gaps, vessel, directions))

  // The vessel is never sent on a pass once the target is met.
  claim every i in 0..result.size {
    not progress.meets(target, left_by(result[..i], old gaps, vessel), required)
  }

  // A navigator who goes down the list never finds a better rate further on.
  claim every i in 1..result.size {
    not beats(result[i].course.span.rate, result[i - 1].course.span.rate)
  }

  // Each missing reading is credited to one proposal or is still missing, and never both.
  claim result.sum(proposal => proposal.removes.near) + gaps.near() == (old gaps).near()
  claim result.sum(proposal => proposal.removes.middle) + gaps.middle() == (old gaps).middle()
  claim result.sum(proposal => proposal.removes.far) + gaps.far() == (old gaps).far()

  var proposals = List<Proposal>(), so_far = Progress(gaps, required)
  while proposals.size < limit and not so_far.has_reached(target) {
    invariant proposals.size <= limit and gaps == left_by(proposals, old gaps, vessel)
    invariant every i in 0..proposals.size {
      is_next(proposals[i], left_by(proposals[..i], old gaps, vessel), required, vessel, directions)
    }

    invariant so_far.is_of(gaps, required)

    (course, removes) = sail_best(edit gaps, vessel, directions) else break
    so_far.lacking -= removes.total()
    proposals.push(Proposal { course, removes, percent_after: so_far.percent() })
  }

  prove every i in 1..proposals.size {
    not beats(proposals[i].course.span.rate, proposals[i - 1].course.span.rate)
  } by {
    is_no_better(
      proposals[i - 1],
      proposals[i],
      left_by(proposals[..i - 1], old gaps, vessel),
      required,
      vessel,
      directions,
    )
  }

  proposals
}

// Whether some course in this direction would cover a whole cell.
pub fn can_cover_a_cell(grid: Grid, vessel: Vessel, direction: Direction) -> Bool {
  match vessel.tow {
    some(tow) => footprints.can_cover_a_cell(grid, vessel, tow, direction)
    none => vessel.lanes(grid, direction) > 0
  }
}

// Takes the best pass on these gaps, fills what it covers, and returns it with the shortfall
// removed.
fn sail_best(edit gaps: Gaps, vessel: Vessel, directions: [Direction]) -> (Course, Tally)? {
  claim match result {
    some((course, removes)) => is_best(course, old gaps, vessel, directions)
      and is_credit(removes, course, old gaps, vessel)
      and gaps == left_after(course, old gaps, vessel)
    none => nothing_helps(gaps, vessel, directions) and gaps == old gaps
  }

  claim gaps.grid == (old gaps).grid

  if vessel.tow is some(tow) {
    course = try with_cable.best_course(gaps, vessel, tow, directions)
    return (course, fill_behind(edit gaps, course, vessel, tow))
  }

  course = try no_cable.best_course(gaps, vessel, directions)
  (course, gaps.fill(course.area(), vessel.adds))
}

// Gives each range's readings to the cells that it covers, and returns the shortfall removed.
fn fill_behind(edit gaps: Gaps, course: Course, vessel: Vessel, tow: Tow) -> Tally {
  claim gaps == line_of(course).leaves(old gaps, vessel, tow)
  claim result.near == (old gaps).near() - gaps.near()
  claim result.middle == (old gaps).middle() - gaps.middle()
  claim result.far == (old gaps).far() - gaps.far()
  claim result.near + result.middle + result.far == line_of(course).gain(old gaps, vessel, tow)

  proof line_of(course).gains_range_by_range(gaps, vessel, tow)
  near = fill_range(edit gaps, course, :near, vessel, tow)
  middle = fill_range(edit gaps, course, :middle, vessel, tow)
  far = fill_range(edit gaps, course, :far, vessel, tow)
  Tally { near, middle, far }
}

fn fill_range(edit gaps: Gaps, course: Course, range: Range, vessel: Vessel, tow: Tow) -> Size {
  claim gaps == line_of(course).range_leaves(range, old gaps, vessel, tow)
  claim result == line_of(course).range_gain(range, old gaps, vessel, tow)
  claim (old gaps).near() - gaps.near() == if range is :near { result } else { 0 }
  claim (old gaps).middle() - gaps.middle() == if range is :middle { result } else { 0 }
  claim (old gaps).far() - gaps.far() == if range is :far { result } else { 0 }

  cover = footprints.cover(course, range, gaps.grid, vessel, tow)
  proof line_of(course).gains_its_cover(range, cover, gaps, vessel, tow)
  proof line_of(course).fills_its_cover(range, cover, gaps, vessel, tow)
  area = cover else return 0
  gaps.fill(area, vessel.adds.only(range)).total()
}

// ## What the claims mean
// The folder specs has the rules for a vessel with no cable, and those for one that tows.

spec fn left_after(course: Course, gaps: Gaps, vessel: Vessel) -> Gaps {
  opaque
  if vessel.tow is some(tow) { return line_of(course).leaves(gaps, vessel, tow) }
  if not course.stays_on(gaps.grid) { return gaps }
  gaps.after(course.area(), vessel.adds)
}

// It's the best course on these gaps, and has its true rate.
spec fn is_best(course: Course, gaps: Gaps, vessel: Vessel, directions: [Direction]) -> Bool {
  opaque
  match vessel.tow {
    some(tow) => line_of(course).is_best(gaps, vessel, tow, directions)
      and line_of(course).has_rate(course.span.rate, gaps, vessel, tow)
    none => course.stays_on(gaps.grid)
      and course.heading is :forward
      and no_cable_spec.is_best(course.direction, course.area(), gaps, vessel, directions)
      and no_cable_spec.is_rate_of(course.span.rate, course.direction, course.area(), gaps, vessel)
  }
}

spec fn nothing_helps(gaps: Gaps, vessel: Vessel, directions: [Direction]) -> Bool {
  opaque
  match vessel.tow {
    some(tow) => cable_spec.nothing_helps(gaps, vessel, tow, directions)
    none => no_cable_spec.nothing_helps(gaps, vessel, directions)
  }
}

// The gaps once these proposals have been sailed.
spec fn left_by(proposals: [Proposal], gaps: Gaps, vessel: Vessel) -> Gaps {
  last = proposals.last() else return gaps
  left_after(last.course, left_by(proposals[..proposals.size - 1], gaps, vessel), vessel)
}

// It's the best pass on these gaps, and has its true rate, credit and percentage.
spec fn is_next(
  proposal: Proposal,
  gaps: Gaps,
  required: Mix,
  vessel: Vessel,
  directions: [Direction],
) -> Bool {
  Proposal { course, removes, percent_after } = proposal
  is_best(course, gaps, vessel, directions)
    and is_credit(removes, course, gaps, vessel)
    and progress.is_share(percent_after, left_after(course, gaps, vessel), required)
}

// It's what the course would fill of these gaps in each range, and is the gain that it was ranked
// by.
spec fn is_credit(removes: Tally, course: Course, gaps: Gaps, vessel: Vessel) -> Bool {
  left = left_after(course, gaps, vessel)
  removes.near == gaps.near() - left.near()
    and removes.middle == gaps.middle() - left.middle()
    and removes.far == gaps.far() - left.far()
    and removes.near + removes.middle + removes.far == course.span.rate.gain
}

// ## Lemmas

// The second could have been sailed first, and would have gained at least as much then.
proof fn is_no_better(
  first: Proposal,
  second: Proposal,
  gaps: Gaps,
  required: Mix,
  vessel: Vessel,
  directions: [Direction],
) {
  require is_next(first, gaps, required, vessel, directions)
  require is_next(second, left_after(first.course, gaps, vessel), required, vessel, directions)
  claim not beats(second.course.span.rate, first.course.span.rate)

  (one, two) = (first.course, second.course)
  if vessel.tow is some(tow) {
    line_of(two).gains_less_after(line_of(one), gaps, vessel, tow)
    prove line_of(one).comes_first(line_of(two), gaps, vessel, tow)
    less_is_no_better(one.span.rate, two.span.rate, line_of(two).gain(gaps, vessel, tow))
  } else {
    gaps.gains_less_after(one.area(), vessel.adds, two.area())
    prove no_cable_spec.comes_first(
      one.direction,
      one.area(),
      two.direction,
      two.area(),
      gaps,
      vessel,
    )
    less_is_no_better(one.span.rate, two.span.rate, no_cable_spec.gain(two.area(), gaps, vessel))
  }
}

// The second didn't beat the first when it gained `earlier`, and now it gains at most that.
proof fn less_is_no_better(first: Rate, second: Rate, earlier: Int) {
  require earlier * (first.ticks * parts_per_tick) <= first.gain * (second.ticks * parts_per_tick)
  require second.gain <= earlier
  claim not beats(second, first)
}
