// The proof that a target only cuts the list short.
part of planner

// Plans with a target and without one. Nothing calls this, since it's only here for its claim.
pub fn target_only_cuts(
  gaps: Gaps,
  required: Mix,
  vessel: Vessel,
  directions: [Direction],
  limit: Size,
  target: Target,
) -> Bool {
  claim result

  var left_by_cut = copy gaps, left_by_all = copy gaps
  cut = propose(edit left_by_cut, required, vessel, directions, limit, target)
  all = propose(edit left_by_all, required, vessel, directions, limit)
  proof plans_agree(cut, all, min(cut.size, all.size), gaps, required, vessel, directions)
  proof if all.size < cut.size {
    best_helps(cut[all.size].course, left_by_all, vessel, directions)
  }

  cut.size <= all.size and cut == all[..cut.size]
}

// Two plans from the same gaps are the same, as far as both go.
proof fn plans_agree(
  one: [Proposal],
  two: [Proposal],
  count: Int,
  gaps: Gaps,
  required: Mix,
  vessel: Vessel,
  directions: [Direction],
) {
  require 0 <= count <= one.size and count <= two.size
  require every i in 0..one.size {
    is_next(one[i], left_by(one[..i], gaps, vessel), required, vessel, directions)
  }

  require every i in 0..two.size {
    is_next(two[i], left_by(two[..i], gaps, vessel), required, vessel, directions)
  }

  claim one[..count] == two[..count]

  if count > 0 {
    last = count - 1
    plans_agree(one, two, last, gaps, required, vessel, directions)
    next_is_unique(
      one[last],
      two[last],
      left_by(one[..last], gaps, vessel),
      required,
      vessel,
      directions,
    )
  }
}

proof fn next_is_unique(
  one: Proposal,
  two: Proposal,
  gaps: Gaps,
  required: Mix,
  vessel: Vessel,
  directions: [Direction],
) {
  require is_next(one, gaps, required, vessel, directions)
  require is_next(two, gaps, required, vessel, directions)
  claim one == two

  best_is_unique(one.course, two.course, gaps, vessel, directions)
}

// Each would have to come before the other, and every tie is settled.
proof fn best_is_unique(
  one: Course,
  two: Course,
  gaps: Gaps,
  vessel: Vessel,
  directions: [Direction],
) {
  require is_best(one, gaps, vessel, directions) and is_best(two, gaps, vessel, directions)
  claim one == two

  if vessel.tow is some(tow) {
    prove line_of(one).wins_tie(line_of(two)) and line_of(two).wins_tie(line_of(one))
    prove line_of(one) == line_of(two)
  } else {
    prove no_cable_spec.comes_first(
      one.direction,
      one.area(),
      two.direction,
      two.area(),
      gaps,
      vessel,
    )
    prove no_cable_spec.comes_first(
      two.direction,
      two.area(),
      one.direction,
      one.area(),
      gaps,
      vessel,
    )
    prove one.direction == two.direction
    prove one.area() == two.area()
  }
}

proof fn best_helps(course: Course, gaps: Gaps, vessel: Vessel, directions: [Direction]) {
  require is_best(course, gaps, vessel, directions)
  claim not nothing_helps(gaps, vessel, directions)
}
