// The lemmas that tie the search with a cable to specs/cable_spec.stet.
part of search

// ## The totals give a line's gain

spec fn is_sweep_of(
  sweep: Sweep,
  range: Range,
  direction: Direction,
  heading: Heading,
  gaps: Gaps,
  vessel: Vessel,
  tow: Tow,
) -> Bool {
  sweep.footprint.is_of(range, direction, heading, gaps.grid, vessel, tow)
    and sweep.totals.are_of(gaps, vessel.adds.only(range), direction)
}

proof fn sweep_gives_gain(
  sweep: Sweep,
  range: Range,
  course: Course,
  gaps: Gaps,
  vessel: Vessel,
  tow: Tow,
) {
  require is_sweep_of(sweep, range, course.direction, course.heading, gaps, vessel, tow)
  require is_on(course, course.direction, course.heading, gaps, vessel)
  claim line_of(course).range_gain(range, gaps, vessel, tow)
    == sweep.gain(course.first_lane, course.span.start, course.span.end)

  (direction, footprint, adds) = (course.direction, sweep.footprint, vessel.adds.only(range))
  lanes = Extent {
    first: clipped(course.first_lane + footprint.first_lane, sweep.totals.lanes),
    end: clipped(course.first_lane + footprint.end_lane, sweep.totals.lanes),
  }

  steps = Extent {
    first: clipped(course.span.start + footprint.start, sweep.totals.steps),
    end: clipped(course.span.end + footprint.end, sweep.totals.steps),
  }

  if lanes.size() <= 0 or steps.size() <= 0 {
    line_of(course).gains_its_cover(range, none, gaps, vessel, tow)
  } else {
    area = Area {
      first: direction.cell(lanes.first, steps.first),
      last: direction.cell(lanes.end - 1, steps.end - 1),
    }

    line_of(course).gains_its_cover(range, area, gaps, vessel, tow)
    lane_gains.gain_of_area(direction, area, gaps, adds)
    sweep.totals.give_gain(lanes, steps, gaps, adds, direction)
  }
}

proof fn sweeps_give_gains(
  ranges: Sweeps,
  direction: Direction,
  heading: Heading,
  gaps: Gaps,
  vessel: Vessel,
  tow: Tow,
) {
  require is_sweep_of(ranges.near, :near, direction, heading, gaps, vessel, tow)
  require is_sweep_of(ranges.middle, :middle, direction, heading, gaps, vessel, tow)
  require is_sweep_of(ranges.far, :far, direction, heading, gaps, vessel, tow)
  claim ranges.are_sound()
  claim every course: Course {
    if is_on(course, direction, heading, gaps, vessel) {
      line_of(course).gain(gaps, vessel, tow)
        == ranges.gain(course.first_lane, course.span.start, course.span.end)
    }
  } by {
    sweep_gives_gain(ranges.near, :near, course, gaps, vessel, tow)
    sweep_gives_gain(ranges.middle, :middle, course, gaps, vessel, tow)
    sweep_gives_gain(ranges.far, :far, course, gaps, vessel, tow)
  }

  // No cell has a negative gain, so each range's totals never fall.
  ranges.near.totals.are_sound(gaps, vessel.adds.only(:near), direction)
  ranges.middle.totals.are_sound(gaps, vessel.adds.only(:middle), direction)
  ranges.far.totals.are_sound(gaps, vessel.adds.only(:far), direction)  // Like the other two.
}

// ## The best of the four headings is the best of all

spec data Problem { gaps: Gaps, vessel: Vessel, tow: Tow, directions: [Direction] }

// The headings are tried in this order.
spec fn turn_of(direction: Direction, heading: Heading) -> Int { 2 * Int(direction) + Int(heading) }

spec fn Problem.allows(self, course: Course) -> Bool {
  line_of(course).is_allowed(@gaps.grid, @vessel, @tow, @directions)
}

spec fn Problem.all_give_way(self, turn: Int, best: Course?) -> Bool {
  opaque
  every other: Course {
    if @allows(other) and turn_of(other.direction, other.heading) < turn {
      gives_way(line_of(other), best, rate_of(none), @gaps, @vessel, @tow)
    }
  }
}

spec fn Problem.is_best_before(self, turn: Int, best: Course?) -> Bool {
  @all_give_way(turn, best)
    and if best is some(course) {
      @allows(course)
        and turn_of(course.direction, course.heading) < turn
        and line_of(course).has_rate(course.span.rate, @gaps, @vessel, @tow)
        and course.span.rate.gain > 0
    }
}

proof fn Problem.has_one_block(self, course: Course) {
  claim line_of(course).fills_swath(@gaps.grid, @vessel)
    == is_on(course, course.direction, course.heading, @gaps, @vessel)
}

proof fn Problem.skip(self, direction: Direction, heading: Heading, best: Course?) {
  spec turn = turn_of(direction, heading)

  require @all_give_way(turn, best)
  require not @directions.has(direction)
    or @vessel.block(@gaps.grid, direction) == 0
    or not @tow.allows(heading)

  claim @all_give_way(turn + 1, best)
}

proof fn Problem.advance(
  self,
  direction: Direction,
  heading: Heading,
  best: Course?,
  better: Course?,
) {
  spec turn = turn_of(direction, heading)

  require @is_best_before(turn, best) and @directions.has(direction) and @tow.allows(heading)
  require is_best_on(heading, direction, better, rate_of(best), @gaps, @vessel, @tow)

  claim @is_best_before(turn + 1, better else best)

  if better is some(course) { @has_one_block(course) }
  prove every other: Course {
    if @allows(other) and turn_of(other.direction, other.heading) <= turn {
      gives_way(line_of(other), better else best, rate_of(none), @gaps, @vessel, @tow)
    }
  } by {
    line = line_of(other)
    if turn_of(other.direction, other.heading) < turn and better is some(course) {
      (gain, pace) = (line.gain(@gaps, @vessel, @tow), @vessel.pace(@gaps.grid, line.direction))
      rates.raise(gain, line.steps.size(), pace, rate_of(best), course.span.rate)
    }
  }
}

proof fn Problem.finish(self, best: Course?) {
  require @is_best_before(4, best)
  claim match best {
    some(course) => line_of(course).is_best(@gaps, @vessel, @tow, @directions)
    none => cable_spec.nothing_helps(@gaps, @vessel, @tow, @directions)
  }

  prove every other: Course {
    if @allows(other) {
      match best {
        some(course) => line_of(course).comes_first(line_of(other), @gaps, @vessel, @tow)
        none => line_of(other).gain(@gaps, @vessel, @tow) <= 0
      }
    }
  } by {
    line = line_of(other)
    if best is some(course) {
      (gain, pace) = (line.gain(@gaps, @vessel, @tow), @vessel.pace(@gaps.grid, line.direction))
      (best_time, time) =
        (line_of(course).time(@gaps.grid, @vessel), line.time(@gaps.grid, @vessel))
      in_parts(gain, gain, line.steps.size(), pace, course.span.rate, best_time, time)
    }
  }
}
