// Running totals of what some extra readings would gain, over lanes as well as steps, so that any
// block of lanes can be looked up at once.
import ./cable { Mix }
import ./courses
import ./gaps { Gaps }
import ./vessel { Direction }

// `sums` goes lane by lane, and has the gain of all the cells before each corner of a cell.
pub type Totals { pub readonly lanes: Size, pub readonly steps: Size, sums: List<Int> }

pub fn Totals.new(gaps: Gaps, adds: Mix, direction: Direction) -> Totals {
  (lanes, steps) = (direction.lanes(gaps.grid), direction.steps(gaps.grid))
  var running = List.filled(steps + 1, 0), sums = List<Int>()
  sums.reserve((lanes + 1) * (steps + 1))
  sums.extend(running)
  for lane in 0..lanes {
    courses.add_lane(edit running, gaps, adds, direction, lane, sign: 1)
    sums.extend(running)
  }

  Totals { lanes, steps, sums }
}

// What the lanes from `first_lane` up to `end_lane` gain before a step.
pub inline fn Totals.before(self, first_lane: Size, end_lane: Size, step: Size) -> Int {
  @sums[end_lane * (@steps + 1) + step] - @sums[first_lane * (@steps + 1) + step]
}
