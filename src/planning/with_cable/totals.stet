// Running totals of what some extra readings would gain, over lanes as well as steps, so that any
// block of lanes can be looked up at once.
import ../../cable { Mix }
import ../../gaps { Gaps }
import ../lane_gains { gain_of }
import ../specs/extents { Extent }
import ../vessel { Direction }

// `sums` goes lane by lane, and has the gain of all the cells before each corner of a cell.
pub type Totals { pub readonly lanes: Size, pub readonly steps: Size, sums: List<Int> }

pub fn Totals.new(gaps: Gaps, adds: Mix, direction: Direction) -> Totals {
  claim result.are_of(gaps, adds, direction)

  (lanes, steps) = (direction.lanes(gaps.grid), direction.steps(gaps.grid))
  var running = List.filled(steps + 1, 0), sums = List<Int>()
  sums.reserve((lanes + 1) * (steps + 1))
  sums.extend(running)
  for lane in 0..lanes {
    invariant running.size == steps + 1 and sums.size == (lane + 1) * (steps + 1)
    invariant every step in 0..steps + 1 {
      running[step] == gain_of(gaps, adds, direction, 0, lane, 0, step)
    }

    invariant every i in 0..sums.size {
      sums[i] == gain_of(gaps, adds, direction, 0, i / (steps + 1), 0, i % (steps + 1))
    }

    lane_gains.add_lane(edit running, gaps, adds, direction, lane, sign: 1)
    sums.extend(running)
  }

  Totals { lanes, steps, sums }
}

// What the lanes from `first_lane` up to `end_lane` gain before a step.
pub inline fn Totals.before(self, first_lane: Size, end_lane: Size, step: Size) -> Int {
  claim result == @total(first_lane, end_lane, step)

  @sums[end_lane * (@steps + 1) + step] - @sums[first_lane * (@steps + 1) + step]
}

// ## What the claims mean

spec fn Totals.corner(self, lane: Int, step: Int) -> Int {
  opaque
  @sums.get(lane * (@steps + 1) + step) else 0
}

pub spec fn Totals.total(self, first_lane: Int, end_lane: Int, step: Int) -> Int {
  @corner(end_lane, step) - @corner(first_lane, step)
}

pub spec fn Totals.rise_between(self, first: Int, end: Int, step: Int, later: Int) -> Bool {
  @total(first, end, 0) == 0 and 0 <= @total(first, end, step) <= @total(first, end, later)
}

// The total of any block of lanes starts from nothing, and never falls.
pub spec fn Totals.never_fall(self) -> Bool {
  opaque
  every first: Int, end: Int, step: Int, later: Int {
    if 0 <= first <= end <= @lanes and 0 <= step <= later <= @steps {
      @rise_between(first, end, step, later)
    }
  }
}

pub spec fn Totals.are_of(self, gaps: Gaps, adds: Mix, direction: Direction) -> Bool {
  opaque
  @lanes == direction.lanes(gaps.grid)
    and @steps == direction.steps(gaps.grid)
    and @sums.size == (@lanes + 1) * (@steps + 1)
    and every i in 0..@sums.size {
      @sums[i] == gain_of(gaps, adds, direction, 0, i / (@steps + 1), 0, i % (@steps + 1))
    }
}

// ## Lemmas

proof fn Totals.corner_is_gain(
  self,
  lane: Int,
  step: Int,
  gaps: Gaps,
  adds: Mix,
  direction: Direction,
) {
  require @are_of(gaps, adds, direction) and 0 <= lane <= @lanes and 0 <= step <= @steps
  claim @corner(lane, step) == gain_of(gaps, adds, direction, 0, lane, 0, step)
}

pub proof fn Totals.give_gain(
  self,
  lanes: Extent,
  steps: Extent,
  gaps: Gaps,
  adds: Mix,
  direction: Direction,
) {
  require @are_of(gaps, adds, direction)
  require 0 <= lanes.first <= lanes.end <= @lanes and 0 <= steps.first <= steps.end <= @steps

  spec gain = gain_of(gaps, adds, direction, lanes.first, lanes.end, steps.first, steps.end)
  claim gain
    == @total(lanes.first, lanes.end, steps.end) - @total(lanes.first, lanes.end, steps.first)
  claim gain >= 0 and @total(lanes.first, lanes.end, 0) == 0

  @total_is_gain(lanes, 0, gaps, adds, direction)
  @total_is_gain(lanes, steps.first, gaps, adds, direction)
  @total_is_gain(lanes, steps.end, gaps, adds, direction)
  lane_gains.split_gain(gaps, adds, direction, lanes.first, lanes.end, 0, 0)
  lane_gains.split_gain(gaps, adds, direction, lanes.first, lanes.end, steps.first, steps.end)
  lane_gains.widen(gaps, adds, direction, lanes, lanes, steps)
}

proof fn Totals.total_is_gain(
  self,
  lanes: Extent,
  step: Int,
  gaps: Gaps,
  adds: Mix,
  direction: Direction,
) {
  require @are_of(gaps, adds, direction)
    and 0 <= lanes.first <= lanes.end <= @lanes
    and 0 <= step <= @steps
  claim @total(lanes.first, lanes.end, step)
    == gain_of(gaps, adds, direction, lanes.first, lanes.end, 0, step)

  @corner_is_gain(lanes.first, step, gaps, adds, direction)
  @corner_is_gain(lanes.end, step, gaps, adds, direction)
}

pub proof fn Totals.are_sound(self, gaps: Gaps, adds: Mix, direction: Direction) {
  require @are_of(gaps, adds, direction)
  claim @never_fall()
    and @lanes == direction.lanes(gaps.grid)
    and @steps == direction.steps(gaps.grid)

  prove every first: Int, end: Int, step: Int, later: Int {
    if 0 <= first <= end <= @lanes and 0 <= step <= later <= @steps {
      @rise_between(first, end, step, later)
    }
  } by {
    @give_gain(Extent { first, end }, Extent { first: 0, end: step }, gaps, adds, direction)
    @give_gain(Extent { first, end }, Extent { first: step, end: later }, gaps, adds, direction)
  }
}
