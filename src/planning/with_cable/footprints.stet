// Which cells each range of a towed cable covers.
import json { Json }
import ../../cable { Offset, Range }
import ../../grid { Area, Grid }
import ../courses { Course }
import ../specs/cable_spec { Line, line_of }
import ../vessel { Direction, Heading, Tow, Vessel }

// Half of the longest cable is this many of the shortest steps.
pub type Lag = Int where -50_000_000 <= it <= 50_000_000

// Where a range's readings fall, in whole cells from a course. Both lanes are counted from the
// course's first, and `start` and `end` from those of its span. It may have no lanes.
pub data Footprint { first_lane: Int, end_lane: Int, start: Lag, end: Lag }
  where first_lane <= end_lane and end <= start

pub fn Footprint.new(
  grid: Grid,
  vessel: Vessel,
  tow: Tow,
  direction: Direction,
  heading: Heading,
  range: Range,
) -> Footprint {
  claim result.is_of(range, direction, heading, grid, vessel, tow)

  (front, back) = tow.ends_of(range)
  front_lanes = lanes_at(front, grid, vessel, tow, direction)
  back_lanes = lanes_at(back, grid, vessel, tow, direction)
  first_lane = max(front_lanes.0, back_lanes.0)
  end_lane = max(min(front_lanes.1, back_lanes.1), first_lane)

  front_steps = steps_at(front, grid, direction, heading)
  back_steps = steps_at(back, grid, direction, heading)
  (start, end) = (max(front_steps.0, back_steps.0), min(front_steps.1, back_steps.1))
  Footprint { first_lane, end_lane, start, end }
}

// The first and the end of the steps that one channel's strip holds wholly. Its readings fall half
// of its offset astern.
fn steps_at(offset: Offset, grid: Grid, direction: Direction, heading: Heading) -> (Int, Int) {
  claim result.1 <= result.0
  claim every line: Line, step: Int {
    if line.direction == direction and line.heading == heading {
      line.holds_step(offset.units, step, grid)
        == (line.steps.first + result.0 <= step < line.steps.end + result.1)
    }
  }

  astern = if heading is :forward { -offset.units } else { offset.units }
  two_steps = 2 * direction.step_length(grid).units
  (astern.ceil_div(two_steps), astern.floor_div(two_steps))
}

// The first and the end of the lanes that one channel's strip holds wholly. Lengths are multiplied
// by twice the cable's, which keeps them whole.
fn lanes_at(
  offset: Offset,
  grid: Grid,
  vessel: Vessel,
  tow: Tow,
  direction: Direction,
) -> (Int, Int) {
  claim every line: Line, lane: Int {
    if line.direction == direction and line.lanes.size() == vessel.block(grid, direction) {
      line.holds_lane(offset.units, lane, grid, vessel, tow)
        == (line.lanes.first + result.0 <= lane < line.lanes.first + result.1)
    }
  }

  half_lane = direction.lane_width(grid).units * tow.length.units
  half_swath = vessel.swath.units * tow.length.units
  middle = vessel.block(grid, direction) * half_lane + tow.tail_drift.units * offset.units
  ((middle - half_swath).ceil_div(2 * half_lane), (middle + half_swath).floor_div(2 * half_lane))
}

// Whether some course in this direction covers a cell, in any range.
pub fn can_cover_a_cell(grid: Grid, vessel: Vessel, tow: Tow, direction: Direction) -> Bool {
  Range.all.any(range => {
    footprint = Footprint(grid, vessel, tow, direction, :forward, range)
    footprint.first_lane < footprint.end_lane
  })
}

// The nearest of a grid's own edges, if it has this many lanes or steps. Nothing counts beyond
// them.
pub inline fn on_grid(edge: Int, count: Size) -> Size { edge.clamp(0, count) }

// The grid's cells that a range covers, or none if it covers none.
pub fn cover(course: Course, range: Range, grid: Grid, vessel: Vessel, tow: Tow) -> Area? {
  require course.end_lane - course.first_lane == vessel.block(grid, course.direction)
  claim line_of(course).has_cover(range, result, grid, vessel, tow)

  direction = course.direction
  footprint = Footprint(grid, vessel, tow, direction, course.heading, range)
  first_lane = on_grid(course.first_lane + footprint.first_lane, direction.lanes(grid))
  end_lane = on_grid(course.first_lane + footprint.end_lane, direction.lanes(grid))
  start = on_grid(course.span.start + footprint.start, direction.steps(grid))
  end = on_grid(course.span.end + footprint.end, direction.steps(grid))
  if first_lane >= end_lane or start >= end { return none }
  Area { first: direction.cell(first_lane, start), last: direction.cell(end_lane - 1, end - 1) }
}

pub data Covers { near: Area?, middle: Area?, far: Area? }
pub Covers is Json { writes_null = true }

pub fn Covers.new(course: Course, grid: Grid, vessel: Vessel, tow: Tow) -> Covers {
  Covers {
    near: cover(course, :near, grid, vessel, tow),
    middle: cover(course, :middle, grid, vessel, tow),
    far: cover(course, :far, grid, vessel, tow),
  }
}

// The smallest rectangle around the three, or none if nothing is covered.
pub fn Covers.bounds(self) -> Area? {
  areas = [@near, @middle, @far].filter_map(area => area)
  var bounds = try areas.first()
  for area in areas {
    bounds.extend_to(area.first)
    bounds.extend_to(area.last)
  }

  bounds
}

// ## What the claims mean

pub spec fn clipped(edge: Int, count: Int) -> Int { max(min(edge, count), 0) }

// The footprint has just the cells that the range covers, wherever a line is.
pub spec fn Footprint.is_of(
  self,
  range: Range,
  direction: Direction,
  heading: Heading,
  grid: Grid,
  vessel: Vessel,
  tow: Tow,
) -> Bool {
  every line: Line, lane: Int, step: Int {
    if line.direction == direction
        and line.heading == heading
        and line.lanes.size() == vessel.block(grid, direction) {
      line.covers(range, lane, step, grid, vessel, tow)
        == (line.lanes.first + @first_lane <= lane < line.lanes.first + @end_lane
          and line.steps.first + @start <= step < line.steps.end + @end)
    }
  }
}
