// An extra pass, as either search returns it.
import ../grid { Area, Grid }
import ./rates { Rate, Span }
import ./vessel { Direction, Heading, Point }

// A pass over the lanes from `first_lane` up to `end_lane`, which isn't included. With a cable, its
// lanes and its span may lie outside the grid.
pub data Course {
  direction: Direction,
  heading: Heading = :forward,
  first_lane: Int,
  end_lane: Int,
  span: Span,
} where first_lane < end_lane

// The cells under a course that stays on the grid.
pub fn Course.area(self) -> Area {
  Area {
    first: @direction.cell(@first_lane, @span.start),
    last: @direction.cell(@end_lane - 1, @span.end - 1),
  }
}

// Where the vessel starts and ends, in the order sailed.
pub fn Course.ends(self, grid: Grid) -> (Point, Point) {
  claim @passes(result.0, if @heading is :forward { @span.start } else { @span.end }, grid)
  claim @passes(result.1, if @heading is :forward { @span.end } else { @span.start }, grid)

  lower = @direction.point(grid, @first_lane, @end_lane, @span.start)
  upper = @direction.point(grid, @first_lane, @end_lane, @span.end)
  if @heading is :forward { (lower, upper) } else { (upper, lower) }
}

// With no course, it's a rate that any pass which removes something beats.
pub fn rate_of(course: Course?) -> Rate { course?.span.rate else Rate { gain: 0, ticks: 1 } }

// ## What the claims mean

pub spec fn Course.stays_on(self, grid: Grid) -> Bool {
  0 <= @first_lane < @end_lane <= @direction.lanes(grid)
    and 0 <= @span.start < @span.end <= @direction.steps(grid)
}

// The point is on the course at the edge before this step, or is half a millimetre below it.
spec fn Course.passes(self, point: Point, step: Int, grid: Grid) -> Bool {
  (x, y) = (point.x.units - grid.origin_x.units, point.y.units - grid.origin_y.units)
  (width, height) = (grid.cell_width.units, grid.cell_height.units)
  (along, across) = if @direction is :along_rows { (x, y) } else { (y, x) }
  (length, breadth) = if @direction is :along_rows { (width, height) } else { (height, width) }
  along == step * length and 0 <= (@first_lane + @end_lane) * breadth - 2 * across <= 1
}
