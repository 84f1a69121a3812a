import random
import ../cable { Mix }
import ../drawings { Side, drawn, scattered }
import ../grid { Area, Cell, Grid }
import ./vessel { Heading, Swath }
import ./with_cable/strips { Sailed, random_towing }

// On a drawn grid its swath is one row or two columns wide.
const slow_vessel = Vessel {
  knots: 1,
  turn_minutes: 10,
  swath: 92.6,
  adds: Mix { near: 2, middle: 1, far: 1 },
}

// No drawn or scattered cell lacks more than this.
const required = Mix { near: 9, middle: 2, far: 5 }

fn plan(rows: [Str], vessel: Vessel = slow_vessel) -> List<Proposal> {
  var gaps = drawn(rows)
  propose(edit gaps, required, vessel, Direction.all, 100)
}

test "of two passes that cross, only the first is credited with the cell that they share" {
  proposals = plan([
    "..1....",
    "2222222",
    "..1....",
  ])
  expect proposals.map(p => (p.course.direction, p.removes.near))
    == [(:along_rows, 14), (:along_columns, 2)]
}

test "a deep hole is sailed again until it's full" {
  expect plan([".5."]).map(p => p.removes.near) == [2, 2, 1]
}

test "a proposal's percentage counts those before it too" {
  expect plan([".5."]).map(p => p.percent_after) == [93.75, 97.916, 100]
}

test "a short rich pass ranks above a long one that removes more" {
  proposals = plan(["1.1.1.1.1.1.1", ".............", "......222...."])
  expect proposals.map(p => p.removes.near) == [6, 7]
}

test "a vessel that records only near readings gets no credit for other gaps" {
  near_only = Vessel { ..slow_vessel, adds: Mix { near: 9, middle: 0, far: 0 } }
  expect plan(["fm1mf"], near_only).map(p => p.removes) == [Tally { near: 1 }]
  expect plan(["..", ".."]).is_empty()
}

fn first_cells(proposals: [Proposal]) -> List<(Size, Size)> {
  proposals.map(p => (p.course.area().first.column, p.course.area().first.row))
}

test "of passes that are as good, one along rows is first, however the directions are listed" {
  var gaps = drawn(["11"])
  proposals = propose(
    edit gaps,
    required,
    slow_vessel,
    each([Direction.along_columns, :along_rows], Direction.all),
    9,
  )
  expect proposals.map(p => p.course.direction) == [:along_rows]
}

test "and then the one on the lowest row, the longest, and the one that starts first" {
  quick = Vessel { ..slow_vessel, turn_minutes: 3 }
  expect first_cells(plan(["........1", ".........", ".........", "1........"], quick))
    == [(8, 0), (0, 3)]
  expect first_cells(plan(["1.......1"], quick)) == [(0, 0), (8, 0)]

  // Two cells take 6 minutes and gain 4, as do five in 10.5 with 7. One alone is worse.
  expect plan(["22111"], quick).map(p => p.removes.near) == [7]
}

// ## A model that tries every pass

data Tried { direction: Direction, area: Area, removes: Tally, minutes: F64 }

fn Tried.per_minute(self) -> F64 {
  F64(@removes.near + @removes.middle + @removes.far) / @minutes
}

// The first lane and the number of lanes, and then the same of the steps along them.
fn Tried.extent(self) -> ((Int, Int), (Int, Int)) {
  columns = (@area.first.column, @area.last.column + 1 - @area.first.column)
  rows = (@area.first.row, @area.last.row + 1 - @area.first.row)
  if @direction is :along_rows { (rows, columns) } else { (columns, rows) }
}

// Of passes that are as good, the least comes first. One that leaves some of the swath unused is
// never proposed.
fn Tried.tie_order(self) -> (Int, Int, Int, Int, Int) {
  ((first_lane, lanes), (start, steps)) = @extent()
  (Int(@direction), -lanes, first_lane, -steps, start)
}

// Lowers the shortfalls in an area, and returns by how much.
fn sail(edit cells: List<Mix>, columns: Int, area: Area, adds: Mix) -> Tally {
  var removes = Tally {}
  for row in area.first.row..=area.last.row {
    for column in area.first.column..=area.last.column {
      edit cell = cells[row * columns + column]
      for _ in 0..adds.near {
        if cell.near > 0 {
          cell.near -= 1
          removes.near += 1
        }
      }

      for _ in 0..adds.middle {
        if cell.middle > 0 {
          cell.middle -= 1
          removes.middle += 1
        }
      }

      for _ in 0..adds.far {
        if cell.far > 0 {
          cell.far -= 1
          removes.far += 1
        }
      }
    }
  }

  removes
}

// Every range of `count` cells, as its first and its last.
fn ranges(count: Int) -> List<(Int, Int)> {
  List.filled_by(count, last => List.filled_by(last + 1, first => (first, last))).flat_map(r => r)
}

// Every rectangle that fits under the swath, including those that are narrower.
fn every_pass(gaps: Gaps, vessel: Vessel, directions: [Direction]) -> List<Tried> {
  var tried = List<Tried>()
  for (left, right) in ranges(gaps.grid.columns) {
    for (bottom, top) in ranges(gaps.grid.rows) {
      area = Area {
        first: Cell { column: left, row: bottom },
        last: Cell { column: right, row: top },
      }

      size = (gaps.grid.cell_width * (right - left + 1), gaps.grid.cell_height * (top - bottom + 1))
      for direction in directions {
        (length, width) = if direction is :along_rows { size } else { (size.1, size.0) }
        if width > vessel.swath { continue }
        metres_per_minute = F64(vessel.knots.units) / 100.0 * 1852.0 / 60.0
        minutes = F64(vessel.turn_minutes) + F64(length.units) / 1000.0 / metres_per_minute
        var cells = copy gaps.cells
        removes = sail(edit cells, gaps.grid.columns, area, vessel.adds)
        tried.push(Tried { direction, area, removes, minutes })
      }
    }
  }

  tried
}

// The required readings that the cells have make up this percentage, and not a thousandth more.
fn is_share(percent: Percent, left: Gaps) -> Bool {
  has = left.cells.sum(lacks => required.without(lacks).total())
  whole = left.cells.sum(_ => required.total())
  percent * whole <= Percent.units(100_000) * has < (percent + 0.001) * whole
}

type Few = u16 where it <= 3
type Turn = Int where 1 <= it <= 30
type Narrow = Int where 40 <= it <= 400

test "each proposal is the first of the best of all passes on the gaps that are left" (
  columns: Side,
  rows: Side,
  seed: u32,
  adds: (Few, Few, Few),
  turn: Turn,
  swath: Narrow,
  only: Direction?,
) {
  vessel = Vessel {
    knots: 1.25,
    turn_minutes: turn,
    swath: Swath.units(1000 * swath),
    adds: Mix { near: adds.0, middle: adds.1, far: adds.2 },
  }

  directions = Direction.all.filter(direction => only is none or only == direction)
  var planned = scattered(columns, rows, seed), left = copy planned, last_rate = F64.infinity()
  proposals = propose(edit planned, required, vessel, directions, 8)

  for proposal in proposals {
    passes = every_pass(left, vessel, directions)
    course = proposal.course
    same = passes.first_where(
      pass => pass.direction == course.direction and pass.area == course.area()
    ) else panic("the vessel can't sail that")
    expect (vessel.minutes(course.span.rate) - same.minutes).abs() < 1e-9
    expect 0.0 < same.per_minute() <= last_rate + 1e-9
    expect passes.all(pass => pass.per_minute() <= same.per_minute() + 1e-9)
    as_good = passes.filter(pass => pass.per_minute() >= same.per_minute() - 1e-9)
    expect as_good.all(pass => same.tie_order() <= pass.tie_order())
    expect proposal.removes == sail(edit left.cells, columns, same.area, vessel.adds)
    expect is_share(proposal.percent_after, left)
    last_rate = same.per_minute()
  }

  expect planned == left and proposals.size <= 8
  if proposals.size < 8 {
    expect every_pass(left, vessel, directions).all(pass => pass.removes == Tally {})
  }
}

// ## A model that tries every line with a cable

// `covered` has each cell that the line covers, with the range. `time` is in minutes, multiplied by
// the millimetres that the vessel sails in a hundred hours.
data Towed { line: Sailed, time: Int, covered: List<(Cell, Range)> }

// Every allowed line that covers something, in the order that settles ties. No cable or swath from
// `random_towing` reaches the grid from further out than these.
fn every_line(grid: Grid, vessel: Vessel, tow: Tow, directions: [Direction]) -> List<Towed> {
  var lines = List<Towed>()
  for direction in directions {
    for heading in Heading.all.filter(heading => tow.heading is none or tow.heading == heading) {
      for lane in -11..direction.lanes(grid) + 3 {
        for (first, last) in ranges(direction.steps(grid) + 16) {
          line = Sailed { direction, heading, lane, low: first - 8, high: last - 7 }
          length = (line.high - line.low) * line.cell_size(grid).0
          time = vessel.turn_minutes * vessel.knots.units * 1_852_000 + length * 6000
          lines.push(Towed { line, time, covered: covered_by(line, grid, vessel) })
        }
      }
    }
  }

  lines.retain(towed => not towed.covered.is_empty())
  lines.sort_by(towed => {
    Sailed { direction, heading, lane, low, high } = towed.line
    (Int(direction), Int(heading), lane, low - high, low)
  })

  lines
}

fn covered_by(line: Sailed, grid: Grid, vessel: Vessel) -> List<(Cell, Range)> {
  var covered = List<(Cell, Range)>()
  for index in 0..grid.columns * grid.rows {
    cell = grid.cell_of(index)
    for range in Range.all {
      if line.covers(range, cell.column, cell.row, grid, vessel) { covered.push((cell, range)) }
    }
  }

  covered
}

// Lowers the shortfalls that the line covers, and returns by how much.
fn Towed.sail_over(self, edit gaps: Gaps, adds: Mix) -> Tally {
  var removes = Tally {}
  for (cell, range) in @covered {
    lacks = gaps.at(cell)
    filled = Mix {
      near: if range is :near { min(lacks.near, adds.near) } else { 0 },
      middle: if range is :middle { min(lacks.middle, adds.middle) } else { 0 },
      far: if range is :far { min(lacks.far, adds.far) } else { 0 },
    }

    gaps.set(cell, lacks.without(filled))
    removes.add(filled)
  }

  removes
}

// The first of the lines that remove the most per minute, or none if none removes anything.
fn first_best(lines: [Towed], gaps: Gaps, adds: Mix) -> Towed? {
  var best: Towed? = none, most = 0, time = 1
  for towed in lines {
    var left = copy gaps
    gain = towed.sail_over(edit left, adds).total()
    if gain * time > most * towed.time { (best, most, time) = (copy towed, gain, towed.time) }
  }

  best
}

type ShortSide = Side where it <= 5

test "with a cable, each proposal is the first of the best of all lines on the gaps that are left" (
  columns: ShortSide,
  rows: ShortSide,
  seed: u32,
  only: Direction?,
) {
  var rng = random.new(seed)
  (vessel, tow) = random_towing(edit rng)
  directions = Direction.all.filter(direction => only is none or only == direction)
  var planned = scattered(columns, rows, seed), left = copy planned
  lines = every_line(left.grid, vessel, tow, directions)
  expect lines.is_empty()
    == directions.all(direction => not can_cover_a_cell(left.grid, vessel, direction))

  proposals = propose(edit planned, required, vessel, directions, 12)
  for proposal in proposals {
    best = first_best(lines, left, vessel.adds) else panic("no line removes anything")
    Course { direction, heading, first_lane, end_lane, span } = proposal.course
    expect Sailed { direction, heading, lane: first_lane, low: span.start, high: span.end }
      == best.line
    expect end_lane - first_lane == vessel.swath.units / best.line.cell_size(left.grid).1
    expect proposal.removes == best.sail_over(edit left, vessel.adds)
    expect is_share(proposal.percent_after, left)
    expect span.rate.gain == proposal.removes.total() and span.rate.ticks * 2000 == best.time
  }

  expect planned == left
  expect proposals.size == 12 or first_best(lines, left, vessel.adds) is none
}

// ## Targets

test "a target cuts the list at the first proposal that reaches it, and changes nothing else" (
  columns: Side,
  rows: Side,
  seed: u32,
  has_cable: Bool,
) {
  var rng = random.new(seed)
  vessel = if has_cable { random_towing(edit rng).0 } else { slow_vessel }
  gaps = scattered(columns, rows, seed)
  var uncut = copy gaps
  all = propose(edit uncut, required, vessel, Direction.all, 6)

  // `figures[n]` is the survey's after n proposals. Each is a target, as are its neighbours.
  figures = [Progress(gaps, required).percent()] + all.map(p => p.percent_after)
  for figure in figures {
    for units in max(figure.units - 1, 1)..=min(figure.units + 1, 100_000) {
      target = Target.units(units)
      count = figures.find_where(reached => reached.units >= units) else all.size
      var cut = copy gaps, limited = copy gaps
      expect propose(edit cut, required, vessel, Direction.all, 6, target) == all[..count]
      _ = propose(edit limited, required, vessel, Direction.all, count)
      expect cut == limited
    }
  }
}
