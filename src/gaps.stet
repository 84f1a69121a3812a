// What each cell of a grid lacks.
import ./cable { Mix, Tally }
import ./grid { Area, Cell, Grid }

// `cells` goes row by row.
pub data Gaps { grid: Grid, cells: List<Mix> } where cells.size == grid.columns * grid.rows

// The gaps before there are any readings.
pub fn Gaps.new(grid: Grid, required: Mix) -> Gaps {
  Gaps { grid, cells: List.filled(grid.columns * grid.rows, required) }
}

pub fn Gaps.at(self, cell: Cell) -> Mix { @cells[@grid.index_of(cell)] }

pub fn Gaps.set(edit self, cell: Cell, shortfall: Mix) { @cells[@grid.index_of(cell)] = shortfall }

pub spec fn Gaps.near(self) -> Int { @cells.sum(cell => cell.near) }
pub spec fn Gaps.middle(self) -> Int { @cells.sum(cell => cell.middle) }
pub spec fn Gaps.far(self) -> Int { @cells.sum(cell => cell.far) }

pub fn Gaps.total(self) -> Tally {
  claim result.near == @near() and result.middle == @middle() and result.far == @far()

  var total = Tally {}
  for shortfall in @cells { total.add(shortfall) }
  total
}

// How much of one cell's shortfall these extra readings would remove.
pub spec fn Gaps.gain_at(self, adds: Mix, column: Int, row: Int) -> Int {
  lacks = @cells.get(row * @grid.columns + column) else return 0
  min(lacks.near, adds.near) + min(lacks.middle, adds.middle) + min(lacks.far, adds.far)
}

pub spec fn Gaps.gain_in_row(self, adds: Mix, row: Int, start: Int, end: Int) -> Int {
  range_list(start, end).sum(column => @gain_at(adds, column, row))
}

// The same for an area's rows up to `end_row`.
pub spec fn Gaps.gain_in(self, adds: Mix, area: Area, end_row: Int) -> Int {
  range_list(area.first.row, end_row)
    .sum(row => @gain_in_row(adds, row, area.first.column, area.last.column + 1))
}

// Gives each cell in an area these extra readings, and returns the shortfall that they removed.
pub fn Gaps.fill(edit self, area: Area, adds: Mix) -> Tally {
  // The credit is just what the gaps shrank by, in each range.
  claim result.near == (old self).near() - @near()
  claim result.middle == (old self).middle() - @middle()
  claim result.far == (old self).far() - @far()
  claim result.near + result.middle + result.far
    == (old self).gain_in(adds, area, area.last.row + 1)
  claim self == (old self).after(area, adds)

  var removed = Tally {}
  for row in area.first.row..area.last.row + 1 {
    invariant removed.near == (old self).near() - @near()        // Each range is kept apart,
    invariant removed.middle == (old self).middle() - @middle()  // so each has a line,
    invariant removed.far == (old self).far() - @far()           // and the three are treated alike.
    invariant removed.near + removed.middle + removed.far == (old self).gain_in(adds, area, row)

    for column in area.first.column..area.last.column + 1 {
      invariant removed.near == (old self).near() - @near()
      invariant removed.middle == (old self).middle() - @middle()
      invariant removed.far == (old self).far() - @far()
      invariant removed.near + removed.middle + removed.far
        == (old self).gain_in(adds, area, row)
          + (old self).gain_in_row(adds, row, area.first.column, column)
      invariant @grid == old @grid and every index in 0..@cells.size {
        is_filled = is_in(area, @grid, index)
          and (index / @grid.columns < row
            or index / @grid.columns == row and index % @grid.columns < column)
        @cells[index]
          == if is_filled { less((old @cells)[index], adds) } else { (old @cells)[index] }
      }

      edit shortfall = @cells[@grid.index_of(Cell { column, row })]
      filled = shortfall.filled_by(adds)
      shortfall = shortfall.without(filled)
      removed.add(filled)
    }
  }

  removed
}

pub spec fn is_in(area: Area, grid: Grid, index: Int) -> Bool {
  area.first.column <= index % grid.columns <= area.last.column
    and area.first.row <= index / grid.columns <= area.last.row
}

// The gaps that would be left if each cell in an area got these extra readings.
pub spec fn Gaps.after(self, area: Area, adds: Mix) -> Gaps {
  cells = range_list(0, @cells.size).map(index => {
    lacks = @cells.get(index) else Mix { near: 0, middle: 0, far: 0 }
    if is_in(area, @grid, index) { less(lacks, adds) } else { lacks }
  })

  Gaps { grid: @grid, cells }
}

// A cell that's covered lacks less in each range, by that range's extra readings alone.
pub spec fn less(lacks: Mix, adds: Mix) -> Mix {
  Mix {
    near: u16(max(lacks.near - adds.near, 0)),
    middle: u16(max(lacks.middle - adds.middle, 0)),
    far: u16(max(lacks.far - adds.far, 0)),
  }
}

// Filling one area never adds to what another would gain.
pub proof fn Gaps.gains_less_after(self, filled: Area, adds: Mix, area: Area) {
  claim @after(filled, adds).gain_in(adds, area, area.last.row + 1)
    <= @gain_in(adds, area, area.last.row + 1)

  left = @after(filled, adds)
  (start, end) = (area.first.column, area.last.column + 1)
  prove every row in area.first.row..area.last.row + 1 {
    left.gain_in_row(adds, row, start, end) <= @gain_in_row(adds, row, start, end)
  } by {
    prove every column in start..end {
      left.gain_at(adds, column, row) <= @gain_at(adds, column, row)
    }
  }
}
