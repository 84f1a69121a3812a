// What each cell of a grid lacks.
import ./cable { Mix, Tally }
import ./grid { Area, Cell, Grid }

// `cells` goes row by row.
pub data Gaps { grid: Grid, cells: List<Mix> } where cells.size == grid.columns * grid.rows

// The gaps before there are any readings.
pub fn Gaps.new(grid: Grid, required: Mix) -> Gaps {
  Gaps { grid, cells: List.filled(grid.columns * grid.rows, required) }
}

pub fn Gaps.at(self, cell: Cell) -> Mix { @cells[@grid.index_of(cell)] }

pub fn Gaps.set(edit self, cell: Cell, shortfall: Mix) { @cells[@grid.index_of(cell)] = shortfall }

pub fn Gaps.total(self) -> Tally {
  var total = Tally {}
  for shortfall in @cells { total.add(shortfall) }
  total
}

// Gives each cell in an area these extra readings, and returns the shortfall that they removed.
pub fn Gaps.fill(edit self, area: Area, adds: Mix) -> Tally {
  var removed = Tally {}
  for row in area.first.row..area.last.row + 1 {
    for column in area.first.column..area.last.column + 1 {
      edit shortfall = @cells[@grid.index_of(Cell { column, row })]
      filled = shortfall.filled_by(adds)
      shortfall = shortfall.without(filled)
      removed.add(filled)
    }
  }

  removed
}
