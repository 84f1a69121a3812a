// What each cell of a grid lacks.
import ./cable { Mix }
import ./grid { Cell, Grid }

// `cells` goes row by row.
pub data Gaps { grid: Grid, cells: List<Mix> } where cells.size == grid.columns * grid.rows

// The gaps before there are any readings.
pub fn Gaps.new(grid: Grid, required: Mix) -> Gaps {
  Gaps { grid, cells: List.filled(grid.columns * grid.rows, required) }
}

pub fn Gaps.at(self, cell: Cell) -> Mix { @cells[@grid.index_of(cell)] }

pub fn Gaps.set(edit self, cell: Cell, shortfall: Mix) { @cells[@grid.index_of(cell)] = shortfall }
