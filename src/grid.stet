// The survey's grid of cells.
import json { Json }
import sql { Row }

// Lengths are exact to the millimetre, so no rounding can move a reading across a cell's edge.
pub type Metres = Decimal(3)
pub type Coordinate = Metres where -100_000_000 <= it <= 100_000_000
pub type CellSize = Metres where 0 < it <= 10_000

// A report holds all of a grid's cells in memory.
pub const max_cells = 4_000_000
pub type CellCount = Int where 1 <= it <= max_cells

// The origin is the corner with the least x and y. Columns count along x, and rows along y.
pub data Grid {
  origin_x: Coordinate,
  origin_y: Coordinate,
  cell_width: CellSize,
  cell_height: CellSize,
  columns: CellCount,
  rows: CellCount,
} where columns * rows <= max_cells, "can have at most 4,000,000 cells"

pub Grid is Json
pub Grid is Row

pub data Cell is Json { column: Size, row: Size }

// Returns none if the grid has no such cell.
pub fn Grid.cell(self, column: Int, row: Int) -> Cell? {
  if 0 <= column < @columns and 0 <= row < @rows { Cell { column, row } } else { none }
}

// A cell's place in a list that goes row by row.
pub fn Grid.index_of(self, cell: Cell) -> Size {
  require cell.column < @columns and cell.row < @rows
  claim result < @columns * @rows
    and result % @columns == cell.column
    and result / @columns == cell.row

  cell.row * @columns + cell.column
}

pub fn Grid.cell_of(self, index: Size) -> Cell {
  Cell { column: index % @columns, row: index / @columns }
}

// A rectangle of cells, which includes both corners.
pub data Area is Json { first: Cell, last: Cell }

pub fn Area.of(cell: Cell) -> Area { Area { first: cell, last: cell } }

pub fn Area.extend_to(edit self, cell: Cell) {
  @first = Cell { column: min(@first.column, cell.column), row: min(@first.row, cell.row) }
  @last = Cell { column: max(@last.column, cell.column), row: max(@last.row, cell.row) }
}

// A cell has its lower edges and not its upper ones, so neighbours share no point.
spec fn Grid.holds(self, column: Int, row: Int, x: Coordinate, y: Coordinate) -> Bool {
  (left, bottom) =
    (@origin_x.units + column * @cell_width.units, @origin_y.units + row * @cell_height.units)
  0 <= column < @columns
    and left <= x.units < left + @cell_width.units
    and 0 <= row < @rows
    and bottom <= y.units < bottom + @cell_height.units
}

// Returns none for a point outside the grid.
pub fn Grid.cell_at(self, x: Coordinate, y: Coordinate) -> Cell? {
  claim if result is some(cell) { @holds(cell.column, cell.row, x, y) }

  // No other cell holds the point, and if there's no result, none does.
  claim every column: Int, row: Int {
    if @holds(column, row, x, y) {
      result is some(cell) and cell.column == column and cell.row == row
    }
  }

  if x < @origin_x or y < @origin_y { return none }
  column = (x - @origin_x).units / @cell_width.units
  row = (y - @origin_y).units / @cell_height.units
  if column < @columns and row < @rows { Cell { column, row } } else { none }
}
