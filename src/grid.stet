// The survey's grid of cells.
import json { Json }
import sql { Row }

// Lengths are exact to the millimetre, so no rounding can move a reading across a cell's edge.
pub type Metres = Decimal(3)
pub type Coordinate = Metres where -100_000_000 <= it <= 100_000_000
pub type CellSize = Metres where 0 < it <= 10_000

// A report holds all of a grid's cells in memory.
pub const max_cells = 4_000_000
pub type CellCount = Int where 1 <= it <= max_cells

// The origin is the corner with the least x and y. Columns count along x, and rows along y.
pub data Grid {
  origin_x: Coordinate,
  origin_y: Coordinate,
  cell_width: CellSize,
  cell_height: CellSize,
  columns: CellCount,
  rows: CellCount,
} where columns * rows <= max_cells, "can have at most 4,000,000 cells"

pub Grid is Json
pub Grid is Row
