// Runs of rows or columns, which the claims of both searches speak of.
import ../../grid { Area }
import ../vessel { Direction }

// Some rows or columns, from `first` up to `end`, which isn't included.
pub spec data Extent { first: Int, end: Int }

pub spec fn Extent.size(self) -> Int { @end - @first }

spec fn rows_of(area: Area) -> Extent { Extent { first: area.first.row, end: area.last.row + 1 } }

spec fn columns_of(area: Area) -> Extent {
  Extent { first: area.first.column, end: area.last.column + 1 }
}

pub spec fn lanes_of(direction: Direction, area: Area) -> Extent {
  if direction is :along_rows { rows_of(area) } else { columns_of(area) }
}

pub spec fn steps_of(direction: Direction, area: Area) -> Extent {
  if direction is :along_rows { columns_of(area) } else { rows_of(area) }
}
