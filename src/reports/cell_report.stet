// What each cell in a window of the grid has, and what it lacks.
import error
import json { Json }
import server/http { SignedIn }
import server/verbs { Verbs }
import ../access { Bearer }
import ../cable { Mix, Tally }
import ../coverage
import ../grid { Cell }
import ../queries
import ../surveys

pub fn add_routes(edit router: http.Router<Bearer>) {
  router.read("GET /surveys/:survey/cells", list_cells)
}

pub const query_names: List<queries.Taken> = [
  queries.taken_by<Window>("GET /surveys/:survey/cells"),
]

// A rectangle of cells, which may reach past the grid's far edges.
type WindowSize = Int where 1 <= it <= 200

data Window is http.Query {
  column: Size = 0,
  row: Size = 0,
  columns: WindowSize = 50,
  rows: WindowSize = 50,
}

data CellView is Json { column: Size, row: Size, accepted: Tally, shortfall: Mix }
data Cells is Json { items: List<CellView> }

fn list_cells(_: SignedIn<Bearer>, survey: Int, window: Window) -> Cells {
  found = surveys.find(survey)
  if window.column >= found.grid.columns or window.row >= found.grid.rows {
    fail error.bad_request("That cell is outside the grid.")
  }

  first = Cell { column: window.column, row: window.row }
  last = Cell {
    column: min(first.column + window.columns, found.grid.columns) - 1,
    row: min(first.row + window.rows, found.grid.rows) - 1,
  }

  counts = coverage.between(survey, first, last)
  var items = List<CellView>()
  for row in first.row..=last.row {
    for column in first.column..=last.column {
      accepted = counts.get(Cell { column, row }) else Tally {}
      items.push(CellView { column, row, accepted, shortfall: found.required.shortfall(accepted) })
    }
  }

  Cells { items }
}
