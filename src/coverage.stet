// Each cell's count of accepted readings. It's kept up to date by the transaction that changes it,
// so that a report takes time by the size of the grid, and not by the number of readings.
import sql { Row }
import server/db { Tx }
import ./access { Turn }
import ./cable { Range, Tally }
import ./grid { Cell }
import ./readings { Reading }

// A reading as it's stored. One that's outside the grid has no cell.
pub data Placed is Row {
  survey_id: Int,
  pass_id: Int,
  reading: Reading,
  cell_column: Int?,
  cell_row: Int?,
  cable_range: Range,
}

// Counts these readings, which weren't counted before.
pub fn add(edit tx: Tx, turn: Turn, which: sql.Rows<Placed>) {
  tx.execute("""
    insert into {access.coverage_to_change(turn)} (survey_id, cell_row, cell_column, near, middle, far)
    select {turn.survey}, placed.cell_row, placed.cell_column,
      count(*) filter (where placed.cable_range = 'near'),
      count(*) filter (where placed.cable_range = 'middle'),
      count(*) filter (where placed.cable_range = 'far')
    from (select * from {which}) placed
    where placed.cell_row is not null
    group by placed.cell_row, placed.cell_column
    on conflict (survey_id, cell_row, cell_column) do update set
      near = coverage.near + excluded.near,
      middle = coverage.middle + excluded.middle,
      far = coverage.far + excluded.far
    """)
}

data Covered is Row { cell_column: Size, cell_row: Size, accepted: Tally }

// The counts in the rectangle from `first` to `last`. A cell that never had a reading is left out.
pub fn between(survey: Int, first: Cell, last: Cell) -> Map<Cell, Tally> {
  found = db.all<Covered>("""
    select * from {access.coverage(survey)}
    where cell_row between {first.row} and {last.row}
      and cell_column between {first.column} and {last.column}
    """)
  Map.of(found, cell => (Cell { column: cell.cell_column, row: cell.cell_row }, cell.accepted))
}
