// Each cell's count of accepted readings. It's kept up to date by the transaction that changes it,
// so that a report takes time by the size of the grid, and not by the number of readings.
import sql { Row }
import server/db { Tx }
import ./access { Turn }
import ./cable { Range, Tally }
import ./gaps { Gaps }
import ./grid { Cell }
import ./readings { Reading }
import ./surveys { Survey }

// A reading as it's stored. One that's outside the grid has no cell.
pub data Placed is Row {
  survey_id: Int,
  pass_id: Int,
  reading: Reading,
  cell_column: Int?,
  cell_row: Int?,
  cable_range: Range,
}

pub data Accepted is Row { cell_column: Int?, cell_row: Int?, cable_range: Range? }

// Those of these readings that count: they're on the grid, and no rejected stretch has them.
// They're grouped by shot so that the rejections are searched once for each shot, and not for each
// reading.
pub fn accepted_among(survey: Int, which: sql.Rows<Placed>) -> sql.Rows<Accepted> {
  """
    select echo.cell_column, echo.cell_row, echo.cable_range
    from (
      select fired_at, array_agg(channel) as channels, array_agg(cell_column) as cell_columns,
        array_agg(cell_row) as cell_rows, array_agg(cable_range) as cable_ranges
      from {which} where cell_row is not null group by fired_at) shot,
    lateral (
      select range_agg(int4range(first_channel, last_channel, '[]')) as channels
      from {access.rejections(survey)}
      where tstzrange(first_shot, last_shot, '[]') @> shot.fired_at) rejected,
    unnest(shot.channels, shot.cell_columns, shot.cell_rows, shot.cable_ranges)
      as echo (channel, cell_column, cell_row, cable_range)
    where (rejected.channels @> echo.channel) is not true
    """
}

// Counts the accepted ones of these readings. Call it after the change that made them count.
pub fn add(edit tx: Tx, turn: Turn, which: sql.Rows<Placed>) { adjust(edit tx, turn, which, 1) }

// Stops counting the accepted ones of these readings. Call it before the change that takes them
// out.
pub fn subtract(edit tx: Tx, turn: Turn, which: sql.Rows<Placed>) {
  adjust(edit tx, turn, which, -1)
}

// A subtraction never inserts, since a cell got its row when those readings were added.
fn adjust(edit tx: Tx, turn: Turn, which: sql.Rows<Placed>, sign: Int) {
  tx.execute("""
    insert into {access.coverage_to_change(turn)} (
      survey_id, cell_row, cell_column, near, middle, far)
    select {turn.survey}, accepted.cell_row, accepted.cell_column,
      count(*) filter (where accepted.cable_range = 'near'),
      count(*) filter (where accepted.cable_range = 'middle'),
      count(*) filter (where accepted.cable_range = 'far')
    from (select * from {accepted_among(turn.survey, which)}) accepted
    group by accepted.cell_row, accepted.cell_column
    on conflict (survey_id, cell_row, cell_column) do update set
      near = coverage.near + {sign} * excluded.near,
      middle = coverage.middle + {sign} * excluded.middle,
      far = coverage.far + {sign} * excluded.far
    """)
}

data Covered is Row { cell_column: Size, cell_row: Size, accepted: Tally }

fn Covered.cell(self) -> Cell { Cell { column: @cell_column, row: @cell_row } }

// What each of the survey's cells lacked at one moment.
pub fn gaps_of(survey: Survey) -> Gaps {
  var found = Gaps.new(survey.grid, survey.required)
  db.each_batch<Covered>(
    "select cell_column, cell_row, near, middle, far from {access.coverage(survey.id)}",
    batch => for covered in batch {
      found.set(covered.cell(), survey.required.shortfall(covered.accepted))
    },
  )
  found
}

// The counts in the rectangle from `first` to `last`. A cell that never had a reading is left out.
pub fn between(survey: Int, first: Cell, last: Cell) -> Map<Cell, Tally> {
  found = db.all<Covered>("""
    select * from {access.coverage(survey)}
    where cell_row between {first.row} and {last.row}
      and cell_column between {first.column} and {last.column}
    """)
  Map.of(found, covered => (covered.cell(), covered.accepted))
}
