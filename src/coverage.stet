// Each cell's count of accepted readings. It's kept up to date by the transaction that changes it,
// so that a report takes time by the size of the grid, and not by the number of readings.
//
// So that the counts can't be forgotten, only this module writes readings and rejections.
import error
import json { Json }
import sql { Row }
import server/db { Db, Tx }
import ./access { Navigator, Quality, Turn, rejected_times }
import ./cable { Range, Tally }
import ./gaps { Gaps }
import ./grid { Cell }
import ./readings { Reading, ReadingId, Stretch }
import ./surveys { Survey }

// A reading as it's stored. One that's outside the grid has no cell.
pub data Placed is Row {
  survey_id: Int,
  pass_id: Int,
  reading: Reading,
  cell_column: Int?,
  cell_row: Int?,
  cable_range: Range,
}

pub data Rejection is Json, Row { id: Int, stretch: Stretch, reason: Text, rejected_by: Int }

// ## Finding readings

// Some of a survey's readings.
pub type Selection = with_ids(List<ReadingId>) | of_pass(Int) | in_stretch(Stretch)

pub fn stored(survey: Int, which: Selection) -> sql.Rows<Placed> {
  match which {
    // The `limit` makes Postgres look each one up by its key. Otherwise it may take a new survey to
    // be empty, and compare every pair.
    :with_ids(ids) => """
      select found.*
      from unnest(
        {ids.map(id => id.fired_at)}::timestamptz[], {ids.map(id => id.channel)}::integer[]
      ) as wanted (fired_at, channel),
      lateral (
        select * from {access.readings(survey)}
        where reading.fired_at = wanted.fired_at and reading.channel = wanted.channel limit 1) found
      """
    :of_pass(pass) => "select * from {access.readings(survey)} where pass_id = {pass}"
    :in_stretch(stretch) => """
      select * from {access.readings(survey)}
      where fired_at between {stretch.first_shot} and {stretch.last_shot}
        and channel between {stretch.first_channel} and {stretch.last_channel}
      """
  }
}

// Adds a column to some shots, by their `fired_at`. `rejected_channels` has the channels that are
// rejected at that time, as an int4multirange, and is null if there are none.
pub fn with_rejected_channels<Shot: sql.Named, Judged: Row + record of Row>(
  survey: Int,
  shots: sql.Rows<Shot>,
) -> sql.Rows<Judged> {
  """
    select shot.*, rejected.channels as rejected_channels
    from (select * from {shots}) shot,
    lateral (
      select range_agg(int4range(first_channel, last_channel, '[]')) as channels
      from {access.rejections(survey)} where {rejected_times} @> shot.fired_at) rejected
    """
}

data ShotOnGrid is Row {
  fired_at: Moment,
  channels: List<Int>?,
  cell_columns: List<Int>?,
  cell_rows: List<Int>?,
  cable_ranges: List<Text>?,
}

data JudgedShot is Row { shot: ShotOnGrid, rejected_channels: Text? }

pub data Accepted is Row { cell_column: Int?, cell_row: Int?, cable_range: Range? }

// Those of these readings that count: they're on the grid, and no rejected stretch has them.
// They're grouped by shot so that the rejections are searched once for each shot, and not for each
// reading.
pub fn accepted_among(survey: Int, which: sql.Rows<Placed>) -> sql.Rows<Accepted> {
  shots: sql.Rows<ShotOnGrid> = """
    select fired_at, array_agg(channel) as channels, array_agg(cell_column) as cell_columns,
      array_agg(cell_row) as cell_rows, array_agg(cable_range) as cable_ranges
    from {which} where cell_row is not null group by fired_at
    """
  judged: sql.Rows<JudgedShot> = with_rejected_channels(survey, shots)
  """
    select echo.cell_column, echo.cell_row, echo.cable_range
    from (select * from {judged}) shot,
    unnest(shot.channels, shot.cell_columns, shot.cell_rows, shot.cable_ranges)
      as echo (channel, cell_column, cell_row, cable_range)
    where (shot.rejected_channels @> echo.channel) is not true
    """
}

// ## Changes
// `adjust` goes by what's accepted when it's called. So it has to come after a write that lets
// readings in, and before one that takes them out. Each change claims that it adjusts the counts
// once, in that order, and for just the readings that its write is about.

// None of these may be stored already.
pub fn add_readings(edit tx: Tx, navigator: Navigator, turn: Turn, added: [Placed]) {
  claim never uses Db.write except [insert_readings, adjust]
  claim insert_readings.calls.size <= 1 and adjust.calls.size <= 1
  claim before adjust(_, counted_in, which, sign) {
    any insert_readings(_, _, written_in, written) returned _ {
      counted_in == written_in
        and which is :with_ids(ids)
        and ids == written.map(placed => placed.reading.id)
        and sign == 1
    }
  }

  claim if succeeds { adjust returned _ }

  insert_readings(edit tx, navigator, turn, added)
  adjust(edit tx, turn, :with_ids(added.map(placed => placed.reading.id)), sign: 1)
}

pub fn remove_readings(edit tx: Tx, navigator: Navigator, turn: Turn, pass: Int) {
  claim never uses Db.write except [delete_readings, adjust]
  claim delete_readings.calls.size <= 1 and adjust.calls.size <= 1
  claim before delete_readings(_, _, written_in, deleted) {
    adjust(_, written_in, Selection.of_pass(deleted), -1) returned _
  }

  claim if succeeds { delete_readings returned _ }

  adjust(edit tx, turn, :of_pass(pass), sign: -1)
  delete_readings(edit tx, navigator, turn, pass)
}

// Returns none if that very stretch is rejected already. Then it has no accepted readings, so the
// counts stay as they are.
pub fn reject(
  edit tx: Tx,
  staff: Quality,
  turn: Turn,
  stretch: Stretch,
  reason: Str,
) -> Rejection? {
  claim never uses Db.write except [insert_rejection, adjust]
  claim insert_rejection.calls.size <= 1 and adjust.calls.size <= 1
  claim before insert_rejection(_, _, written_in, rejected, _) {
    adjust(_, written_in, Selection.in_stretch(rejected), -1) returned _
  }

  claim if succeeds { insert_rejection returned _ }

  adjust(edit tx, turn, :in_stretch(stretch), sign: -1)
  insert_rejection(edit tx, staff, turn, stretch, reason)
}

// A reading that's also in another rejected stretch stays out.
pub fn withdraw(edit tx: Tx, staff: Quality, turn: Turn, id: Int) {
  claim never uses Db.write except [delete_rejection, adjust]
  claim delete_rejection.calls.size <= 1 and adjust.calls.size <= 1
  claim before adjust(_, counted_in, which, sign) {
    any delete_rejection(_, _, written_in, _) returned stretch {
      counted_in == written_in and which == :in_stretch(stretch) and sign == 1
    }
  }

  claim if succeeds { adjust returned _ }

  stretch = delete_rejection(edit tx, staff, turn, id)
  adjust(edit tx, turn, :in_stretch(stretch), sign: 1)
}

fn insert_readings(edit tx: Tx, navigator: Navigator, turn: Turn, added: [Placed]) {
  _ = tx.insert_all(access.readings_to_load(navigator, turn), added)
}

fn delete_readings(edit tx: Tx, navigator: Navigator, turn: Turn, pass: Int) {
  tx.execute("delete from {access.readings_to_load(navigator, turn)} where pass_id = {pass}")
}

fn insert_rejection(
  edit tx: Tx,
  staff: Quality,
  turn: Turn,
  stretch: Stretch,
  reason: Str,
) -> Rejection? {
  tx.execute_one<Rejection>("""
    insert into {access.rejections_to_change(staff, turn)} (
      survey_id, first_shot, last_shot, first_channel, last_channel, reason, rejected_by)
    values (
      {turn.survey}, {stretch.first_shot}, {stretch.last_shot}, {stretch.first_channel},
      {stretch.last_channel}, {reason}, {staff.bearer.account})
    on conflict (survey_id, first_shot, last_shot, first_channel, last_channel) do nothing
    returning *
    """)
}

fn delete_rejection(edit tx: Tx, staff: Quality, turn: Turn, id: Int) -> Stretch {
  error.found(
    tx.execute_one<Stretch>(
      "delete from {access.rejections_to_change(staff, turn)} where id = {id} returning *"
    )
  )
}

// Adds the accepted ones of these readings to the counts, or with a sign of -1 takes them out. That
// never inserts, since a cell got its row when those readings were added.
fn adjust(edit tx: Tx, turn: Turn, which: Selection, sign: Int) {
  tx.execute("""
    insert into {access.coverage_to_change(turn)} (
      survey_id, cell_row, cell_column, near, middle, far)
    select {turn.survey}, accepted.cell_row, accepted.cell_column,
      count(*) filter (where accepted.cable_range = 'near'),
      count(*) filter (where accepted.cable_range = 'middle'),
      count(*) filter (where accepted.cable_range = 'far')
    from (select * from {accepted_among(turn.survey, stored(turn.survey, which))}) accepted
    group by accepted.cell_row, accepted.cell_column
    on conflict (survey_id, cell_row, cell_column) do update set
      near = coverage.near + {sign} * excluded.near,
      middle = coverage.middle + {sign} * excluded.middle,
      far = coverage.far + {sign} * excluded.far
    """)
}

// ## Reading the counts

data Covered is Row { cell_column: Size, cell_row: Size, accepted: Tally }

fn Covered.cell(self) -> Cell { Cell { column: @cell_column, row: @cell_row } }

// What each of the survey's cells lacked at one moment.
pub fn gaps_of(survey: Survey) -> Gaps {
  var found = Gaps.new(survey.grid, survey.required)
  db.each_batch<Covered>(
    "select cell_column, cell_row, near, middle, far from {access.coverage(survey.id)}",
    batch => for covered in batch {
      found.set(covered.cell(), survey.required.shortfall(covered.accepted))
    },
  )
  found
}

// The counts in the rectangle from `first` to `last`. A cell that never had a reading is left out.
pub fn between(survey: Int, first: Cell, last: Cell) -> Map<Cell, Tally> {
  found = db.all<Covered>("""
    select * from {access.coverage(survey)}
    where cell_row between {first.row} and {last.row}
      and cell_column between {first.column} and {last.column}
    """)
  Map.of(found, covered => (covered.cell(), covered.accepted))
}
