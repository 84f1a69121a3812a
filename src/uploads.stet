// Navigators load the readings of each pass, all at once or in pieces.
import error
import json { Json }
import sql { Row }
import server/db { Tx }
import server/http
import server/row
import server/verbs { Verbs }
import ./access { Bearer, Navigator, Turn }
import ./coverage { Placed }
import ./holds
import ./names { Name }
import ./passes { Pass }
import ./readings { NumberedShot, Reading, ReadingId, Shot }
import ./surveys { Survey }

pub fn add_routes(edit router: http.Router<Bearer>) {
  // That's room for over 100,000 readings.
  router.with(http.Options { max_body: 8 << 20, cpu: 2s, time_limit: 5m }, group => {
    group.write("POST /surveys/:survey/passes", load)
  })
}

data Upload is Json { name: Name, shots: List<Shot> }

// Of the readings that were added, `outside_grid` are in no cell.
data Receipt is Json { pass: Pass, added: Int, repeated: Int, outside_grid: Int }

fn Receipt.new(pass: Pass, sent: [Reading], added: [Placed]) -> Receipt {
  Receipt {
    pass,
    added: added.size,
    repeated: sent.size - added.size,
    outside_grid: added.count(placed => placed.cell_column is none),
  }
}

fn load(navigator: Navigator, survey: Int, upload: Upload) -> Receipt {
  access.in_turn(survey, navigator.bearer, (tx, turn) => save(edit tx, navigator, turn, upload))
}

// Any step may refuse the upload, which undoes the steps before it.
fn save(edit tx: Tx, navigator: Navigator, turn: Turn, upload: Upload) -> Receipt {
  // No reading is added until its pass has taken the upload's numbers, or its lack of them, and it
  // has been checked against the held shots of that name.
  claim before coverage.add_readings(_, _, loaded_in, added) {
    any readings.numbers_of(shots) returned numbered {
      any find_or_add(_, _, _, name, is_numbered) returned pass {
        shots == upload.shots
          and name == upload.name
          and is_numbered == (numbered.size > 0)
          and save_numbers(_, _, _, pass.id, numbered) returned _
          and holds.refuse_held(_, loaded_in, name, numbered, added) returned _
          and added.all(placed => placed.pass_id == pass.id)
      }
    }
  }

  survey = error.found(tx.find<Survey>(access.surveys(), turn.survey))
  sent = readings.of_shots(upload.shots)
  if sent.is_empty() {
    fail error.bad_request("An upload needs at least one reading.")
  }

  numbered = readings.numbers_of(upload.shots) catch _ { fail numbers_mixed() }
  pass = find_or_add(edit tx, navigator, turn, upload.name, is_numbered: not numbered.is_empty())
  save_numbers(edit tx, navigator, turn, pass.id, numbered)

  added = find_new(edit tx, turn, pass.id, sent).map(reading => place(survey, pass, reading))
  holds.refuse_held(edit tx, turn, upload.name, numbered, added)
  coverage.add_readings(edit tx, navigator, turn, added)
  Receipt(pass, sent, added)
}

// ## The pass and its shot numbers

data StoredPass is Row { pass: Pass, is_numbered: Bool }

// A pass's first upload decides whether its shots have numbers.
fn find_or_add(
  edit tx: Tx,
  navigator: Navigator,
  turn: Turn,
  name: Str,
  is_numbered: Bool,
) -> Pass {
  passes = access.passes_to_load(navigator, turn)
  stored = tx.one<StoredPass>("select * from {passes} where name = {name}")
    else row.required(tx.execute_one<StoredPass>("""
      insert into {passes} (survey_id, name, is_numbered)
      values ({turn.survey}, {name}, {is_numbered}) returning *
      """))
  if stored.is_numbered != is_numbered { fail numbers_mixed() }
  stored.pass
}

fn numbers_mixed() -> error.Error {
  error.conflict("In one pass, every shot has a number or none has.", code: "numbers_mixed")
}

data StoredShot is Row { pass_id: Int, shot: NumberedShot }

// The table's keys skip a shot whose number or time is taken, even by another in this upload. If
// that was a repeat, it's stored just as it was sent. Otherwise it clashes, and this fails.
fn save_numbers(edit tx: Tx, navigator: Navigator, turn: Turn, pass: Int, sent: [NumberedShot]) {
  if sent.is_empty() { return }

  shots = access.shots_to_load(navigator, turn, pass)
  _ = tx.insert_all(shots, sent.map(shot => StoredShot { pass_id: pass, shot }), "do nothing")
  clash = tx.one<NumberedShot>("""
    select sent.number, sent.fired_at
    from unnest(
      {sent.map(shot => shot.number)}::integer[], {sent.map(shot => shot.fired_at)}::timestamptz[]
    ) as sent (number, fired_at)
    where sent.fired_at is distinct from (
      select shot.fired_at from {shots} where shot.number = sent.number)
    limit 1
    """)
    else return
  fail error.conflict(
    "Shot {clash.number} at {clash.fired_at} shares its number or its time with a different shot. Remove the pass before loading corrected times.",
    code: "shots_differ",
  )
}

// ## The readings

// Returns those that aren't stored yet. A repeat has to be in the same pass, and just as it was.
fn find_new(edit tx: Tx, turn: Turn, pass: Int, sent: [Reading]) -> List<Reading> {
  ids = sent.map(reading => reading.id)
  stored = tx.all<Placed>("select * from {coverage.stored(turn.survey, :with_ids(ids))}")
  if stored.first_where(placed => placed.pass_id != pass) is some(placed) {
    fail in_another_pass(placed)
  }

  readings.new_among(sent, stored.map(placed => placed.reading)) catch e {
    fail readings_differ(e.id)
  }
}

fn in_another_pass(stored: Placed) -> error.Error {
  id = stored.reading.id
  error.conflict(
    "Channel {id.channel} at {id.fired_at} was loaded with pass {stored.pass_id}.",
    code: "in_another_pass",
  )
}

fn readings_differ(id: ReadingId) -> error.Error {
  error.conflict(
    "Channel {id.channel} at {id.fired_at} has two different readings.",
    code: "readings_differ",
  )
}

fn place(survey: Survey, pass: Pass, reading: Reading) -> Placed {
  cell = survey.grid.cell_at(reading.x, reading.y)
  Placed {
    survey_id: survey.id,
    pass_id: pass.id,
    reading,
    cell_column: cell?.column,
    cell_row: cell?.row,
    cable_range: survey.cable.range_at(reading.offset),
  }
}
