// Navigators load the readings of each pass, all at once or in pieces.
import error
import json { Json }
import sql { Row }
import server/db { Page, Tx }
import server/http { SignedIn }
import server/owned
import server/row
import server/slots
import server/verbs { Verbs }
import ./access { Bearer, Navigator, Turn }
import ./coverage { Placed }
import ./holds
import ./names { Name }
import ./readings { NumberedShot, Reading, Shot }
import ./surveys { Survey }

pub fn add_routes(edit router: http.Router<Bearer>) {
  // That's room for over 100,000 readings.
  router.with(http.Options { max_body: 8 << 20, cpu: 2s, time_limit: 5m }, group => {
    group.write("POST /surveys/:survey/passes", load)
  })

  router.with(http.Options { time_limit: 5m }, group => {
    group.read("GET /surveys/:survey/passes/:id", show_pass)
    group.write("DELETE /surveys/:survey/passes/:id", remove)
  })

  router.read("GET /surveys/:survey/passes", list_passes)
}

data Upload is Json { name: Name, shots: List<Shot> }
data Pass is Json, Row { id: Int, name: Text }

// Of the readings that were added, `outside_grid` are in no cell.
data Receipt is Json { pass: Pass, added: Int, repeated: Int, outside_grid: Int }

fn load(navigator: Navigator, survey: Int, upload: Upload) -> Receipt {
  access.in_turn(survey, navigator.bearer, (tx, turn) => save(edit tx, navigator, turn, upload))
}

fn save(edit tx: Tx, navigator: Navigator, turn: Turn, upload: Upload) -> Receipt {
  // No reading is added until its pass has taken the upload's numbers, or its lack of them, and it
  // has been checked against the held shots of that name.
  claim before coverage.add_readings(_, _, loaded_in, added) {
    any readings.numbers_of(shots) returned numbered {
      any find_or_add(_, _, _, name, is_numbered) returned pass {
        shots == upload.shots
          and name == upload.name
          and is_numbered == (numbered.size > 0)
          and save_numbers(_, _, _, pass.id, numbered) returned _
          and holds.refuse_held(_, loaded_in, name, numbered, added) returned _
          and added.all(placed => placed.pass_id == pass.id)
      }
    }
  }

  found = error.found(tx.find<Survey>(access.surveys(), turn.survey))
  sent = readings.of_shots(upload.shots)
  if sent.is_empty() {
    fail error.bad_request("An upload needs at least one reading.")
  }

  numbered = readings.numbers_of(upload.shots) catch _ { fail numbers_mixed() }
  pass = find_or_add(edit tx, navigator, turn, upload.name, is_numbered: not numbered.is_empty())
  save_numbers(edit tx, navigator, turn, pass.id, numbered)

  ids = sent.map(reading => reading.id)
  stored = tx.all<Placed>("select * from {coverage.stored(turn.survey, :with_ids(ids))}")
  if stored.first_where(placed => placed.pass_id != pass.id) is some(placed) {
    id = placed.reading.id
    fail error.conflict(
      "Channel {id.channel} at {id.fired_at} was loaded with pass {placed.pass_id}.",
      code: "in_another_pass",
    )
  }

  new = readings.new_among(sent, stored.map(placed => placed.reading)) catch e {
    fail error.conflict(
      "Channel {e.id.channel} at {e.id.fired_at} has two different readings.",
      code: "readings_differ",
    )
  }

  added = new.map(reading => place(found, pass, reading))
  holds.refuse_held(edit tx, turn, upload.name, numbered, added)
  coverage.add_readings(edit tx, navigator, turn, added)
  Receipt {
    pass,
    added: added.size,
    repeated: sent.size - added.size,
    outside_grid: added.count(placed => placed.cell_column is none),
  }
}

data StoredPass is Row { pass: Pass, is_numbered: Bool }

// A pass's first upload decides whether its shots have numbers.
fn find_or_add(
  edit tx: Tx,
  navigator: Navigator,
  turn: Turn,
  name: Str,
  is_numbered: Bool,
) -> Pass {
  passes = access.passes_to_load(navigator, turn)
  stored = tx.one<StoredPass>("select * from {passes} where name = {name}")
    else row.required(tx.execute_one<StoredPass>("""
      insert into {passes} (survey_id, name, is_numbered)
      values ({turn.survey}, {name}, {is_numbered}) returning *
      """))
  if stored.is_numbered != is_numbered { fail numbers_mixed() }
  stored.pass
}

fn numbers_mixed() -> error.Error {
  error.conflict("In one pass, every shot has a number or none has.", code: "numbers_mixed")
}

data StoredShot is Row { pass_id: Int, shot: NumberedShot }

// The table's keys skip a shot whose number or time is taken, even by another in this upload. If
// that was a repeat, it's stored just as it was sent. Otherwise it clashes, and this fails.
fn save_numbers(edit tx: Tx, navigator: Navigator, turn: Turn, pass: Int, sent: [NumberedShot]) {
  if sent.is_empty() { return }

  shots = access.shots_to_load(navigator, turn, pass)
  _ = tx.insert_all(shots, sent.map(shot => StoredShot { pass_id: pass, shot }), "do nothing")
  clash = tx.one<NumberedShot>("""
    select sent.number, sent.fired_at
    from unnest(
      {sent.map(shot => shot.number)}::integer[], {sent.map(shot => shot.fired_at)}::timestamptz[]
    ) as sent (number, fired_at)
    where sent.fired_at is distinct from (
      select shot.fired_at from {shots} where shot.number = sent.number)
    limit 1
    """)
    else return
  fail error.conflict(
    "Shot {clash.number} at {clash.fired_at} shares its number or its time with a different shot. Remove the pass before loading corrected times.",
    code: "shots_differ",
  )
}

fn place(survey: Survey, pass: Pass, reading: Reading) -> Placed {
  cell = survey.grid.cell_at(reading.x, reading.y)
  Placed {
    survey_id: survey.id,
    pass_id: pass.id,
    reading,
    cell_column: cell?.column,
    cell_row: cell?.row,
    cable_range: survey.cable.range_at(reading.offset),
  }
}

fn list_passes(_: SignedIn<Bearer>, survey: Int, paging: owned.Wanted<1000>) -> Page<Pass> {
  db.page<Pass>(access.passes(surveys.find(survey).id), "id", paging.page())
}

// Each reading is in just one of the three counts.
data Summary is Json {
  pass: Pass,
  first_shot: Moment,
  last_shot: Moment,
  accepted: Int,
  rejected: Int,
  outside_grid: Int,
}

data Totals is Row { first_shot: Moment?, last_shot: Moment?, loaded: Int, on_grid: Int }

// A summary goes through all of a pass's readings, so only a few may hold a connection at once.
const max_summaries = 4

fn show_pass(_: SignedIn<Bearer>, survey: Int, id: Int) -> Summary {
  slots.run_when_free("summaries", () => max_summaries, forever, () => {
    db.snapshot(tx => summarize(edit tx, survey, id))
  }) else fail error.new(503, code: "busy")
}

fn summarize(edit tx: Tx, survey: Int, id: Int) -> Summary {
  pass = error.found(tx.find<Pass>(access.passes(survey), id))
  loaded = coverage.stored(survey, :of_pass(id))
  totals = row.required(tx.one<Totals>("""
    select min(fired_at) as first_shot, max(fired_at) as last_shot,
      count(*) as loaded, count(cell_row) as on_grid
    from {loaded}
    """))
  accepted =
    row.required(tx.one<Int>("select count(*) from {coverage.accepted_among(survey, loaded)}"))
  Summary {
    pass,
    first_shot: totals.first_shot else panic("a pass is only added with a reading"),
    last_shot: totals.last_shot else panic("a pass is only added with a reading"),
    accepted,
    rejected: totals.on_grid - accepted,
    outside_grid: totals.loaded - totals.on_grid,
  }
}

// This is how wrong positions and times are corrected. Rejections stay, and apply when the pass is
// loaded again.
fn remove(navigator: Navigator, survey: Int, id: Int) {
  access.in_turn(survey, navigator.bearer, (tx, turn) => {
    pass = error.found(tx.find<Pass>(access.passes(survey), id))
    holds.hold_shots(edit tx, navigator, turn, id, pass.name)
    coverage.remove_readings(edit tx, navigator, turn, id)
    delete_pass(edit tx, navigator, turn, id)
  })
}

// The database refuses this while the pass has readings. It deletes the pass's shot numbers too.
fn delete_pass(edit tx: Tx, navigator: Navigator, turn: Turn, id: Int) {
  tx.must_change("delete from {access.passes_to_load(navigator, turn)} where id = {id}")
}
