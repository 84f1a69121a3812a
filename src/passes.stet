// The passes that have been loaded, which the crew can look at and a navigator can remove.
import error
import json { Json }
import sql { Row }
import server/db { Page, Tx }
import server/http { SignedIn }
import server/owned
import server/row
import server/slots
import server/verbs { Verbs }
import ./access { Bearer, Navigator, Turn }
import ./coverage
import ./holds
import ./queries
import ./surveys

pub fn add_routes(edit router: http.Router<Bearer>) {
  router.with(http.Options { time_limit: 5m }, group => {
    group.read("GET /surveys/:survey/passes/:id", show_pass)
    group.write("DELETE /surveys/:survey/passes/:id", remove)
  })

  router.read("GET /surveys/:survey/passes", list_passes)
}

pub const query_names: List<queries.Taken> = [
  queries.taken_by<Paging>("GET /surveys/:survey/passes"),
]

type Paging = owned.Wanted<1000>

pub data Pass is Json, Row { id: Int, name: Text }

fn list_passes(_: SignedIn<Bearer>, survey: Int, paging: Paging) -> Page<Pass> {
  db.page<Pass>(access.passes(surveys.find(survey).id), "id", paging.page())
}

// Each reading is in just one of the three counts.
data Summary is Json {
  pass: Pass,
  first_shot: Moment,
  last_shot: Moment,
  accepted: Int,
  rejected: Int,
  outside_grid: Int,
}

data Totals is Row { first_shot: Moment?, last_shot: Moment?, loaded: Int, on_grid: Int }

// A summary goes through all of a pass's readings, so only a few may hold a connection at once.
const max_summaries = 4

fn show_pass(_: SignedIn<Bearer>, survey: Int, id: Int) -> Summary {
  slots.run_when_free("summaries", () => max_summaries, forever, () => {
    db.snapshot(tx => summarize(edit tx, survey, id))
  }) else fail error.new(503, code: "busy")
}

fn summarize(edit tx: Tx, survey: Int, id: Int) -> Summary {
  pass = error.found(tx.find<Pass>(access.passes(survey), id))
  loaded = coverage.stored(survey, :of_pass(id))
  totals = row.required(tx.one<Totals>("""
    select min(fired_at) as first_shot, max(fired_at) as last_shot,
      count(*) as loaded, count(cell_row) as on_grid
    from {loaded}
    """))
  accepted =
    row.required(tx.one<Int>("select count(*) from {coverage.accepted_among(survey, loaded)}"))
  Summary {
    pass,
    first_shot: totals.first_shot else panic("a pass is only added with a reading"),
    last_shot: totals.last_shot else panic("a pass is only added with a reading"),
    accepted,
    rejected: totals.on_grid - accepted,
    outside_grid: totals.loaded - totals.on_grid,
  }
}

// This is how wrong positions and times are corrected. Rejections stay, and apply when the pass is
// loaded again. So that corrected times don't escape them, they first hold the pass's numbered
// shots (holds.stet).
fn remove(navigator: Navigator, survey: Int, id: Int) {
  access.in_turn(survey, navigator.bearer, (tx, turn) => {
    pass = error.found(tx.find<Pass>(access.passes(survey), id))
    holds.hold_shots(edit tx, navigator, turn, id, pass.name)
    coverage.remove_readings(edit tx, navigator, turn, id)
    delete_pass(edit tx, navigator, turn, id)
  })
}

// The database refuses this while the pass has readings. It deletes the pass's shot numbers too.
fn delete_pass(edit tx: Tx, navigator: Navigator, turn: Turn, id: Int) {
  tx.must_change("delete from {access.passes_to_load(navigator, turn)} where id = {id}")
}
