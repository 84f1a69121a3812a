// These tests run the real server beside an empty database, on a simulated network and clock.
import json { Json }
import sql
import tasks
import server/access_test { Customer }
import server/db { Schema }
import server/db_rules
import server/request_search
import server/scenarios {
  Call, Reply, TestClient, anonymous, as_user, kill, served_routes, start, wait,
}
import server/test_db

with main

fn with_token(name: Str, token: Str) -> TestClient {
  as_user(name).with_header("authorization", "Bearer {token}")
}

fn admin() -> TestClient { with_token("admin", admin_token) }

// ## Accounts

fn add_account(name: Str, role: Role) -> TestClient {
  body = json.object().put("name", name).put("role", role).finish()
  id = admin().post("/accounts", body).int_at("id")
  with_token(name, admin().post("/accounts/{id}/token", "").text_at("token"))
}

// ## Surveys

// Four columns of 25 m from x = 1000, and three rows of 50 m from y = -50.
const small_survey: Str = `
  {"name": "Troll",
  "grid": {"origin_x": 1000, "origin_y": -50, "cell_width": 25, "cell_height": 50, "columns": 4, "rows": 3},
  "cable": {"middle_from": 2000, "far_from": 4000},
  "required": {"near": 2, "middle": 1, "far": 1}}
  `

// ## Passes

data Crew { navigator: TestClient, quality: TestClient }

// Adds small_survey as survey 1, and the people who work on it.
fn set_up() -> Crew {
  expect admin().post("/surveys", small_survey).status() == 201
  Crew { navigator: add_account("nils", :navigator), quality: add_account("kari", :quality) }
}

fn at(second: Int) -> Moment { Moment.from_seconds(1_800_000_000 + second) }

// A reading in the middle of a cell of small_survey. Column 4 is outside the grid.
data Sounding {
  second: Int,
  channel: Int,
  column: Int = 0,
  row: Int = 0,
  offset: Int = 100,
  number: Int? = none,
}

fn number_field(number: Int?) -> Text {
  if number is some(n) { "\"number\": {n}, " } else { "" }
}

fn upload_body(name: Str, soundings: [Sounding]) -> Text {
  shots = soundings.map(s => """
    \{{number_field(s.number)}"fired_at": "{at(s.second)}", "readings": [\{"channel": {s.channel},
      "x": {1012 + 25 * s.column}.5, "y": {50 * s.row - 25}, "offset": {s.offset}}]}
    """)
  pass_body(name, shots)
}

fn pass_body(name: Str, shots: [Text]) -> Text {
  "\{\"name\": {json.quote(name)}, \"shots\": [{shots.join(",")}]}"
}

fn Crew.load(self, name: Str, soundings: [Sounding], survey: Int = 1) -> Reply {
  @navigator.post("/surveys/{survey}/passes", upload_body(name, soundings))
}

// The first cell gets a near, a middle and a far reading, and its neighbour a near one.
const line_one: List<Sounding> = [
  Sounding { second: 0, channel: 1 },
  Sounding { second: 0, channel: 2, offset: 2000 },
  Sounding { second: 10, channel: 2, offset: 4000 },
  Sounding { second: 20, channel: 1, column: 1 },
  Sounding { second: 30, channel: 1, column: 4 },
]

fn added_and_repeated(reply: Reply) -> (Int, Int) {
  (reply.int_at("added"), reply.int_at("repeated"))
}

// ## Coverage

data Counts is Json { near: Int = 0, middle: Int = 0, far: Int = 0 }
data SeenCell is Json { column: Int, row: Int, accepted: Counts }

// The cells that have any accepted readings, row by row.
fn covered(survey: Int = 1) -> List<SeenCell> {
  cells = json.decode<List<SeenCell>>(admin().get("/surveys/{survey}/cells").json_at("items"))
  cells.filter(cell => cell.accepted != Counts {})
}

const line_one_covers: List<SeenCell> = [
  SeenCell { column: 0, row: 0, accepted: Counts { near: 1, middle: 1, far: 1 } },
  SeenCell { column: 1, row: 0, accepted: Counts { near: 1 } },
]

// ## Rejections

fn rejection_body(seconds: (Int, Int), channels: (Int, Int)? = none) -> Text {
  var stretch = json.object().put("first_shot", at(seconds.0)).put("last_shot", at(seconds.1))
  if channels is some((first, last)) {
    stretch = stretch.put("first_channel", first).put("last_channel", last)
  }

  json.object().object("stretch", stretch).put("reason", "swell").finish()
}

fn Crew.reject(self, seconds: (Int, Int), channels: (Int, Int)? = none, survey: Int = 1) -> Reply {
  @quality.post("/surveys/{survey}/rejections", rejection_body(seconds, channels))
}

fn Crew.withdraw(self, id: Int, survey: Int = 1) -> Reply {
  @quality.delete("/surveys/{survey}/rejections/{id}")
}

// ## Proposals

const ask_for_plan: Str =
  "/surveys/1/proposals?knots=5&turn_minutes=10&swath=50&near=2&middle=1&far=1"

// ## Proposals with a cable

// Asks for proposals, with the usual vessel's values for those that `query` leaves out.
fn Crew.plan(self, query: Str, survey: Int = 3) -> Reply {
  usual = ["knots=5", "turn_minutes=90", "swath=200", "near=1", "middle=1", "far=1"]
  others = usual.filter(value => not query.contains("{value.cut('=').0}="))
  @navigator.get("/surveys/{survey}/proposals?{others.join("&")}&{query}")
}

const drifting: Str = "cable_length=6000&direction=along_rows&tail_drift="

// ## Waiting

type Lock = first_survey | readings | accounts | revoking_tokens | replacing_tokens

// Runs `scene` a second after `lock` is taken. That's held for `time`, as it would be by a slow
// change in another copy of the server.
fn while_locked(lock: Lock, time: Duration, scene: concurrent fn()) {
  with db.Pool = db.new_pool(), Db = test_db.of_scene() {
    _ = tasks.all(
      () => db.bulk_transaction(tx => {
        match lock {
          // Unlike `for update`, this doesn't hold up a write that only refers to the survey.
          :first_survey => tx.execute("select id from survey where id = 1 for no key update")
          :readings => tx.execute("lock table reading")
          :accounts => tx.execute("select id from account for share")
          :revoking_tokens | :replacing_tokens => {
            tx.execute("lock table account, survey in exclusive mode")
            tx.execute("""
              update account
              set token_hash = case when {lock is :replacing_tokens} then sha256(token_hash) end
              """)
          }
        }

        _ = tx.one<Int>("select 1")  // A write is only sent with the next read.
        _ = tasks.sleep(time)
      }),
      () => {
        wait(1s)
        scene()
      },
    )
  }
}

test "uploads that wait for one survey don't hold up the admin, or another survey" {
  with_server(() => {
    crew = set_up()
    _ = admin().post("/surveys", small_survey.replace("Troll", "Oseberg"))
    while_locked(:first_survey, 50s, () => {
      (pieces, _) = tasks.all(
        () => tasks.map_index(20, i => crew.load("L1", [Sounding { second: i, channel: 1 }])),
        () => {
          wait(1s)
          expect admin().delete("/accounts/3/token").status() == 204
          expect crew.load("L1", line_one, survey: 2).status() == 200
          expect covered(2) == line_one_covers and covered(1).is_empty()
        },
      )
      expect pieces.sum(piece => piece.int_at("added")) == 20
    })
  })
}

test "a change that waits for five minutes is given up, and can be sent again" {
  with_server(() => {
    crew = set_up()
    patient = Crew { ..crew, navigator: crew.navigator.with_timeout(10m) }
    while_locked(:first_survey, 310s, () => {
      expect tasks.map_index(3, _ => patient.load("L1", line_one).status()) == [503, 503, 503]
    })

    expect covered().is_empty()
    expect added_and_repeated(crew.load("L1", line_one)) == (5, 0)
  })
}

test "a removal that's waiting when its token is revoked isn't made" {
  with_server(() => {
    crew = set_up()
    _ = crew.load("L1", line_one)
    while_locked(:first_survey, 10s, () => {
      (removal, _) = tasks.all(
        () => crew.navigator.delete("/surveys/1/passes/1"),
        () => {
          wait(1s)
          expect admin().delete("/accounts/2/token").status() == 204
        },
      )
      expect removal.status() == 401
    })

    expect covered() == line_one_covers
  })
}

test "an admin can't undo their revocation by replacing their token at the same moment" {
  with_server(() => {
    ada = add_account("ada", :admin)
    while_locked(:accounts, 10s, () => {
      (revoked, replaced) = tasks.all(
        () => admin().delete("/accounts/2/token"),
        () => {
          wait(1s)
          ada.post("/accounts/2/token", "")
        },
      )
      expect revoked.status() == 204 and replaced.status() == 401
    })

    expect test_db.rows("select id from account where token_hash is not null").is_empty()
  })
}

test "a token's later writes can't keep its revocation waiting" {
  with_server(() => {
    ada = add_account("ada", :admin)
    while_locked(:accounts, 10s, () => {
      (revoked, added) = tasks.all(
        () => admin().delete("/accounts/2/token"),
        () => {
          wait(1s)
          ada.post("/surveys", small_survey)
        },
      )
      expect revoked.status() == 204 and added.status() == 401
    })
  })
}

// Sets up a pass and a rejection, and returns a call that would work for each route.
fn call_for_each_route() -> List<Call> {
  crew = set_up()
  _ = crew.load("L1", line_one[..2])
  _ = crew.reject((0, 0))
  ada = add_account("ada", :admin)
  reads = ["passes", "passes/1", "rejections", "cells", "patches", "patches/0/0"].map(
    rest => "/surveys/1/{rest}"
  ) + ["/healthz", "/accounts", "/surveys", "/surveys/1", ask_for_plan]
  calls = reads.map(path => ada.new_request("GET", path, "")) + [
    ada.new_request("POST", "/accounts", `{"name": "eve", "role": "admin"}`),
    ada.new_request("POST", "/accounts/1/token", ""),
    ada.new_request("DELETE", "/accounts/2/token", ""),
    ada.new_request("POST", "/surveys", small_survey.replace("Troll", "Oseberg")),
    crew.navigator.new_request("POST", "/surveys/1/passes", upload_body("L1", line_one)),
    crew.navigator.new_request("DELETE", "/surveys/1/passes/1", ""),
    crew.quality.new_request("POST", "/surveys/1/rejections", rejection_body((0, 10))),
    crew.quality.new_request("DELETE", "/surveys/1/rejections/1", ""),
  ]
  expect calls.size == served_routes().size  // A new route needs a call here.
  calls
}

// Work on readings can take minutes, since a survey may have any number of them.
test "no route's slow calls take all of the database's connections" {
  set_time_limit(5m)
  with_server(() => {
    for i, call in call_for_each_route() {
      while_locked(:readings, 10s, () => {
        (replies, _) = tasks.all(
          () => tasks.map_index(20, _ => call.send()),
          () => {
            wait(1s)
            body = json.object().put("name", "hand {i}").put("role", Role.quality).finish()
            expect admin().with_timeout(2s).post("/accounts", body).end is :status(201)
          },
        )
        expect replies.all(reply => reply.status() < 500)
      })
    }
  })
}

// Each signs in while its token is good, and has to wait until it's not.
test "no route saves anything for a token that has ended" {
  lock = each(Lock.revoking_tokens, Lock.replacing_tokens)
  with_server(() => {
    writes = call_for_each_route().filter(call => call.method != "GET")
    saved = rows_without_tokens()
    while_locked(lock, 10s, () => {
      expect tasks.map(writes, call => call.send().status()) == List.filled(writes.size, 401)
    })

    expect rows_without_tokens() == saved
  })
}

fn rows_without_tokens() -> List<List<Text?>> {
  test_db.rows("""
    select name from account
    union all select survey::text from survey
    union all select pass::text from pass
    union all select shot::text from shot
    union all select held_shot::text from held_shot
    union all select reading::text from reading
    union all select rejection::text from rejection
    union all select coverage::text from coverage
    order by 1
    """)
}

// ## Roles

fn set_up_crew(name: Str) -> Customer {
  survey = admin().post("/surveys", small_survey.replace("Troll", name)).int_at("id")
  crew = Crew {
    navigator: add_account("{name} navigator", :navigator),
    quality: add_account("{name} quality", :quality),
  }

  pass = crew.load(name, line_one, survey).int_at("pass.id")
  _ = crew.load("{name} again", [Sounding { second: 40, channel: 1 }], survey)
  _ = crew.load("{name} numbered", [Sounding { second: 50, channel: 1, number: 1 }], survey)
  next = crew.quality.get("/surveys/{survey}/passes?limit=1").text_at("next")
  _ = crew.quality.get("/surveys/{survey}/passes?after={next}")
  _ = crew.reject((0, 10), survey: survey)
  held = crew.load("{name} held", [Sounding { second: 5, channel: 1, number: 1 }], survey)
  _ = crew.navigator.delete("/surveys/{survey}/passes/{held.int_at("pass.id")}")
  for report in ["passes/{pass}", "patches/0/0"] {
    _ = crew.quality.get("/surveys/{survey}/{report}")
  }

  _ = crew.quality.get(ask_for_plan.replace("/1/", "/{survey}/"))
  expect crew.plan("heading=forward&{drifting}10", survey).status() == 200
  expect crew.plan("target_percent=50", survey).status() == 200
  Customer {
    people: [crew.navigator, crew.quality],
    staff: [admin()],
    staff_only: ["/accounts/*", "POST /surveys"],
    never_changes: [
      ([crew.navigator, admin()], "select * from rejection"),
      ([crew.quality, admin()], "select * from reading"),
      ([crew.quality, admin()], "select * from pass"),
      ([crew.quality, admin()], "select * from shot"),
      ([crew.quality, admin()], "select * from held_shot"),
    ],
    never_sees: [
      ([crew.navigator, crew.quality, admin()], "select encode(token_hash, 'hex') from account"),
      ([crew.navigator, crew.quality, admin()], "select encode(token_hash, 'base64') from account"),
    ],
  }
}

// This finds each route by itself, including any that are added later.
test "no route lets one role do another's work" {
  set_time_limit(5m)
  access_test.run(with_server, set_up_crew, [:shared("/*")], read_rows: test_db.rows)
}

// ## A recount at every commit

// Counts a survey's readings from scratch, and refuses the commit if the stored counts differ. That
// would be far too slow for a real survey.
const recount = db_rules.always(
  "counts_match_readings",
  "survey",
  """
    not exists (
      select 1 from (
        select cell_column, cell_row, near, middle, far from coverage where survey_id = survey.id
        union all
        select cell_column, cell_row, -(cable_range = 'near')::int, -(cable_range = 'middle')::int,
          -(cable_range = 'far')::int
        from reading
        where survey_id = survey.id and cell_row is not null and not exists (
          select 1 from rejection
          where rejection.survey_id = survey.id
            and reading.fired_at between rejection.first_shot and rejection.last_shot
            and reading.channel between rejection.first_channel and rejection.last_channel)) part
      group by part.cell_column, part.cell_row
      having sum(part.near) <> 0 or sum(part.middle) <> 0 or sum(part.far) <> 0)
    """,
)

// Don't use this for races. It would refuse the wrong count of a missing lock, and a retry would
// then hide it.
fn with_recount(scene: fn()) {
  test_db.run(main, database.Migrations.steps + [recount], scene)
}

test "the recount refuses a change that leaves the counts wrong" {
  with_recount(() => {
    crew = set_up()
    _ = crew.load("L1", line_one)
    _ = crew.reject((20, 20))
    with db.Pool = db.new_pool(), Db = test_db.of_scene() {
      expect db.execute("update coverage set far = far + 1") fails _
      expect db.execute("delete from reading where channel = 2") fails _
      expect db.execute("delete from rejection") fails _
      expect db.execute("delete from reading where cell_row is null") == 1
    }
  })
}

// This finds each route by itself too, so one that's added later has to keep the counts right.
test "no mix of requests leaves the counts wrong, or gets a 500" (seed: request_search.Seed) {
  set_time_limit(5m)
  request_search.run(with_recount, seed, set_up_crew, requests: 150)
}
