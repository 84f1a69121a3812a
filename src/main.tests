// These tests run the real server beside an empty database, on a simulated network and clock.
import json { Json }
import sql
import tasks
import server/access_test { Customer }
import server/db { Schema }
import server/db_rules
import server/request_search
import server/scenarios {
  Call, Reply, TestClient, anonymous, as_user, kill, served_routes, start, wait,
}
import server/test_db

with main

fn with_token(name: Str, token: Str) -> TestClient {
  as_user(name).with_header("authorization", "Bearer {token}")
}

fn admin() -> TestClient { with_token("admin", admin_token) }

// ## Accounts

fn add_account(name: Str, role: Role) -> TestClient {
  body = json.object().put("name", name).put("role", role).finish()
  id = admin().post("/accounts", body).int_at("id")
  with_token(name, admin().post("/accounts/{id}/token", "").text_at("token"))
}

// ## Surveys

// Four columns of 25 m from x = 1000, and three rows of 50 m from y = -50.
const small_survey: Str = `
  {"name": "Troll",
  "grid": {"origin_x": 1000, "origin_y": -50, "cell_width": 25, "cell_height": 50, "columns": 4, "rows": 3},
  "cable": {"middle_from": 2000, "far_from": 4000},
  "required": {"near": 2, "middle": 1, "far": 1}}
  `

// ## Passes

data Crew { navigator: TestClient, quality: TestClient }

// Adds small_survey as survey 1, and the people who work on it.
fn set_up() -> Crew {
  expect admin().post("/surveys", small_survey).status() == 201
  Crew { navigator: add_account("nils", :navigator), quality: add_account("kari", :quality) }
}

fn at(second: Int) -> Moment { Moment.from_seconds(1_800_000_000 + second) }

// A reading in the middle of a cell of small_survey. Column 4 is outside the grid.
data Sounding {
  second: Int,
  channel: Int,
  column: Int = 0,
  row: Int = 0,
  offset: Int = 100,
  number: Int? = none,
}

fn number_field(number: Int?) -> Text {
  if number is some(n) { "\"number\": {n}, " } else { "" }
}

fn upload_body(name: Str, soundings: [Sounding]) -> Text {
  shots = soundings.map(s => """
    \{{number_field(s.number)}"fired_at": "{at(s.second)}", "readings": [\{"channel": {s.channel},
      "x": {1012 + 25 * s.column}.5, "y": {50 * s.row - 25}, "offset": {s.offset}}]}
    """)
  pass_body(name, shots)
}

fn pass_body(name: Str, shots: [Text]) -> Text {
  "\{\"name\": {json.quote(name)}, \"shots\": [{shots.join(",")}]}"
}

fn Crew.load(self, name: Str, soundings: [Sounding], survey: Int = 1) -> Reply {
  @navigator.post("/surveys/{survey}/passes", upload_body(name, soundings))
}

// The first cell gets a near, a middle and a far reading, and its neighbour a near one.
const line_one: List<Sounding> = [
  Sounding { second: 0, channel: 1 },
  Sounding { second: 0, channel: 2, offset: 2000 },
  Sounding { second: 10, channel: 2, offset: 4000 },
  Sounding { second: 20, channel: 1, column: 1 },
  Sounding { second: 30, channel: 1, column: 4 },
]

// ## Rejections

fn rejection_body(seconds: (Int, Int), channels: (Int, Int)? = none) -> Text {
  var stretch = json.object().put("first_shot", at(seconds.0)).put("last_shot", at(seconds.1))
  if channels is some((first, last)) {
    stretch = stretch.put("first_channel", first).put("last_channel", last)
  }

  json.object().object("stretch", stretch).put("reason", "swell").finish()
}

fn Crew.reject(self, seconds: (Int, Int), channels: (Int, Int)? = none, survey: Int = 1) -> Reply {
  @quality.post("/surveys/{survey}/rejections", rejection_body(seconds, channels))
}

// ## Proposals

const ask_for_plan: Str =
  "/surveys/1/proposals?knots=5&turn_minutes=10&swath=50&near=2&middle=1&far=1"

// ## Proposals with a cable

// Asks for proposals, with the usual vessel's values for those that `query` leaves out.
fn Crew.plan(self, query: Str, survey: Int = 3) -> Reply {
  usual = ["knots=5", "turn_minutes=90", "swath=200", "near=1", "middle=1", "far=1"]
  others = usual.filter(value => not query.contains("{value.cut('=').0}="))
  @navigator.get("/surveys/{survey}/proposals?{others.join("&")}&{query}")
}

const drifting: Str = "cable_length=6000&direction=along_rows&tail_drift="

// ## Roles

fn set_up_crew(name: Str) -> Customer {
  survey = admin().post("/surveys", small_survey.replace("Troll", name)).int_at("id")
  crew = Crew {
    navigator: add_account("{name} navigator", :navigator),
    quality: add_account("{name} quality", :quality),
  }

  pass = crew.load(name, line_one, survey).int_at("pass.id")
  _ = crew.load("{name} again", [Sounding { second: 40, channel: 1 }], survey)
  _ = crew.load("{name} numbered", [Sounding { second: 50, channel: 1, number: 1 }], survey)
  next = crew.quality.get("/surveys/{survey}/passes?limit=1").text_at("next")
  _ = crew.quality.get("/surveys/{survey}/passes?after={next}")
  _ = crew.reject((0, 10), survey: survey)
  held = crew.load("{name} held", [Sounding { second: 5, channel: 1, number: 1 }], survey)
  _ = crew.navigator.delete("/surveys/{survey}/passes/{held.int_at("pass.id")}")
  for report in ["passes/{pass}", "patches/0/0"] {
    _ = crew.quality.get("/surveys/{survey}/{report}")
  }

  _ = crew.quality.get(ask_for_plan.replace("/1/", "/{survey}/"))
  expect crew.plan("heading=forward&{drifting}10", survey).status() == 200
  expect crew.plan("target_percent=50", survey).status() == 200
  Customer {
    people: [crew.navigator, crew.quality],
    staff: [admin()],
    staff_only: ["/accounts/*", "POST /surveys"],
    never_changes: [
      ([crew.navigator, admin()], "select * from rejection"),
      ([crew.quality, admin()], "select * from reading"),
      ([crew.quality, admin()], "select * from pass"),
      ([crew.quality, admin()], "select * from shot"),
      ([crew.quality, admin()], "select * from held_shot"),
    ],
    never_sees: [
      ([crew.navigator, crew.quality, admin()], "select encode(token_hash, 'hex') from account"),
      ([crew.navigator, crew.quality, admin()], "select encode(token_hash, 'base64') from account"),
    ],
  }
}

// This finds each route by itself, including any that are added later.
test "no route lets one role do another's work" {
  set_time_limit(5m)
  access_test.run(with_server, set_up_crew, [:shared("/*")], read_rows: test_db.rows)
}

// ## A recount at every commit

// Counts a survey's readings from scratch, and refuses the commit if the stored counts differ. That
// would be far too slow for a real survey.
const recount = db_rules.always(
  "counts_match_readings",
  "survey",
  """
    not exists (
      select 1 from (
        select cell_column, cell_row, near, middle, far from coverage where survey_id = survey.id
        union all
        select cell_column, cell_row, -(cable_range = 'near')::int, -(cable_range = 'middle')::int,
          -(cable_range = 'far')::int
        from reading
        where survey_id = survey.id and cell_row is not null and not exists (
          select 1 from rejection
          where rejection.survey_id = survey.id
            and reading.fired_at between rejection.first_shot and rejection.last_shot
            and reading.channel between rejection.first_channel and rejection.last_channel)) part
      group by part.cell_column, part.cell_row
      having sum(part.near) <> 0 or sum(part.middle) <> 0 or sum(part.far) <> 0)
    """,
)

// Don't use this for races. It would refuse the wrong count of a missing lock, and a retry would
// then hide it.
fn with_recount(scene: fn()) {
  test_db.run(main, database.Migrations.steps + [recount], scene)
}

test "the recount refuses a change that leaves the counts wrong" {
  with_recount(() => {
    crew = set_up()
    _ = crew.load("L1", line_one)
    _ = crew.reject((20, 20))
    with db.Pool = db.new_pool(), Db = test_db.of_scene() {
      expect db.execute("update coverage set far = far + 1") fails _
      expect db.execute("delete from reading where channel = 2") fails _
      expect db.execute("delete from rejection") fails _
      expect db.execute("delete from reading where cell_row is null") == 1
    }
  })
}

// This finds each route by itself too, so one that's added later has to keep the counts right.
test "no mix of requests leaves the counts wrong, or gets a 500" (seed: request_search.Seed) {
  set_time_limit(5m)
  request_search.run(with_recount, seed, set_up_crew, requests: 150)
}
