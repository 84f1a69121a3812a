// These tests run the real server beside an empty database, on a simulated network and clock.
import json { Json }
import sql
import tasks
import server/access_test { Customer }
import server/db { Schema }
import server/db_rules
import server/request_search
import server/scenarios {
  Call, Reply, TestClient, anonymous, as_user, kill, served_routes, start, wait,
}
import server/test_db

with main

fn with_token(name: Str, token: Str) -> TestClient {
  as_user(name).with_header("authorization", "Bearer {token}")
}

fn admin() -> TestClient { with_token("admin", admin_token) }

// ## Accounts

fn add_account(name: Str, role: Role) -> TestClient {
  body = json.object().put("name", name).put("role", role).finish()
  id = admin().post("/accounts", body).int_at("id")
  with_token(name, admin().post("/accounts/{id}/token", "").text_at("token"))
}

// ## Surveys

// Four columns of 25 m from x = 1000, and three rows of 50 m from y = -50.
const small_survey: Str = `
  {"name": "Troll",
  "grid": {"origin_x": 1000, "origin_y": -50, "cell_width": 25, "cell_height": 50, "columns": 4, "rows": 3},
  "cable": {"middle_from": 2000, "far_from": 4000},
  "required": {"near": 2, "middle": 1, "far": 1}}
  `

// ## Passes

data Crew { navigator: TestClient, quality: TestClient }

// Adds small_survey as survey 1, and the people who work on it.
fn set_up() -> Crew {
  expect admin().post("/surveys", small_survey).status() == 201
  Crew { navigator: add_account("nils", :navigator), quality: add_account("kari", :quality) }
}

fn at(second: Int) -> Moment { Moment.from_seconds(1_800_000_000 + second) }

// A reading in the middle of a cell of small_survey. Column 4 is outside the grid.
data Sounding {
  second: Int,
  channel: Int,
  column: Int = 0,
  row: Int = 0,
  offset: Int = 100,
  number: Int? = none,
}

fn number_field(number: Int?) -> Text {
  if number is some(n) { "\"number\": {n}, " } else { "" }
}

fn upload_body(name: Str, soundings: [Sounding]) -> Text {
  shots = soundings.map(s => """
    \{{number_field(s.number)}"fired_at": "{at(s.second)}", "readings": [\{"channel": {s.channel},
      "x": {1012 + 25 * s.column}.5, "y": {50 * s.row - 25}, "offset": {s.offset}}]}
    """)
  pass_body(name, shots)
}

fn pass_body(name: Str, shots: [Text]) -> Text {
  "\{\"name\": {json.quote(name)}, \"shots\": [{shots.join(",")}]}"
}

fn Crew.load(self, name: Str, soundings: [Sounding], survey: Int = 1) -> Reply {
  @navigator.post("/surveys/{survey}/passes", upload_body(name, soundings))
}

// The first cell gets a near, a middle and a far reading, and its neighbour a near one.
const line_one: List<Sounding> = [
  Sounding { second: 0, channel: 1 },
  Sounding { second: 0, channel: 2, offset: 2000 },
  Sounding { second: 10, channel: 2, offset: 4000 },
  Sounding { second: 20, channel: 1, column: 1 },
  Sounding { second: 30, channel: 1, column: 4 },
]

fn added_and_repeated(reply: Reply) -> (Int, Int) {
  (reply.int_at("added"), reply.int_at("repeated"))
}

// ## Coverage

data Counts is Json { near: Int = 0, middle: Int = 0, far: Int = 0 }
data SeenCell is Json { column: Int, row: Int, accepted: Counts }

// The cells that have any accepted readings, row by row.
fn covered(survey: Int = 1) -> List<SeenCell> {
  cells = json.decode<List<SeenCell>>(admin().get("/surveys/{survey}/cells").json_at("items"))
  cells.filter(cell => cell.accepted != Counts {})
}

const line_one_covers: List<SeenCell> = [
  SeenCell { column: 0, row: 0, accepted: Counts { near: 1, middle: 1, far: 1 } },
  SeenCell { column: 1, row: 0, accepted: Counts { near: 1 } },
]

// ## Rejections

fn rejection_body(seconds: (Int, Int), channels: (Int, Int)? = none) -> Text {
  var stretch = json.object().put("first_shot", at(seconds.0)).put("last_shot", at(seconds.1))
  if channels is some((first, last)) {
    stretch = stretch.put("first_channel", first).put("last_channel", last)
  }

  json.object().object("stretch", stretch).put("reason", "swell").finish()
}

fn Crew.reject(self, seconds: (Int, Int), channels: (Int, Int)? = none, survey: Int = 1) -> Reply {
  @quality.post("/surveys/{survey}/rejections", rejection_body(seconds, channels))
}

fn Crew.withdraw(self, id: Int, survey: Int = 1) -> Reply {
  @quality.delete("/surveys/{survey}/rejections/{id}")
}

// ## Numbered shots

const two_cells: Str = `
  {"name": "Two cells",
  "grid": {"origin_x": 0, "origin_y": 0, "cell_width": 25, "cell_height": 25, "columns": 2, "rows": 1},
  "cable": {"middle_from": 2000, "far_from": 4000},
  "required": {"near": 2, "middle": 0, "far": 0}}
  `

// Adds survey 2, whose two cells each need two near readings.
fn set_up_two_cells() -> Crew {
  crew = set_up()
  expect admin().post("/surveys", two_cells).int_at("id") == 2
  crew
}

// ## Proposals

const ask_for_plan: Str =
  "/surveys/1/proposals?knots=5&turn_minutes=10&swath=50&near=2&middle=1&far=1"

// ## Proposals with a cable

const long_cells: Str = `
  {"name": "Long cells",
  "grid": {"origin_x": 0, "origin_y": 0, "cell_width": 1000, "cell_height": 100, "columns": 4, "rows": 3},
  "cable": {"middle_from": 2000, "far_from": 4000},
  "required": {"near": 1, "middle": 1, "far": 1}}
  `

// Adds long_cells as survey 3.
fn set_up_long_cells() -> Crew {
  crew = set_up_two_cells()
  expect admin().post("/surveys", long_cells).int_at("id") == 3
  crew
}

// Asks for proposals, with the usual vessel's values for those that `query` leaves out.
fn Crew.plan(self, query: Str, survey: Int = 3) -> Reply {
  usual = ["knots=5", "turn_minutes=90", "swath=200", "near=1", "middle=1", "far=1"]
  others = usual.filter(value => not query.contains("{value.cut('=').0}="))
  @navigator.get("/surveys/{survey}/proposals?{others.join("&")}&{query}")
}

const drifting: Str = "cable_length=6000&direction=along_rows&tail_drift="

// ## Progress

// Asks for proposals that are each one row of long_cells wide.
fn Crew.plan_rows(self, query: Str, survey: Int = 3) -> Reply { @plan("swath=100&{query}", survey) }

// The survey's figure, on which the patches, a later page of them and the proposals have to agree.
fn Crew.percent_complete(self, survey: Int = 3) -> Text {
  percent = @plan_rows("", survey).json_at("percent_complete")
  for page in ["patches", "patches?skip=5", "patches?limit=1"] {
    expect @navigator.get("/surveys/{survey}/{page}").json_at("percent_complete") == percent
  }

  percent
}

// Loads one shot along row 0 of long_cells. Each reading is an x and an offset, from channel 1 on.
fn Crew.load_row(self, points: [(Int, Int)], survey: Int = 3) {
  readings = List.filled_by(points.size, i => {
    (x, offset) = points[i]
    json.object().put("channel", i + 1).put("x", x).put("y", 50).put("offset", offset).finish()
  })

  body = pass_body("L301", [
    "\{\"fired_at\": \"2027-01-07T14:00:00Z\", \"readings\": [{readings.join(",")}]}",
  ])
  expect @navigator.post("/surveys/{survey}/passes", body).int_at("added") == points.size
}

// All that row 0 requires, with the far readings on channels 9 to 12, and one outside the grid.
fn full_row() -> List<(Int, Int)> {
  [150, 3000, 5000].flat_map(offset => [500, 1500, 2500, 3500].map(x => (x, offset)))
    + [(9000, 150)]
}

// ## Names

fn post_survey(name: Str) -> Reply {
  admin().post("/surveys", small_survey.replace(`"Troll"`, json.quote(name)))
}

fn post_account(name: Str) -> Reply {
  admin().post("/accounts", json.object().put("name", name).put("role", Role.quality).finish())
}

test "a name can't be blank, or have a space at either end" {
  with_server(() => {
    crew = set_up()
    expect post_survey(" ").status() == 400
    expect post_account("nils ").status() == 400
    expect crew.load(" L702", line_one).status() == 400
    expect post_survey("\t").status() == 400
    expect post_survey("Troll West").status() == 201
  })
}

test "a survey, an account or a pass keeps the name that it's given, unless an end of it is blank" {
  with_server(() => {
    crew = set_up()
    blanks = [" ", "\t", "\r", "\n"]
    var second = 0

    // Other kinds of space are allowed anywhere.
    for letter in blanks[..] + ["å", "\u{b}", "\u{c}", "\u{a0}"] {
      for name in [letter, "{letter}a", "a{letter}", "a{letter}a"] {
        second += 1
        is_allowed = name == "a{letter}a" or not blanks.has(letter)
        for (reply, path) in [
          (post_survey(name), "name"),
          (post_account(name), "name"),
          (crew.load(name, [Sounding { second, channel: 1 }]), "pass.name"),
        ] {
          if is_allowed {
            expect reply.text_at(path) == name
          } else {
            expect reply.status() == 400 and reply.text_at("field") == "name"
          }
        }
      }
    }
  })
}

test "an empty or a long name is refused for its length" {
  with_server(() => {
    expect post_account("å".repeat(100)).status() == 201
    for name in ["", "å".repeat(101)] {
      expect post_account(name).text_at("error") == "name: must have 1 to 100 characters"
    }
  })
}

test "names that were stored with blank ends still work, except in an upload" {
  old_rows: Sql = """
    insert into account (name, role) values ('nils ', 'navigator');
    insert into survey values (default, ' ', 1000, -50, 25, 50, 4, 3, 2000, 4000, 2, 1, 1);
    insert into pass values (default, 1, ' L1');
    insert into reading values (1, '2027-01-15T08:00:00Z', 1, 1, 0, 0, 'near', 1012.5, -25, 100);
    insert into coverage values (1, 0, 0, 1, 0, 0)
    """
  test_db.run(main, database.Migrations.steps, inserts: [old_rows], () => {
    nils = with_token("nils", admin().post("/accounts/2/token", "").text_at("token"))
    crew = Crew { navigator: nils, quality: anonymous() }
    expect admin().get("/accounts").text_at("items.1.name") == "nils "
    expect nils.get("/surveys").text_at("items.0.name") == " "
    expect nils.get("/surveys/1/passes").text_at("items.0.name") == " L1"
    expect nils.get("/surveys/1/passes/1").int_at("accepted") == 1
    expect crew.load(" L1", line_one).status() == 400
    expect nils.delete("/surveys/1/passes/1").status() == 204
    expect crew.load("L1", line_one).status() == 200 and covered() == line_one_covers
  })
}

// ## Query names

// The name that a request was refused for.
fn unknown_name(reply: Reply) -> Text {
  expect reply.status() == 400 and reply.text_at("code") == "unknown_name"
  reply.text_at("field")
}

test "a misspelt query name is refused, and its request changes nothing" {
  with_server(() => {
    crew = set_up_long_cells()
    crew.load_row(full_row())
    plan = "/surveys/3/proposals?knots=5&turn_minutes=90&swath=100&near=1&middle=1&far=1"
    for (path, name) in [
      ("{plan}&cable-length=6000", "cable-length"),
      ("{plan}&target=40", "target"),
      ("{plan}&drift=", "drift"),
      ("/surveys/3/cells?colum=1", "colum"),
      ("/surveys/3/patches?after=1", "after"),
      ("/surveys/3?x=1", "x"),
    ] {
      expect unknown_name(crew.navigator.get(path)) == name
      expect anonymous().get(path).status() == 401
    }

    for path in ["{plan}&tail_drift=", "{plan}&"] {
      expect crew.navigator.get(path).status() == 200
    }

    expect unknown_name(crew.navigator.delete("/surveys/3/passes/1?channel=1")) == "channel"
    expect crew.percent_complete() == "33.333"
    expect anonymous().get("/healthz?x=1").status() == 200
  })
}

// The query names that README.md gives each GET route, by the end of its path.
const documented_names: List<(Text, Text)> = [
  ("/accounts", "after limit"),
  ("/surveys", "after limit"),
  ("/passes", "after limit"),
  ("/rejections", "after limit"),
  ("/cells", "column row columns rows"),
  ("/patches", "skip limit"),
  ("/patches/0/0", "skip limit"),
  ("/proposals", "knots turn_minutes swath near middle far direction limit"),
  ("/proposals", "target_percent cable_length heading tail_drift"),
]

test "every route takes just its own query names, whatever their values" {
  with_server(() => {
    calls = call_for_each_route().filter(call => call.path != "/healthz")
    saved = rows_without_tokens()
    names = "{documented_names.map(((_, words)) => words).join(" ")} x Limit limit[] survey id name"
    for name in Set.of(names.words().list()) {
      for call in calls {
        (path, query) = call.path.cut('?')
        is_taken = call.method == "GET"
          and documented_names.any(
            ((end, words)) => path.ends_with(end) and words.words().has(name)
          )
        for value in ["=1", "=", ""] {
          reply = Call { ..call, path: "{path}?{query else ""}&{name}{value}" }.send()
          if is_taken {
            expect not reply.contains("unknown_name")
          } else {
            expect unknown_name(reply) == name
          }
        }
      }
    }

    expect rows_without_tokens() == saved
    for call in calls {
      stranger = anonymous().new_request(call.method, "{call.path.cut('?').0}?x=1", call.body)
      expect stranger.send().status() == 401
    }
  })
}

test "a query name is decoded before it's judged, and is refused just as one in a body is" {
  with_server(() => {
    expect admin().get("/surveys?%6Cimit=1&&").status() == 200
    expect admin().new_request("HEAD", "/surveys?limit=1", "").send().status() == 200
    expect admin().get("/nowhere?x=1").status() == 404
    expect admin().delete("/surveys?x=1").status() == 405
    for (sent, name) in [("colour", "colour"), ("m%C3%A5l+1", "mål 1"), ("%zz", "%zz"), ("", "")] {
      in_body = admin().post("/accounts", "\{{json.quote(name)}: 1}")
      in_query = admin().get("/accounts?{sent}=1")
      expect in_query.status() == 400 and in_query.body == in_body.body
    }
  })
}

// ## Waiting

type Lock = first_survey | readings | accounts | revoking_tokens | replacing_tokens

// Runs `scene` a second after `lock` is taken. That's held for `time`, as it would be by a slow
// change in another copy of the server.
fn while_locked(lock: Lock, time: Duration, scene: concurrent fn()) {
  with db.Pool = db.new_pool(), Db = test_db.of_scene() {
    _ = tasks.all(
      () => db.bulk_transaction(tx => {
        match lock {
          // Unlike `for update`, this doesn't hold up a write that only refers to the survey.
          :first_survey => tx.execute("select id from survey where id = 1 for no key update")
          :readings => tx.execute("lock table reading")
          :accounts => tx.execute("select id from account for share")
          :revoking_tokens | :replacing_tokens => {
            tx.execute("lock table account, survey in exclusive mode")
            tx.execute("""
              update account
              set token_hash = case when {lock is :replacing_tokens} then sha256(token_hash) end
              """)
          }
        }

        _ = tx.one<Int>("select 1")  // A write is only sent with the next read.
        _ = tasks.sleep(time)
      }),
      () => {
        wait(1s)
        scene()
      },
    )
  }
}

test "uploads that wait for one survey don't hold up the admin, or another survey" {
  with_server(() => {
    crew = set_up()
    _ = admin().post("/surveys", small_survey.replace("Troll", "Oseberg"))
    while_locked(:first_survey, 50s, () => {
      (pieces, _) = tasks.all(
        () => tasks.map_index(20, i => crew.load("L1", [Sounding { second: i, channel: 1 }])),
        () => {
          wait(1s)
          expect admin().delete("/accounts/3/token").status() == 204
          expect crew.load("L1", line_one, survey: 2).status() == 200
          expect covered(2) == line_one_covers and covered(1).is_empty()
        },
      )
      expect pieces.sum(piece => piece.int_at("added")) == 20
    })
  })
}

test "a change that waits for five minutes is given up, and can be sent again" {
  with_server(() => {
    crew = set_up()
    patient = Crew { ..crew, navigator: crew.navigator.with_timeout(10m) }
    while_locked(:first_survey, 310s, () => {
      expect tasks.map_index(3, _ => patient.load("L1", line_one).status()) == [503, 503, 503]
    })

    expect covered().is_empty()
    expect added_and_repeated(crew.load("L1", line_one)) == (5, 0)
  })
}

test "a removal that's waiting when its token is revoked isn't made" {
  with_server(() => {
    crew = set_up()
    _ = crew.load("L1", line_one)
    while_locked(:first_survey, 10s, () => {
      (removal, _) = tasks.all(
        () => crew.navigator.delete("/surveys/1/passes/1"),
        () => {
          wait(1s)
          expect admin().delete("/accounts/2/token").status() == 204
        },
      )
      expect removal.status() == 401
    })

    expect covered() == line_one_covers
  })
}

test "an admin can't undo their revocation by replacing their token at the same moment" {
  with_server(() => {
    ada = add_account("ada", :admin)
    while_locked(:accounts, 10s, () => {
      (revoked, replaced) = tasks.all(
        () => admin().delete("/accounts/2/token"),
        () => {
          wait(1s)
          ada.post("/accounts/2/token", "")
        },
      )
      expect revoked.status() == 204 and replaced.status() == 401
    })

    expect test_db.rows("select id from account where token_hash is not null").is_empty()
  })
}

test "a token's later writes can't keep its revocation waiting" {
  with_server(() => {
    ada = add_account("ada", :admin)
    while_locked(:accounts, 10s, () => {
      (revoked, added) = tasks.all(
        () => admin().delete("/accounts/2/token"),
        () => {
          wait(1s)
          ada.post("/surveys", small_survey)
        },
      )
      expect revoked.status() == 204 and added.status() == 401
    })
  })
}

// Sets up a pass and a rejection, and returns a call that would work for each route.
fn call_for_each_route() -> List<Call> {
  crew = set_up()
  _ = crew.load("L1", line_one[..2])
  _ = crew.reject((0, 0))
  ada = add_account("ada", :admin)
  reads = ["passes", "passes/1", "rejections", "cells", "patches", "patches/0/0"].map(
    rest => "/surveys/1/{rest}"
  ) + ["/healthz", "/accounts", "/surveys", "/surveys/1", ask_for_plan]
  calls = reads.map(path => ada.new_request("GET", path, "")) + [
    ada.new_request("POST", "/accounts", `{"name": "eve", "role": "admin"}`),
    ada.new_request("POST", "/accounts/1/token", ""),
    ada.new_request("DELETE", "/accounts/2/token", ""),
    ada.new_request("POST", "/surveys", small_survey.replace("Troll", "Oseberg")),
    crew.navigator.new_request("POST", "/surveys/1/passes", upload_body("L1", line_one)),
    crew.navigator.new_request("DELETE", "/surveys/1/passes/1", ""),
    crew.quality.new_request("POST", "/surveys/1/rejections", rejection_body((0, 10))),
    crew.quality.new_request("DELETE", "/surveys/1/rejections/1", ""),
  ]
  expect calls.size == served_routes().size  // A new route needs a call here.
  calls
}

// Work on readings can take minutes, since a survey may have any number of them.
test "no route's slow calls take all of the database's connections" {
  set_time_limit(5m)
  with_server(() => {
    for i, call in call_for_each_route() {
      while_locked(:readings, 10s, () => {
        (replies, _) = tasks.all(
          () => tasks.map_index(20, _ => call.send()),
          () => {
            wait(1s)
            body = json.object().put("name", "hand {i}").put("role", Role.quality).finish()
            expect admin().with_timeout(2s).post("/accounts", body).end is :status(201)
          },
        )
        expect replies.all(reply => reply.status() < 500)
      })
    }
  })
}

// Each signs in while its token is good, and has to wait until it's not.
test "no route saves anything for a token that has ended" {
  lock = each(Lock.revoking_tokens, Lock.replacing_tokens)
  with_server(() => {
    writes = call_for_each_route().filter(call => call.method != "GET")
    saved = rows_without_tokens()
    while_locked(lock, 10s, () => {
      expect tasks.map(writes, call => call.send().status()) == List.filled(writes.size, 401)
    })

    expect rows_without_tokens() == saved
  })
}

fn rows_without_tokens() -> List<List<Text?>> {
  test_db.rows("""
    select name from account
    union all select survey::text from survey
    union all select pass::text from pass
    union all select shot::text from shot
    union all select held_shot::text from held_shot
    union all select reading::text from reading
    union all select rejection::text from rejection
    union all select coverage::text from coverage
    order by 1
    """)
}

// ## Roles

fn set_up_crew(name: Str) -> Customer {
  survey = admin().post("/surveys", small_survey.replace("Troll", name)).int_at("id")
  crew = Crew {
    navigator: add_account("{name} navigator", :navigator),
    quality: add_account("{name} quality", :quality),
  }

  pass = crew.load(name, line_one, survey).int_at("pass.id")
  _ = crew.load("{name} again", [Sounding { second: 40, channel: 1 }], survey)
  _ = crew.load("{name} numbered", [Sounding { second: 50, channel: 1, number: 1 }], survey)
  next = crew.quality.get("/surveys/{survey}/passes?limit=1").text_at("next")
  _ = crew.quality.get("/surveys/{survey}/passes?after={next}")
  _ = crew.reject((0, 10), survey: survey)
  held = crew.load("{name} held", [Sounding { second: 5, channel: 1, number: 1 }], survey)
  _ = crew.navigator.delete("/surveys/{survey}/passes/{held.int_at("pass.id")}")
  for report in ["passes/{pass}", "patches/0/0"] {
    _ = crew.quality.get("/surveys/{survey}/{report}")
  }

  _ = crew.quality.get(ask_for_plan.replace("/1/", "/{survey}/"))
  expect crew.plan("heading=forward&{drifting}10", survey).status() == 200
  expect crew.plan("target_percent=50", survey).status() == 200
  Customer {
    people: [crew.navigator, crew.quality],
    staff: [admin()],
    staff_only: ["/accounts/*", "POST /surveys"],
    never_changes: [
      ([crew.navigator, admin()], "select * from rejection"),
      ([crew.quality, admin()], "select * from reading"),
      ([crew.quality, admin()], "select * from pass"),
      ([crew.quality, admin()], "select * from shot"),
      ([crew.quality, admin()], "select * from held_shot"),
    ],
    never_sees: [
      ([crew.navigator, crew.quality, admin()], "select encode(token_hash, 'hex') from account"),
      ([crew.navigator, crew.quality, admin()], "select encode(token_hash, 'base64') from account"),
    ],
  }
}

// This finds each route by itself, including any that are added later.
test "no route lets one role do another's work" {
  set_time_limit(5m)
  access_test.run(with_server, set_up_crew, [:shared("/*")], read_rows: test_db.rows)
}

// ## A recount at every commit

// Counts a survey's readings from scratch, and refuses the commit if the stored counts differ. That
// would be far too slow for a real survey.
const recount = db_rules.always(
  "counts_match_readings",
  "survey",
  """
    not exists (
      select 1 from (
        select cell_column, cell_row, near, middle, far from coverage where survey_id = survey.id
        union all
        select cell_column, cell_row, -(cable_range = 'near')::int, -(cable_range = 'middle')::int,
          -(cable_range = 'far')::int
        from reading
        where survey_id = survey.id and cell_row is not null and not exists (
          select 1 from rejection
          where rejection.survey_id = survey.id
            and reading.fired_at between rejection.first_shot and rejection.last_shot
            and reading.channel between rejection.first_channel and rejection.last_channel)) part
      group by part.cell_column, part.cell_row
      having sum(part.near) <> 0 or sum(part.middle) <> 0 or sum(part.far) <> 0)
    """,
)

// Don't use this for races. It would refuse the wrong count of a missing lock, and a retry would
// then hide it.
fn with_recount(scene: fn()) {
  test_db.run(main, database.Migrations.steps + [recount], scene)
}

test "the recount refuses a change that leaves the counts wrong" {
  with_recount(() => {
    crew = set_up()
    _ = crew.load("L1", line_one)
    _ = crew.reject((20, 20))
    with db.Pool = db.new_pool(), Db = test_db.of_scene() {
      expect db.execute("update coverage set far = far + 1") fails _
      expect db.execute("delete from reading where channel = 2") fails _
      expect db.execute("delete from rejection") fails _
      expect db.execute("delete from reading where cell_row is null") == 1
    }
  })
}

// This finds each route by itself too, so one that's added later has to keep the counts right.
test "no mix of requests leaves the counts wrong, or gets a 500" (seed: request_search.Seed) {
  set_time_limit(5m)
  request_search.run(with_recount, seed, set_up_crew, requests: 150)
}
