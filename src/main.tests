// Tests that find every route by themselves, including any that are added later. The server's other
// tests are in scenes/, by subject.
import server/access_test { Customer }
import server/db
import server/db_rules
import server/request_search
import server/test_db
import ./scenes/helpers/crews { Crew, add_survey, set_up, small_vessel }
import ./scenes/helpers/layouts { Layout, troll }
import ./scenes/helpers/people { add_account, admin }
import ./scenes/helpers/plans { drifting }
import ./scenes/helpers/shots { at, line_one, shot }

with main

// ## Roles

fn set_up_crew(name: Str) -> Customer {
  crew = Crew {
    survey: add_survey(Layout { ..troll, name }),
    navigator: add_account("{name} navigator", :navigator),
    quality: add_account("{name} quality", :quality),
  }

  pass = crew.load(name, line_one).int_at("pass.id")
  _ = crew.load("{name} again", [shot(at(40s))])
  _ = crew.load("{name} numbered", [shot(at(50s), number: 1)])
  next = crew.get("passes?limit=1").text_at("next")
  _ = crew.get("passes?after={next}")
  _ = crew.reject(at(0s), at(10s))
  held = crew.load("{name} held", [shot(at(5s), number: 1)])
  _ = crew.remove(held.int_at("pass.id"))
  for report in ["passes/{pass}", "patches/0/0"] { _ = crew.get(report) }
  _ = crew.quality.get(crew.plan_path(small_vessel))
  expect crew.plan("heading=forward&{drifting}10").status() == 200
  expect crew.plan("target_percent=50").status() == 200
  Customer {
    people: [crew.navigator, crew.quality],
    staff: [admin()],
    staff_only: ["/accounts/*", "POST /surveys"],
    never_changes: [
      ([crew.navigator, admin()], "select * from rejection"),
      ([crew.quality, admin()], "select * from reading"),
      ([crew.quality, admin()], "select * from pass"),
      ([crew.quality, admin()], "select * from shot"),
      ([crew.quality, admin()], "select * from held_shot"),
    ],
    never_sees: [
      ([crew.navigator, crew.quality, admin()], "select encode(token_hash, 'hex') from account"),
      ([crew.navigator, crew.quality, admin()], "select encode(token_hash, 'base64') from account"),
    ],
  }
}

test "no route lets one role do another's work" {
  set_time_limit(5m)
  access_test.run(with_server, set_up_crew, [:shared("/*")], read_rows: test_db.rows)
}

// ## A recount at every commit

// Counts a survey's readings from scratch, and refuses the commit if the stored counts differ. That
// would be far too slow for a real survey.
const recount = db_rules.always(
  "counts_match_readings",
  "survey",
  """
    not exists (
      select 1 from (
        select cell_column, cell_row, near, middle, far from coverage where survey_id = survey.id
        union all
        select cell_column, cell_row, -(cable_range = 'near')::int, -(cable_range = 'middle')::int,
          -(cable_range = 'far')::int
        from reading
        where survey_id = survey.id and cell_row is not null and not exists (
          select 1 from rejection
          where rejection.survey_id = survey.id
            and reading.fired_at between rejection.first_shot and rejection.last_shot
            and reading.channel between rejection.first_channel and rejection.last_channel)) part
      group by part.cell_column, part.cell_row
      having sum(part.near) <> 0 or sum(part.middle) <> 0 or sum(part.far) <> 0)
    """,
)

// Don't use this for races. It would refuse the wrong count of a missing lock, and a retry would
// then hide it.
fn with_recount(scene: fn()) {
  test_db.run(main, database.Migrations.steps + [recount], scene)
}

test "the recount refuses a change that leaves the counts wrong" {
  with_recount(() => {
    crew = set_up(troll)
    _ = crew.load("L1", line_one)
    _ = crew.reject(at(20s), at(20s))
    with db.Pool = db.new_pool(), Db = test_db.of_scene() {
      expect db.execute("update coverage set far = far + 1") fails _
      expect db.execute("delete from reading where channel = 2") fails _
      expect db.execute("delete from rejection") fails _
      expect db.execute("delete from reading where cell_row is null") == 1
    }
  })
}

test "no mix of requests leaves the counts wrong, or gets a 500" (seed: request_search.Seed) {
  set_time_limit(5m)
  request_search.run(with_recount, seed, set_up_crew, requests: 150)
}
