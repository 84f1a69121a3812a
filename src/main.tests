// These tests run the real server beside an empty database, on a simulated network and clock.
import keys { FakeKeys }
import server/db { Schema }
import server/scenarios { TestClient, anonymous, as_user }
import server/test_db

with scenarios

const admin_token: Str = "the admin's token for tests"

// The test database accepts any client, so its password is empty.
with Keys, KeyChecks =
  FakeKeys.with_keys([("DATABASE_URL", "".bytes), ("ADMIN_TOKEN", admin_token.bytes)])

fn with_server(scene: fn()) { test_db.run(main, database.Migrations.steps, scene) }

fn with_token(name: Str, token: Str) -> TestClient {
  as_user(name).with_header("authorization", "Bearer {token}")
}

fn admin() -> TestClient { with_token("admin", admin_token) }

// ## Surveys

// Four columns of 25 m from x = 1000, and three rows of 50 m from y = -50.
const small_survey: Str = `
  {"name": "Troll",
  "grid": {"origin_x": 1000, "origin_y": -50, "cell_width": 25, "cell_height": 50, "columns": 4, "rows": 3},
  "cable": {"middle_from": 2000, "far_from": 4000},
  "required": {"near": 2, "middle": 1, "far": 1}}
  `

test "the admin adds a survey, once for each name" {
  with_server(() => {
    expect anonymous().post("/surveys", small_survey).status() == 401
    added = admin().post("/surveys", small_survey)
    expect added.status() == 201 and added.int_at("required.near") == 2
    expect admin().post("/surveys", small_survey).text_at("code") == "name_taken"
  })
}

test "a survey that makes no sense is refused" {
  with_server(() => {
    for (good, bad) in [
      (`"cell_width": 25`, `"cell_width": 0`),
      (`"cell_width": 25`, `"cell_width": 25.0001`),
      (`"columns": 4`, `"columns": 0`),
      (`"columns": 4`, `"columns": 1333334`),
      (`"far_from": 4000`, `"far_from": 2000`),
      (`"near": 2`, `"near": -1`),
      (`"near": 2`, `"near": 65536`),
      ("Troll", `Tr\u0000ll`),
    ] {
      expect admin().post("/surveys", small_survey.replace(good, bad)).status() == 400
    }
  })
}
