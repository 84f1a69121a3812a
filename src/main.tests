// These tests run the real server beside an empty database, on a simulated network and clock.
import json
import keys { FakeKeys }
import server/db { Schema }
import server/scenarios { TestClient, anonymous, as_user }
import server/test_db

with scenarios

const admin_token: Str = "the admin's token for tests"

// The test database accepts any client, so its password is empty.
with Keys, KeyChecks =
  FakeKeys.with_keys([("DATABASE_URL", "".bytes), ("ADMIN_TOKEN", admin_token.bytes)])

fn with_server(scene: fn()) { test_db.run(main, database.Migrations.steps, scene) }

fn with_token(name: Str, token: Str) -> TestClient {
  as_user(name).with_header("authorization", "Bearer {token}")
}

fn admin() -> TestClient { with_token("admin", admin_token) }

// ## Accounts

fn add_account(name: Str, role: Role) -> TestClient {
  body = json.object().put("name", name).put("role", role).finish()
  id = admin().post("/accounts", body).int_at("id")
  with_token(name, admin().post("/accounts/{id}/token", "").text_at("token"))
}

test "only the admin hands out tokens, and a replaced or revoked one stops working" {
  with_server(() => {
    (nils, kari) = (add_account("nils", :navigator), add_account("kari", :quality))
    expect admin().get("/accounts").text_at("items.2.role") == "quality"
    expect admin().post("/accounts", `{"name": "nils", "role": "quality"}`).status() == 409
    for crew in [nils, kari] {
      expect crew.get("/surveys").status() == 200
      expect crew.get("/accounts").status() == 403
      expect crew.post("/accounts", `{"name": "eve", "role": "admin"}`).status() == 403
      expect crew.post("/accounts/1/token", "").status() == 403
      expect crew.delete("/accounts/2/token").status() == 403
    }

    expect admin().post("/accounts/2/token", "").status() == 201
    expect admin().delete("/accounts/3/token").status() == 204
    for stranger in [nils, kari, anonymous()] { expect stranger.get("/surveys").status() == 401 }
  })
}

// ## Surveys

// Four columns of 25 m from x = 1000, and three rows of 50 m from y = -50.
const small_survey: Str = `
  {"name": "Troll",
  "grid": {"origin_x": 1000, "origin_y": -50, "cell_width": 25, "cell_height": 50, "columns": 4, "rows": 3},
  "cable": {"middle_from": 2000, "far_from": 4000},
  "required": {"near": 2, "middle": 1, "far": 1}}
  `

test "the admin adds a survey, once for each name" {
  with_server(() => {
    expect anonymous().post("/surveys", small_survey).status() == 401
    added = admin().post("/surveys", small_survey)
    expect added.status() == 201 and added.int_at("required.near") == 2
    expect admin().post("/surveys", small_survey).text_at("code") == "name_taken"
  })
}

test "the crew can read a survey, and can't add one" {
  with_server(() => {
    nils = add_account("nils", :navigator)
    expect nils.post("/surveys", small_survey).status() == 403
    added = admin().post("/surveys", small_survey)
    expect nils.get("/surveys/1").body == added.body
    expect nils.get("/surveys").text_at("items.0.name") == "Troll"
    expect nils.get("/surveys/2").status() == 404
  })
}

test "a survey that makes no sense is refused" {
  with_server(() => {
    for (good, bad) in [
      (`"cell_width": 25`, `"cell_width": 0`),
      (`"cell_width": 25`, `"cell_width": 25.0001`),
      (`"columns": 4`, `"columns": 0`),
      (`"columns": 4`, `"columns": 1333334`),
      (`"far_from": 4000`, `"far_from": 2000`),
      (`"near": 2`, `"near": -1`),
      (`"near": 2`, `"near": 65536`),
      ("Troll", `Tr\u0000ll`),
    ] {
      expect admin().post("/surveys", small_survey.replace(good, bad)).status() == 400
    }
  })
}
