// Runs the real server beside a database, on a simulated network and clock. A file of scenes gets
// this by saying `with main`.
import keys { FakeKeys }
import sql
import server/db
import server/scenarios
import server/test_db

with scenarios

pub const admin_token: Str = "the admin's token for tests"

// The test database accepts any client, so its password is empty.
with Keys, KeyChecks =
  FakeKeys.with_keys([("DATABASE_URL", "".bytes), ("ADMIN_TOKEN", admin_token.bytes)])

// Surveys are numbered from 101, so that a mix-up with the id of a pass or a rejection is noticed.
pub fn with_server(scene: fn()) {
  numbering: Sql = "alter sequence survey_id_seq restart with 101"
  test_db.run(main, database.Migrations.steps, inserts: [numbering], scene)
}

// Starts on the database of an older build, which had run `steps` and had stored `rows`.
pub fn with_old_database(steps: [db.Step], rows: Sql, scene: fn()) {
  test_db.run(main, steps, inserts: [rows], scene)
}
