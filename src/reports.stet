// What the crew can ask about a survey's coverage. The folder reports has a module for each.
import server/http
import ./access { Bearer }
import ./reports/cell_report
import ./reports/patch_report
import ./reports/plan_report

pub fn add_routes(edit router: http.Router<Bearer>) {
  cell_report.add_routes(edit router)

  // These work on a whole grid. They do that in `compute`, so other requests still get their turns.
  router.with(http.Options { memory: 1 << 30, cpu: 60s, time_limit: 2m }, group => {
    patch_report.add_routes(edit group)
    plan_report.add_routes(edit group)
  })
}

pub const query_names = cell_report.query_names + patch_report.query_names + plan_report.query_names
