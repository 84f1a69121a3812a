// The library ignores a query name that a handler doesn't read. This refuses it, so that a misspelt
// one can't quietly change the answer.
import error
import format
import url
import server/http
import server/owned
import ./access { Bearer }
import ./reports/cell_report { Window }
import ./reports/patch_report { Paging }
import ./reports/plan_request { PlanRequest }

const names_in<Query: http.Query>: List<Str> = format.names_of<Query, http.InQuery>()

// A route takes no names until it's listed here, with the query that its handler reads.
fn names_taken(pattern: Str, writes: Bool) -> [Str] {
  if writes { return [] }

  match pattern {
    "/accounts" | "/surveys" | "/surveys/:survey/rejections" => names_in<owned.Wanted<100>>
    "/surveys/:survey/passes" => names_in<owned.Wanted<1000>>
    "/surveys/:survey/cells" => names_in<Window>
    "/surveys/:survey/patches" | "/surveys/:survey/patches/:column/:row" => names_in<Paging>
    "/surveys/:survey/proposals" => names_in<PlanRequest>
    else => []
  }
}

// Every request but a health check comes through this, before its route is run.
pub data KnownNamesOnly {}

pub KnownNamesOnly is http.Order<Bearer> {
  fn answer(
    self,
    edit arrived: http.Arrived<Bearer>,
    steps: http.OrderSteps<Bearer>,
  ) -> http.Response {
    arrived.require_path()
    route = arrived.require_route()
    taken = names_taken(arrived.pattern(route), route.writes)
    sent = url.parse_query(arrived.request().target().cut('?').1 else "")
    if sent.first_where(param => not taken.has(param.name)) is some(unknown) {
      arrived.require_caller()
      fail error.with_field(
        error.bad_request("isn't a known field", code: "unknown_name"),
        unknown.name,
      )
    }

    arrived.run(steps, route)
  }
}
