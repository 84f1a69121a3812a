// The library ignores a query name that a handler doesn't read. This refuses it, so that a misspelt
// one can't quietly change the answer. It's refused before the caller's role or the body is looked
// at, so this can't be left to the handlers.
import error
import format
import url
import server/http
import ./access { Bearer }

// The names that one GET route takes. Its module lists this beside the route, in `query_names`.
pub type Taken { route: Text, names: List<Text> }

const names_in<Query: http.Query>: List<Str> = format.names_of<Query, http.InQuery>()

// `Query` is the record that the route's handler reads.
pub fn taken_by<Query: http.Query>(route: Str) -> Taken {
  Taken { route, names: names_in<Query>.map(name => Text(name)) }
}

// Every request but a health check comes through this, before its route is run. A route that isn't
// listed takes no names.
pub data KnownNamesOnly { listed: List<Taken> }

fn KnownNamesOnly.names_at(self, pattern: Str, writes: Bool) -> [Text] {
  if writes { return [] }
  found = @listed.first_where(taken => taken.route.strip_prefix("GET ") == pattern) else return []
  found.names
}

pub KnownNamesOnly is http.Order<Bearer> {
  fn answer(
    self,
    edit arrived: http.Arrived<Bearer>,
    steps: http.OrderSteps<Bearer>,
  ) -> http.Response {
    arrived.require_path()
    route = arrived.require_route()
    taken = @names_at(arrived.pattern(route), route.writes)
    sent = url.parse_query(arrived.request().target().cut('?').1 else "")
    if sent.first_where(param => not taken.has(param.name)) is some(unknown) {
      arrived.require_caller()
      fail error.with_field(
        error.bad_request("isn't a known field", code: "unknown_name"),
        unknown.name,
      )
    }

    arrived.run(steps, route)
  }
}
