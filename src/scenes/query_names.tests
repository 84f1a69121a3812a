// Each route takes its own query names, and refuses the others. Each list has a greatest page.
import json
import server/scenarios { Call, Reply, anonymous }
import /src/main { with_server }
import ./helpers/crews { set_up }
import ./helpers/layouts { long_cells }
import ./helpers/people { admin }
import ./helpers/routes { call_for_each_route }
import ./helpers/shots { along_row, full_row }
import ./helpers/tables { rows_without_tokens }

with main

// The name that a request was refused for.
fn unknown_name(reply: Reply) -> Text {
  expect reply.status() == 400 and reply.text_at("code") == "unknown_name"
  reply.text_at("field")
}

test "a misspelt query name is refused, and its request changes nothing" {
  with_server(() => {
    crew = set_up(long_cells)
    expect crew.load("L301", [along_row(full_row())]).int_at("added") == 13
    plan = crew.plan_path("swath=100")
    for (path, name) in [
      ("{plan}&cable-length=6000", "cable-length"),
      ("{plan}&target=40", "target"),
      ("{plan}&drift=", "drift"),
      (crew.path("cells?colum=1"), "colum"),
      (crew.path("patches?after=1"), "after"),
      ("/surveys/{crew.survey}?x=1", "x"),
    ] {
      expect unknown_name(crew.navigator.get(path)) == name
      expect anonymous().get(path).status() == 401
    }

    for path in ["{plan}&tail_drift=", "{plan}&"] {
      expect crew.navigator.get(path).status() == 200
    }

    expect unknown_name(crew.navigator.delete(crew.path("passes/1?channel=1"))) == "channel"
    expect crew.percent_complete() == "33.333"
    expect anonymous().get("/healthz?x=1").status() == 200
  })
}

// The query names that README.md gives each GET route, by the end of its path.
const documented_names: List<(Text, Text)> = [
  ("/accounts", "after limit"),
  ("/surveys", "after limit"),
  ("/passes", "after limit"),
  ("/rejections", "after limit"),
  ("/cells", "column row columns rows"),
  ("/patches", "skip limit"),
  ("/patches/0/0", "skip limit"),
  ("/proposals", "knots turn_minutes swath near middle far direction limit"),
  ("/proposals", "target_percent cable_length heading tail_drift"),
]

test "every route takes just its own query names, whatever their values" {
  with_server(() => {
    calls = call_for_each_route().filter(call => call.path != "/healthz")
    saved = rows_without_tokens()
    names = "{documented_names.map(((_, words)) => words).join(" ")} x Limit limit[] survey id name"
    for name in Set.of(names.words().list()) {
      for call in calls {
        (path, query) = call.path.cut('?')
        is_taken = call.method == "GET"
          and documented_names.any(
            ((end, words)) => path.ends_with(end) and words.words().has(name)
          )
        for value in ["=1", "=", ""] {
          reply = Call { ..call, path: "{path}?{query else ""}&{name}{value}" }.send()
          if is_taken {
            expect not reply.contains("unknown_name")
          } else {
            expect unknown_name(reply) == name
          }
        }
      }
    }

    expect rows_without_tokens() == saved
    for call in calls {
      stranger = anonymous().new_request(call.method, "{call.path.cut('?').0}?x=1", call.body)
      expect stranger.send().status() == 401
    }
  })
}

test "a query name is decoded before it's judged, and is refused just as one in a body is" {
  with_server(() => {
    expect admin().get("/surveys?%6Cimit=1&&").status() == 200
    expect admin().new_request("HEAD", "/surveys?limit=1", "").send().status() == 200
    expect admin().get("/nowhere?x=1").status() == 404
    expect admin().delete("/surveys?x=1").status() == 405
    for (sent, name) in [("colour", "colour"), ("m%C3%A5l+1", "mål 1"), ("%zz", "%zz"), ("", "")] {
      in_body = admin().post("/accounts", "\{{json.quote(name)}: 1}")
      in_query = admin().get("/accounts?{sent}=1")
      expect in_query.status() == 400 and in_query.body == in_body.body
    }
  })
}

test "each list takes a limit from 1 to its greatest" {
  with_server(() => {
    crew = set_up(long_cells)
    for (path, most) in [
      ("/accounts", 100),
      ("/surveys", 100),
      (crew.path("rejections"), 100),
      (crew.path("passes"), 1000),
      (crew.path("patches"), 10_000),
    ] {
      expect [0, 1, most, most + 1].map(limit => admin().get("{path}?limit={limit}").status())
        == [400, 200, 200, 400]
    }
  })
}
