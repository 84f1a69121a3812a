// Proposals with no cable.
import server/scenarios { anonymous }
import /src/main { with_server }
import ./helpers/crews { add_survey, set_up, small_vessel }
import ./helpers/layouts { Counts, Layout, long_cells, troll }
import ./helpers/people { admin }
import ./helpers/shots { at, full_column, shot }

with main

test "proposals are ranked, and sailing one takes it off the list" {
  with_server(() => {
    crew = set_up(troll)
    _ = crew.load("L1", full_column(1))
    plan = crew.plan(small_vessel)
    expect plan.json_at("shortfall") == `{"near":18,"middle":9,"far":9}`
    expect plan.json_at("remaining") == `{"near":0,"middle":0,"far":0}`
    expect plan.int_at("items.size") == 2 and plan.int_at("items.1.rank") == 2
    expect plan.text_at("items.0.direction") == "along_columns"
    expect plan.json_at("items.0.start") == `{"x":1075.000,"y":-50.000}`
    expect plan.json_at("items.0.end") == `{"x":1075.000,"y":100.000}`
    expect plan.json_at("items.0.removes") == `{"near":12,"middle":6,"far":6}`

    // 150 m at five knots, and the turn.
    expect plan.json_at("items.0.minutes") == "10.972"
    expect plan.json_at("items.0.removed_per_minute") == "2.187"

    _ = crew.load("infill", full_column(2) + full_column(3))
    after = crew.plan(small_vessel)
    expect after.int_at("items.size") == 1
    expect after.json_at("items.0.covers") == plan.json_at("items.1.covers")
  })
}

test "each range keeps its own numbers from the survey to the plan, and each survey its own" {
  with_server(() => {
    earlier = set_up(troll)
    required = Counts { near: 3, middle: 5, far: 9 }
    crew = earlier.on(add_survey(Layout { ..troll, name: "Oseberg", required }))
    later = earlier.on(add_survey(Layout { ..troll, name: "Snorre", required }))
    for i in 1..3 {
      expect admin().get("/surveys").json_at("items.{i}.required")
        == `{"near":3,"middle":5,"far":9}`
    }

    for other in [earlier, later] { _ = other.load("other", full_column(2)) }

    // The first cell gets 40 near readings, two middle ones and a far one.
    surplus = List.filled_by(40, i => shot(at(0s), channel: i + 1))
    others = [
      shot(at(1s), channel: 1, offset: 2000),
      shot(at(1s), channel: 2, offset: 3999),
      shot(at(1s), channel: 3, offset: 4000),
    ]
    _ = crew.load("L1", surplus + others)
    expect crew.get("passes").json_at("items") == `[{"id":3,"name":"L1"}]`
    expect crew.get("cells").json_at("items.0.shortfall") == `{"near":0,"middle":3,"far":8}`

    lacks = `{"near":33,"middle":58,"far":107}`
    expect crew.get("patches").json_at("items.0.shortfall") == lacks
    expect crew.get("patches/2/0").json_at("patch.shortfall") == lacks

    // This swath covers the whole grid.
    plan = crew.plan("turn_minutes=10&swath=150&near=1&middle=4&far=2")
    expect plan.json_at("shortfall") == lacks
    expect plan.json_at("items.0.removes") == `{"near":11,"middle":47,"far":24}`
    expect plan.json_at("items.1.removes") == `{"near":11,"middle":11,"far":24}`
  })
}

test "a plan can be limited in its direction and its length" {
  with_server(() => {
    plan = set_up(troll).plan("{small_vessel}&direction=along_rows&limit=2")
    expect plan.int_at("items.size") == 2 and not plan.contains("along_columns")
    expect plan.json_at("remaining") == `{"near":8,"middle":4,"far":4}`
  })
}

test "a plan needs a vessel that could sail it" {
  with_server(() => {
    crew = set_up(troll)
    narrow = "{small_vessel}&swath=49"
    expect crew.plan(narrow).text_at("items.0.direction") == "along_columns"
    expect crew.plan("{narrow}&direction=along_rows").text_at("code") == "swath_too_narrow"
    expect crew.plan("{small_vessel}&knots=0").status() == 400

    path = crew.plan_path(small_vessel)
    expect crew.quality.get(path.replace("&far=1", "")).status() == 400
    for reader in [crew.quality, admin()] {
      expect reader.get(path).body == crew.plan(small_vessel).body
    }

    expect anonymous().get(path).status() == 401
  })
}

test "the longest, slowest pass that the limits allow has a time" {
  with_server(() => {
    required = Counts { ..troll.required, near: 65_535 }
    crew = set_up(Layout { ..troll, cell_width: 10_000, columns: 4_000_000, rows: 1, required })
    plan = crew.plan("knots=0.01&turn_minutes=10000&swath=50&near=65535&middle=0&far=0")
    expect plan.int_at("items.0.removes.near") == 65535 * 4_000_000
    expect plan.json_at("items.0.minutes") == "129589642829.374"
  })
}

test "without a cable, a proposal has no heading and no covers by range" {
  with_server(() => {
    expect set_up(long_cells).plan("limit=1").json_at("items")
      == [
        `[{"rank":1,"direction":"along_rows",`,
        `"start":{"x":0.000,"y":100.000},"end":{"x":4000.000,"y":100.000},`,
        `"covers":{"first":{"column":0,"row":0},"last":{"column":3,"row":1}},`,
        `"removes":{"near":8,"middle":8,"far":8},"minutes":115.918,"removed_per_minute":0.207,`,
        `"percent_after":66.666}]`,
      ].join("")
  })
}
