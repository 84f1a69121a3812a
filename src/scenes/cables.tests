// Proposals that allow for a cable.
import server/scenarios { Reply }
import /src/main { with_server }
import ./helpers/crews { set_up }
import ./helpers/layouts { Counts, Layout, long_cells }
import ./helpers/plans { drifting, ends_of, rectangle }
import ./helpers/shots { Echo, Shot, at }

with main

// Each proposal's heading and ends, the near, middle and far readings that it removes, and its
// time.
fn lines_of(plan: Reply) -> List<Text> {
  List.filled_by(plan.int_at("items.size"), i => {
    removes = ["near", "middle", "far"].map(range => plan.json_at("items.{i}.removes.{range}"))
    (heading, minutes) = (plan.text_at("items.{i}.heading"), plan.json_at("items.{i}.minutes"))
    "{heading} {ends_of(plan, i)} removes {removes.join(",")} in {minutes}"
  })
}

fn whole_rows(first: Int, last: Int) -> Text { rectangle((0, 3), (first, last)) }

// What a proposal's near, middle and far ranges cover, and then its `covers`.
fn covers_of(plan: Reply, item: Int) -> List<Text> {
  ["near", "middle", "far"].map(range => plan.json_at("items.{item}.covers_by_range.{range}"))
    + [plan.json_at("items.{item}.covers")]
}

const nothing_lacking: Str = `{"near":0,"middle":0,"far":0}`

test "a line runs on until the cable's tail has passed the last cell, on either heading" {
  with_server(() => {
    crew = set_up(long_cells)
    plan = crew.plan("cable_length=6000")
    expect lines_of(plan) == [
      "forward 0,100 to 7000,100 removes 8,8,8 in 135.356",
      "forward 0,200 to 7000,200 removes 4,4,4 in 135.356",
    ]
    expect plan.json_at("remaining") == nothing_lacking
    for i in 0..2 {
      expect plan.text_at("items.{i}.direction") == "along_rows"
      expect covers_of(plan, i) == List.filled(4, whole_rows(i, i + 1))
    }

    expect lines_of(crew.plan("cable_length=6000&heading=backward&limit=1"))
      == ["backward 4000,100 to -3000,100 removes 8,8,8 in 135.356"]
    expect lines_of(crew.plan("cable_length=6000.001&limit=1"))
      == ["forward 0,100 to 8000,100 removes 8,8,8 in 141.836"]
  })
}

test "a range that adds nothing doesn't lengthen a line, and still shows what it covers" {
  with_server(() => {
    plan = set_up(long_cells).plan("near=0&middle=0&cable_length=6000&limit=1")
    expect lines_of(plan) == ["forward 2000,100 to 7000,100 removes 0,0,8 in 122.397"]
    expect covers_of(plan, 0) == [2, 1, 0, 0].map(first => rectangle((first, 3), (0, 1)))
  })
}

test "drift moves each range to rows of its own, until none has a whole row" {
  with_server(() => {
    crew = set_up(long_cells)
    up = crew.plan("{drifting}600&limit=1")
    expect lines_of(up) == ["forward 0,0 to 7000,0 removes 4,4,4 in 135.356"]
    expect covers_of(up, 0)
      == [whole_rows(0, 0), whole_rows(1, 1), whole_rows(2, 2), whole_rows(0, 2)]

    down = crew.plan("{drifting}-300&limit=1")
    expect lines_of(down) == ["forward 0,200 to 7000,200 removes 4,4,4 in 135.356"]
    expect covers_of(down, 0)
      == [whole_rows(1, 1), whole_rows(1, 1), whole_rows(0, 0), whole_rows(0, 1)]

    for query in ["{drifting}600.001&limit=1", "cable_length=6000&swath=99.999"] {
      refusal = crew.plan(query)
      expect refusal.status() == 400 and refusal.text_at("code") == "swath_too_narrow"
    }
  })
}

test "a line may lie outside the grid, so that only the drifting tail covers it" {
  with_server(() => {
    plan = set_up(long_cells).plan("{drifting}300")
    expect lines_of(plan) == [
      "forward 0,0 to 7000,0 removes 4,4,4 in 135.356",
      "forward 0,100 to 7000,100 removes 4,4,4 in 135.356",
      "forward 0,200 to 6000,200 removes 4,4,0 in 128.877",
      "forward 2000,-100 to 7000,-100 removes 0,0,4 in 122.397",
    ]
    expect plan.json_at("remaining") == nothing_lacking
    expect covers_of(plan, 2) == [whole_rows(2, 2), whole_rows(2, 2), "null", whole_rows(2, 2)]
    expect covers_of(plan, 3) == ["null", "null", whole_rows(0, 0), whole_rows(0, 0)]
  })
}

test "a cable that breaks a rule is refused, and one that's at its limit isn't" {
  with_server(() => {
    crew = set_up(long_cells)
    for (bad, good) in [
      ("heading=forward", "heading=forward&cable_length=6000"),
      ("tail_drift=0", "tail_drift=0&cable_length=6000"),
      ("cable_length=&heading=forward", "cable_length=&heading=&tail_drift="),
      ("cable_length=3999.999", "cable_length=4000"),
      ("cable_length=100000.001", "cable_length=100000"),
      ("cable_length=6000&heading=east", "cable_length=6000&heading=backward"),
      ("cable_length=6000&tail_drift=1", "{drifting}1"),
      ("swath=2000&{drifting}3000.001", "swath=2000&{drifting}3000"),
      ("swath=2000&{drifting}-3000.001", "swath=2000&{drifting}-3000"),
    ] {
      expect crew.plan(bad).status() == 400 and crew.plan(good).status() == 200
    }
  })
}

test "with a cable, neither it nor the swath may be over 4,000 of a cell's shorter side" {
  layout = each(Layout { ..long_cells, cell_width: 1.5 }, Layout { ..long_cells, cell_height: 1.5 })
  with_server(() => {
    crew = set_up(layout)
    expect crew.plan("cable_length=6000&swath=6000").status() == 200
    expect crew.plan("cable_length=6000.001&swath=6000").status() == 400
    expect crew.plan("cable_length=6000&swath=6000.001").status() == 400
    expect crew.plan("swath=6000.001").status() == 200
  })
}

const one_column = Layout {
  name: "One column",
  cell_width: 100,
  cell_height: 1000,
  columns: 1,
  rows: 3,
  required: Counts { near: 1, far: 1 },
}

test "a short line on the right heading fills holes that are a cable apart" {
  with_server(() => {
    crew = set_up(one_column)
    readings: List<Echo> = [
      Echo { channel: 1, x: 50, y: 1500, offset: 150 },
      Echo { channel: 2, x: 50, y: 2500, offset: 150 },
      Echo { channel: 3, x: 50, y: 500, offset: 5000 },
      Echo { channel: 4, x: 50, y: 1500, offset: 5000 },
    ]
    expect crew.load("L1", [Shot { fired_at: at(10h), readings }]).int_at("added") == 4

    plan = crew.plan("swath=100&cable_length=6000")
    expect lines_of(plan) == ["backward 50,1000 to 50,-1000 removes 1,0,1 in 102.959"]
    expect plan.text_at("items.0.direction") == "along_columns"
    expect covers_of(plan, 0)
      == [(0, 0), (1, 1), (2, 2), (0, 2)].map(rows => rectangle((0, 0), rows))
    expect lines_of(crew.plan("swath=100&cable_length=6000&heading=forward"))
      == ["forward 50,0 to 50,6000 removes 1,0,1 in 128.877"]
  })
}
