// One survey's day, through uploads, patches, rejections and a corrected clock.
import /src/main { with_server }
import ./helpers/crews { Crew, SeenCell, conflict_code, held_message, set_up, was_rejected }
import ./helpers/layouts { Counts, Layout }
import ./helpers/plans { rectangle }
import ./helpers/shots { Echo, Shot, at }

with main

const frigg = Layout {
  name: "Frigg",
  origin_x: 100,
  origin_y: -50,
  cell_width: 25,
  cell_height: 25,
  columns: 3,
  rows: 2,
  required: Counts { near: 1 },
}

// Its readings are on the edges of cells and of ranges, or a millimetre short of them.
const l801 = Shot {
  number: 1,
  fired_at: at(10h),
  readings: [
    Echo { channel: 1, x: 124.999, y: -25.001, offset: 1999.999 },
    Echo { channel: 2, x: 125, y: -25, offset: 0 },
    Echo { channel: 3, x: 125, y: -50, offset: 2000 },
    Echo { channel: 4, x: 125, y: -50, offset: 4000 },
    Echo { channel: 5, x: 175, y: -50, offset: 150 },
    Echo { channel: 6, x: 100, y: 0, offset: 150 },
  ],
}

// Its numbers fall as time goes on.
fn l802(began: Duration) -> List<Shot> {
  [
    Shot { number: 9, fired_at: at(began), readings: [Echo { x: 110, y: -10, offset: 150 }] },
    Shot { number: 4, fired_at: at(began + 10s), readings: [Echo { x: 160, y: -10, offset: 150 }] },
  ]
}

// How many of L801's readings are accepted, rejected and outside the grid.
fn fate_of_l801(crew: Crew) -> List<Int> {
  pass = crew.get("passes/1")
  ["accepted", "rejected", "outside_grid"].map(name => pass.int_at(name))
}

// Each patch's first column and row, and its number of cells.
fn patches_of(crew: Crew) -> List<(Int, Int, Int)> {
  found = crew.get("patches")
  List.filled_by(
    found.int_at("total_patches"),
    i => (
      found.int_at("items.{i}.first_cell.column"),
      found.int_at("items.{i}.first_cell.row"),
      found.int_at("items.{i}.cells"),
    ),
  )
}

fn load_on_edges(crew: Crew) {
  receipt = crew.load("L801", [l801])
  expect receipt.status() == 200
  expect receipt.int_at("added") == 6 and receipt.int_at("outside_grid") == 2
  expect crew.covered() == [
    SeenCell { column: 0, row: 0, accepted: Counts { near: 1 } },
    SeenCell { column: 1, row: 0, accepted: Counts { middle: 1, far: 1 } },
    SeenCell { column: 1, row: 1, accepted: Counts { near: 1 } },
  ]
  expect crew.percent_complete() == "33.333"
}

fn see_patches_that_touch_at_a_corner(crew: Crew) {
  expect patches_of(crew) == [(1, 0, 3), (0, 1, 1)]
  expect crew.get("patches/2/1").json_at("runs")
    == "[{rectangle((1, 2), (0, 0))},{rectangle((2, 2), (1, 1))}]"
  full = crew.get("patches/0/0")
  expect full.status() == 404 and full.text_at("code") == "not_deficient"
}

fn reject_stretches_that_overlap(crew: Crew) {
  c = crew.reject(at(10h), at(10h), channels: (2, 5))
  expect c.status() == 201 and c.int_at("readings") == 4
  expect fate_of_l801(crew) == [1, 3, 2] and patches_of(crew) == [(1, 0, 5)]
  expect conflict_code(crew.reject(at(10h), at(10h), channels: (2, 5))) == "already_rejected"

  d = crew.reject(at(9h), at(10h), channels: (1, 2))
  expect d.int_at("readings") == 2 and fate_of_l801(crew) == [0, 4, 2]

  first = crew.get("rejections?limit=1")
  second = crew.get("rejections?limit=1&after={first.text_at("next")}")
  expect first.json_at("items") == "[{c.json_at("rejection")}]"
  expect second.json_at("items") == "[{d.json_at("rejection")}]" and not second.contains(`"next"`)

  expect crew.withdraw(c.int_at("rejection.id")).status() == 204
  expect fate_of_l801(crew) == [2, 2, 2] and crew.percent_complete() == "0.000"
}

// Returns the rejection that holds L802's shots.
fn reject_and_remove(crew: Crew) -> Int {
  pass = crew.load("L802", l802(11h)).int_at("pass.id")
  expect crew.percent_complete() == "33.333"
  e = crew.reject(at(11h), at(11h + 10s)).int_at("rejection.id")
  expect crew.percent_complete() == "0.000"
  expect crew.remove(pass).status() == 204
  expect was_rejected(crew.load("L802", l802(12h))) == held_message(4, 1, e)
  e
}

fn reject_the_corrected_stretch_and_withdraw_it(crew: Crew, holder: Int) {
  f = crew.reject(at(12h), at(12h + 10s))
  expect f.int_at("readings") == 0
  later = crew.load("L802", l802(12h))
  expect later.status() == 200 and later.int_at("added") == 2
  expect crew.percent_complete() == "0.000"
  expect crew.withdraw(f.int_at("rejection.id")).status() == 204
  expect crew.percent_complete() == "33.333"
  expect crew.remove(later.int_at("pass.id")).status() == 204
  expect was_rejected(crew.load("L802", l802(12h))) == held_message(4, 1, holder)
}

test "a survey's counts and patches follow each change of a day" {
  with_server(() => {
    crew = set_up(frigg)
    load_on_edges(crew)
    see_patches_that_touch_at_a_corner(crew)
    reject_stretches_that_overlap(crew)
    holder = reject_and_remove(crew)
    reject_the_corrected_stretch_and_withdraw_it(crew, holder)
  })
}
