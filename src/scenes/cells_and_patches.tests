// The reports of what each cell lacks, and of the patches that deficient cells make.
import /src/main { with_server }
import ./helpers/crews { no_such_survey, set_up }
import ./helpers/layouts { troll }
import ./helpers/shots { at, full_column, line_one, shot }

with main

test "cells are shown for a window of the grid, with what each lacks" {
  with_server(() => {
    crew = set_up(troll)
    _ = crew.load("L1", line_one + [shot(at(40s), column: 3, row: 2)])
    corner = crew.get("cells?column=3&row=1")
    expect corner.int_at("items.size") == 2 and corner.int_at("items.1.accepted.near") == 1
    first = crew.get("cells?columns=1&rows=1")
    expect first.int_at("items.size") == 1
    expect first.json_at("items.0.shortfall") == `{"near":1,"middle":0,"far":0}`
    expect crew.get("cells?column=4").status() == 400
    expect crew.on(no_such_survey).get("cells").status() == 404
  })
}

test "a full column splits a patch, and rejecting its far readings joins it again" {
  with_server(() => {
    crew = set_up(troll)
    expect crew.get("patches").int_at("items.0.cells") == 12

    surplus = List.filled_by(9, i => shot(at(101s), channel: 10 + i, column: 1, row: 1))
    _ = crew.load("L1", full_column(1) + surplus)
    split = crew.get("patches")
    expect split.int_at("total_patches") == 2 and split.int_at("deficient_cells") == 9
    expect split.json_at("items.0.shortfall") == `{"near":12,"middle":6,"far":6}`
    expect crew.get("patches?skip=1").int_at("items.0.cells") == 3
    expect crew.get("patches?skip=9").int_at("items.size") == 0
    expect crew.get("patches/1/1").text_at("code") == "not_deficient"
    expect crew.get("patches/4/0").status() == 404

    _ = crew.reject(at(101s), at(101s), channels: (4, 4))
    joined = crew.get("patches/3/2?skip=2&limit=1")
    expect joined.json_at("patch.shortfall") == `{"near":18,"middle":9,"far":10}`
    expect joined.int_at("total_runs") == 5
    expect joined.json_at("runs") == `[{"first":{"column":0,"row":1},"last":{"column":3,"row":1}}]`
  })
}
