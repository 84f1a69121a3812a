// Looking at a pass, and removing it.
import tasks
import /src/main { with_server }
import ./helpers/crews { SeenCell, add_survey, no_such_survey, set_up }
import ./helpers/layouts { Counts, oseberg, troll }
import ./helpers/shots { at, line_one, shot }

with main

test "a pass says what became of its readings" {
  with_server(() => {
    crew = set_up(troll)
    _ = crew.load("L1", line_one)
    _ = crew.load("L2", [shot(at(25s))])
    _ = crew.reject(at(20s), at(30s))
    pass = crew.get("passes/1")
    expect ["accepted", "rejected", "outside_grid"].map(name => pass.int_at(name)) == [3, 1, 1]
    expect pass.text_at("first_shot") == at(0s) and pass.text_at("last_shot") == at(30s)
    expect crew.on(no_such_survey).get("passes/1").status() == 404
  })
}

test "the times that a pass shows are exact enough to reject all of it" {
  with_server(() => {
    crew = set_up(troll)
    _ = crew.load("L1", [shot(at(123_456us))])
    shown = crew.get("passes/1").text_at("last_shot")
    expect crew.reject(shown, shown).int_at("readings") == 1
    expect crew.covered().is_empty()
  })
}

test "a pass can be removed and loaded with new positions, and its rejections still apply" {
  with_server(() => {
    crew = set_up(troll)
    elsewhere = crew.on(add_survey(oseberg))
    _ = crew.load("L1", line_one)
    _ = crew.reject(at(10s), at(30s))
    expect crew.quality.delete(crew.path("passes/1")).status() == 403
    expect elsewhere.remove(1).status() == 404
    expect crew.remove(1).status() == 204 and crew.remove(1).status() == 404
    expect crew.covered().is_empty()

    var moved = copy line_one
    for edit one in moved { one.readings[0].y += 2.0 * troll.cell_height }
    _ = crew.load("L1", moved)
    expect crew.covered()
      == [SeenCell { column: 0, row: 2, accepted: Counts { near: 1, middle: 1 } }]
  })
}

test "a removal that races with other changes leaves the counts of what's left" {
  set_time_limit(5m)
  with_server(() => {
    crew = set_up(troll)
    _ = crew.load("L1", line_one)
    _ = crew.reject(at(10s), at(20s))
    other = [shot(at(10s), channel: 7), shot(at(0s), channel: 7)]
    statuses = simulate(only: [], () => tasks.map_index(5, i => match i {
      0 | 1 => crew.remove(1).status()
      2 => crew.reject(at(0s), at(0s)).status()
      3 => crew.withdraw(1).status()
      else => crew.load("L2", other).status()
    }))

    expect statuses[..2].sorted() == [204, 404] and statuses[2..] == [201, 204, 200]
    expect crew.covered() == [SeenCell { column: 0, row: 0, accepted: Counts { near: 1 } }]
  })
}
