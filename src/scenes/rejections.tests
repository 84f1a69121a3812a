// Rejecting a stretch, and withdrawing the rejection.
import tasks
import /src/main { with_server }
import ./helpers/crews { Crew, add_survey, conflict_code, line_one_covers, set_up }
import ./helpers/layouts { Counts, oseberg, troll }
import ./helpers/people { admin }
import ./helpers/shots { at, line_one, rejection_body, shot }

with main

test "a rejected reading stays out, whether it's loaded before, after or again" {
  with_server(() => {
    crew = set_up(troll)
    _ = crew.load("L1", line_one[..2])
    expect crew.reject(at(0s), at(10s), channels: (2, 2)).int_at("readings") == 1
    for _ in 0..2 {
      _ = crew.load("L1", line_one)
      expect crew.covered().map(cell => cell.accepted) == [Counts { near: 1 }, Counts { near: 1 }]
    }
  })
}

test "a stretch that names no channels has them all, and stops at its own microsecond" {
  with_server(() => {
    crew = set_up(troll)
    _ = crew.load("L1", [1, 1_000_000].map(channel => shot(at(8h), channel: channel)))
    for time in [8h - 1us, 8h + 1us] { _ = crew.load("L1", [shot(at(time))]) }
    expect crew.reject(at(8h), at(8h)).int_at("readings") == 2
    expect crew.covered().map(cell => cell.accepted) == [Counts { near: 2 }]
  })
}

test "a stretch may reach past both ends of the calendar" {
  with_server(() => {
    crew = set_up(troll)
    _ = crew.load("L1", line_one)
    expect crew.reject("0000-01-01T00:00:00+23:59", "9999-12-31T23:59:59-23:59").int_at("readings")
      == 5
    expect crew.covered().is_empty() and crew.get("rejections").status() == 200
    expect crew.withdraw(1).status() == 204 and crew.covered() == line_one_covers
  })
}

test "a reading comes back when the last rejection that has it is withdrawn" {
  with_server(() => {
    crew = set_up(troll)
    _ = crew.load("L1", line_one)
    first = crew.reject(at(0s), at(10s)).int_at("rejection.id")
    second = crew.reject(at(10s), at(30s)).int_at("rejection.id")
    expect conflict_code(crew.reject(at(0s), at(10s))) == "already_rejected"
    expect crew.covered().is_empty()
    expect crew.withdraw(first).status() == 204 and crew.withdraw(first).status() == 404
    expect crew.covered().map(cell => cell.accepted) == [Counts { near: 1, middle: 1 }]
    expect crew.navigator.get(crew.path("rejections")).int_at("items.0.rejected_by") == 3
    expect crew.withdraw(second).status() == 204
    expect crew.covered() == line_one_covers
  })
}

// Sends an upload, two rejections that overlap and the withdrawal of rejection 1, all at once.
fn race(crew: Crew) {
  _ = tasks.map_index(4, i => match i {
    0 => crew.load("L1", line_one)
    1 => crew.reject(at(0s), at(10s), channels: (2, 2))
    2 => crew.reject(at(10s), at(15s))
    else => crew.withdraw(1)
  })
}

test "changes that race, fail and are retried leave the right counts" {
  set_time_limit(5m)
  with_server(() => {
    crew = set_up(troll)
    _ = crew.reject(at(10s), at(20s))
    _ = crew.load("L1", line_one[2..])
    simulate(() => race(crew))
    race(crew)
    expect crew.covered().map(cell => cell.accepted) == [Counts { near: 1 }, Counts { near: 1 }]
  })
}

test "only quality staff reject, and a survey's rejections are its own" {
  with_server(() => {
    crew = set_up(troll)
    elsewhere = crew.on(add_survey(oseberg))
    for loading in [crew, elsewhere] { _ = loading.load("L1", line_one) }
    id = crew.reject(at(0s), at(30s)).int_at("rejection.id")
    for other in [crew.navigator, admin()] {
      expect other.post(elsewhere.path("rejections"), rejection_body(at(0s), at(30s))).status()
        == 403
      expect other.delete(crew.path("rejections/{id}")).status() == 403
    }

    expect elsewhere.withdraw(id).status() == 404
    expect elsewhere.reject(at(10s), at(0s)).status() == 400
    expect elsewhere.reject(at(0s), at(10s), channels: (2, 1)).status() == 400
    expect crew.covered().is_empty() and elsewhere.covered() == line_one_covers
  })
}
