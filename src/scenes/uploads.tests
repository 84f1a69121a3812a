// Loading a pass, and the counts that it leaves.
import tasks
import server/scenarios { anonymous, kill, start }
import /src/main { with_server }
import ./helpers/crews {
  added_and_repeated, conflict_code, line_one_covers, no_such_survey, set_up,
}
import ./helpers/layouts { troll }
import ./helpers/people { admin }
import ./helpers/shots { at, line_one, shot, upload_body }

with main

test "a pass can be loaded in pieces, and again" {
  with_server(() => {
    crew = set_up(troll)
    expect added_and_repeated(crew.load("L1", line_one[..2] + line_one[..1])) == (2, 1)
    whole = crew.load("L1", line_one)
    expect added_and_repeated(whole) == (3, 2) and whole.int_at("outside_grid") == 1
    expect added_and_repeated(crew.load("L1", line_one)) == (0, 5)
    expect crew.get("passes").json_at("items") == `[{"id":1,"name":"L1"}]`
  })
}

test "an upload that contradicts what's loaded is refused as a whole" {
  with_server(() => {
    crew = set_up(troll)
    _ = crew.load("L1", line_one)
    fresh = shot(at(99s))
    expect conflict_code(crew.load("L1 copy", [fresh, line_one[0]])) == "in_another_pass"
    moved = crew.load("L1", [fresh, shot(at(0s), column: 4)])
    expect conflict_code(moved) == "readings_differ"
    expect moved.text_at("error") == "Channel 1 at {at(0s)} has two different readings."
    expect crew.get("passes").int_at("items.size") == 1
    expect added_and_repeated(crew.load("L1", [fresh])) == (1, 0)
  })
}

test "a shot is known again however its time is written" {
  is_numbered = each(false, true)
  with_server(() => {
    crew = set_up(troll)
    for i, (first, again) in [
      ("2027-01-15T08:00:00.123456789Z", "2027-01-15T09:00:00.123456789+01:00"),
      ("1969-12-31T23:59:59.9999999Z", "1969-12-31T23:59:59.9999999Z"),
      ("2016-12-31T23:59:60Z", "2017-01-01T00:00:00Z"),
      ("0000-01-01T00:00:00Z", "0000-01-01T00:00:00.000Z"),
      ("9999-12-31T23:59:59.999999Z", "9999-12-31T23:59:59.999999Z"),
    ] {
      number: Int? = if is_numbered { i } else { none }
      expect added_and_repeated(crew.load("L1", [shot(first, number)])) == (1, 0)
      expect added_and_repeated(crew.load("L1", [shot(again, number)])) == (0, 1)
    }
  })
}

test "a shot outside the years 0 to 9999 in UTC is refused" {
  with_server(() => {
    crew = set_up(troll)
    for time in ["0000-01-01T00:00:00+23:59", "9999-12-31T23:59:59-23:59"] {
      expect crew.load("L1", [shot(time)] + line_one).status() == 400
    }

    expect crew.get("passes").int_at("items.size") == 0
  })
}

test "only a navigator loads a pass, and only a sound one" {
  with_server(() => {
    crew = set_up(troll)
    for (other, status) in [(anonymous(), 401), (crew.quality, 403), (admin(), 403)] {
      expect other.post(crew.path("passes"), upload_body("L1", line_one)).status() == status
    }

    expect crew.on(no_such_survey).load("L1", line_one).status() == 404
    expect crew.load("L1", []).status() == 400
    expect crew.load("L1", [shot(at(0s), channel: 0)]).status() == 400
    expect crew.load("L1", [shot(at(0s), offset: -1)]).status() == 400
  })
}

test "a pass that's uploaded twice counts once, and outlasts a restart" {
  with_server(() => {
    crew = set_up(troll)
    for name in ["L1", "L1", "L1 copy"] {
      _ = crew.load(name, line_one)
      expect crew.covered() == line_one_covers
    }

    kill()
    start([])
    expect crew.covered() == line_one_covers
  })
}

test "a pass that several navigators upload at once counts once" {
  with_server(() => {
    crew = set_up(troll)
    replies = tasks.map_index(4, i => crew.load("L1", line_one[i % 2..]))
    expect replies.sum(reply => reply.int_at("added")) == 5
    expect crew.covered() == line_one_covers
  })
}

test "an upload that's cut off counts wholly or not at all, and once after a retry" {
  set_time_limit(5m)
  with_server(() => {
    crew = set_up(troll)
    _ = simulate(() => crew.load("L1", line_one))
    expect crew.covered().is_empty() or crew.covered() == line_one_covers
    expect crew.load("L1", line_one).status() == 200
    expect crew.covered() == line_one_covers
  })
}
