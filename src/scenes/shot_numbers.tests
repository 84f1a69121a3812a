// A pass's shot numbers, which keep it from counting twice when its clock is corrected.
import sql
import server/scenarios { anonymous, start, wait }
import /src/database
import /src/main { with_old_database, with_server }
import ./helpers/crews {
  Crew, add_survey, added_and_repeated, conflict_code, line_one_covers, set_up,
}
import ./helpers/layouts { oseberg, troll, two_cells }
import ./helpers/people { add_account }
import ./helpers/shots { Shot, at, line_one, shot, upload_body }
import ./helpers/tables { rows_without_tokens }

with main

fn near_counts(crew: Crew) -> List<Int> { crew.covered().map(cell => cell.accepted.near) }

// Each patch's first column, its number of cells and the near readings that it lacks.
fn holes(crew: Crew) -> List<[Int; 3]> {
  found = crew.get("patches")
  List.filled_by(found.int_at("items.size"), i => [
    found.int_at("items.{i}.first_cell.column"),
    found.int_at("items.{i}.cells"),
    found.int_at("items.{i}.shortfall.near"),
  ])
}

test "a shot's number is a whole number from 0 to 1,000,000,000" {
  with_server(() => {
    crew = set_up(troll)

    // A Shot can't hold most of these.
    body = upload_body("L1", [shot(at(0s), number: 77)])
    for bad in ["-1", "1.5", "1000000001", "1e30", `"77"`, "null", "true", "[77]"] {
      expect crew.navigator.post(crew.path("passes"), body.replace("77", bad)).status() == 400
    }

    ends = [shot(at(0s), number: 1_000_000_000), shot(at(1s), number: 0)]
    expect added_and_repeated(crew.load("L1", ends)) == (2, 0)
  })
}

test "a numbered pass takes corrected times only once it has been removed" {
  with_server(() => {
    crew = set_up(two_cells)
    first = [shot(at(10h), number: 1001), shot(at(10h + 11s), number: 1002, column: 1)]
    expect added_and_repeated(crew.load("L101", first)) == (2, 0)
    expect added_and_repeated(crew.load("L101", first)) == (0, 2)
    expect holes(crew) == [[0, 2, 2]]

    corrected = [
      shot(at(10h + 1ms), number: 1001),
      shot(at(10h + 11.001s), number: 1002, column: 1),
      shot(at(10h + 22.001s), number: 1003, column: 1),
    ]
    expect conflict_code(crew.load("L101", corrected)) == "shots_differ"
    expect conflict_code(crew.load("L101", [shot(at(10h + 18s), number: 1001)])) == "shots_differ"
    expect holes(crew) == [[0, 2, 2]]

    start([])
    expect conflict_code(crew.load("L101", [shot(at(10h), number: 2001)])) == "shots_differ"
    expect conflict_code(crew.load("L101", [shot(at(10h + 22s), column: 1)])) == "numbers_mixed"

    same_time = shot("2027-01-07T11:00:00+01:00", number: 1001, channel: 2)
    expect crew.load("L101", [same_time]).int_at("added") == 1
    expect holes(crew) == [[1, 1, 1]]

    twice = [shot(at(12h), number: 7), shot(at(12h + 11s), number: 7, column: 4)]
    expect conflict_code(crew.load("L102", twice)) == "shots_differ"
    expect not crew.get("passes").contains("L102")
    expect crew.load("L102", [shot(at(12h), number: 1002, column: 1)]).int_at("added") == 1
    expect holes(crew).is_empty()

    expect crew.remove(1).status() == 204
    expect crew.load("L101", corrected).int_at("added") == 3
    expect near_counts(crew) == [1, 3]

    expect added_and_repeated(crew.load("L103", [shot(at(13h))])) == (1, 0)
    expect added_and_repeated(crew.load("L103", [shot(at(13h))])) == (0, 1)
    expect conflict_code(crew.load("L103", [shot(at(13h), number: 1)])) == "numbers_mixed"
    expect near_counts(crew) == [2, 3]
  })
}

test "a refusal names the shot that clashes, even by a microsecond, and saves nothing" {
  with_server(() => {
    crew = set_up(two_cells)
    _ = crew.load("L1", [shot(at(10h), number: 1001)])
    saved = rows_without_tokens()
    fresh = shot(at(10h + 11s), number: 1002, column: 1)
    expect crew.load("L1", [fresh, shot(at(10h + 1us), number: 1001)]).text_at("error")
      == "Shot 1001 at 2027-01-07T10:00:00.000001Z shares its number or its time with a different "
        + "shot. Remove the pass before loading corrected times."

    for (name, other, code) in [
      ("L1", shot(at(10h), number: 1003, channel: 2), "shots_differ"),
      ("L2", shot(at(10h + 11s), number: 1003, channel: 2), "shots_differ"),
      ("L1", shot(at(10h)), "numbers_mixed"),
      ("L2", shot(at(10h + 22s)), "numbers_mixed"),
      ("L1", shot(at(10h), number: 1001, column: 1), "readings_differ"),
      ("L1 copy", shot(at(10h), number: 1001), "in_another_pass"),
    ] {
      expect conflict_code(crew.load(name, [fresh, other])) == code
      expect conflict_code(crew.load(name, [other, fresh])) == code
    }

    expect rows_without_tokens() == saved
  })
}

test "a shot with no readings takes no number, and clashes with none" {
  with_server(() => {
    crew = set_up(two_cells)
    empty: List<Shot> = [
      Shot { number: 1, fired_at: at(10h + 5s), readings: [] },
      Shot { number: 2, fired_at: at(10h), readings: [] },
      Shot { fired_at: at(10h + 11s), readings: [] },
    ]
    expect crew.load("L1", empty).status() == 400
    expect crew.load("L1", empty + [shot(at(10h), number: 1)]).int_at("added") == 1
    expect crew.load("L1", empty + [shot(at(10h + 5s), number: 2)]).int_at("added") == 1
    expect crew.load("L2", empty + [shot(at(11h), column: 1)]).int_at("added") == 1
    expect near_counts(crew) == [2, 1]
  })
}

test "a shot keeps its number though it's rejected or outside the grid, in its own survey" {
  with_server(() => {
    crew = set_up(troll)
    elsewhere = crew.on(add_survey(oseberg))
    _ = crew.reject(at(0s), at(0s))
    _ = crew.load("L1", [shot(at(0s), number: 1), shot(at(10s), number: 2, column: 4)])
    for later in [shot(at(1s), number: 1), shot(at(11s), number: 2)] {
      expect conflict_code(crew.load("L1", [later])) == "shots_differ"
      expect elsewhere.load("L1", [later]).int_at("added") == 1
    }

    expect crew.load("L1", [shot(at(20s), column: 4)]).status() == 409
    expect crew.covered().is_empty()
  })
}

test "a numbered upload that's cut off keeps its numbers just when it keeps its readings" {
  set_time_limit(5m)
  with_server(() => {
    crew = set_up(two_cells)
    _ = simulate(() => crew.load("L1", [shot(at(10h), number: 1)]))
    wait(6m)  // A write goes on after its client has gone.
    was_saved = not near_counts(crew).is_empty()
    expect crew.load("L1", [shot(at(10h + 1s), number: 1)]).status()
      == if was_saved { 409 } else { 200 }
    expect near_counts(crew) == [1]
  })
}

test "a pass that was stored before shots had numbers has none" {
  old_rows: Sql = """
    insert into survey values (default, 'Troll', 1000, -50, 25, 50, 4, 3, 2000, 4000, 2, 1, 1);
    insert into pass values (default, 1, 'L1');
    insert into reading values (1, '2027-01-07T00:00:00Z', 1, 1, 0, 0, 'near', 1012.5, -25, 100);
    insert into coverage values (1, 0, 0, 1, 0, 0)
    """
  with_old_database(database.Migrations.steps[..6], old_rows, () => {
    crew = Crew { navigator: add_account("nils", :navigator), quality: anonymous(), survey: 1 }
    numbered = [shot(at(1s), number: 1)]
    expect conflict_code(crew.load("L1", numbered)) == "numbers_mixed"
    expect added_and_repeated(crew.load("L1", line_one)) == (4, 1)
    expect crew.covered() == line_one_covers
    expect crew.remove(1).status() == 204
    expect crew.load("L1", numbered).status() == 200
  })
}
