// Correcting a pass's clock when some of its readings are rejected.
import tasks
import server/scenarios { start, wait }
import /src/main { with_server }
import ./helpers/crews {
  Crew, add_survey, added_and_repeated, conflict_code, held_message, set_up, was_rejected,
}
import ./helpers/layouts { oseberg, two_cells }
import ./helpers/shots { Shot, at, shot }
import ./helpers/tables { rows_without_tokens }

with main

// Some of a pass that fills `two_cells`. Shot 1 is at `began` in the first cell, and shot 2 is 10 s
// later in the second. Each reading is given as a shot and a channel, and is moved along x by
// `shift`.
fn pass_at(
  began: Duration,
  readings: [(Int, Int)] = [(1, 1), (1, 2), (2, 1), (2, 2)],
  shift: F64 = 0.0,
) -> List<Shot> {
  readings.map(((number, channel)) => {
    var one = shot(at(began + 10s * (number - 1)), number, channel, column: number - 1)
    one.readings[0].x += shift
    one
  })
}

fn remove_the_pass(crew: Crew) {
  expect crew.remove(crew.get("passes").int_at("items.0.id")).status() == 204
}

// Returns the rejection's id.
fn reject_channel_two(crew: Crew, time: Duration) -> Int {
  crew.reject(at(time), at(time), channels: (2, 2)).int_at("rejection.id")
}

test "a rejected reading doesn't come back when its pass's clock is corrected" {
  with_server(() => {
    crew = set_up(two_cells)
    corrected = 10h + 18s
    expect at(corrected) == "2027-01-07T10:00:18.000Z"
    expect crew.load("L701", pass_at(10h)).status() == 200 and crew.percent_complete() == "100.000"
    a = reject_channel_two(crew, 10h)
    expect crew.percent_complete() == "75.000"
    remove_the_pass(crew)
    start([])
    saved = rows_without_tokens()
    expect was_rejected(crew.load("L701", pass_at(corrected))) == held_message(1, 2, a)
    expect crew.get("passes").json_at("items") == "[]" and crew.percent_complete() == "0.000"
    expect rows_without_tokens() == saved

    // Only the rejected reading is refused, on the grid or off it, and however often the pass is
    // removed.
    expect crew.load("L701", pass_at(corrected, [(1, 1), (2, 1)])).int_at("added") == 2
    expect crew.load("L701", pass_at(corrected, [(2, 2)])).int_at("added") == 1
    expect crew.percent_complete() == "75.000"
    for shift in [0.0, 900.0] {
      expect was_rejected(crew.load("L701", pass_at(corrected, [(1, 2)], shift)))
        == held_message(1, 2, a)
    }

    remove_the_pass(crew)
    expect was_rejected(crew.load("L701", pass_at(corrected))) == held_message(1, 2, a)

    // It may be loaded at any time that's rejected.
    expect crew.load("L701", pass_at(10h, shift: 1.0)).int_at("added") == 4
    expect crew.percent_complete() == "75.000"
    remove_the_pass(crew)
    b = reject_channel_two(crew, corrected)
    expect crew.load("L701", pass_at(corrected)).int_at("added") == 4
    expect crew.percent_complete() == "75.000"

    // Now each of them holds it, until it's withdrawn.
    remove_the_pass(crew)
    for holder in [a, b] {
      expect was_rejected(crew.load("L701", pass_at(11h))) == held_message(1, 2, holder)
      expect crew.withdraw(holder).status() == 204
    }

    expect crew.load("L701", pass_at(11h)).int_at("added") == 4
    expect crew.percent_complete() == "100.000"

    // Nothing is held under another name, or by a rejection that came after the removal.
    _ = crew.reject(at(11h + 10s), at(11h + 10s))
    expect crew.percent_complete() == "50.000"
    remove_the_pass(crew)
    expect crew.load("L702", pass_at(12h)).status() == 200 and crew.percent_complete() == "100.000"
    remove_the_pass(crew)
    expect crew.reject(at(12h), at(12h + 10s)).status() == 201
    expect crew.load("L702", pass_at(13h)).status() == 200 and crew.percent_complete() == "100.000"
  })
}

test "a shot is held on channels that it didn't have, but only in its own survey" {
  with_server(() => {
    crew = set_up(two_cells)
    _ = crew.load("L701", pass_at(10h, [(1, 1)]))
    id = reject_channel_two(crew, 10h)
    remove_the_pass(crew)
    expect was_rejected(crew.load("L701", pass_at(11h))) == held_message(1, 2, id)

    elsewhere = crew.on(add_survey(oseberg))
    _ = elsewhere.reject(at(10h), at(10h))
    expect elsewhere.load("L701", pass_at(11h, [(1, 2)])).int_at("added") == 1

    // The same stretch, rejected anew, is another rejection.
    _ = crew.withdraw(id)
    _ = reject_channel_two(crew, 10h)
    expect crew.load("L701", pass_at(11h)).status() == 200
  })
}

test "a held reading that's loaded counts by its time alone, and may be sent again" {
  with_server(() => {
    crew = set_up(two_cells)
    _ = crew.load("L701", pass_at(10h))
    _ = reject_channel_two(crew, 10h)
    remove_the_pass(crew)
    corrected = reject_channel_two(crew, 11h)
    _ = crew.load("L701", pass_at(11h))
    expect crew.withdraw(corrected).status() == 204 and crew.percent_complete() == "100.000"
    expect added_and_repeated(crew.load("L701", pass_at(11h))) == (0, 4)
  })
}

test "a rejection that races with a clock correction holds the reading just if it found it" {
  set_time_limit(5m)
  with_server(() => {
    crew = set_up(two_cells)
    _ = crew.load("L701", pass_at(10h))
    replies = simulate(only: [], () => tasks.map_index(3, i => match i {
      0 => crew.reject(at(10h), at(10h), channels: (2, 2))
      1 => crew.remove(1)
      else => crew.load("L701", pass_at(11h))
    }))

    again = crew.load("L701", pass_at(11h))
    if replies[0].int_at("readings") == 1 {
      expect was_rejected(again) == held_message(1, 2, 1) and crew.percent_complete() == "0.000"
    } else {
      expect again.status() == 200 and crew.percent_complete() == "100.000"
    }
  })
}

test "a removal that's cut off either leaves the pass, or holds its shots" {
  set_time_limit(5m)
  with_server(() => {
    crew = set_up(two_cells)
    _ = crew.load("L1", [shot(at(10h), number: 1)])
    _ = crew.reject(at(10h), at(10h))
    _ = simulate(() => crew.remove(1))
    wait(6m)  // A write goes on after its client has gone.
    is_left = crew.get("passes").contains("L1")
    expect conflict_code(crew.load("L1", [shot(at(10h + 18s), number: 1)]))
      == if is_left { "shots_differ" } else { "was_rejected" }
  })
}
