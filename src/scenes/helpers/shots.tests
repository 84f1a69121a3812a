// The times, shots and stretches that scenes send.
import json { Json }
import time

const midnight = time.parse("2027-01-07T00:00:00Z") else panic("that's a time")

// A time of day on 2027-01-07 in UTC, such as `at(10h + 18s)`, written as the server writes it.
pub fn at(time_of_day: Duration) -> Text { "{midnight + time_of_day}" }

// These have none of the server's limits, so that a test can break them.
pub data Echo is Json { channel: Int = 1, x: F64, y: F64, offset: F64 }
pub data Shot is Json { number: Int? = none, fired_at: Text, readings: List<Echo> }

// A shot with one reading, in the middle of a cell of `troll`. Column 4 is outside that grid.
pub fn shot(
  fired_at: Str,
  number: Int? = none,
  channel: Int = 1,
  column: Int = 0,
  row: Int = 0,
  offset: Int = 100,
) -> Shot {
  (x, y) = (1012.5 + F64(25 * column), F64(50 * row - 25))
  Shot { number, fired_at, readings: [Echo { channel, x, y, offset: F64(offset) }] }
}

pub fn upload_body(name: Str, shots: [Shot]) -> Text {
  json.object().put("name", name).put("shots", shots).finish()
}

// The stretch goes from the first time to the last, on all channels unless it names some.
pub fn rejection_body(first: Str, last: Str, channels: (Int, Int)? = none) -> Text {
  var stretch = json.object().put("first_shot", first).put("last_shot", last)
  if channels is some((low, high)) {
    stretch = stretch.put("first_channel", low).put("last_channel", high)
  }

  json.object().object("stretch", stretch).put("reason", "swell").finish()
}

// Troll's first cell gets a near, a middle and a far reading, and its neighbour a near one. The
// last is outside the grid.
pub const line_one: List<Shot> = [
  shot(at(0s)),
  shot(at(0s), channel: 2, offset: 2000),
  shot(at(10s), channel: 2, offset: 4000),
  shot(at(20s), column: 1),
  shot(at(30s), column: 4),
]

// All that one of Troll's columns requires, with each row's readings at a second of their own.
pub fn full_column(column: Int) -> List<Shot> {
  var shots = List<Shot>()
  for row in 0..3 {
    for i, offset in [100, 200, 3000, 5000] {
      shots.push(shot(at(100s * column + 1s * row), none, i + 1, column, row, offset))
    }
  }

  shots
}

// One shot along row 0 of `long_cells`. Each reading is an x and an offset, from channel 1 on.
pub fn along_row(points: [(Int, Int)]) -> Shot {
  readings = List.filled_by(points.size, i => {
    (x, offset) = points[i]
    Echo { channel: i + 1, x: F64(x), y: 50, offset: F64(offset) }
  })

  Shot { fired_at: at(14h), readings }
}

// All that the row requires, with the far readings on channels 9 to 12, and one outside the grid.
pub fn full_row() -> List<(Int, Int)> {
  [150, 3000, 5000].flat_map(offset => [500, 1500, 2500, 3500].map(x => (x, offset)))
    + [(9000, 150)]
}
