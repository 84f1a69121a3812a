// The surveys that scenes add. To get another, change some fields: `Layout { ..troll, rows: 1 }`.
import json { Json }

pub data Counts is Json { near: Int = 0, middle: Int = 0, far: Int = 0 }

// It has none of the server's limits, so that a test can break them.
pub data Layout {
  name: Text,
  origin_x: F64 = 0.0,
  origin_y: F64 = 0.0,
  cell_width: F64,
  cell_height: F64,
  columns: Int,
  rows: Int,
  middle_from: Int = 2000,
  far_from: Int = 4000,
  required: Counts,
}

pub fn Layout.body(self) -> Text {
  grid = json.object()
    .put("origin_x", @origin_x)
    .put("origin_y", @origin_y)
    .put("cell_width", @cell_width)
    .put("cell_height", @cell_height)
    .put("columns", @columns)
    .put("rows", @rows)
  cable = json.object().put("middle_from", @middle_from).put("far_from", @far_from)
  json.object()
    .put("name", @name)
    .object("grid", grid)
    .object("cable", cable)
    .put("required", @required)
    .finish()
}

pub const troll = Layout {
  name: "Troll",
  origin_x: 1000,
  origin_y: -50,
  cell_width: 25,
  cell_height: 50,
  columns: 4,
  rows: 3,
  required: Counts { near: 2, middle: 1, far: 1 },
}

// A second survey with the same grid.
pub const oseberg = Layout { ..troll, name: "Oseberg" }

// Troll's first two cells, each of which needs two near readings.
pub const two_cells = Layout {
  ..troll,
  name: "Two cells",
  columns: 2,
  rows: 1,
  required: Counts { near: 2 },
}

// Its cells are so long that a cable's ranges fall in different ones.
pub const long_cells = Layout {
  name: "Long cells",
  cell_width: 1000,
  cell_height: 100,
  columns: 4,
  rows: 3,
  required: Counts { near: 1, middle: 1, far: 1 },
}
