// Pieces of the requests for plans, and of the reports that come back.
import json
import server/scenarios { Reply }

// Part of a query, which the drift has to follow.
pub const drifting: Str = "cable_length=6000&direction=along_rows&tail_drift="

// A proposal's start and end, as in "0,50 to 4000,50".
pub fn ends_of(plan: Reply, item: Int) -> Text {
  ends = ["start", "end"].map(end => {
    ["x", "y"].map(axis => plan.json_at("items.{item}.{end}.{axis}").replace(".000", "")).join(",")
  })

  ends.join(" to ")
}

// The JSON of the cells from the first of these columns and rows to the last.
pub fn rectangle(columns: (Int, Int), rows: (Int, Int)) -> Text {
  json
    .object()
    .object("first", json.object().put("column", columns.0).put("row", rows.0))
    .object("last", json.object().put("column", columns.1).put("row", rows.1))
    .finish()
}
