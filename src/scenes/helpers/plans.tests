// What the scenes of cables and of progress both need of a plan.
import server/scenarios { Reply }

// Part of a query, which the drift has to follow.
pub const drifting: Str = "cable_length=6000&direction=along_rows&tail_drift="

// A proposal's start and end, as in "0,50 to 4000,50".
pub fn ends_of(plan: Reply, item: Int) -> Text {
  ends = ["start", "end"].map(end => {
    ["x", "y"].map(axis => plan.json_at("items.{item}.{end}.{axis}").replace(".000", "")).join(",")
  })

  ends.join(" to ")
}
