import ../rates { Ticks }

const nothing = Rate { gain: 0, ticks: 1 }

// Returns the start and the end of the best span over cells with these gains.
fn best(gains: [Int], turn: Ticks, floor: Rate = nothing) -> (Int, Int)? {
  totals = List.filled_by(gains.size + 1, n => gains[..n].sum())
  best_span(totals, Pace { turn, per_cell: 1 }, floor).map(span => (span.start, span.end))
}

test "a pass sails over full cells to another hole only if that's quicker than turning" {
  gains = [0, 5, 5, 0, 0, 0, 0, 4, 4, 0]
  expect best(gains, turn: 1) == (1, 3)
  expect best(gains, turn: 20) == (1, 9)
}

test "there's no span if none beats the floor" {
  expect best([0, 0, 0], turn: 1) is none
  expect best([6], turn: 2, floor: Rate { gain: 2, ticks: 1 }) is none
  expect best([7], turn: 2, floor: Rate { gain: 2, ticks: 1 }) == (0, 1)
}
