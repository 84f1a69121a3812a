const nothing = Rate { gain: 0, ticks: 1 }

// Takes each mark's place and its two totals, and returns the start and the end of the best span.
fn best(marks: [(Int, Int, Int)], turn: rates.Ticks, floor: Rate = nothing) -> (Int, Int)? {
  list = marks.map(((at, start_total, end_total)) => Mark { at, start_total, end_total })
  best_span(list, 2, Pace { turn, per_cell: 1 }, floor).map(span => (span.start, span.end))
}

test "a pass sails on to a distant mark only if that's quicker than turning" {
  marks = [(-3, 0, 5), (-2, 5, 10), (40, 10, 17)]
  expect best(marks, turn: 1) == (-3, 0)
  expect best(marks, turn: 100) == (-3, 42)
}

test "of spans that are as good, the longer is first, and then the lower" {
  expect best([(0, 0, 6), (3, 6, 12)], turn: 1) == (0, 5)
  expect best([(0, 0, 6), (4, 6, 12)], turn: 1) == (0, 2)
}

test "no span between marks is given unless it beats the floor" {
  expect best([], turn: 1) is none
  expect best([(0, 0, 6)], turn: 1, floor: Rate { gain: 2, ticks: 1 }) is none
  expect best([(0, 0, 7)], turn: 1, floor: Rate { gain: 2, ticks: 1 }) == (0, 2)
}
