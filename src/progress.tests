import ./drawings { drawn }

const one_each = Mix { near: 1, middle: 1, far: 1 }

test "the figure is for all cells and ranges together, and is rounded down" {
  expect Progress(drawn(["f"]), one_each).percent() == 66.666
  expect Progress(drawn(["1m", ".f"]), one_each).percent() == 75
  expect Progress(drawn(["5"]), Mix { near: 5, middle: 2, far: 1 }).percent() == 37.5
  expect Progress(drawn(["22"]), Mix { near: 2, middle: 0, far: 0 }).percent() == 0
}

test "a survey is at 100 only when it lacks nothing" {
  most = Mix { near: 65_535, middle: 65_535, far: 65_535 }
  expect Progress(drawn(["...", "..m"]), most).percent() == 99.999
  expect Progress(drawn(["...", "..."]), most).percent() == 100
  expect Progress(drawn(["."]), Mix { near: 0, middle: 0, far: 0 }).percent() == 100
}
