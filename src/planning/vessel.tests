const strip = Grid {
  origin_x: 1000,
  origin_y: -50,
  cell_width: 18.52,
  cell_height: 50,
  columns: 600,
  rows: 4,
}

const vessel = Vessel {
  knots: 4.5,
  turn_minutes: 90,
  swath: 149.999,
  adds: Mix { near: 1, middle: 1, far: 1 },
}

test "four and a half nautical miles at four and a half knots take an hour, and a turn" {
  ticks = vessel.pace(strip, :along_rows).ticks(450)
  expect vessel.minutes(Rate { gain: 0, ticks }) == 150.0
}

test "a pass covers only whole lanes, and no more than the grid has" {
  expect vessel.lanes(strip, :along_rows) == 2 and vessel.lanes(strip, :along_columns) == 8
  expect Vessel { ..vessel, swath: 49 }.lanes(strip, :along_rows) == 0
  expect Vessel { ..vessel, swath: 1000 }.lanes(strip, :along_rows) == 4
}

test "a pass's line runs from edge to edge, down the middle of its cells" {
  expect [1, 3].map(step => Direction.along_rows.point(strip, 0, 3, step))
    == [Point { x: 1018.52, y: 25 }, Point { x: 1055.56, y: 25 }]
  expect [0, 3].map(step => Direction.along_columns.point(strip, 1, 3, step))
    == [Point { x: 1037.04, y: -50 }, Point { x: 1037.04, y: 100 }]
}

test "a line on half a millimetre is given the one below, on either side of the origin" {
  odd = Grid { ..strip, origin_y: 0, cell_height: 50.001 }
  expect Direction.along_rows.point(odd, 0, 1, 0) == Point { x: 1000, y: 25 }
  expect Direction.along_rows.point(odd, -1, 0, -1) == Point { x: 981.48, y: -25.001 }
}
