const grid = Grid {
  origin_x: 1000,
  origin_y: -50,
  cell_width: 6.25,
  cell_height: 50,
  columns: 4,
  rows: 3,
}

test "a point on an edge is in the cell that begins there" {
  expect grid.cell_at(1000, -50) == Cell { column: 0, row: 0 }
  expect grid.cell_at(1006.249, -0.001) == Cell { column: 0, row: 0 }
  expect grid.cell_at(1006.25, 0) == Cell { column: 1, row: 1 }
  expect grid.cell_at(1024.999, 99.999) == Cell { column: 3, row: 2 }
}

test "a point just outside the grid is in no cell" {
  expect grid.cell_at(999.999, 0) is none and grid.cell_at(1025, 0) is none
  expect grid.cell_at(1010, -50.001) is none and grid.cell_at(1010, 100) is none
}
