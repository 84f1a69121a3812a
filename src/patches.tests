import ./drawings { Side, drawn, scattered }

fn area(first: (Size, Size), last: (Size, Size)) -> Area {
  Area { first: Cell { column: first.0, row: first.1 }, last: Cell { column: last.0, row: last.1 } }
}

test "cells join by their edges, whatever range they lack, and the worst patch is first" {
  gaps = drawn([
    "..f.9",
    "1.m..",
    "111..",
  ])
  [worst, hook] = find_all(gaps) else panic("there are two patches")
  expect worst.bounds == area((4, 0), (4, 0))
  expect hook == Patch {
    first_cell: Cell { column: 2, row: 0 },
    cells: 6,
    bounds: area((0, 0), (2, 2)),
    shortfall: Tally { near: 4, middle: 1, far: 1 },
  }

  runs = [area((2, 0), (2, 0)), area((0, 1), (0, 1)), area((2, 1), (2, 1)), area((0, 2), (2, 2))]
  expect outline_at(gaps, Cell { column: 0, row: 1 }) == Outline { patch: hook, runs }
}

test "cells don't join at a corner, or round the end of a row" {
  expect find_all(drawn(["1.1", "1..", ".1."])).map(patch => patch.cells) == [2, 1, 1]
  expect find_all(drawn(["..", ".."])).is_empty()
}

// Each deficient cell takes the least label of those that it borders, until nothing changes.
fn model_labels(gaps: Gaps) -> Map<Cell, Int> {
  var labels = Map<Cell, Int>(), has_changed = true
  for i, lacks in gaps.cells {
    if lacks.near + lacks.middle + lacks.far == 0 { continue }
    labels[Cell { column: i % gaps.grid.columns, row: i / gaps.grid.columns }] = i
  }

  cells = labels.keys()
  while has_changed {
    has_changed = false
    for a in cells {
      for b in cells {
        if (a.column - b.column).abs() + (a.row - b.row).abs() != 1 { continue }
        if labels.get(b) is some(label) and labels.get(a) is some(own) and label < own {
          labels[a] = label
          has_changed = true
        }
      }
    }
  }

  labels
}

test "patches agree with a model" (columns: Side, rows: Side, seed: u32) {
  gaps = scattered(columns, rows, seed)
  (labels, patches) = (model_labels(gaps), find_all(gaps))
  firsts = patches.map(patch => patch.first_cell.row * columns + patch.first_cell.column)
  expect firsts.sorted() == Set.of(labels.values()).keys().sorted()
  expect patches.map(p => -(p.shortfall.near + p.shortfall.middle + p.shortfall.far)).is_sorted()

  for i, patch in patches {
    members = labels.keys().filter(cell => labels.get(cell) == firsts[i])
    lacks = members.map(cell => gaps.cells[cell.row * columns + cell.column])
    (xs, ys) = (members.map(cell => cell.column).sorted(), members.map(cell => cell.row).sorted())
    expect patch.cells == members.size
    expect patch.bounds == area((xs[0], ys[0]), (xs[xs.size - 1], ys[ys.size - 1]))
    expect patch.shortfall == Tally {
      near: lacks.sum(mix => Int(mix.near)),
      middle: lacks.sum(mix => Int(mix.middle)),
      far: lacks.sum(mix => Int(mix.far)),
    }

    outline = outline_at(gaps, members[members.size - 1]) else panic("that cell is deficient")
    var outlined = List<Cell>()
    for run in outline.runs {
      for column in run.first.column..=run.last.column {
        outlined.push(Cell { column, row: run.first.row })
      }
    }

    expect outline.patch == patch and outlined == members
  }
}
