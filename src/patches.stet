// Patches: groups of deficient cells that are joined by their edges.
import json { Json }
import ./cable { Tally }
import ./gaps { Gaps }
import ./grid { Area, Cell }

// `first_cell` is the patch's first, going row by row. `shortfall` is the sum over its cells.
pub data Patch is Json { first_cell: Cell, cells: Size, bounds: Area, shortfall: Tally }

// Returns all of the patches, from the one that lacks the most readings. Ties go by their first
// cells.
pub fn find_all(gaps: Gaps) -> List<Patch> {
  var is_found = List.filled(gaps.cells.size, false), patches = List<Patch>()
  for index, shortfall in gaps.cells {
    if shortfall.is_empty() or is_found[index] { continue }
    patches.push(summarize(gaps, flood(gaps, index, edit is_found)))
  }

  patches.sort_by_int(patch => -patch.shortfall.total())
  patches
}

// A patch with its exact shape. Each of the runs is one row high, and they go row by row.
pub data Outline { patch: Patch, runs: List<Area> }

// Returns the patch that has this cell, or none if the cell lacks nothing.
pub fn outline_at(gaps: Gaps, cell: Cell) -> Outline? {
  if gaps.at(cell).is_empty() { return none }
  var is_found = List.filled(gaps.cells.size, false)
  var members = flood(gaps, gaps.grid.index_of(cell), edit is_found)
  members.sort()

  var runs = List<Area>()
  for index in members {
    member = gaps.grid.cell_of(index)
    if edit runs.last() is some(run)
        and run.last.row == member.row
        and run.last.column + 1 == member.column {
      run.last = member
    } else {
      runs.push(Area.of(member))
    }
  }

  Outline { patch: summarize(gaps, members), runs }
}

// Returns the indexes of the cells in the patch that has `start`, which comes first, and marks
// them.
fn flood(gaps: Gaps, start: Size, edit is_found: [Bool]) -> List<Size> {
  var members: List<Size> = [start], visited = 0
  is_found[start] = true
  while visited < members.size {
    cell = gaps.grid.cell_of(members[visited])
    visited += 1
    for (right, up) in [(-1, 0), (1, 0), (0, -1), (0, 1)] {
      neighbour = gaps.grid.cell(cell.column + right, cell.row + up) else continue
      index = gaps.grid.index_of(neighbour)
      if is_found[index] or gaps.cells[index].is_empty() { continue }
      is_found[index] = true
      members.push(index)
    }
  }

  members
}

// The patch's first cell has to be the first of its members.
fn summarize(gaps: Gaps, members: [Size]) -> Patch {
  first_cell = gaps.grid.cell_of(members[0])
  var bounds = Area.of(first_cell), shortfall = Tally {}
  for index in members {
    bounds.extend_to(gaps.grid.cell_of(index))
    shortfall.add(gaps.cells[index])
  }

  Patch { first_cell, cells: members.size, bounds, shortfall }
}
