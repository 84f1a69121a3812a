// Patches: groups of deficient cells that are joined by their edges.
part proofs/patches

import json { Json }
import ./cable { Tally }
import ./gaps { Gaps }
import ./grid { Area, Cell, Grid }

// `first_cell` is the patch's first, going row by row. `shortfall` is the sum over its cells.
pub data Patch is Json { first_cell: Cell, cells: Size, bounds: Area, shortfall: Tally }

// Returns all of the patches, from the one that lacks the most readings. Ties go by their first
// cells.
pub fn find_all(gaps: Gaps) -> List<Patch> {
  // Every deficient cell is in exactly one patch, and no other cell is in any.
  claim every index in 0..gaps.cells.size {
    result.count(patch => patch.has(gaps, index)) == if is_deficient(gaps, index) { 1 } else { 0 }
  }

  var is_found = List.filled(gaps.cells.size, false), patches = List<Patch>()
  for index, shortfall in gaps.cells {
    invariant is_found.size == gaps.cells.size and is_closed(gaps, is_found)
    invariant every i in 0..index {
      if is_deficient(gaps, i) { is_found[i] }
    }

    invariant every i in 0..gaps.cells.size {
      patches.count(patch => patch.has(gaps, i)) == (if is_found[i] { 1 } else { 0 })
        and if is_found[i] { is_deficient(gaps, i) }
    }

    if shortfall.is_empty() or is_found[index] { continue }
    patches.push(summarize(gaps, flood(gaps, index, edit is_found)))
  }

  patches.sort_by_int(patch => -patch.shortfall.total())
  patches
}

// A patch with its exact shape. Each of the runs is one row high, and they go row by row.
pub data Outline { patch: Patch, runs: List<Area> }

// Returns the patch that has this cell, or none if the cell lacks nothing.
pub fn outline_at(gaps: Gaps, cell: Cell) -> Outline? {
  if gaps.at(cell).is_empty() { return none }
  var is_found = List.filled(gaps.cells.size, false)
  var members = flood(gaps, gaps.grid.index_of(cell), edit is_found)
  members.sort()

  var runs = List<Area>()
  for index in members {
    member = gaps.grid.cell_of(index)
    if edit runs.last() is some(run)
        and run.last.row == member.row
        and run.last.column + 1 == member.column {
      run.last = member
    } else {
      runs.push(Area.of(member))
    }
  }

  Outline { patch: summarize(gaps, members), runs }
}

const edges: [(Int, Int); 4] = [(-1, 0), (1, 0), (0, -1), (0, 1)]

// Returns the indexes of the cells in the patch that has `start`, which comes first, and marks
// them.
fn flood(gaps: Gaps, start: Size, edit is_found: [Bool]) -> List<Size> {
  proved require is_found.size == gaps.cells.size and is_closed(gaps, is_found)
  proved require is_deficient(gaps, start) and not is_found[start]
  claim result.size > 0 and result[0] == start and lists_patch(gaps, start, result)
  claim is_closed(gaps, is_found)
  claim every i in 0..gaps.cells.size {
    if is_joined(gaps, start, i) {
      is_found[i] and not (old is_found)[i] and is_deficient(gaps, i)
    } else {
      is_found[i] == (old is_found)[i]
    }
  }

  proof stay_put(gaps, start)
  var members: List<Size> = [start], visited = 0
  is_found[start] = true
  while visited < members.size {
    invariant 0 <= visited <= members.size
      and is_flooding(gaps, start, members, old is_found, is_found)
    invariant every k in 0..visited { is_surrounded(gaps, is_found, members[k]) }

    spec here = members[visited]
    cell = gaps.grid.cell_of(members[visited])
    visited += 1
    for at, (right, up) in edges {
      invariant visited <= members.size and members[visited - 1] == here
      invariant is_flooding(gaps, start, members, old is_found, is_found)
      invariant every k in 0..visited - 1 { is_surrounded(gaps, is_found, members[k]) }
      invariant every k in 0..at {
        every i in 0..gaps.cells.size {
          if i % gaps.grid.columns == cell.column + edges[k].0
              and i / gaps.grid.columns == cell.row + edges[k].1
              and is_deficient(gaps, i) {
            is_found[i]
          }
        }
      }

      neighbour = gaps.grid.cell(cell.column + right, cell.row + up) else continue
      index = gaps.grid.index_of(neighbour)
      if is_found[index] or gaps.cells[index].is_empty() { continue }
      proof step_on(gaps, start, here, index)
      is_found[index] = true
      members.push(index)
    }

    prove is_surrounded(gaps, is_found, here)
  }

  proof is_whole(gaps, start, members, old is_found, is_found)
  members
}

// The patch's first cell has to be the first of its members.
fn summarize(gaps: Gaps, members: [Size]) -> Patch {
  claim result.first_index(gaps.grid) == members[0]

  first_cell = gaps.grid.cell_of(members[0])
  var bounds = Area.of(first_cell), shortfall = Tally {}
  for index in members {
    bounds.extend_to(gaps.grid.cell_of(index))
    shortfall.add(gaps.cells[index])
  }

  Patch { first_cell, cells: members.size, bounds, shortfall }
}

// ## What the claims mean
// A cell goes by its index in `gaps.cells`.

spec fn is_deficient(gaps: Gaps, index: Int) -> Bool {
  gaps.cells.get(index) is some(lacks) and lacks.near + lacks.middle + lacks.far > 0
}

// The two cells share an edge.
spec fn borders(grid: Grid, a: Int, b: Int) -> Bool {
  (across, up) = (a % grid.columns - b % grid.columns, a / grid.columns - b / grid.columns)
  up == 0 and (across == 1 or across == -1) or across == 0 and (up == 1 or up == -1)
}

spec data Walk { cells: List<Int> }

spec fn Walk.leads(self, gaps: Gaps, from: Int, to: Int) -> Bool {
  @cells.size > 0
    and @cells[0] == from
    and @cells[@cells.size - 1] == to
    and (every cell in @cells { is_deficient(gaps, cell) })
    and every i in 1..@cells.size { borders(gaps.grid, @cells[i - 1], @cells[i]) }
}

// You can walk from one to the other over deficient cells, crossing only their edges.
spec fn is_joined(gaps: Gaps, from: Int, to: Int) -> Bool {
  opaque
  any walk: Walk { walk.leads(gaps, from, to) }
}

spec fn Patch.first_index(self, grid: Grid) -> Int {
  @first_cell.row * grid.columns + @first_cell.column
}

// A patch is its first cell and all that are joined to it, so it has any deficient cell that it
// borders (`step_on`).
spec fn Patch.has(self, gaps: Gaps, index: Int) -> Bool {
  is_joined(gaps, @first_index(gaps.grid), index)
}
