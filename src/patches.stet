// Patches: groups of deficient cells that are joined by their edges.
part proofs/patches

import json { Json }
import ./cable { Tally }
import ./gaps { Gaps, is_in }
import ./grid { Area, Cell, Grid }

// `first_cell` is the patch's first, going row by row. `shortfall` is the sum over its cells.
pub data Patch is Json { first_cell: Cell, cells: Size, bounds: Area, shortfall: Tally }

// Returns all of the patches, from the one that lacks the most readings. Ties go by their first
// cells.
pub fn find_all(gaps: Gaps) -> List<Patch> {
  // Every deficient cell is in exactly one patch, and no other cell is in any.
  claim every index in 0..gaps.cells.size {
    result.count(patch => patch.has(gaps, index)) == if is_deficient(gaps, index) { 1 } else { 0 }
  }

  claim every patch in result {
    patch.describes(gaps, patch_at(gaps, patch.first_index(gaps.grid)))
  }

  claim every j in 0..result.size {
    every i in 0..j { result[i].comes_before(result[j], gaps.grid) }
  }

  var is_found = List.filled(gaps.cells.size, false), patches = List<Patch>()
  for index, shortfall in gaps.cells {
    // Each flood marks a whole patch, so the next can't run into one.
    invariant is_found.size == gaps.cells.size and is_closed(gaps, is_found)
    invariant every i in 0..index {
      if is_deficient(gaps, i) { is_found[i] }
    }

    invariant every i in 0..gaps.cells.size {
      patches.count(patch => patch.has(gaps, i)) == (if is_found[i] { 1 } else { 0 })
        and if is_found[i] { is_deficient(gaps, i) }
    }

    invariant every patch in patches {
      patch.first_index(gaps.grid) < index
        and patch.describes(gaps, patch_at(gaps, patch.first_index(gaps.grid)))
    }

    invariant every j in 0..patches.size {
      every i in 0..j {
        patches[i].first_index(gaps.grid) < patches[j].first_index(gaps.grid)
      }
    }

    if shortfall.is_empty() or is_found[index] { continue }
    members = flood(gaps, index, edit is_found)
    patch = summarize(gaps, members)
    proof describes_patch(gaps, index, members, patch)
    patches.push(patch)
  }

  patches.sort_by_int(patch => -patch.shortfall.total())
  patches
}

// A patch with its exact shape. Each of the runs is one row high, and they go row by row.
pub data Outline { patch: Patch, runs: List<Area> }

// Returns the patch that has this cell, or none if the cell lacks nothing.
pub fn outline_at(gaps: Gaps, cell: Cell) -> Outline? {
  spec start = cell.row * gaps.grid.columns + cell.column
  claim (result is none) == not is_deficient(gaps, start)
  claim if result is some(outline) { outline.patch.describes(gaps, patch_at(gaps, start)) }

  // The runs have each of the patch's cells once, and no other.
  claim if result is some(outline) {
    every i in 0..gaps.cells.size {
      outline.runs.count(run => is_in(run, gaps.grid, i))
        == if is_joined(gaps, start, i) { 1 } else { 0 }
    }
  }

  if gaps.at(cell).is_empty() { return none }
  var is_found = List.filled(gaps.cells.size, false)
  var members = flood(gaps, gaps.grid.index_of(cell), edit is_found)
  spec found = members
  members.sort()
  prove lists_patch(gaps, gaps.grid.index_of(cell), members) by {
    permutation_distinct(members, found, index => index)
  }

  var runs = List<Area>()
  for at, index in members {
    invariant every run in runs {
      run.first.row == run.last.row and run.first.column <= run.last.column
    }

    invariant every i in 0..gaps.cells.size {
      runs.count(run => is_in(run, gaps.grid, i)) == if members[..at].has(i) { 1 } else { 0 }
    }

    member = gaps.grid.cell_of(index)
    if edit runs.last() is some(run)
        and run.last.row == member.row
        and run.last.column + 1 == member.column {
      run.last = member
    } else {
      runs.push(Area.of(member))
    }
  }

  patch = summarize(gaps, members)
  proof describes_patch(gaps, gaps.grid.index_of(cell), members, patch)
  Outline { patch, runs }
}

const edges: [(Int, Int); 4] = [(-1, 0), (1, 0), (0, -1), (0, 1)]

// Returns the indexes of the cells in the patch that has `start`, which comes first, and marks
// them.
fn flood(gaps: Gaps, start: Size, edit is_found: [Bool]) -> List<Size> {
  proved require is_found.size == gaps.cells.size and is_closed(gaps, is_found)
  proved require is_deficient(gaps, start) and not is_found[start]
  claim result.size > 0 and result[0] == start and lists_patch(gaps, start, result)
  claim is_closed(gaps, is_found)
  claim every i in 0..gaps.cells.size {
    if is_joined(gaps, start, i) {
      is_found[i] and not (old is_found)[i] and is_deficient(gaps, i)
    } else {
      is_found[i] == (old is_found)[i]
    }
  }

  proof stay_put(gaps, start)
  var members: List<Size> = [start], visited = 0
  is_found[start] = true
  while visited < members.size {
    // What the flood has found so far. Without this, the proof of find_all takes a long search.
    invariant 0 <= visited <= members.size
      and is_flooding(gaps, start, members, old is_found, is_found)

    // Visiting a cell finds each deficient one that it borders.
    invariant every k in 0..visited { is_surrounded(gaps, is_found, members[k]) }

    spec here = members[visited]
    cell = gaps.grid.cell_of(members[visited])
    visited += 1
    for at, (right, up) in edges {
      invariant is_flooding(gaps, start, members, old is_found, is_found)
      invariant every k in 0..at {
        every i in 0..gaps.cells.size {
          if i % gaps.grid.columns == cell.column + edges[k].0
              and i / gaps.grid.columns == cell.row + edges[k].1
              and is_deficient(gaps, i) {
            is_found[i]
          }
        }
      }

      neighbour = gaps.grid.cell(cell.column + right, cell.row + up) else continue
      index = gaps.grid.index_of(neighbour)
      if is_found[index] or gaps.cells[index].is_empty() { continue }
      proof step_on(gaps, start, here, index)
      is_found[index] = true
      members.push(index)
    }

    prove is_surrounded(gaps, is_found, here)
  }

  proof is_whole(gaps, start, members, old is_found, is_found)
  members
}

// The patch's first cell has to be the first of its members.
fn summarize(gaps: Gaps, members: [Size]) -> Patch {
  proved require members.size > 0 and every index in members { members[0] <= index }
  claim result.first_index(gaps.grid) == members[0] and result.describes(gaps, members)

  first_cell = gaps.grid.cell_of(members[0])
  var bounds = Area.of(first_cell), shortfall = Tally {}
  for at, index in members {
    invariant is_bounds_of(bounds, gaps.grid, members[..max(at, 1)])

    bounds.extend_to(gaps.grid.cell_of(index))
    shortfall.add(gaps.cells[index])
  }

  Patch { first_cell, cells: members.size, bounds, shortfall }
}

// ## What the claims mean
// A cell goes by its index in `gaps.cells`.

spec fn is_deficient(gaps: Gaps, index: Int) -> Bool {
  gaps.cells.get(index) is some(lacks) and lacks.near + lacks.middle + lacks.far > 0
}

// The two cells share an edge.
spec fn borders(grid: Grid, a: Int, b: Int) -> Bool {
  (across, up) = (a % grid.columns - b % grid.columns, a / grid.columns - b / grid.columns)
  up == 0 and (across == 1 or across == -1) or across == 0 and (up == 1 or up == -1)
}

spec data Walk { cells: List<Int> }

spec fn Walk.leads(self, gaps: Gaps, from: Int, to: Int) -> Bool {
  @cells.size > 0
    and @cells[0] == from
    and @cells[@cells.size - 1] == to
    and (every cell in @cells { is_deficient(gaps, cell) })
    and every i in 1..@cells.size { borders(gaps.grid, @cells[i - 1], @cells[i]) }
}

// You can walk from one to the other over deficient cells, crossing only their edges.
spec fn is_joined(gaps: Gaps, from: Int, to: Int) -> Bool {
  opaque
  any walk: Walk { walk.leads(gaps, from, to) }
}

spec fn Patch.first_index(self, grid: Grid) -> Int {
  @first_cell.row * grid.columns + @first_cell.column
}

// A patch is its first cell and all that are joined to it.
spec fn Patch.has(self, gaps: Gaps, index: Int) -> Bool {
  is_joined(gaps, @first_index(gaps.grid), index)
}

// The cells that are joined to this one.
spec fn patch_at(gaps: Gaps, start: Int) -> [Int] {
  range_list(0, gaps.cells.size).filter(index => is_joined(gaps, start, index))
}

// All that the patch says is true of these cells.
spec fn Patch.describes(self, gaps: Gaps, members: [Int]) -> Bool {
  @first_cell.column < gaps.grid.columns
    and members.has(@first_index(gaps.grid))
    and (every index in members { @first_index(gaps.grid) <= index })
    and @cells == members.size
    and is_bounds_of(@bounds, gaps.grid, members)
    and is_shortfall_of(@shortfall, gaps, members)
}

// The area has all of these cells, and each of its sides touches one.
spec fn is_bounds_of(area: Area, grid: Grid, members: [Int]) -> Bool {
  (every index in members { is_in(area, grid, index) })
    and (any index in members { index % grid.columns == area.first.column })
    and (any index in members { index % grid.columns == area.last.column })
    and (any index in members { index / grid.columns == area.first.row })
    and (any index in members { index / grid.columns == area.last.row })
}

spec fn is_shortfall_of(shortfall: Tally, gaps: Gaps, members: [Int]) -> Bool {
  shortfall.near == members.sum(index => gaps.cells.get(index)?.near else 0)
    and shortfall.middle == members.sum(index => gaps.cells.get(index)?.middle else 0)
    and shortfall.far == members.sum(index => gaps.cells.get(index)?.far else 0)
}

// It lacks more readings than the other, or as many and its first cell is earlier.
spec fn Patch.comes_before(self, other: Patch, grid: Grid) -> Bool {
  ours = @shortfall.near + @shortfall.middle + @shortfall.far
  theirs = other.shortfall.near + other.shortfall.middle + other.shortfall.far
  ours > theirs or ours == theirs and @first_index(grid) < other.first_index(grid)
}

// Deficient cells that border each other have the same patch. So a patch is the same whichever of
// its cells it's outlined from.
pub proof fn neighbours_share_a_patch(gaps: Gaps, a: Int, b: Int) {
  require is_deficient(gaps, a) and is_deficient(gaps, b) and borders(gaps.grid, a, b)
  claim patch_at(gaps, a) == patch_at(gaps, b)

  stay_put(gaps, a)
  step_on(gaps, a, a, b)
  turn_back(gaps, a, b)
  prove every i in 0..gaps.cells.size { is_joined(gaps, a, i) == is_joined(gaps, b, i) } by {
    if is_joined(gaps, a, i) { walk_on(gaps, b, a, i) }
    if is_joined(gaps, b, i) { walk_on(gaps, a, b, i) }  // And the other way round.
  }

  filter_same(
    range_list(0, gaps.cells.size),
    i => is_joined(gaps, a, i),
    i => is_joined(gaps, b, i),
  )
}
