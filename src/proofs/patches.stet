// The invariants and lemmas for finding patches.
part of patches

// Each deficient cell that borders this one is marked.
spec fn is_surrounded(gaps: Gaps, marks: [Bool], index: Int) -> Bool {
  every i in 0..marks.size {
    if borders(gaps.grid, index, i) and is_deficient(gaps, i) { marks[i] }
  }
}

// No patch is only partly marked.
spec fn is_closed(gaps: Gaps, marks: [Bool]) -> Bool {
  every i in 0..marks.size {
    if marks[i] { is_surrounded(gaps, marks, i) }
  }
}

// These are the cells of the patch that has `start`, each once and in any order.
spec fn lists_patch(gaps: Gaps, start: Int, members: [Size]) -> Bool {
  members.all_distinct(index => index)
    and (every index in members { index < gaps.cells.size })
    and every i in 0..gaps.cells.size { members.has(i) == is_joined(gaps, start, i) }
}

// The members are joined to `start`, and are just the cells that have been marked since `before`.
spec fn is_flooding(
  gaps: Gaps,
  start: Int,
  members: [Size],
  before: [Bool],
  marks: [Bool],
) -> Bool {
  marks.size == before.size == gaps.cells.size
    and members.size > 0
    and members[0] == start
    and members.all_distinct(index => index)
    and (every index in members {
      is_deficient(gaps, index) and is_joined(gaps, start, index) and not before[index]
    })
    and every i in 0..marks.size { marks[i] == (before[i] or members.has(i)) }
}

proof fn stay_put(gaps: Gaps, start: Int) {
  require is_deficient(gaps, start)
  claim is_joined(gaps, start, start)

  prove Walk { cells: [start] }.leads(gaps, start, start)
}

proof fn step_on(gaps: Gaps, start: Int, from: Int, to: Int) {
  require is_joined(gaps, start, from) and borders(gaps.grid, from, to) and is_deficient(gaps, to)
  claim is_joined(gaps, start, to)

  prove every walk: Walk {
    if walk.leads(gaps, start, from) { is_joined(gaps, start, to) }
  } by {
    prove Walk { cells: walk.cells + [to] }.leads(gaps, start, to)
  }
}

// Once every member is surrounded, the flood has all of the patch.
proof fn is_whole(gaps: Gaps, start: Int, members: [Size], before: [Bool], marks: [Bool]) {
  require is_flooding(gaps, start, members, before, marks) and is_closed(gaps, before)
  require every index in members { is_surrounded(gaps, marks, index) }
  claim lists_patch(gaps, start, members) and is_closed(gaps, marks)

  // A walk can't get to a cell that was marked before, since the cell before it would be too.
  prove every a in members {
    every b in 0..marks.size {
      if borders(gaps.grid, a, b) and is_deficient(gaps, b) { members.has(b) }
    }
  }
}

// A patch's summary doesn't depend on the order in which its cells were found.
proof fn describes_patch(gaps: Gaps, start: Int, members: [Size], patch: Patch) {
  require lists_patch(gaps, start, members) and patch.describes(gaps, members)
  claim patch.describes(gaps, patch_at(gaps, start))

  in_order = patch_at(gaps, start)
  prove every index in members { in_order.has(index) } by {
    prove members.has(index) and range_list(0, gaps.cells.size)[index] == index
  }

  prove every index in in_order { members.has(index) }
  same_items(members, in_order)
  permutation_size(members, in_order)
  permutation_sum(members, in_order, index => gaps.cells.get(index)?.near else 0)
  permutation_sum(members, in_order, index => gaps.cells.get(index)?.middle else 0)
  permutation_sum(members, in_order, index => gaps.cells.get(index)?.far else 0)
}

proof fn same_items(a: [Int], b: [Int]) {
  require a.all_distinct(x => x) and b.all_distinct(x => x)
  require (every x in a { b.has(x) }) and every x in b { a.has(x) }
  claim is_permutation(a, b)
}

proof fn turn_back(gaps: Gaps, from: Int, to: Int) {
  require is_joined(gaps, from, to)
  claim is_joined(gaps, to, from)

  prove every walk: Walk {
    if walk.leads(gaps, from, to) { is_joined(gaps, to, from) }
  } by {
    prove Walk { cells: walk.cells.reversed() }.leads(gaps, to, from)
  }
}

proof fn walk_on(gaps: Gaps, from: Int, via: Int, to: Int) {
  require is_joined(gaps, from, via) and is_joined(gaps, via, to)
  claim is_joined(gaps, from, to)

  prove every first: Walk, second: Walk {
    if first.leads(gaps, from, via) and second.leads(gaps, via, to) { is_joined(gaps, from, to) }
  } by {
    prove Walk { cells: first.cells + second.cells[1..] }.leads(gaps, from, to)
  }
}
