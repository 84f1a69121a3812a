// The lemmas about what a line removes.
part of cable_spec

pub proof fn Line.gains_its_cover(
  self,
  range: Range,
  cover: Area?,
  gaps: Gaps,
  vessel: Vessel,
  tow: Tow,
) {
  require @has_cover(range, cover, gaps.grid, vessel, tow)
  claim @range_gain(range, gaps, vessel, tow)
    == if cover is some(area) {
      gaps.gain_in(vessel.adds.only(range), area, area.last.row + 1)
    } else {
      0
    }

  prove every row in 0..gaps.grid.rows {
    @row_gain(range, row, gaps, vessel, tow)
      == gain_in_row_of(cover, row, gaps, vessel.adds.only(range))
  } by {
    @row_gains_its_cover(range, cover, row, gaps, vessel, tow)
  }

  if cover is some(area) {
    (first, end) = (area.first.row, area.last.row + 1)
    sum_of_part(
      first,
      end,
      gaps.grid.rows,
      row => @row_gain(range, row, gaps, vessel, tow),
      row => gaps.gain_in_row(
        vessel.adds.only(range),
        row,
        area.first.column,
        area.last.column + 1,
      ),
    )
  }
}

spec fn gain_in_row_of(cover: Area?, row: Int, gaps: Gaps, adds: Mix) -> Int {
  Area { first, last } = cover else return 0
  if first.row <= row <= last.row {
    gaps.gain_in_row(adds, row, first.column, last.column + 1)
  } else {
    0
  }
}

proof fn Line.row_gains_its_cover(
  self,
  range: Range,
  cover: Area?,
  row: Int,
  gaps: Gaps,
  vessel: Vessel,
  tow: Tow,
) {
  require @has_cover(range, cover, gaps.grid, vessel, tow) and 0 <= row < gaps.grid.rows
  claim @row_gain(range, row, gaps, vessel, tow)
    == gain_in_row_of(cover, row, gaps, vessel.adds.only(range))

  if cover is some(area) and area.first.row <= row <= area.last.row {
    sum_of_part(
      area.first.column,
      area.last.column + 1,
      gaps.grid.columns,
      column => @gain_at(range, column, row, gaps, vessel, tow),
      column => gaps.gain_at(vessel.adds.only(range), column, row),
    )
  }
}

// Zeros on either side add nothing to a sum.
proof fn sum_of_part(
  first: Int,
  end: Int,
  count: Int,
  whole: fn(Int) -> Int,
  inner: fn(Int) -> Int,
) {
  require 0 <= first <= end <= count
  require every i in 0..count {
    whole(i) == if first <= i < end { inner(i) } else { 0 }
  }

  claim range_list(0, count).sum(whole) == range_list(first, end).sum(inner)

  prove range_list(0, count)
    == range_list(0, first) + range_list(first, end) + range_list(end, count)
  prove range_list(0, first).sum(whole) == 0 and range_list(end, count).sum(whole) == 0
}

pub proof fn Line.fills_its_cover(
  self,
  range: Range,
  cover: Area?,
  gaps: Gaps,
  vessel: Vessel,
  tow: Tow,
) {
  require @has_cover(range, cover, gaps.grid, vessel, tow)
  claim @range_leaves(range, gaps, vessel, tow)
    == if cover is some(area) { gaps.after(area, vessel.adds.only(range)) } else { gaps }
}

// Filling one range never adds to what a line gains there, and doesn't change its other ranges.
proof fn Line.gains_after_range(
  self,
  range: Range,
  sailed: Line,
  filled: Range,
  gaps: Gaps,
  vessel: Vessel,
  tow: Tow,
) {
  spec left = sailed.range_leaves(filled, gaps, vessel, tow)
  claim @range_gain(range, left, vessel, tow) <= @range_gain(range, gaps, vessel, tow)
  claim range == filled
    or @range_gain(range, left, vessel, tow) == @range_gain(range, gaps, vessel, tow)

  @gains_no_more(range, left, gaps, vessel, tow)
  if range != filled { @gains_no_more(range, gaps, left, vessel, tow) }
}

spec fn lack_in(range: Range, lacks: Mix) -> Int {
  match range {
    :near => lacks.near
    :middle => lacks.middle
    :far => lacks.far
  }
}

proof fn Line.gains_no_more(self, range: Range, fewer: Gaps, gaps: Gaps, vessel: Vessel, tow: Tow) {
  require fewer.grid == gaps.grid
  require every index in 0..gaps.cells.size {
    lack_in(range, fewer.cells[index]) <= lack_in(range, gaps.cells[index])
  }

  claim @range_gain(range, fewer, vessel, tow) <= @range_gain(range, gaps, vessel, tow)

  prove every row in 0..gaps.grid.rows {
    @row_gain(range, row, fewer, vessel, tow) <= @row_gain(range, row, gaps, vessel, tow)
  } by {
    prove every column in 0..gaps.grid.columns {
      @gain_at(range, column, row, fewer, vessel, tow)
        <= @gain_at(range, column, row, gaps, vessel, tow)
    }
  }
}

// The ranges can be filled one after another, since none takes anything from the next.
pub proof fn Line.gains_range_by_range(self, gaps: Gaps, vessel: Vessel, tow: Tow) {
  spec after_near = @range_leaves(:near, gaps, vessel, tow)
  spec after_middle = @range_leaves(:middle, after_near, vessel, tow)
  claim @gain(gaps, vessel, tow)
    == @range_gain(:near, gaps, vessel, tow)
      + @range_gain(:middle, after_near, vessel, tow)
      + @range_gain(:far, after_middle, vessel, tow)

  @gains_after_range(:middle, self, :near, gaps, vessel, tow)
  @gains_after_range(:far, self, :near, gaps, vessel, tow)
  @gains_after_range(:far, self, :middle, after_near, vessel, tow)
}

proof fn Line.gains_less_after_range(
  self,
  sailed: Line,
  filled: Range,
  gaps: Gaps,
  vessel: Vessel,
  tow: Tow,
) {
  claim @gain(sailed.range_leaves(filled, gaps, vessel, tow), vessel, tow)
    <= @gain(gaps, vessel, tow)

  @gains_after_range(:near, sailed, filled, gaps, vessel, tow)
  @gains_after_range(:middle, sailed, filled, gaps, vessel, tow)
  @gains_after_range(:far, sailed, filled, gaps, vessel, tow)
}

// Sailing one line never adds to what another would gain.
pub proof fn Line.gains_less_after(self, sailed: Line, gaps: Gaps, vessel: Vessel, tow: Tow) {
  claim @gain(sailed.leaves(gaps, vessel, tow), vessel, tow) <= @gain(gaps, vessel, tow)

  after_near = sailed.range_leaves(:near, gaps, vessel, tow)
  after_middle = sailed.range_leaves(:middle, after_near, vessel, tow)
  @gains_less_after_range(sailed, :near, gaps, vessel, tow)
  @gains_less_after_range(sailed, :middle, after_near, vessel, tow)
  @gains_less_after_range(sailed, :far, after_middle, vessel, tow)
}
