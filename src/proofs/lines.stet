// The lemmas about what a line removes.
part of lines

pub proof fn Line.gains_its_cover(
  self,
  range: Range,
  cover: Area?,
  gaps: Gaps,
  vessel: Vessel,
  tow: Tow,
) {
  require @has_cover(range, cover, gaps.grid, vessel, tow)
  claim @range_gain(range, gaps, vessel, tow)
    == if cover is some(area) {
      gaps.gain_in(vessel.adds.only(range), area, area.last.row + 1)
    } else {
      0
    }

  prove every row in 0..gaps.grid.rows {
    @row_gain(range, row, gaps, vessel, tow)
      == gain_in_row_of(cover, row, gaps, vessel.adds.only(range))
  } by {
    @row_gains_its_cover(range, cover, row, gaps, vessel, tow)
  }

  if cover is some(area) {
    (first, end) = (area.first.row, area.last.row + 1)
    sum_of_part(
      first,
      end,
      gaps.grid.rows,
      row => @row_gain(range, row, gaps, vessel, tow),
      row => gaps.gain_in_row(
        vessel.adds.only(range),
        row,
        area.first.column,
        area.last.column + 1,
      ),
    )
  }
}

spec fn gain_in_row_of(cover: Area?, row: Int, gaps: Gaps, adds: Mix) -> Int {
  Area { first, last } = cover else return 0
  if first.row <= row <= last.row {
    gaps.gain_in_row(adds, row, first.column, last.column + 1)
  } else {
    0
  }
}

proof fn Line.row_gains_its_cover(
  self,
  range: Range,
  cover: Area?,
  row: Int,
  gaps: Gaps,
  vessel: Vessel,
  tow: Tow,
) {
  require @has_cover(range, cover, gaps.grid, vessel, tow) and 0 <= row < gaps.grid.rows
  claim @row_gain(range, row, gaps, vessel, tow)
    == gain_in_row_of(cover, row, gaps, vessel.adds.only(range))

  if cover is some(area) and area.first.row <= row <= area.last.row {
    sum_of_part(
      area.first.column,
      area.last.column + 1,
      gaps.grid.columns,
      column => @gain_at(range, column, row, gaps, vessel, tow),
      column => gaps.gain_at(vessel.adds.only(range), column, row),
    )
  } else {
    prove every column in 0..gaps.grid.columns {
      @gain_at(range, column, row, gaps, vessel, tow) == 0
    }
  }
}

// Zeros on either side add nothing to a sum.
proof fn sum_of_part(
  first: Int,
  end: Int,
  count: Int,
  whole: fn(Int) -> Int,
  inner: fn(Int) -> Int,
) {
  require 0 <= first <= end <= count
  require every i in 0..count {
    whole(i) == if first <= i < end { inner(i) } else { 0 }
  }

  claim range_list(0, count).sum(whole) == range_list(first, end).sum(inner)

  prove range_list(0, count)
    == range_list(0, first) + range_list(first, end) + range_list(end, count)
  prove range_list(0, first).sum(whole) == 0 and range_list(end, count).sum(whole) == 0

  sum_same(range_list(first, end), whole, inner)
}
