// A slow model of what a cable covers, which lays each strip over each cell.
import random
import ../../cable { Cable, Mix, Offset, Range }
import ../../grid { Grid }
import ../vessel { Direction, Drift, Heading, Swath, Tow, Vessel }

// A line down the block of lanes that begins at `lane`, between the cell edges `low` and `high`.
pub data Sailed { direction: Direction, heading: Heading, lane: Int, low: Int, high: Int }

// A cell's size along the line and across it, in millimetres.
pub fn Sailed.cell_size(self, grid: Grid) -> (Int, Int) {
  (width, height) = (grid.cell_width.units, grid.cell_height.units)
  if @direction is :along_rows { (width, height) } else { (height, width) }
}

pub fn Sailed.strip_holds(
  self,
  offset: Int,
  column: Int,
  row: Int,
  grid: Grid,
  vessel: Vessel,
) -> Bool {
  tow = vessel.tow else panic("the model needs a cable")
  (step, lane) = if @direction is :along_rows { (column, row) } else { (row, column) }
  (length, width) = @cell_size(grid)

  // With this many parts to a millimetre, each division below is exact.
  mm = 2 * tow.length.units
  middle = @lane * width * mm + (vessel.swath.units / width) * width * mm / 2
  astern = offset * mm / 2 * (if @heading is :forward { -1 } else { 1 })
  aside = tow.tail_drift.units * offset * (mm / (2 * tow.length.units))
  half_swath = vessel.swath.units * mm / 2
  @low * length * mm + astern <= step * length * mm
    and (step + 1) * length * mm <= @high * length * mm + astern
    and middle - half_swath + aside <= lane * width * mm
    and (lane + 1) * width * mm <= middle + half_swath + aside
}

pub fn Sailed.covers(
  self,
  range: Range,
  column: Int,
  row: Int,
  grid: Grid,
  vessel: Vessel,
) -> Bool {
  tow = vessel.tow else panic("the model needs a cable")
  offsets = [0, tow.cable.middle_from.units, tow.cable.far_from.units, tow.length.units]
  @strip_holds(offsets[Int(range)], column, row, grid, vessel)
    and @strip_holds(offsets[Int(range) + 1], column, row, grid, vessel)
}

// In millimetres. It's often a whole number of a drawn grid's half cells, so that edges meet, or a
// millimetre off that.
fn random_length(edit rng: random.Rng, half_cells: Size) -> Int {
  (1 + rng.below(half_cells)) * 23_150 + [0, 0, 0, 1, -1, rng.below(23_150)][rng.below(6)]
}

// A vessel for a drawn grid, whose cable is a few cells long. Its far range may have no length.
pub fn random_towing(edit rng: random.Rng) -> (Vessel, Tow) {
  middle_from = random_length(edit rng, 8)
  far_from = middle_from + random_length(edit rng, 8)
  length = far_from + if rng.below(4) == 0 { 0 } else { random_length(edit rng, 8) }
  tow = Tow {
    cable: Cable { middle_from: Offset.units(middle_from), far_from: Offset.units(far_from) },
    length: Offset.units(length),
    tail_drift: Drift.units((rng.below(3) - 1) * min(random_length(edit rng, 12), length / 2)),
    heading: Heading.all.get(rng.below(4)),
  }

  vessel = Vessel {
    knots: 1,
    turn_minutes: [1, 3, 6, 30][rng.below(4)],
    swath: Swath.units(random_length(edit rng, 14)),
    adds: Mix { near: u16(rng.below(4)), middle: u16(rng.below(4)), far: u16(rng.below(4)) },
    tow,
  }

  (vessel, tow)
}
