// Small grids for tests.
import random
import ./cable { Mix }
import ./gaps { Gaps }
import ./grid { CellCount, Grid }

// At one knot, a cell takes a minute and a half along its row, and three along its column.
pub fn grid_of(columns: CellCount, rows: CellCount) -> Grid {
  Grid { origin_x: 0, origin_y: 0, cell_width: 46.3, cell_height: 92.6, columns, rows }
}

// Row 0 comes first. A digit is that many missing near readings, and `m` or `f` is one missing
// middle or far one.
pub fn drawn(rows: [Str]) -> Gaps {
  cells = rows.join("").bytes.map(c => Mix {
    near: u16(c.to_digit(10) else 0),
    middle: if c == 'm' { 1 } else { 0 },
    far: if c == 'f' { 1 } else { 0 },
  })

  Gaps { grid: grid_of(rows[0].size, rows.size), cells }
}

pub type Side = Int where 1 <= it <= 7

// About half of the cells lack something.
pub fn scattered(columns: Side, rows: Side, seed: u32) -> Gaps {
  var rng = random.new(seed)
  cells = List.filled_by(columns * rows, _ => if rng.below(2) == 0 {
    Mix { near: 0, middle: 0, far: 0 }
  } else {
    Mix { near: u16(rng.below(4)), middle: u16(rng.below(3)), far: u16(rng.below(6)) }
  })

  Gaps { grid: grid_of(columns, rows), cells }
}
