// The three ranges of a towed cable, and numbers of readings that are kept apart by range.
import json { Json }
import sql { Row }
import ./grid { Metres }

// The distance from the sound source to the channel that recorded an echo.
pub type Offset = Metres where 0 <= it <= 100_000

// The offsets at which the middle and the far range begin.
pub data Cable { middle_from: Offset, far_from: Offset }
  where 0 < middle_from < far_from, "needs 0 < middle_from < far_from"

pub Cable is Json
pub Cable is Row

// Readings in one cell: those that it requires, those that it lacks, or those that a pass adds.
pub data Mix { near: u16, middle: u16, far: u16 }
pub Mix is Json
pub Mix is Row
