// The three ranges of a towed cable, and numbers of readings that are kept apart by range.
import json { Json }
import sql { Row }
import ./grid { Metres }

// The distance from the sound source to the channel that recorded an echo.
pub type Offset = Metres where 0 <= it <= 100_000

// The offsets at which the middle and the far range begin.
pub data Cable { middle_from: Offset, far_from: Offset }
  where 0 < middle_from < far_from, "needs 0 < middle_from < far_from"

pub Cable is Json
pub Cable is Row

pub type Range = near | middle | far
pub Range is Row

pub fn Cable.range_at(self, offset: Offset) -> Range {
  claim (result is :near) == (offset < @middle_from)
  claim (result is :far) == (offset >= @far_from)

  if offset < @middle_from { :near } else if offset < @far_from { :middle } else { :far }
}

// Readings in one cell: those that it requires, those that it lacks, or those that a pass adds.
pub data Mix { near: u16, middle: u16, far: u16 }
pub Mix is Json
pub Mix is Row

pub fn Mix.is_empty(self) -> Bool { @near == 0 and @middle == 0 and @far == 0 }

pub fn Mix.total(self) -> Int { Int(@near) + @middle + @far }

// These readings without those of the other two ranges.
pub fn Mix.only(self, range: Range) -> Mix {
  claim result.near == if range is :near { @near } else { 0 }
  claim result.middle == if range is :middle { @middle } else { 0 }
  claim result.far == if range is :far { @far } else { 0 }

  match range {
    :near => Mix { near: @near, middle: 0, far: 0 }
    :middle => Mix { near: 0, middle: @middle, far: 0 }
    :far => Mix { near: 0, middle: 0, far: @far }
  }
}

// The part of this shortfall that these extra readings would remove. Each fills only its own range.
pub fn Mix.filled_by(self, adds: Mix) -> Mix {
  Mix { near: min(@near, adds.near), middle: min(@middle, adds.middle), far: min(@far, adds.far) }
}

pub fn Mix.without(self, part: Mix) -> Mix {
  Mix { near: @near - part.near, middle: @middle - part.middle, far: @far - part.far }
}

// A count of readings that may be of any size, such as those in a cell, or a sum over many cells.
pub data Tally { near: Size = 0, middle: Size = 0, far: Size = 0 }
pub Tally is Json
pub Tally is Row

pub fn Tally.total(self) -> Int { @near + @middle + @far }

pub fn Tally.add(edit self, mix: Mix) {
  @near += mix.near
  @middle += mix.middle
  @far += mix.far
}

// Returns what a cell lacks, if this is the mix that it requires.
pub fn Mix.shortfall(self, accepted: Tally) -> Mix {
  claim result.near == max(@near - accepted.near, 0)
  claim result.middle == max(@middle - accepted.middle, 0)
  claim result.far == max(@far - accepted.far, 0)

  // No surplus hides a shortage: a cell passes only when each range has enough by itself.
  claim result.is_empty()
    == (accepted.near >= @near and accepted.middle >= @middle and accepted.far >= @far)

  Mix {
    near: lacking(@near, accepted.near),
    middle: lacking(@middle, accepted.middle),
    far: lacking(@far, accepted.far),
  }
}

fn lacking(required: u16, accepted: Size) -> u16 {
  if accepted >= required { 0 } else { required - u16(accepted) }
}
