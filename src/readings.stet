// What a navigator uploads, and which of it is new.
import json { Json }
import sql { Row }
import ./cable { Offset }
import ./grid { Coordinate }

// Channels are numbered across all of the vessel's cables.
pub type Channel = Int where 1 <= it <= max_channel
pub const max_channel = 1_000_000

// One vessel fires one shot at a time, so this names a reading whatever its pass is called.
pub data ReadingId is Row { fired_at: Moment, channel: Channel }

// x and y are the point that was sounded, halfway between the source and the channel.
pub data Reading { id: ReadingId, x: Coordinate, y: Coordinate, offset: Offset }
pub Reading is Row { offset as "cable_offset" }

// What the vessel's files call a shot, within its pass. It stays the same when a clock is
// corrected.
pub type ShotNumber = Int where 0 <= it <= 1_000_000_000

pub data Echo is Json { channel: Channel, x: Coordinate, y: Coordinate, offset: Offset }
pub data Shot { number: ShotNumber?, fired_at: Moment, readings: List<Echo> }
pub Shot is Json { null_is_none = false }

pub fn of_shots(shots: [Shot]) -> List<Reading> {
  shots.flat_map(shot => shot.readings.map(echo => Reading {
    id: ReadingId { fired_at: shot.fired_at, channel: echo.channel },
    x: echo.x,
    y: echo.y,
    offset: echo.offset,
  }))
}

pub data NumberedShot is Row { number: ShotNumber, fired_at: Moment }

// Some shots have a number, and others don't.
pub data Mixed {}

// Returns the shots' numbers, or an empty list if they have none. A shot with no readings is
// ignored.
pub fn numbers_of(shots: [Shot]) -> List<NumberedShot> {
  // They're refused just when a shot that counts has a number, and another has none.
  claim fails
    == ((any shot in shots { not shot.readings.is_empty() and shot.number is none })
      and (any shot in shots { not shot.readings.is_empty() and shot.number is not none }))

  // No number is left unchecked, and none is made up or taken from an empty shot.
  claim if succeeds {
    every shot in shots {
      if not shot.readings.is_empty() and shot.number is some(number) {
        result.has(NumberedShot { number, fired_at: shot.fired_at })
      }
    }
  }

  claim if succeeds {
    every found in result {
      any shot in shots {
        not shot.readings.is_empty()
          and shot.number == some(found.number)
          and shot.fired_at == found.fired_at
      }
    }
  }

  recorded = shots.filter(shot => not shot.readings.is_empty())
  numbered =
    recorded.filter_map(shot => NumberedShot { number: try shot.number, fired_at: shot.fired_at })
  if 0 < numbered.size < recorded.size { fail Mixed {} }
  numbered
}

// What some channels recorded over some time. It includes both ends of each.
pub data Stretch is Json, Row {
  first_shot: Moment,
  last_shot: Moment,
  first_channel: Channel = 1,
  last_channel: Channel = max_channel,
} where first_shot <= last_shot and first_channel <= last_channel, "can't end before it begins"

// Two readings have this id, and disagree about the position or the offset.
pub data Mismatch { id: ReadingId }

// Returns the readings that have to be added, given the stored ones that share an id with any of
// them.
pub fn new_among(sent: [Reading], stored: [Reading]) -> List<Reading> {
  // Nothing is added twice.
  claim if succeeds {
    every reading in result { not stored.any(other => other.id == reading.id) }
  }

  claim if succeeds {
    every i in 0..result.size {
      every j in 0..i { result[i].id != result[j].id }
    }
  }

  // Nothing is lost or made up.
  claim if succeeds {
    every reading in sent { stored.has(reading) or result.has(reading) }
  }

  claim if succeeds {
    every reading in result { sent.has(reading) }
  }

  // An upload is only refused over two readings that disagree.
  claim if fails {
    any reading in sent {
      stored.any(other => disagree(reading, other)) or sent.any(other => disagree(reading, other))
    }
  }

  var known = Map<ReadingId, Reading>(), new = List<Reading>()
  for at, reading in stored {
    invariant every other in stored[..at] { known.has(other.id) }

    known[reading.id] = reading
  }

  for reading in sent {
    invariant every other in stored { known.has(other.id) }
    invariant every id, other in known { other.id == id and (stored.has(other) or new.has(other)) }

    if known.get(reading.id) is some(earlier) {
      if earlier != reading { fail Mismatch { id: reading.id } }
    } else {
      known[reading.id] = reading
      new.push(reading)
    }
  }

  new
}

spec fn disagree(a: Reading, b: Reading) -> Bool { a.id == b.id and a != b }
