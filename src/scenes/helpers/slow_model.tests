// A slow model of Troll's readings, rejections and held shots. It keeps plain lists, counts from
// scratch after each step, and shares no code with the server.
import ./crews { SeenCell, held_message }
import ./layouts { Counts }
import ./shots { Shot, at, shot }

// A reading as the model knows it, by its second of the day and its cell.
pub data Sounding {
  second: Int,
  channel: Int,
  column: Int = 0,
  row: Int = 0,
  offset: Int = 100,
  number: Int? = none,
}

pub fn shots_of(soundings: [Sounding]) -> List<Shot> {
  soundings.map(s => shot(at(1s * s.second), s.number, s.channel, s.column, s.row, s.offset))
}

pub data Loaded { pass: Int, sounding: Sounding }
pub data Rejected { id: Int, seconds: (Int, Int), channels: (Int, Int) }
pub data Held { pass: Int, number: Int, by: Rejected }
pub data Model { loaded: List<Loaded> = [], rejected: List<Rejected> = [], held: List<Held> = [] }

pub fn Rejected.has(self, sounding: Sounding) -> Bool {
  @seconds.0 <= sounding.second <= @seconds.1 and @channels.0 <= sounding.channel <= @channels.1
}

// The codes of the rules that these two would break together.
fn refusals(one: Loaded, other: Loaded) -> List<Text> {
  (a, b) = (one.sounding, other.sounding)
  var codes = List<Text>()
  if a.second == b.second and a.channel == b.channel {
    if one.pass != other.pass { codes.push("in_another_pass") }
    if (a.column, a.row, a.offset) != (b.column, b.row, b.offset) { codes.push("readings_differ") }
  }

  if one.pass == other.pass {
    match (a.number, b.number) {
      (some(m), some(n)) => if (m == n) != (a.second == b.second) { codes.push("shots_differ") }
      (none, none) => {}
      else => codes.push("numbers_mixed")
    }
  }

  codes
}

// Returns the refusals that apply. The upload is only kept if there are none.
pub fn Model.load(edit self, pass: Int, soundings: [Sounding]) -> List<Text> {
  var after = @loaded
  for sounding in soundings { after.push_unique(Loaded { pass, sounding }) }
  var codes = after.flat_map(one => after.flat_map(other => refusals(one, other)))
  if not @held_messages(pass, soundings).is_empty() { codes.push("was_rejected") }
  if codes.is_empty() { @loaded = after }
  codes
}

// What an upload could be told, for each held reading that it would add outside any rejected
// stretch.
pub fn Model.held_messages(self, pass: Int, soundings: [Sounding]) -> List<Text> {
  soundings
    .filter(s => not @loaded.has(Loaded { pass, sounding: s }) and not @rejected.any(r => r.has(s)))
    .flat_map(
      s => @held
        .filter(held => held.pass == pass and s.number == some(held.number))
        .filter(held => @rejected.has(held.by))
        .filter(held => held.by.channels.0 <= s.channel <= held.by.channels.1)
        .map(held => held_message(held.number, s.channel, held.by.id))
    )
}

pub fn Model.remove(edit self, pass: Int) {
  for one in @loaded.filter(one => one.pass == pass) {
    number = one.sounding.number else continue
    for by in @rejected.filter(by => by.seconds.0 <= one.sounding.second <= by.seconds.1) {
      @held.push_unique(Held { pass, number, by })
    }
  }

  @loaded.retain(one => one.pass != pass)
}

pub fn Model.covered(self) -> List<SeenCell> {
  kept = @loaded.map(one => one.sounding).filter(s => not @rejected.any(stretch => stretch.has(s)))
  var cells = List<SeenCell>()
  for row in 0..3 {
    for column in 0..4 {
      here = kept.filter(s => s.column == column and s.row == row)
      accepted = Counts {
        near: here.count(s => s.offset < 2000),
        middle: here.count(s => 2000 <= s.offset < 4000),
        far: here.count(s => s.offset >= 4000),
      }

      if not here.is_empty() { cells.push(SeenCell { column, row, accepted }) }
    }
  }

  cells
}
