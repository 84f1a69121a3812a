// A rejection goes by time, so a pass that's loaded again on a corrected clock would escape it.
// When a pass is removed, each rejection therefore holds the numbered shots within its times.
//
// A held shot is stored once, however many rejections hold it, with its time and the last of them.
// A survey's rejections get their ids in turn, so its holders are those that have that time, and
// whose id is no higher. Withdrawing one ends its hold, with nothing more to write.
import error
import sql { Row }
import server/db { Tx }
import ./access { Navigator, Turn, rejected_times }
import ./coverage { Placed }
import ./readings { Channel, NumberedShot, ReadingId, ShotNumber }

// This has to come before the pass is deleted, along with its shots.
pub fn hold_shots(edit tx: Tx, navigator: Navigator, turn: Turn, pass: Int, name: Str) {
  tx.execute("""
    insert into {access.held_shots_to_add(navigator, turn)} (
      survey_id, pass_name, number, fired_at, last_holder)
    select {turn.survey}, {name}, shot.number, shot.fired_at, holders.last
    from {access.shots_to_load(navigator, turn, pass)},
    lateral (
      select max(rejection.id) as last from {access.rejections(turn.survey)}
      where {rejected_times} @> shot.fired_at) holders
    where holders.last is not null
    on conflict (survey_id, pass_name, number, fired_at) do update
      set last_holder = excluded.last_holder
    """)
}

// ## The check of an upload
// It's one statement, so that an upload's shots go to the database once. Each step below is a
// subquery of the next. A set of channels is an int4multirange, which Stet only knows as text.

data HeldReading is Row { number: ShotNumber, channel: Channel, holder: Int }

// Fails if one of the readings is of a held shot, on a channel of its holder's, and isn't in any
// rejected stretch. `shots` has their numbers, or is empty if they have none.
pub fn refuse_held(edit tx: Tx, turn: Turn, name: Str, shots: [NumberedShot], added: [Placed]) {
  if shots.is_empty() or added.is_empty() { return }

  number_at = Map.of(shots, shot => (shot.fired_at, shot.number))
  ids = added.map(placed => placed.reading.id)
  numbers = ids.map(id => number_at.get(id.fired_at) else panic("each reading has a shot"))

  held = with_holds(turn.survey, name, numbers, by_shot(ids, numbers))
  judged: sql.Rows<JudgedShot> = coverage.with_rejected_channels(turn.survey, held)
  found = tx.one<HeldReading>(first_held_reading(turn.survey, judged)) else return
  fail error.conflict(
    "Shot {found.number} had channel {found.channel} rejected, by rejection {found.holder}. Quality staff must reject the corrected stretch, or withdraw the old one.",
    code: "was_rejected",
  )
}

data SentShot is Row { number: Int?, fired_at: Moment?, channels: Text? }

// Each shot that the upload adds to, with the channels that it adds. `numbers[i]` is of `ids[i]`.
fn by_shot(ids: [ReadingId], numbers: [ShotNumber]) -> sql.Rows<SentShot> {
  """
    select number, fired_at, range_agg(int4range(channel, channel, '[]')) as channels
    from unnest(
      {numbers}::integer[],
      {ids.map(id => id.fired_at)}::timestamptz[],
      {ids.map(id => id.channel)}::integer[]
    ) as echo (number, fired_at, channel)
    group by number, fired_at
    """
}

data HeldShot is Row { sent: SentShot, held_at: Moment?, last_holder: Int? }

// Pairs each shot with each time at which its number is held, under this pass's name.
//
// Postgres may not know yet that a removal has just added many held shots. With a full join, which
// the `offset` keeps as it is, it can't choose to compare every pair. The rows that have only one
// side are dropped afterwards.
fn with_holds(
  survey: Int,
  name: Str,
  numbers: [ShotNumber],
  shots: sql.Rows<SentShot>,
) -> sql.Rows<HeldShot> {
  """
    select * from (
      select sent.*, held.fired_at as held_at, held.last_holder
      from (select * from {shots}) sent
      full join (
        select * from {access.held_shots(survey)}
        where pass_name = {name} and number between {numbers.min()} and {numbers.max()}) held
      on held.number = sent.number offset 0) paired
    where paired.number is not null and paired.held_at is not null
    """
}

data JudgedShot is Row { shot: HeldShot, rejected_channels: Text? }

// Takes away the channels that are rejected at a shot's new time, and looks for a holder that has
// one of the rest. It gives the lowest such shot, its first such holder, and their lowest channel.
// The `offset` makes Postgres subtract once for each shot, and not again for each rejection.
fn first_held_reading(survey: Int, shots: sql.Rows<JudgedShot>) -> sql.Statement<HeldReading> {
  """
    select shot.number, lower(unrejected.channels * holder.channels) as channel, holder.id as holder
    from (select * from {shots}) shot,
    lateral (
      select shot.channels - coalesce(shot.rejected_channels, int4multirange()) as channels
      offset 0) unrejected,
    lateral (
      select id, int4multirange(int4range(first_channel, last_channel, '[]')) as channels
      from {access.rejections(survey)}
      where {rejected_times} @> shot.held_at and id <= shot.last_holder
        and int4range(first_channel, last_channel, '[]') && unrejected.channels
      order by id limit 1) holder
    order by shot.number limit 1
    """
}
