// Quality staff reject noisy stretches, and can withdraw a rejection.
import error
import json { Json }
import sql { Row }
import server/db { Page, Tx }
import server/http { Created, SignedIn }
import server/owned
import server/row
import server/verbs { Verbs }
import ./access { Quality }
import ./coverage { Placed }
import ./readings { Channel, max_channel }
import ./surveys

pub fn add_routes(edit router: http.Router<Text>) {
  router.with(http.Options { time_limit: 5m }, group => {
    group.change("POST /surveys/:survey/rejections", reject)
    group.change("DELETE /surveys/:survey/rejections/:id", withdraw)
  })

  router.read("GET /surveys/:survey/rejections", list_rejections)
}

// What some channels recorded over some time. It includes both ends of each.
data Stretch is Json, Row {
  first_shot: Moment,
  last_shot: Moment,
  first_channel: Channel = 1,
  last_channel: Channel = max_channel,
} where first_shot <= last_shot and first_channel <= last_channel, "can't end before it begins"

type Reason = Text where 1 <= it.char_count() <= 1000
data NewRejection is Json { stretch: Stretch, reason: Reason }
data Rejection is Json, Row { id: Int, stretch: Stretch, reason: Text, rejected_by: Int }

// `readings` is how many the stretch has so far, which shows up a mistyped time.
data Receipt is Json { rejection: Rejection, readings: Int }

fn reject(staff: Quality, edit tx: Tx, survey: Int, new: NewRejection) -> Created<Receipt> {
  turn = access.take_turn(edit tx, survey)
  NewRejection { stretch, reason } = new

  // This has to come first, while these readings are still accepted.
  coverage.subtract(edit tx, turn, readings_in(survey, stretch))
  rejection = tx.execute_one<Rejection>("""
    insert into {access.rejections_to_change(staff, turn)} (
      survey_id, first_shot, last_shot, first_channel, last_channel, reason, rejected_by)
    values (
      {survey}, {stretch.first_shot}, {stretch.last_shot}, {stretch.first_channel},
      {stretch.last_channel}, {reason}, {staff.account})
    on conflict (survey_id, first_shot, last_shot, first_channel, last_channel) do nothing
    returning *
    """)
    else fail error.conflict("That stretch is rejected already.", code: "already_rejected")

  count = row.required(tx.one<Int>("select count(*) from {readings_in(survey, stretch)}"))
  Created(Receipt { rejection, readings: count })
}

// A reading that's also in another rejected stretch stays out.
fn withdraw(staff: Quality, edit tx: Tx, survey: Int, id: Int) {
  turn = access.take_turn(edit tx, survey)
  stretch = error.found(
    tx.execute_one<Stretch>(
      "delete from {access.rejections_to_change(staff, turn)} where id = {id} returning *"
    )
  )
  coverage.add(edit tx, turn, readings_in(survey, stretch))
}

fn readings_in(survey: Int, stretch: Stretch) -> sql.Rows<Placed> {
  """
    select * from {access.readings(survey)}
    where fired_at between {stretch.first_shot} and {stretch.last_shot}
      and channel between {stretch.first_channel} and {stretch.last_channel}
    """
}

fn list_rejections(_: SignedIn<Text>, survey: Int, paging: owned.Wanted<100>) -> Page<Rejection> {
  db.page<Rejection>(access.rejections(surveys.find(survey).id), "id", paging.page())
}
