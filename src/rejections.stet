// Quality staff reject noisy stretches, and can withdraw a rejection.
import error
import json { Json }
import sql
import server/db { Page }
import server/http { Created, SignedIn }
import server/owned
import server/row
import server/verbs { Verbs }
import ./access { Bearer, Quality }
import ./coverage { Rejection }
import ./queries
import ./readings { Stretch }
import ./surveys

pub fn add_routes(edit router: http.Router<Bearer>) {
  router.with(http.Options { time_limit: 5m }, group => {
    group.write("POST /surveys/:survey/rejections", reject)
    group.write("DELETE /surveys/:survey/rejections/:id", withdraw)
  })

  router.read("GET /surveys/:survey/rejections", list_rejections)
}

pub const query_names: List<queries.Taken> = [
  queries.taken_by<Paging>("GET /surveys/:survey/rejections"),
]

type Paging = owned.Wanted<100>

type Reason = Text where 1 <= it.char_count() <= 1000
data NewRejection is Json { stretch: Stretch, reason: Reason }

// `readings` is how many the stretch has so far, which shows up a mistyped time.
data Receipt is Json { rejection: Rejection, readings: Int }

fn reject(staff: Quality, survey: Int, new: NewRejection) -> Created<Receipt> {
  access.in_turn(survey, staff.bearer, (tx, turn) => {
    // Count first. A saved rejection refers to its account, whose token can't end until the commit.
    within = coverage.stored(survey, :in_stretch(new.stretch))
    count = row.required(tx.one<Int>("select count(*) from {within}"))
    rejection = coverage.reject(edit tx, staff, turn, new.stretch, new.reason)
      else fail error.conflict("That stretch is rejected already.", code: "already_rejected")

    Created(Receipt { rejection, readings: count })
  })
}

fn withdraw(staff: Quality, survey: Int, id: Int) {
  access.in_turn(survey, staff.bearer, (tx, turn) => coverage.withdraw(edit tx, staff, turn, id))
}

fn list_rejections(_: SignedIn<Bearer>, survey: Int, paging: Paging) -> Page<Rejection> {
  // The `offset` makes Postgres find this survey's first, and not go through every survey's by id.
  own: sql.Rows<Rejection> = "select * from {access.rejections(surveys.find(survey).id)} offset 0"
  db.page<Rejection>(own, "id", paging.page())
}
