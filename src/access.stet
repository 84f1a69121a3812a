// Who is calling, and which tables they may change. A statement takes each table from one of these
// functions.
import error
import json { Json }
import keys
import sql { Row }
import server/auth
import server/db { Tx }
import server/http { SignedIn, Staff }
import server/marks
import server/slots
import server/tables
import server/verbs { NoDatabase }

// ## Callers

// The library knows a role by its number, and `admin` is what it calls staff.
pub type Role = navigator | quality | admin
pub Role is Json
pub Role is Row

// The account that ADMIN_TOKEN signs in as. The migration that creates the accounts adds it.
pub const admin_id = 1

// Whose token a request came with. The admin's token from the settings has no stored hash.
pub type Bearer { pub readonly account: Int, token_hash: [u8; 32]? }

fn account_id(bearer: Bearer) -> Text { "{bearer.account}" }

data TokenOwner is Row { id: Int, role: Role }

// The admin's token is a setting. Every other is stored, as its hash.
pub fn sign_in(request: http.SignInRequest, admin_token: keys.Key) -> auth.SignIn<Bearer> {
  proof = auth.verify_key("ADMIN_TOKEN", request.bearer(), admin_token) catch e {
    return auth.key_unavailable(e)
  }

  if proof is not none {
    admin = Bearer { account: admin_id, token_hash: none }
    return auth.by_proof_lookup_with_id(proof, _ => :found(admin, Int(Role.admin)), account_id)
  }

  auth.by_hash_with_id(request.bearer(), find_bearer, account_id)
}

fn find_bearer(take hash: [u8; 32]) -> auth.LookupResult<Bearer> {
  owner = Accounts.whole().find_by_token<TokenOwner>("token_hash", hash) else return :unknown
  :found(Bearer { account: owner.id, token_hash: hash }, Int(owner.role))
}

// A token may have ended since its request signed in, and then this fails. Otherwise it can't be
// revoked or replaced until the commit. With a shared lock, a stream of writes could keep a
// revocation waiting for good.
fn hold_token(edit tx: Tx, bearer: Bearer) {
  hash = bearer.token_hash else return
  _ = tx.one<Int>("select id from {Accounts.rows()} where token_hash = {hash} for no key update")
    else fail error.new(401, "That token was revoked or replaced.", code: "token_ended")
}

// An admin whose token is held by the route's transaction.
pub check Admin {}

pub Admin is verbs.Caller<Bearer> {
  checks = ["admin"]
  fn admit(take by: Staff<Bearer>, _given: (), edit tx: Tx) -> Admin {
    hold_token(edit tx, by.id)
    Admin {}
  }
}

pub check Navigator { pub readonly bearer: Bearer }

pub Navigator is verbs.Caller<Bearer> {
  checks = ["navigator"]
  fn admit(take by: SignedIn<Bearer>, _given: (), edit _tx: NoDatabase) -> Navigator {
    claim succeeds == (by.role == Int(Role.navigator))

    if by.role != Int(Role.navigator) { fail error.forbidden() }
    Navigator { bearer: by.id }
  }
}

pub check Quality { pub readonly bearer: Bearer }

pub Quality is verbs.Caller<Bearer> {
  checks = ["quality"]
  fn admit(take by: SignedIn<Bearer>, _given: (), edit _tx: NoDatabase) -> Quality {
    claim succeeds == (by.role == Int(Role.quality))

    if by.role != Int(Role.quality) { fail error.forbidden() }
    Quality { bearer: by.id }
  }
}

// ## Turns

// Transactions run at read committed, so the changes to a survey's data have to take turns. Each
// table that holds such data can only be written with a Turn.
pub check Turn { pub readonly survey: Int }

// Runs `change` as one transaction, after the survey's earlier changes. It queues here first, so
// that however many are waiting, a survey takes only one of this server's database connections.
pub inline fn in_turn<R>(survey: Int, bearer: Bearer, change: Change<R>) -> R {
  slots.run_when_free("survey {survey}", () => 1, forever, () => {
    db.transaction(tx => {
      turn = take_turn(edit tx, survey)
      outcome = change(edit tx, turn)
      hold_token(edit tx, bearer)  // This comes last, so that a revocation needn't wait for long.
      outcome
    })
  }) else fail error.new(503, code: "busy")
}

pub type Change<R> = pure fn(edit Tx, Turn) -> R fails error.Error allowing marks.InTx

// Waits for other servers' changes to the survey, and holds them off until the commit.
fn take_turn(edit tx: Tx, survey: Int) -> Turn {
  _ = error.found(tx.one<Int>("select id from {Surveys.rows()} where id = {survey} for update"))
  Turn { survey }
}

// ## Tables
// The whole crew works on the same surveys, so no row has an owner.

pub type Accounts {}
Accounts is tables.Shared { name = "account" }

pub fn accounts(_: Staff<Bearer>) -> sql.Rows<Accounts> { Accounts.rows().read_only() }

pub fn accounts_to_change(_: Admin) -> sql.Writable<Accounts, sql.Everyone> { Accounts.rows() }

pub type Surveys {}
Surveys is tables.Shared { name = "survey" }

pub fn surveys() -> sql.Rows<Surveys> { Surveys.rows().read_only() }

pub fn surveys_to_add(_: Admin) -> sql.Writable<Surveys, sql.Everyone> { Surveys.rows() }

pub type Passes {}
Passes is tables.Shared { name = "pass" }

pub fn passes(survey: Int) -> sql.Rows<Passes> {
  Passes.rows().where("survey_id = {survey}").read_only()
}

pub fn passes_to_load(_: Navigator, turn: Turn) -> sql.Writable<Passes, sql.Everyone> {
  Passes.rows().where("survey_id = {turn.survey}")
}

pub type Shots {}
Shots is tables.Shared { name = "shot" }

pub fn shots_to_load(_: Navigator, _: Turn, pass: Int) -> sql.Writable<Shots, sql.Everyone> {
  Shots.rows().where("pass_id = {pass}")
}

pub type HeldShots {}
HeldShots is tables.Shared { name = "held_shot" }

pub fn held_shots(survey: Int) -> sql.Rows<HeldShots> {
  HeldShots.rows().where("survey_id = {survey}").read_only()
}

pub fn held_shots_to_add(_: Navigator, turn: Turn) -> sql.Writable<HeldShots, sql.Everyone> {
  HeldShots.rows().where("survey_id = {turn.survey}")
}

pub type Readings {}
Readings is tables.Shared { name = "reading" }

pub fn readings(survey: Int) -> sql.Rows<Readings> {
  Readings.rows().where("survey_id = {survey}").read_only()
}

pub fn readings_to_load(_: Navigator, turn: Turn) -> sql.Writable<Readings, sql.Everyone> {
  Readings.rows().where("survey_id = {turn.survey}")
}

pub type Rejections {}
Rejections is tables.Shared { name = "rejection" }

// Only the index by survey and time can answer this. Given `survey_id = …`, Postgres may go through
// all of the survey's rejections for each shot.
pub fn rejections(survey: Int) -> sql.Rows<Rejections> {
  Rejections.rows().where("survey_key(survey_id) @> {survey}::bigint").read_only()
}

// A rejection's times, to test as `{rejected_times} @> time`. This has to be just what the index
// rejection_by_survey_and_time has. With another form, such as `between`, Postgres would again go
// through all of the survey's rejections for each shot.
pub const rejected_times: Sql = "tstzrange(rejection.first_shot, rejection.last_shot, '[]')"

pub fn rejections_to_change(_: Quality, turn: Turn) -> sql.Writable<Rejections, sql.Everyone> {
  Rejections.rows().where("survey_id = {turn.survey}")
}

pub type Coverage {}
Coverage is tables.Shared { name = "coverage" }

pub fn coverage(survey: Int) -> sql.Rows<Coverage> {
  Coverage.rows().where("survey_id = {survey}").read_only()
}

pub fn coverage_to_change(turn: Turn) -> sql.Writable<Coverage, sql.Everyone> {
  Coverage.rows().where("survey_id = {turn.survey}")
}
