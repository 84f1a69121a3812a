// Who is calling, and which tables they may change. A statement takes each table from one of these
// functions.
import keys
import sql
import server/auth
import server/http { Staff }
import server/tables

// ## Callers

// The library knows a role by its number, and `admin` is what it calls staff.
pub type Role = navigator | quality | admin

const admin_id: Str = "1"

// The admin's token is a setting.
pub fn sign_in(request: http.SignInRequest, admin_token: keys.Key) -> auth.SignIn<Text> {
  proof = auth.verify_key("ADMIN_TOKEN", request.bearer(), admin_token) catch e {
    return auth.key_unavailable(e)
  }

  auth.by_proof_lookup(proof, _ => :found(copy admin_id, Int(Role.admin)))
}

// ## Tables
// The whole crew works on the same surveys, so no row has an owner.

pub type Surveys {}
Surveys is tables.Shared { name = "survey" }

pub fn surveys_to_add(_: Staff<Text>) -> sql.Writable<Surveys, sql.Everyone> { Surveys.rows() }
