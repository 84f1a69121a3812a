// The admin adds accounts, and hands out their tokens.
import error
import json { Json }
import sql { Row }
import server/auth
import server/db { Page, Tx }
import server/http { Created, Staff }
import server/owned
import server/verbs { Verbs }
import ./access { Admin, Bearer, Role }
import ./names { Name }
import ./queries

pub fn add_routes(edit router: http.Router<Bearer>) {
  router.read("GET /accounts", list_accounts)
  router.change("POST /accounts", add_account)
  router.change("POST /accounts/:id/token", replace_token)
  router.change("DELETE /accounts/:id/token", revoke_token)
}

pub const query_names: List<queries.Taken> = [queries.taken_by<Paging>("GET /accounts")]

type Paging = owned.Wanted<100>

data NewAccount is Json { name: Name, role: Role }
data Account is Json, Row { id: Int, name: Text, role: Role }

fn list_accounts(admin: Staff<Bearer>, paging: Paging) -> Page<Account> {
  db.page<Account>(access.accounts(admin), "id", paging.page())
}

fn add_account(admin: Admin, edit tx: Tx, new: NewAccount) -> Created<Account> {
  added = tx.execute_one<Account>("""
    insert into {access.accounts_to_change(admin)} (name, role) values ({new.name}, {new.role})
    on conflict (name) do nothing returning *
    """)
  Created(added else fail error.conflict("An account has that name already.", code: "name_taken"))
}

// The account's last token stops working.
fn replace_token(admin: Admin, edit tx: Tx, id: Int) -> http.Response {
  token = auth.new_token()
  tx.must_change(
    "update {access.accounts_to_change(admin)} set token_hash = {token.hash} where id = {id}"
  )
  http.json_with_token(201, "token", token)
}

// This only ends a token that was issued. ADMIN_TOKEN is a setting.
fn revoke_token(admin: Admin, edit tx: Tx, id: Int) -> http.Response {
  tx.must_change("update {access.accounts_to_change(admin)} set token_hash = null where id = {id}")
  if id == access.admin_id {
    http.json(200, `{"admin_token_still_works":true}`)
  } else {
    http.empty(204)
  }
}
