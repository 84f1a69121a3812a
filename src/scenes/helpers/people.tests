// Clients who are signed in.
import json
import server/scenarios { TestClient, as_user }
import /src/access { Role }
import /src/main { admin_token }

pub fn with_token(name: Str, token: Str) -> TestClient {
  as_user(name).with_header("authorization", "Bearer {token}")
}

pub fn admin() -> TestClient { with_token("admin", admin_token) }

pub fn account_body(name: Str, role: Role) -> Text {
  json.object().put("name", name).put("role", role).finish()
}

// Gives an account a new token, and returns a client who has it.
pub fn issue_token(name: Str, account: Int) -> TestClient {
  with_token(name, admin().post("/accounts/{account}/token", "").text_at("token"))
}

pub fn add_account(name: Str, role: Role) -> TestClient {
  issue_token(name, admin().post("/accounts", account_body(name, role)).int_at("id"))
}
