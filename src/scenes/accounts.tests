// Accounts, and their tokens.
import server/scenarios { TestClient, anonymous, start }
import /src/access { Role }
import /src/main { with_server }
import ./helpers/people { account_body, add_account, admin, issue_token, with_token }

with main

test "only the admin hands out tokens, and a replaced or revoked one stops working" {
  with_server(() => {
    (nils, kari) = (add_account("nils", :navigator), add_account("kari", :quality))
    expect admin().get("/accounts").text_at("items.2.role") == "quality"
    expect admin().post("/accounts", account_body("nils", :quality)).status() == 409
    for crew in [nils, kari] {
      expect crew.get("/surveys").status() == 200
      expect crew.get("/accounts").status() == 403
      expect crew.post("/accounts", account_body("eve", :admin)).status() == 403
      expect crew.post("/accounts/1/token", "").status() == 403
      expect crew.delete("/accounts/2/token").status() == 403
    }

    expect admin().post("/accounts/2/token", "").status() == 201
    expect admin().delete("/accounts/3/token").status() == 204
    for stranger in [nils, kari, anonymous()] { expect stranger.get("/surveys").status() == 401 }
  })
}

test "revoking account 1's token ends the issued one, and says that ADMIN_TOKEN still works" {
  with_server(() => {
    _ = (add_account("nils", :navigator), add_account("kari", :quality))
    issued = issue_token("issued", 1)
    expect issued.get("/accounts").status() == 200
    for _ in 0..2 {
      revoked = admin().delete("/accounts/1/token")
      expect revoked.status() == 200
      expect revoked.body == `{"admin_token_still_works":true}`
    }

    expect issued.get("/accounts").status() == 401 and admin().get("/accounts").status() == 200
    expect admin().delete("/accounts/3/token").status() == 204
    expect admin().delete("/accounts/4/token").status() == 404
  })
}

test "a revocation gets 204 just when nothing is left that signs in as that account" {
  with_server(() => {
    for role in Role.all { _ = add_account("some {role.name}", role) }
    revoker = add_account("revoker", :admin)
    var clients: List<(Int, TestClient)> = [(1, admin())]
    for account in 1..=Role.all.size + 1 {
      for caller in [admin(), revoker] {
        clients.push((account, issue_token("holder {clients.size}", account)))
        reply = caller.delete("/accounts/{account}/token")
        can_sign_in =
          clients.any(((id, client)) => id == account and client.get("/surveys").status() != 401)
        expect reply.status() == if can_sign_in { 200 } else { 204 }
        expect reply.contains("still_works") == can_sign_in
      }
    }
  })
}

test "ADMIN_TOKEN is changed by a restart, which leaves issued tokens working" {
  with_server(() => {
    ada = add_account("ada", :admin)
    new_token = "the admin's token after a leak"
    Keys.put("ADMIN_TOKEN", new_token.bytes)
    start([])
    expect admin().get("/accounts").status() == 401
    for client in [with_token("new", new_token), ada] {
      expect client.get("/accounts").status() == 200
    }
  })
}
