// Adding a survey, and reading it back.
import server/scenarios { anonymous }
import /src/main { with_server }
import ./helpers/layouts { Counts, Layout, troll }
import ./helpers/people { add_account, admin }

with main

test "the admin adds a survey, once for each name" {
  with_server(() => {
    expect anonymous().post("/surveys", troll.body()).status() == 401
    added = admin().post("/surveys", troll.body())
    expect added.status() == 201 and added.int_at("required.near") == 2
    expect admin().post("/surveys", troll.body()).text_at("code") == "name_taken"
  })
}

test "the crew can read a survey, and can't add one" {
  with_server(() => {
    nils = add_account("nils", :navigator)
    expect nils.post("/surveys", troll.body()).status() == 403
    added = admin().post("/surveys", troll.body())
    id = added.int_at("id")
    expect nils.get("/surveys/{id}").body == added.body
    expect nils.get("/surveys").text_at("items.0.name") == "Troll"
    expect nils.get("/surveys/{id + 1}").status() == 404
  })
}

test "a survey that makes no sense is refused" {
  with_server(() => {
    for bad in [
      Layout { ..troll, cell_width: 0 },
      Layout { ..troll, cell_width: 25.0001 },
      Layout { ..troll, columns: 0 },
      Layout { ..troll, columns: 1_333_334 },
      Layout { ..troll, far_from: 2000 },
      Layout { ..troll, required: Counts { ..troll.required, near: -1 } },
      Layout { ..troll, required: Counts { ..troll.required, near: 65_536 } },
      Layout { ..troll, name: "Tr\u{0}ll" },
    ] {
      expect admin().post("/surveys", bad.body()).status() == 400
    }
  })
}
