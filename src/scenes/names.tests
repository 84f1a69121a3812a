// What a survey, an account or a pass may be called.
import sql
import server/scenarios { Reply, anonymous }
import /src/database
import /src/main { with_old_database, with_server }
import ./helpers/crews { Crew, line_one_covers, set_up }
import ./helpers/layouts { Layout, troll }
import ./helpers/people { account_body, admin, issue_token }
import ./helpers/shots { at, line_one, shot }

with main

fn post_survey(name: Str) -> Reply { admin().post("/surveys", Layout { ..troll, name }.body()) }

fn post_account(name: Str) -> Reply { admin().post("/accounts", account_body(name, :quality)) }

test "a name can't be blank, or have a space at either end" {
  with_server(() => {
    crew = set_up(troll)
    expect post_survey(" ").status() == 400
    expect post_account("nils ").status() == 400
    expect crew.load(" L702", line_one).status() == 400
    expect post_survey("\t").status() == 400
    expect post_survey("Troll West").status() == 201
  })
}

test "a survey, an account or a pass keeps the name that it's given, unless an end of it is blank" {
  with_server(() => {
    crew = set_up(troll)
    blanks = [" ", "\t", "\r", "\n"]
    var second = 0

    // Other kinds of space are allowed anywhere.
    for letter in blanks[..] + ["å", "\u{b}", "\u{c}", "\u{a0}"] {
      for name in [letter, "{letter}a", "a{letter}", "a{letter}a"] {
        second += 1
        is_allowed = name == "a{letter}a" or not blanks.has(letter)
        for (reply, path) in [
          (post_survey(name), "name"),
          (post_account(name), "name"),
          (crew.load(name, [shot(at(1s * second))]), "pass.name"),
        ] {
          if is_allowed {
            expect reply.text_at(path) == name
          } else {
            expect reply.status() == 400 and reply.text_at("field") == "name"
          }
        }
      }
    }
  })
}

test "an empty or a long name is refused for its length" {
  with_server(() => {
    expect post_account("å".repeat(100)).status() == 201
    for name in ["", "å".repeat(101)] {
      expect post_account(name).text_at("error") == "name: must have 1 to 100 characters"
    }
  })
}

test "names that were stored with blank ends still work, except in an upload" {
  old_rows: Sql = """
    insert into account (name, role) values ('nils ', 'navigator');
    insert into survey values (default, ' ', 1000, -50, 25, 50, 4, 3, 2000, 4000, 2, 1, 1);
    insert into pass values (default, 1, ' L1');
    insert into reading values (1, '2027-01-07T00:00:00Z', 1, 1, 0, 0, 'near', 1012.5, -25, 100);
    insert into coverage values (1, 0, 0, 1, 0, 0)
    """
  with_old_database(database.Migrations.steps, old_rows, () => {
    nils = issue_token("nils", 2)
    crew = Crew { navigator: nils, quality: anonymous(), survey: 1 }
    expect admin().get("/accounts").text_at("items.1.name") == "nils "
    expect nils.get("/surveys").text_at("items.0.name") == " "
    expect nils.get("/surveys/1/passes").text_at("items.0.name") == " L1"
    expect nils.get("/surveys/1/passes/1").int_at("accepted") == 1
    expect crew.load(" L1", line_one).status() == 400
    expect crew.remove(1).status() == 204
    expect crew.load("L1", line_one).status() == 200 and crew.covered() == line_one_covers
  })
}
