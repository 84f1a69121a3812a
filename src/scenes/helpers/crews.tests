// A navigator and one of the quality staff, and the calls that they make about one survey.
import json { Json }
import server/scenarios { Reply, TestClient }
import ./layouts { Counts, Layout }
import ./people { add_account, admin }
import ./shots { Shot, rejection_body, upload_body }

pub data Crew { navigator: TestClient, quality: TestClient, survey: Int }

// Returns the new survey's id.
pub fn add_survey(layout: Layout) -> Int {
  added = admin().post("/surveys", layout.body())
  expect added.status() == 201 and added.json_at("required") == json.encode(layout.required)
  added.int_at("id")
}

// Adds a survey, and its crew as accounts 2 and 3.
pub fn set_up(layout: Layout) -> Crew {
  Crew {
    survey: add_survey(layout),
    navigator: add_account("nils", :navigator),
    quality: add_account("kari", :quality),
  }
}

// The same people, on another survey.
pub fn Crew.on(self, survey: Int) -> Crew { Crew { ..self, survey } }

pub const no_such_survey = 999

pub fn Crew.path(self, rest: Str) -> Text { "/surveys/{@survey}/{rest}" }

pub fn Crew.get(self, rest: Str) -> Reply { @quality.get(@path(rest)) }

// ## Changes

pub fn Crew.load(self, name: Str, shots: [Shot]) -> Reply {
  @navigator.post(@path("passes"), upload_body(name, shots))
}

pub fn Crew.remove(self, pass: Int) -> Reply { @navigator.delete(@path("passes/{pass}")) }

pub fn Crew.reject(self, first: Str, last: Str, channels: (Int, Int)? = none) -> Reply {
  @quality.post(@path("rejections"), rejection_body(first, last, channels))
}

pub fn Crew.withdraw(self, rejection: Int) -> Reply {
  @quality.delete(@path("rejections/{rejection}"))
}

pub fn added_and_repeated(receipt: Reply) -> (Int, Int) {
  (receipt.int_at("added"), receipt.int_at("repeated"))
}

pub fn conflict_code(reply: Reply) -> Text {
  expect reply.status() == 409
  reply.text_at("code")
}

// The message of an upload that was refused for a held shot.
pub fn was_rejected(reply: Reply) -> Text {
  expect conflict_code(reply) == "was_rejected"
  reply.text_at("error")
}

pub fn held_message(number: Int, channel: Int, rejection: Int) -> Text {
  "Shot {number} had channel {channel} rejected, by rejection {rejection}. "
    + "Quality staff must reject the corrected stretch, or withdraw the old one."
}

// ## Reports

pub data SeenCell is Json { column: Int, row: Int, accepted: Counts }

// The cells that have any accepted readings, row by row. The admin asks, since a scene may have
// revoked the crew's tokens.
pub fn Crew.covered(self) -> List<SeenCell> {
  cells = json.decode<List<SeenCell>>(admin().get(@path("cells")).json_at("items"))
  cells.filter(cell => cell.accepted != Counts {})
}

// What `covered` returns once Troll has `line_one`.
pub const line_one_covers: List<SeenCell> = [
  SeenCell { column: 0, row: 0, accepted: Counts { near: 1, middle: 1, far: 1 } },
  SeenCell { column: 1, row: 0, accepted: Counts { near: 1 } },
]

const usual_vessel: Str = "knots=5&turn_minutes=90&swath=200&near=1&middle=1&far=1"

// A vessel that fills a row of Troll, or two of its columns, in one pass.
pub const small_vessel: Str = "turn_minutes=10&swath=50&near=2"

// `query` adds to the usual vessel's values. Of two with the same name, only the later is sent.
pub fn Crew.plan_path(self, query: Str) -> Text {
  values = "{usual_vessel}&{query}".split('&').map(value => Text(value))
  by_name = Map.of(values, value => (Text(value.cut('=').0), copy value))
  @path("proposals?{by_name.values().join("&")}")
}

pub fn Crew.plan(self, query: Str) -> Reply { @navigator.get(@plan_path(query)) }

// The survey's figure, on which the patches, a later page of them and the proposals have to agree.
pub fn Crew.percent_complete(self) -> Text {
  percent = @plan("").json_at("percent_complete")
  for page in ["patches", "patches?skip=5", "patches?limit=1"] {
    expect @get(page).json_at("percent_complete") == percent
  }

  percent
}
