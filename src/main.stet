// Finds the holes in a seabed survey, and ranks the extra passes that would fill them. Any number
// of copies can share the database. NOTES.md lists the rules that must always hold.

import cores
import keys
import settings
import system
import server/config
import server/db { Db }
import server/http
import server/slots { SlotTable, Slots }
import ./access { Bearer, Role }
import ./accounts
import ./coverage
import ./database
import ./holds
import ./passes
import ./queries
import ./rejections
import ./reports
import ./surveys
import ./uploads

// Only these functions write to the database. Those of coverage keep the counts in step with the
// readings and the rejections, and the others mustn't write to any of those three tables.
claim never uses Db.write except [
  coverage.add_readings,
  coverage.remove_readings,
  coverage.reject,
  coverage.withdraw,
  holds.hold_shots,
  uploads.find_or_add,
  uploads.save_numbers,
  passes.delete_pass,
  surveys.add_survey,
  accounts.add_account,
  accounts.replace_token,
  accounts.revoke_token,
]

// A change to a survey's data waits for that survey's lock in the same transaction.
claim before coverage.adjust(_, turn, _, _) inside db.transaction {
  access.take_turn(_, turn.survey) returned _
}

// A pass's shot numbers are never lost before its rejections have held them.
claim before passes.delete_pass(_, _, turn, pass) inside db.transaction {
  holds.hold_shots(_, _, turn, pass, _) returned _
}

fn add_routes(edit router: http.Router<Bearer>) {
  // Whatever a write adds has a unique key of its own, so a repeat needs no idempotency key.
  router.ignore_idempotency_keys()
  accounts.add_routes(edit router)
  surveys.add_routes(edit router)
  uploads.add_routes(edit router)
  passes.add_routes(edit router)
  rejections.add_routes(edit router)
  reports.add_routes(edit router)
  router.health("/healthz", () => true)
}

const query_names = accounts.query_names
  + surveys.query_names
  + passes.query_names
  + rejections.query_names
  + reports.query_names

// HOSTS lists the names that the server answers to, and DATABASE_URL names the database.
fn main() {
  system.private_file_modes()  // so that this machine's other users can't read what it saves
  host = settings.host("HOST") else "127.0.0.1"
  port = settings.port("PORT") else 8080
  admin_token = Keys.get("ADMIN_TOKEN") else fail config.invalid("ADMIN_TOKEN", "it isn't set")
  if not keys.has_min_size(admin_token, 16) {
    fail config.invalid("ADMIN_TOKEN", "it's under 16 bytes, so it could be guessed")
  }

  http_config = http.Config { max_body: 65_536, staff_role: Int(Role.admin) }

  // Check the settings first, since a migration can't be undone.
  http_config.validate(host)

  // Large uploads to the same cells would keep undoing each other if they were serializable, so
  // they wait for a lock instead (access.Turn).
  var opened = db.open_from_settings(db.all_read_committed())
  opened.migrate<database.Migrations>()

  // Up to four cores serve requests. They share what's created above, and the database's
  // connections. Each has its own copy of anything that's created inside this call
  // (`stet doc SERVICE.cores`).
  with Slots = SlotTable.new() {
    cores.each(config.core_count(port), _ => {
      with Db = opened {
        http.serve(
          host,
          port,
          http_config,
          request => access.sign_in(request, admin_token),
          http.json_errors,
          add_routes,
          order: queries.KnownNamesOnly { listed: query_names },
        )
      }
    })
  }
}
