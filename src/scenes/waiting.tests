// Calls that have to wait for a lock, and what goes on meanwhile.
import tasks
import server/db { Db }
import server/scenarios { wait }
import server/test_db
import /src/main { with_server }
import ./helpers/crews { Crew, add_survey, added_and_repeated, line_one_covers, set_up }
import ./helpers/layouts { oseberg, troll }
import ./helpers/people { account_body, add_account, admin }
import ./helpers/routes { call_for_each_route }
import ./helpers/shots { at, line_one, shot }
import ./helpers/tables { rows_without_tokens }

with main

type Lock = first_survey | readings | accounts | revoking_tokens | replacing_tokens

// Runs `scene` a second after `lock` is taken. That's held for `time`, as it would be by a slow
// change in another copy of the server.
fn while_locked(lock: Lock, time: Duration, scene: concurrent fn()) {
  with db.Pool = db.new_pool(), Db = test_db.of_scene() {
    _ = tasks.all(
      () => db.bulk_transaction(tx => {
        match lock {
          // Unlike `for update`, this doesn't hold up a write that only refers to the survey.
          :first_survey => tx.execute("select id from survey order by id limit 1 for no key update")
          :readings => tx.execute("lock table reading")
          :accounts => tx.execute("select id from account for share")
          :revoking_tokens | :replacing_tokens => {
            tx.execute("lock table account, survey in exclusive mode")
            tx.execute("""
              update account
              set token_hash = case when {lock is :replacing_tokens} then sha256(token_hash) end
              """)
          }
        }

        _ = tx.one<Int>("select 1")  // A write is only sent with the next read.
        _ = tasks.sleep(time)
      }),
      () => {
        wait(1s)
        scene()
      },
    )
  }
}

test "uploads that wait for one survey don't hold up the admin, or another survey" {
  with_server(() => {
    crew = set_up(troll)
    elsewhere = crew.on(add_survey(oseberg))
    while_locked(:first_survey, 50s, () => {
      (pieces, _) = tasks.all(
        () => tasks.map_index(20, i => crew.load("L1", [shot(at(1s * i))])),
        () => {
          wait(1s)
          expect admin().delete("/accounts/3/token").status() == 204
          expect elsewhere.load("L1", line_one).status() == 200
          expect elsewhere.covered() == line_one_covers and crew.covered().is_empty()
        },
      )
      expect pieces.sum(piece => piece.int_at("added")) == 20
    })
  })
}

test "a change that waits for five minutes is given up, and can be sent again" {
  with_server(() => {
    crew = set_up(troll)
    patient = Crew { ..crew, navigator: crew.navigator.with_timeout(10m) }
    while_locked(:first_survey, 310s, () => {
      expect tasks.map_index(3, _ => patient.load("L1", line_one).status()) == [503, 503, 503]
    })

    expect crew.covered().is_empty()
    expect added_and_repeated(crew.load("L1", line_one)) == (5, 0)
  })
}

test "a removal that's waiting when its token is revoked isn't made" {
  with_server(() => {
    crew = set_up(troll)
    _ = crew.load("L1", line_one)
    while_locked(:first_survey, 10s, () => {
      (removal, _) = tasks.all(
        () => crew.remove(1),
        () => {
          wait(1s)
          expect admin().delete("/accounts/2/token").status() == 204
        },
      )
      expect removal.status() == 401
    })

    expect crew.covered() == line_one_covers
  })
}

test "an admin can't undo their revocation by replacing their token at the same moment" {
  with_server(() => {
    ada = add_account("ada", :admin)
    while_locked(:accounts, 10s, () => {
      (revoked, replaced) = tasks.all(
        () => admin().delete("/accounts/2/token"),
        () => {
          wait(1s)
          ada.post("/accounts/2/token", "")
        },
      )
      expect revoked.status() == 204 and replaced.status() == 401
    })

    expect test_db.rows("select id from account where token_hash is not null").is_empty()
  })
}

test "a token's later writes can't keep its revocation waiting" {
  with_server(() => {
    ada = add_account("ada", :admin)
    while_locked(:accounts, 10s, () => {
      (revoked, added) = tasks.all(
        () => admin().delete("/accounts/2/token"),
        () => {
          wait(1s)
          ada.post("/surveys", troll.body())
        },
      )
      expect revoked.status() == 204 and added.status() == 401
    })
  })
}

// Work on readings can take minutes, since a survey may have any number of them.
test "no route's slow calls take all of the database's connections" {
  set_time_limit(5m)
  with_server(() => {
    for i, call in call_for_each_route() {
      while_locked(:readings, 10s, () => {
        (replies, _) = tasks.all(
          () => tasks.map_index(20, _ => call.send()),
          () => {
            wait(1s)
            body = account_body("hand {i}", :quality)
            expect admin().with_timeout(2s).post("/accounts", body).end is :status(201)
          },
        )
        expect replies.all(reply => reply.status() < 500)
      })
    }
  })
}

// Each signs in while its token is good, and has to wait until it's not.
test "no route saves anything for a token that has ended" {
  lock = each(Lock.revoking_tokens, Lock.replacing_tokens)
  with_server(() => {
    writes = call_for_each_route().filter(call => call.method != "GET")
    saved = rows_without_tokens()
    while_locked(lock, 10s, () => {
      expect tasks.map(writes, call => call.send().status()) == List.filled(writes.size, 401)
    })

    expect rows_without_tokens() == saved
  })
}
