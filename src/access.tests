import keys
import tasks
import server/db
import server/scenarios { wait }
import server/test_db
import ./fixtures {
  add_account, admin, every_row, every_write, with_server, with_token, write_routes,
}

with scenarios, Keys, keys.KeyChecks = fixtures.server_keys()

// Holds some locks for two seconds, as a slow change would.
fn hold(locks: [Sql]) {
  with db.Pool = db.new_pool(), db.Db = test_db.of_scene() {
    db.transaction_no_retry(tx => {
      for lock in locks { tx.execute(db.unchecked(lock)) }
      _ = tx.one<Int>("select 1")  // This sends them.
      wait(2s)
    })
  }
}

test "a stolen token can't outlast its replacement by renewing itself just afterward" {
  with_server(() => {
    thief = add_account("thief", "admin")
    (_, replaced, renewed) = tasks.all(
      () => hold(["select from account for update"]),
      () => {
        wait(500ms)
        admin().post("/accounts/2/token", "")
      },
      () => {
        wait(1s)
        thief.post("/accounts/2/token", "")
      },
    )

    expect renewed.status() == 401
    expect with_token("owner", replaced.text_at("token")).get("/systems").status() == 200
  })
}

test "no write that's under way is saved after its token's replacement has been answered" {
  route = each(0..write_routes)
  with_server(() => {
    write = every_write()[route]
    (_, written, rows_when_replaced) = tasks.all(
      // These hold up each of the writes, but not a new token for account 2.
      () => hold([
        "lock table system, body, show in share mode",
        "alter sequence account_id_seq increment 1",
        "select from account where id = 3 for no key update",
      ]),
      () => {
        wait(500ms)
        write.send()
      },
      () => {
        wait(1s)
        expect admin().post("/accounts/2/token", "").status() == 201
        every_row()
      },
    )

    expect 200 <= written.status() < 300
    expect every_row() == rows_when_replaced
  })
}

test "a write that's behind its token's replacement is refused" {
  route = each(0..write_routes)
  with_server(() => {
    write = every_write()[route]
    (_, replaced, written) = tasks.all(
      () => hold(["select from account where id = 2 for update"]),
      () => {
        wait(500ms)
        admin().post("/accounts/2/token", "")
      },
      () => {
        wait(1s)
        write.send()
      },
    )

    expect replaced.status() == 201 and written.status() == 401
  })
}

test "when two admins replace each other's tokens at once, just one of them does" {
  with_server(() => {
    callers = [add_account("ada", "admin"), add_account("bo", "admin")]
    statuses = simulate(only: [], () => tasks.map_index(2, i => {
      callers[i].post("/accounts/{3 - i}/token", "").status()
    }))

    expect statuses.sorted() == [201, 401]
  })
}
