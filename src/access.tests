import keys
import tasks
import server/db
import server/scenarios { wait }
import server/test_db
import ./fixtures { add_account, admin, with_server, with_token }

with scenarios, Keys, keys.KeyChecks = fixtures.server_keys()

// Holds a lock for two seconds, as a slow change would.
fn hold(lock: Sql) {
  with db.Pool = db.new_pool(), db.Db = test_db.of_scene() {
    db.transaction_no_retry(tx => {
      tx.execute(db.unchecked(lock))
      _ = tx.one<Int>("select 1")  // This sends the lock.
      wait(2s)
    })
  }
}

test "a stolen token can't outlast its replacement by renewing itself just afterward" {
  with_server(() => {
    thief = add_account("thief", "admin")
    (_, replaced, renewed) = tasks.all(
      () => hold("select from account for update"),
      () => {
        wait(500ms)
        admin().post("/accounts/2/token", "")
      },
      () => {
        wait(1s)
        thief.post("/accounts/2/token", "")
      },
    )

    expect renewed.status() == 401
    expect with_token("owner", replaced.text_at("token")).get("/systems").status() == 200
  })
}
