import keys
import server/db { Schema }
import server/scenarios
import server/test_db
import ./database { Migrations }
import ./fixtures { admin, with_server, with_token }
import ./main

with scenarios, Keys, keys.KeyChecks = fixtures.server_keys()

test "account 1 can't be given a token, and ADMIN_TOKEN still works" {
  with_server(() => {
    for client in [admin(), fixtures.add_account("ada", "admin")] {
      refused = client.post("/accounts/1/token", "")
      expect refused.status() == 409 and refused.text_at("code") == "fixed_token"
      expect refused.text_at("error").contains("change ADMIN_TOKEN")
    }

    expect fixtures.add_account("cora", "curator").post("/accounts/1/token", "").status() == 403
    expect admin().get("/systems").status() == 200
  })
}

test "a token that an earlier build gave account 1 gets 401, and other accounts' still work" {
  saved: Sql = """
    update account set token_hash = sha256('an earlier token of account 1');
    insert into account (name, role, token_hash)
      values ('Ada', 'admin', sha256('an earlier token of account 2'))
    """
  test_db.run(main.main, Migrations.steps, inserts: [saved], () => {
    for (id, read, written) in [(2, 200, 201), (1, 401, 401)] {
      client = with_token("holder", "an earlier token of account {id}")
      expect client.get("/systems").status() == read
      expect client.post("/accounts", `{"name":"eve","role":"admin"}`).status() == written
    }
  })
}
