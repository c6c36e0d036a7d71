import keys
import server/db { Schema }
import server/scenarios { Reply, anonymous }
import server/test_db
import ./database { Migrations }
import ./fixtures { admin, with_server, with_token }
import ./main

with scenarios, Keys, keys.KeyChecks = fixtures.server_keys()

test "account 1 can't be given a token, and ADMIN_TOKEN still works" {
  with_server(() => {
    for client in [admin(), fixtures.add_account("ada", "admin")] {
      refused = client.post("/accounts/1/token", "")
      expect refused.status() == 409 and refused.text_at("code") == "fixed_token"
      expect refused.text_at("error").contains("change ADMIN_TOKEN")
    }

    expect fixtures.add_account("cora", "curator").post("/accounts/1/token", "").status() == 403
    expect admin().get("/systems").status() == 200
  })
}

test "a token that an earlier build gave account 1 gets 401, and other accounts' still work" {
  saved: Sql = """
    update account set token_hash = sha256('an earlier token of account 1');
    insert into account (name, role, token_hash)
      values ('Ada', 'admin', sha256('an earlier token of account 2'))
    """
  test_db.run(main.main, Migrations.steps, inserts: [saved], () => {
    for (id, read, written) in [(2, 200, 201), (1, 401, 401)] {
      client = with_token("holder", "an earlier token of account {id}")
      expect client.get("/systems").status() == read
      expect client.post("/accounts", `{"name":"eve","role":"admin"}`).status() == written
    }
  })
}

test "only admins list accounts, which are there with or without a token" {
  with_server(() => {
    ada = fixtures.add_account("Ada", "admin")
    expect ada.post("/accounts", `{"name":"Extra","role":"admin"}`).status() == 201

    listed = """
      \{"items":[\{"id":1,"name":"admin","role":"admin"},\{"id":2,"name":"Ada","role":"admin"},
      \{"id":3,"name":"Extra","role":"admin"}]}
      """.replace("\n", "")
    expect admin().get("/accounts").body == listed
    expect ada.post("/accounts/3/token", "").status() == 201
    expect ada.get("/accounts").body == listed

    expect anonymous().get("/accounts").status() == 401
    for role in ["curator", "presenter"] {
      expect fixtures.add_account(role, role).get("/accounts").status() == 403
    }
  })
}

fn ids_in(page: Reply) -> List<Int> {
  List.filled_by(page.int_at("items.size"), i => page.int_at("items.{i}.id"))
}

test "accounts come in pages of 100, by rising id" {
  saved: Sql =
    "insert into account (name, role) select 'pat', 'presenter' from generate_series(2, 150)"
  test_db.run(main.main, Migrations.steps, inserts: [saved], () => {
    expect admin().post("/accounts/2/token", "").status() == 201  // This moves its row.
    first = admin().get("/accounts")
    rest = admin().get("/accounts?after={first.text_at("next")}")
    expect ids_in(first) == List.filled_by(100, i => 1 + i)
    expect ids_in(rest) == List.filled_by(50, i => 101 + i) and not rest.contains("next")
  })
}
