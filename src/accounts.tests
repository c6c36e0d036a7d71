import keys
import tasks
import server/db { Schema }
import server/scenarios { Reply, TestClient, anonymous, start }
import server/test_db
import ./database { Migrations }
import ./fixtures { account_json, admin, is_conflict, with_server, with_token }
import ./main

with scenarios, Keys, keys.KeyChecks = fixtures.server_keys()

test "only admins hand out tokens, and a new token ends the last one" {
  with_server(() => {
    cora = fixtures.add_account("cora", "curator")
    for client in [cora, fixtures.add_account("pat", "presenter")] {
      expect client.post("/accounts/2/token", "").status() == 403
      expect client.post("/accounts", account_json("eve", "admin")).status() == 403
    }

    expect admin().post("/accounts/2/token", "").status() == 201
    expect cora.post("/accounts/2/token", "").status() == 401
  })
}

test "there's no token for an account that doesn't exist" {
  with_server(() => {
    expect admin().post("/accounts/999/token", "").status() == 404
  })
}

test "account 1 can't be given a token, and ADMIN_TOKEN still works" {
  with_server(() => {
    for client in [admin(), fixtures.add_account("ada", "admin")] {
      refused = client.post("/accounts/1/token", "")
      expect is_conflict(refused, "fixed_token")
      expect refused.text_at("error").contains("change ADMIN_TOKEN")
    }

    expect fixtures.add_account("cora", "curator").post("/accounts/1/token", "").status() == 403
    expect admin().get("/systems").status() == 200
  })
}

test "a token that an earlier build gave account 1 gets 401, and other accounts' still work" {
  saved: Sql = """
    update account set token_hash = sha256('an earlier token of account 1');
    insert into account (name, role, token_hash)
      values ('Ada', 'admin', sha256('an earlier token of account 2'))
    """
  test_db.run(main.main, Migrations.steps, inserts: [saved], () => {
    for (id, read, written) in [(2, 200, 201), (1, 401, 401)] {
      client = with_token("holder", "an earlier token of account {id}")
      expect client.get("/systems").status() == read
      expect client.post("/accounts", account_json("eve", "admin")).status() == written
    }
  })
}

test "only admins list accounts, which are there with or without a token" {
  with_server(() => {
    ada = fixtures.add_account("Ada", "admin")
    expect ada.post("/accounts", account_json("Extra", "admin")).status() == 201

    listed = """
      \{"items":[\{"id":1,"name":"admin","role":"admin"},\{"id":2,"name":"Ada","role":"admin"},
      \{"id":3,"name":"Extra","role":"admin"}]}
      """.replace("\n", "")
    expect admin().get("/accounts").body == listed
    expect ada.post("/accounts/3/token", "").status() == 201
    expect ada.get("/accounts").body == listed

    expect anonymous().get("/accounts").status() == 401
    for role in ["curator", "presenter"] {
      expect fixtures.add_account(role, role).get("/accounts").status() == 403
    }
  })
}

fn ids_in(page: Reply) -> List<Int> {
  List.filled_by(page.int_at("items.size"), i => page.int_at("items.{i}.id"))
}

test "accounts come in pages of 100, by rising id" {
  saved: Sql =
    "insert into account (name, role) select 'pat', 'presenter' from generate_series(2, 150)"
  test_db.run(main.main, Migrations.steps, inserts: [saved], () => {
    expect admin().post("/accounts/2/token", "").status() == 201  // This moves its row.
    first = admin().get("/accounts")
    rest = admin().get("/accounts?after={first.text_at("next")}")
    expect ids_in(first) == List.filled_by(100, i => 1 + i)
    expect ids_in(rest) == List.filled_by(50, i => 101 + i) and not rest.contains("next")
  })
}

// ## Ending a leak

fn renew(by: TestClient, id: Int) -> TestClient? {
  reply = by.post("/accounts/{id}/token", "")
  if reply.status() != 201 { return none }
  with_token("account {id}", reply.text_at("token"))
}

// Adds an admin, and asks for a token for every account, each time with the latest that he has.
fn dig_in(edit held: List<TestClient>) {
  _ = held[held.size - 1].post("/accounts", account_json("eve", "admin"))
  for id in 1..=5 {
    if renew(held[held.size - 1], id) is some(client) { held.push(client) }
  }
}

// This follows the README's steps, once ADMIN_TOKEN has been changed.
fn end_leak(owner: TestClient) {
  loop {
    ids = ids_in(owner.get("/accounts"))
    renewed = ids[1..].map(id => renew(owner, id) else panic("only account 1 is refused"))
    if renewed.all(client => client.get("/systems").status() == 200)
        and ids_in(owner.get("/accounts")) == ids {
      return
    }
  }
}

test "the README's steps end a leak, even while the thief is adding admins and taking tokens" {
  with_server(() => {
    var held: List<TestClient> = [fixtures.add_account("ada", "admin"), admin()]
    dig_in(edit held)
    expect held.size == 4

    new_token = "the admin's token after the leak"
    Keys.put("ADMIN_TOKEN", new_token.bytes)
    start([])

    owner = with_token("owner", new_token)
    (stolen, _) = simulate(
      only: [],
      () => tasks.all(
        () => {
          var more = copy held
          for _ in 0..2 { dig_in(edit more) }
          more
        },
        () => end_leak(owner),
      ),
    )

    for client in stolen { expect client.get("/systems").status() == 401 }
  })
}
