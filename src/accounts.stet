// Admins list and add accounts, and hand out their tokens.
import error
import json { Json }
import sql { Row }
import server/auth
import server/db { Page, Tx }
import server/http { Created }
import server/row
import server/verbs { Verbs }
import ./access { WritingAdmin, Bearer, ReadingAdmin, Role }
import ./request/fields { Name }
import ./request/pages { PageQuery }
import ./request/queries

const list_route = "GET /accounts"
pub const query_routes = [queries.reading<PageQuery>(list_route)]

pub fn add_routes(edit router: http.Router<Bearer>) {
  router.read(list_route, list_accounts)
  router.change("POST /accounts", add_account)

  // A token is never stored, so a retry can't be sent the same one. It gets a new one.
  router.change("POST /accounts/:id/token", replace_token, key: :ignored)
}

data Account is Json, Row { id: Int, name: Text, role: Role }

fn list_accounts(admin: ReadingAdmin, query: PageQuery) -> Page<Account> {
  accounts = access.accounts(admin)
  pages.read(query, wanted => db.page<Account>(accounts, "id", wanted))
}

data NewAccount is Json { name: Name, role: Role }
data Added is Json, Row { id: Int }

fn add_account(admin: WritingAdmin, edit tx: Tx, new: NewAccount) -> Created<Added> {
  Created(row.required(tx.execute_one<Added>("""
    insert into {access.accounts_to_edit(admin)} (name, role) values ({new.name}, {new.role})
    returning *
    """)))
}

// The account's last token stops working. `must_change` fails with 404 if no row matches.
fn replace_token(admin: WritingAdmin, edit tx: Tx, id: Int) -> http.Response {
  if id == access.first_admin_id {
    fail error.conflict(
      "Account {id} signs in with ADMIN_TOKEN alone. To replace its token, change ADMIN_TOKEN.",
      code: "fixed_token",
    )
  }

  token = auth.new_token()
  tx.must_change(
    "update {access.accounts_to_edit(admin)} set token_hash = {token.hash} where id = {id}"
  )
  http.json_with_token(201, "token", token)
}
