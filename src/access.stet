// Who is calling, and which rows they may reach. A statement takes each table from one of these
// functions, and the library adds the owner's condition, so a handler can't forget it.

import error
import json { Json }
import keys
import sql { Row }
import server/auth
import server/db { Tx }
import server/http { SignedIn, Staff }
import server/row_ids { Id }
import server/tables
import server/verbs

// ## Callers

// In order of rank, since the library knows a role by its number.
pub type Role = presenter | curator | admin
pub Role is Json
pub Role is Row

// A handler's first parameter is one of these. Each also lets in the roles above it.
pub type Presenter = SignedIn<Text>
pub type Curator = verbs.HasRole<Text, 1>
pub type Admin = Staff<Text>

// The first migration adds this account.
const admin_id: Str = "1"

data TokenOwner is Row { id: Int, role: Role }

// The admin's token is a setting. Every other is stored, as its hash.
pub fn sign_in(request: http.SignInRequest, admin_token: keys.Key) -> auth.SignIn<Text> {
  proof = auth.verify_key("ADMIN_TOKEN", request.bearer(), admin_token) catch e {
    return auth.key_unavailable(e)
  }

  if proof is not none {
    return auth.by_proof_lookup(proof, _ => :found(copy admin_id, Int(Role.admin)))
  }

  auth.by_hash(request.bearer(), hash => {
    owner = Accounts.whole().find_by_token<TokenOwner>("token_hash", hash) else return :unknown
    :found("{owner.id}", Int(owner.role))
  })
}

pub fn account_id(caller: Presenter) -> Int {
  caller.id.to_int() else panic("sign_in gives an account's number")
}

// ## Tables

pub type Accounts {}

Accounts is tables.OfMember {
  name = "account"
  member_column = "id"
}

pub fn accounts(admin: Admin) -> sql.Writable<Accounts, sql.Everyone> {
  Accounts.whole().for_staff(admin)
}

pub type Systems {}
Systems is tables.Shared { name = "system" }

pub Systems is row_ids.Table {
  Key = Int
  fn column() -> row_ids.Column { Systems.whole().ids_in("id") }
}

pub fn systems(_: Presenter) -> sql.Rows<Systems> { Systems.rows().read_only() }
pub fn systems_to_edit(_: Curator) -> sql.Writable<Systems, sql.Everyone> { Systems.rows() }

// A presenter may hold a system still, though not change it. Fails with 404 if there's none.
pub fn lock_system(_: Presenter, edit tx: Tx, id: Id<Systems>) {
  _ = error.found(tx.one<Int>("select id from {Systems.rows()} where id = {id} for update"))
}

pub type Bodies {}

Bodies is tables.Shared {
  name = "body"
  fixed = ["system_id"]
}

pub Bodies is row_ids.Table {
  Key = Int
  fn column() -> row_ids.Column { Bodies.whole().ids_in("id") }
}

pub fn bodies(_: Presenter) -> sql.Rows<Bodies> { Bodies.rows().read_only() }

// Just one system's, so that a write can't stray from the system that's locked and checked.
pub fn bodies_to_edit(_: Curator, system_id: Id<Systems>) -> sql.Writable<Bodies, sql.Everyone> {
  Bodies.rows().restrict_to("system_id = {system_id}")
}

pub type Orbits {}
Orbits is tables.Shared { name = "orbit" }

pub fn orbits(_: Presenter) -> sql.Rows<Orbits> { Orbits.rows().read_only() }

pub fn orbits_to_edit(_: Curator, system_id: Id<Systems>) -> sql.Writable<Orbits, sql.Everyone> {
  Orbits.rows().restrict_to("system_id = {system_id}")
}

pub type Shows {}

Shows is tables.Shared {
  name = "show"
  fixed = ["system_id", "author_id"]
}

pub Shows is row_ids.Table {
  Key = Int
  fn column() -> row_ids.Column { Shows.whole().ids_in("id") }
}

pub fn shows(_: Presenter) -> sql.Rows<Shows> { Shows.rows().read_only() }

// Curators may change any show, since a cue can stand in the way of deleting a body.
pub fn shows_to_edit(editor: Presenter) -> sql.Writable<Shows, sql.Everyone> {
  if editor.role >= Int(Role.curator) { return Shows.rows() }
  Shows.rows().restrict_to("author_id = {account_id(editor)}")
}

pub type Cues {}
Cues is tables.Shared { name = "cue" }

pub fn cues(_: Presenter) -> sql.Rows<Cues> { Cues.rows().read_only() }

pub fn cues_to_edit(editor: Presenter) -> sql.Writable<Cues, sql.Everyone> {
  Cues.rows().restrict_to("show_id in (select id from {shows_to_edit(editor)})")
}
