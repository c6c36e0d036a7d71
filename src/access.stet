// Who is calling, and which rows they may reach. A statement takes each table from one of these
// functions, and the library adds the owner's condition, so a handler can't forget it.

import error
import json { Json }
import keys
import sql { Row }
import server/auth
import server/db { Tx }
import server/http { SignedIn, Staff }
import server/row_ids { Id }
import server/tables
import server/verbs

// ## Callers

// In order of rank, since the library knows a role by its number.
pub type Role = presenter | curator | admin
pub Role is Json
pub Role is Row

// These are written out because a type's argument can't be worked out from a Role.
const presenter_rank = 0
const curator_rank = 1
expect Int(Role.presenter) == presenter_rank and Int(Role.curator) == curator_rank

// An account, and the token that it signed in with. ADMIN_TOKEN isn't stored, and has no hash.
pub type Bearer { account_id: Int, token_hash: [u8; 32]? }
  // Each account has just one way in, so replacing that shuts out whoever had it.
  claim (@account_id == first_admin_id) == (@token_hash is none)

// A handler's first parameter is one of these five. Each also lets in the roles above its own.

// These two can only read.
pub type ReadingPresenter = SignedIn<Bearer>
pub type ReadingAdmin = Staff<Bearer>

// These three can reach rows to write, and hold their token until the commit.
pub type WritingPresenter = Writing<presenter_rank>
pub type WritingCurator = Writing<curator_rank>

// This isn't a `Writing`, because that only holds a `SignedIn`, and the library wants a `Staff`
// before it opens other people's accounts.
pub check WritingAdmin { staff: ReadingAdmin }

pub check Writing<least_rank> { pub caller: ReadingPresenter }

pub Writing<least_rank> is verbs.Caller<Bearer> {
  checks = ["token"]
  role = least_rank

  // `admit` only refuses those whom `sign_in` now would. Without this line it's also run ahead of a
  // large body, in a snapshot, where it can't lock a row.
  never_refuses = true

  fn admit(take by: ReadingPresenter, _given: (), edit tx: Tx) -> Writing<least_rank> {
    hold_token(by, edit tx)
    Writing { caller: by }
  }
}

pub WritingAdmin is verbs.Caller<Bearer> {
  checks = ["token"]
  never_refuses = true  // As for a `Writing`.

  fn admit(take by: ReadingAdmin, _given: (), edit tx: Tx) -> WritingAdmin {
    hold_token(http.caller_of_staff(by), edit tx)
    WritingAdmin { staff: by }
  }
}

// Fails with 401 if the token has been replaced since `sign_in`, and otherwise makes its
// replacement wait for this transaction. An account's writes take turns, because a stream of them
// could keep a shared lock, and so their token, for ever.
fn hold_token(caller: ReadingPresenter, edit tx: Tx) {
  hash = caller.id.token_hash else return
  _ = tx.one<Int>("""
    select id from {Accounts.writable(caller.owner())} where token_hash = {hash} for no key update
    """)
    else fail error.new(401, "That token has been replaced.")
}

// The first migration adds this account.
pub const first_admin_id = 1
const first_admin = Bearer { account_id: first_admin_id, token_hash: none }

data TokenOwner is Row { id: Int, role: Role }

// The admin's token is a setting. Every other is stored, as its hash.
pub fn sign_in(request: http.SignInRequest, admin_token: keys.Key) -> auth.SignIn<Bearer> {
  proof = auth.verify_key("ADMIN_TOKEN", request.bearer(), admin_token) catch e {
    return auth.key_unavailable(e)
  }

  if proof is not none {
    return auth.by_proof_lookup_with_id(
      proof,
      _ => :found(first_admin, Int(Role.admin)),
      account_name,
    )
  }

  auth.by_hash_with_id(request.bearer(), hash => {
    owner = Accounts.whole().find_by_token<TokenOwner>("token_hash", hash) else return :unknown
    if owner.id == first_admin_id { return :unknown }  // Earlier builds could give it a token.
    :found(Bearer { account_id: owner.id, token_hash: hash }, Int(owner.role))
  }, account_name)
}

fn account_name(bearer: Bearer) -> Text { "{bearer.account_id}" }

pub fn account_id(author: WritingPresenter) -> Int { author.caller.id.account_id }

// ## Tables

pub type Accounts {}

Accounts is tables.OfMember {
  name = "account"
  member_column = "id"
}

pub fn accounts(admin: ReadingAdmin) -> sql.Rows<Accounts> {
  Accounts.whole().for_staff(admin).read_only()
}

pub fn accounts_to_edit(admin: WritingAdmin) -> sql.Writable<Accounts, sql.Everyone> {
  Accounts.whole().for_staff(admin.staff)
}

pub type Systems {}
Systems is tables.Shared { name = "system" }

pub Systems is row_ids.Table {
  Key = Int
  fn column() -> row_ids.Column { Systems.whole().ids_in("id") }
}

pub fn systems(_: ReadingPresenter) -> sql.Rows<Systems> { Systems.rows().read_only() }
pub fn systems_to_edit(_: WritingCurator) -> sql.Writable<Systems, sql.Everyone> { Systems.rows() }

// A presenter may hold a system still, though not change it. Fails with 404 if there's none.
pub fn lock_system(_: ReadingPresenter, edit tx: Tx, id: Id<Systems>) {
  _ = error.found(tx.one<Int>("select id from {Systems.rows()} where id = {id} for update"))
}

pub type Bodies {}

Bodies is tables.Shared {
  name = "body"
  fixed = ["system_id"]
}

pub Bodies is row_ids.Table {
  Key = Int
  fn column() -> row_ids.Column { Bodies.whole().ids_in("id") }
}

pub fn bodies(_: ReadingPresenter) -> sql.Rows<Bodies> { Bodies.rows().read_only() }

// Just one system's, so that a write can't stray from the system that's locked and checked.
pub fn bodies_to_edit(
  _: WritingCurator,
  system_id: Id<Systems>,
) -> sql.Writable<Bodies, sql.Everyone> {
  Bodies.rows().restrict_to("system_id = {system_id}")
}

pub type Orbits {}
Orbits is tables.Shared { name = "orbit" }

pub fn orbits(_: ReadingPresenter) -> sql.Rows<Orbits> { Orbits.rows().read_only() }

pub fn orbits_to_edit(
  _: WritingCurator,
  system_id: Id<Systems>,
) -> sql.Writable<Orbits, sql.Everyone> {
  Orbits.rows().restrict_to("system_id = {system_id}")
}

pub type Shows {}

Shows is tables.Shared {
  name = "show"
  fixed = ["system_id", "author_id"]
}

pub Shows is row_ids.Table {
  Key = Int
  fn column() -> row_ids.Column { Shows.whole().ids_in("id") }
}

pub fn shows(_: ReadingPresenter) -> sql.Rows<Shows> { Shows.rows().read_only() }

// Curators may change any show, since a cue can stand in the way of deleting a body.
pub fn shows_to_edit(editor: WritingPresenter) -> sql.Writable<Shows, sql.Everyone> {
  if editor.caller.role >= Int(Role.curator) { return Shows.rows() }
  Shows.rows().restrict_to("author_id = {account_id(editor)}")
}

pub type Cues {}
Cues is tables.Shared { name = "cue" }

pub fn cues(_: ReadingPresenter) -> sql.Rows<Cues> { Cues.rows().read_only() }

// Just one show's, so that Postgres doesn't list every show that the editor may change.
pub fn cues_to_edit(
  editor: WritingPresenter,
  show_id: Id<Shows>,
) -> sql.Writable<Cues, sql.Everyone> {
  Cues.rows().restrict_to(
    "show_id = {show_id} and exists (select from {shows_to_edit(editor)} where id = {show_id})"
  )
}
