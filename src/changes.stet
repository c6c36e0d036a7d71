// Every write to a system's bodies and orbits.
import error
import json { Json }
import sql
import server/db { Tx }
import server/marks
import server/row
import server/row_ids { Id }
import ./access { Bodies, WritingCurator, Orbits, Systems }
import ./catalog { Catalog, OrbitRow }
import ./chart
import ./entry { Body, NewBody }
import ./family
import ./orbit { Radius }
import ./plans
import ./request/fields { Name }
import ./sky
import ./vetting

pub data NewCenter is Json { name: Name, radius_km: Radius }

// It's `pure` so that it can't keep the rows that it may write, for use after the check. Nor can
// it edit its caller's `tx`, so it's handed that same transaction, which each calls `change_tx`.
type Write = pure fn(edit Tx, Catalog) fails error.Error allowing marks.InTx

data Changed { before: Catalog, after: Catalog }

// Every write to a system's bodies or orbits is made in `write`, as the claims in main.stet say. It
// gets the system as it is once that's locked, and this returns it as it was and as it's then
// stored.
fn change(curator: WritingCurator, edit tx: Tx, system_id: Id<Systems>, write: Write) -> Changed {
  claim before run_write(_, _, _) { access.lock_system(id: system_id) returned _ }

  // After the write, the system is read back, and has no loop at any moment.
  claim if succeeds {
    after run_write(_, _, _) returned _ {
      last catalog.load(_, _, loaded) returned saved
        and loaded == system_id
        and identical(saved, result.after)
    }
  } except [write]

  claim if succeeds {
    every at: Moment { sky.hangs_together(chart.sky_bodies(result.after), at) }
  }

  // Otherwise the transaction can't commit, even if a caller catches the failure.
  claim if fails { Tx.doom called }

  {
    before = catalog.lock(curator.caller, edit tx, system_id)
    run_write(edit tx, before, write)
    after = catalog.load(curator.caller, edit tx, system_id)
    chart.check_chains(after)
    Changed { before, after }
  } catch e {
    fail tx.doom(e)
  }
}

// This gives the call a name, for the claims above.
fn run_write(edit tx: Tx, before: Catalog, write: Write) { write(edit tx, before) }

// This is for a system that was added in the same transaction.
pub fn add_center(curator: WritingCurator, edit tx: Tx, system_id: Id<Systems>, new: NewCenter) {
  center = NewBody { name: new.name, kind: :central, radius_km: new.radius_km }
  _ = change(curator, edit tx, system_id, (change_tx, system) => {
    _ = insert_body(curator, edit change_tx, system, center)
  })
}

pub fn add_body(
  curator: WritingCurator,
  edit tx: Tx,
  system_id: Id<Systems>,
  new: NewBody,
) -> Body {
  changed = change(curator, edit tx, system_id, (change_tx, system) => {
    vetting.check_addition(system, new)
    id = insert_body(curator, edit change_tx, system, new)
    set_orbits(curator, edit change_tx, system, id, new)
  })

  changed.after.bodies.first_where(body => body.name == new.name) else panic("it was just added")
}

pub fn replace_body(
  curator: WritingCurator,
  edit tx: Tx,
  system_id: Id<Systems>,
  id: Id<Bodies>,
  new: NewBody,
) -> Body {
  changed = change(curator, edit tx, system_id, (change_tx, system) => {
    vetting.check_replacement(system, id, new)
    change_tx.must_change("""
      update {bodies_in(curator, system)}
      set name = {new.name}, kind = {new.kind}, radius_km = {new.radius_km} where id = {id}
      """)
    set_orbits(curator, edit change_tx, system, id, new)
  })

  changed.after.body(id)
}

pub fn delete_body(curator: WritingCurator, edit tx: Tx, system_id: Id<Systems>, id: Id<Bodies>) {
  plans.plan_afresh(edit tx)
  _ = change(curator, edit tx, system_id, (change_tx, system) => {
    vetting.check_deletion(system, id)
    if plans.show_naming(curator.caller, edit change_tx, system, [id]) is some(show_id) {
      fail error.conflict("Show {show_id} has a cue that names it.", code: "in_use")
    }

    delete_orbits(curator, edit change_tx, system, id)
    change_tx.must_change("delete from {bodies_in(curator, system)} where id = {id}")
  })
}

// Returns the bodies that went, in order of id.
pub fn delete_family(
  curator: WritingCurator,
  edit tx: Tx,
  system_id: Id<Systems>,
  id: Id<Bodies>,
) -> List<Body> {
  // Nothing is written unless the family may go, in the system as it is once that's locked.
  claim before access.orbits_to_edit(_, _) { family_may_go(system_id, id) }
  claim before access.bodies_to_edit(_, _) { family_may_go(system_id, id) }

  plans.plan_afresh(edit tx)
  Changed { before, after } = change(curator, edit tx, system_id, (change_tx, system) => {
    ids = family.to_delete(system, id).map(body => body.id)
    if plans.show_naming(curator.caller, edit change_tx, system, ids) is some(show_id) {
      fail error.conflict("Show {show_id} has a cue that names one of the family.", code: "in_use")
    }

    change_tx.execute("delete from {orbits_in(curator, system)} where body_id = any({ids})")
    change_tx.execute("delete from {bodies_in(curator, system)} where id = any({ids})")
  })

  before.bodies.filter(body => after.position(body.id) is none)
}

spec fn family_may_go(system_id: Id<Systems>, id: Id<Bodies>) -> Bool {
  last catalog.lock(_, _, locked) returned system
    and locked == system_id
    and last family.to_delete(asked, head) returned _
    and identical(asked, system)
    and head == id
}

// This needn't go through `change`, since it leaves no system to check.
pub fn delete_system(curator: WritingCurator, edit tx: Tx, system_id: Id<Systems>) {
  plans.plan_afresh(edit tx)
  access.lock_system(curator.caller, edit tx, system_id)
  if tx.one<Int>(
    "select id from {access.shows(curator.caller)} where system_id = {system_id} limit 1"
  ) is some(show_id) {
    fail error.conflict("Show {show_id} is set in it.", code: "in_use")
  }

  tx.execute("delete from {access.orbits_to_edit(curator, system_id)}")
  tx.execute("delete from {access.bodies_to_edit(curator, system_id)}")
  tx.must_change("delete from {access.systems_to_edit(curator)} where id = {system_id}")
}

// ## What a `Write` uses
// These take the system that `change` handed it, and not an id. The claims in main.stet are proved
// of each `Write` apart from its caller, so only that system is known to be the one that's locked.

fn bodies_in(curator: WritingCurator, system: Catalog) -> sql.Writable<Bodies, sql.Everyone> {
  access.bodies_to_edit(curator, system.id())
}

fn orbits_in(curator: WritingCurator, system: Catalog) -> sql.Writable<Orbits, sql.Everyone> {
  access.orbits_to_edit(curator, system.id())
}

fn insert_body(curator: WritingCurator, edit tx: Tx, system: Catalog, new: NewBody) -> Id<Bodies> {
  row.required(tx.execute_one<Id<Bodies>>("""
    insert into {bodies_in(curator, system)} (system_id, name, kind, radius_km)
    values ({system.id()}, {new.name}, {new.kind}, {new.radius_km}) returning id
    """))
}

fn set_orbits(
  curator: WritingCurator,
  edit tx: Tx,
  system: Catalog,
  body_id: Id<Bodies>,
  new: NewBody,
) {
  system_id = system.id()
  var rows = new.transfers.map(transfer => {
    OrbitRow { system_id, body_id, starts_at: transfer.at, orbit: transfer.orbit }
  })

  if new.orbit is some(first) {
    rows.push(OrbitRow { system_id, body_id, starts_at: none, orbit: first })
  }

  delete_orbits(curator, edit tx, system, body_id)
  _ = tx.insert_all(orbits_in(curator, system), rows)
}

fn delete_orbits(curator: WritingCurator, edit tx: Tx, system: Catalog, body_id: Id<Bodies>) {
  tx.execute("delete from {orbits_in(curator, system)} where body_id = {body_id}")
}
