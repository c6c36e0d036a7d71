// Every write to a system's bodies and orbits.
import error
import json { Json }
import server/db { Tx }
import server/marks
import server/row
import server/row_ids { Id }
import ./access { Bodies, Curator, Systems }
import ./catalog { Catalog, OrbitRow }
import ./chart
import ./entry { Body, Name, NewBody }
import ./family
import ./orbit { Radius }
import ./plans
import ./sky
import ./vetting

pub data NewCenter is Json { name: Name, radius_km: Radius }

// It's `pure` so that it can't keep the rows that it may write, for use after the check.
type Write = pure fn(edit Tx, Catalog) fails error.Error allowing marks.InTx

// Every write to a system's bodies or orbits is made in `write`, as the claims in main.stet say. It
// gets the system as it was, and this returns the system as it's then stored.
fn change(curator: Curator, edit tx: Tx, system_id: Id<Systems>, write: Write) -> Catalog {
  claim before run_write(_, _, _) { access.lock_system(id: system_id) returned _ }

  // After the write, the system is read back, and has no loop at any moment.
  claim if succeeds {
    after run_write(_, _, _) returned _ {
      last catalog.load(_, _, loaded) returned saved
        and loaded == system_id
        and identical(saved, result)
    }
  } except [write]

  claim if succeeds {
    every at: Moment { sky.hangs_together(chart.sky_bodies(result), at) }
  }

  // Otherwise the transaction can't commit, even if a caller catches the failure.
  claim if fails { Tx.doom called }

  {
    before = catalog.lock(curator.caller, edit tx, system_id)
    run_write(edit tx, before, write)
    after = catalog.load(curator.caller, edit tx, system_id)
    chart.check_chains(after)
    after
  } catch e {
    fail tx.doom(e)
  }
}

// This gives the call a name, for the claims above.
fn run_write(edit tx: Tx, before: Catalog, write: Write) { write(edit tx, before) }

// This is for a system that was added in the same transaction.
pub fn add_center(curator: Curator, edit tx: Tx, system_id: Id<Systems>, new: NewCenter) {
  center = NewBody { name: new.name, kind: :central, radius_km: new.radius_km }
  _ = change(curator, edit tx, system_id, (same, before) => {
    _ = insert_body(curator, edit same, before.system.id, center)
  })
}

pub fn add_body(curator: Curator, edit tx: Tx, system_id: Id<Systems>, new: NewBody) -> Body {
  after = change(curator, edit tx, system_id, (same, before) => {
    vetting.check_addition(before, new)
    id = insert_body(curator, edit same, before.system.id, new)
    set_orbits(curator, edit same, before.system.id, id, new)
  })

  after.bodies.first_where(body => body.name == new.name) else panic("it was just added")
}

pub fn replace_body(
  curator: Curator,
  edit tx: Tx,
  system_id: Id<Systems>,
  id: Id<Bodies>,
  new: NewBody,
) -> Body {
  after = change(curator, edit tx, system_id, (same, before) => {
    vetting.check_replacement(before, id, new)
    same.must_change("""
      update {access.bodies_to_edit(curator, before.system.id)}
      set name = {new.name}, kind = {new.kind}, radius_km = {new.radius_km} where id = {id}
      """)
    set_orbits(curator, edit same, before.system.id, id, new)
  })

  after.body(id)
}

pub fn delete_body(curator: Curator, edit tx: Tx, system_id: Id<Systems>, id: Id<Bodies>) {
  plans.plan_afresh(edit tx)
  _ = change(curator, edit tx, system_id, (same, before) => {
    vetting.check_deletion(before, id)
    if plans.show_naming(curator.caller, edit same, system_id, [id]) is some(show_id) {
      fail error.conflict("Show {show_id} has a cue that names it.", code: "in_use")
    }

    delete_orbits(curator, edit same, before.system.id, id)
    same.must_change(
      "delete from {access.bodies_to_edit(curator, before.system.id)} where id = {id}"
    )
  })
}

// Returns the bodies that went, in order of id.
pub fn delete_family(
  curator: Curator,
  edit tx: Tx,
  system_id: Id<Systems>,
  id: Id<Bodies>,
) -> List<Body> {
  // Nothing is written unless the family may go, in the system as it is once that's locked.
  claim before change(_, _, _, _) {
    last catalog.lock(_, _, locked) returned system
      and locked == system_id
      and last family.to_delete(asked, head) returned _
      and identical(asked, system)
      and head == id
  }

  plans.plan_afresh(edit tx)
  members = family.to_delete(catalog.lock(curator.caller, edit tx, system_id), id)
  ids = members.map(body => body.id)

  if plans.show_naming(curator.caller, edit tx, system_id, ids) is some(show_id) {
    fail error.conflict("Show {show_id} has a cue that names one of the family.", code: "in_use")
  }

  _ = change(curator, edit tx, system_id, (same, before) => {
    same.execute(
      "delete from {access.orbits_to_edit(curator, before.system.id)} where body_id = any({ids})"
    )
    same.execute(
      "delete from {access.bodies_to_edit(curator, before.system.id)} where id = any({ids})"
    )
  })

  members
}

// This needn't go through `change`, since it leaves no system to check.
pub fn delete_system(curator: Curator, edit tx: Tx, system_id: Id<Systems>) {
  plans.plan_afresh(edit tx)
  access.lock_system(curator.caller, edit tx, system_id)
  if tx.one<Int>(
    "select id from {access.shows(curator.caller)} where system_id = {system_id} limit 1"
  ) is some(show_id) {
    fail error.conflict("Show {show_id} is set in it.", code: "in_use")
  }

  tx.execute("delete from {access.orbits_to_edit(curator, system_id)}")
  tx.execute("delete from {access.bodies_to_edit(curator, system_id)}")
  tx.must_change("delete from {access.systems_to_edit(curator)} where id = {system_id}")
}

fn insert_body(curator: Curator, edit tx: Tx, system_id: Id<Systems>, new: NewBody) -> Id<Bodies> {
  row.required(tx.execute_one<Id<Bodies>>("""
    insert into {access.bodies_to_edit(curator, system_id)} (system_id, name, kind, radius_km)
    values ({system_id}, {new.name}, {new.kind}, {new.radius_km}) returning id
    """))
}

fn set_orbits(
  curator: Curator,
  edit tx: Tx,
  system_id: Id<Systems>,
  body_id: Id<Bodies>,
  new: NewBody,
) {
  var rows = new.transfers.map(transfer => {
    OrbitRow { system_id, body_id, starts_at: transfer.at, orbit: transfer.orbit }
  })

  if new.orbit is some(first) {
    rows.push(OrbitRow { system_id, body_id, starts_at: none, orbit: first })
  }

  delete_orbits(curator, edit tx, system_id, body_id)
  _ = tx.insert_all(access.orbits_to_edit(curator, system_id), rows)
}

fn delete_orbits(curator: Curator, edit tx: Tx, system_id: Id<Systems>, body_id: Id<Bodies>) {
  tx.execute("delete from {access.orbits_to_edit(curator, system_id)} where body_id = {body_id}")
}
