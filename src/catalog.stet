// A system as it's stored. Every write to its bodies is in this module.
import error
import json { Json }
import sql { Row }
import server/db { Tx }
import server/marks
import server/row
import server/row_ids { Id }
import ./access { Bodies, Curator, Presenter, Systems }
import ./entry { Body, Kind, Name, NewBody, Transfer }
import ./family
import ./orbit { Course, Radius }
import ./sky { Adrift, Sky }

// Quotas for one system. See `orbit.Radius` before raising the first.
pub const max_bodies = 1000
pub const max_transfers = 2000

// A body's first orbit gives its angle at the system's epoch.
pub data System is Json, Row { id: Id<Systems>, name: Text, epoch: Moment }

// The central body is first, and the rest are in the order they were added.
pub type Catalog {
  pub readonly system: System,
  pub readonly bodies: List<Body>,
  positions: Map<Id<Bodies>, Size>,
}
  claim every i, body in @bodies { @positions.get(body.id) == i }
  claim every id, i in @positions { i < @bodies.size and @bodies[i].id == id }

// Returns where the body is in `bodies`, or none if it isn't in this system.
pub fn Catalog.position(self, id: Id<Bodies>) -> Size? {
  claim every i, body in @bodies { (result == i) == (body.id == id) }
  claim if result is some(i) { i < @bodies.size }

  @positions.get(id)
}

pub fn Catalog.body(self, id: Id<Bodies>) -> Body { @bodies[error.found(@position(id))] }

// Like `position`, for an id in one of a request's fields.
pub fn Catalog.position_for(self, field: Str, id: Id<Bodies>) -> Size {
  @position(id) else fail entry.invalid(field, "isn't a body of this system")
}

// ## The sky
// Its bodies have the same positions as the catalog's.

pub fn Catalog.sky(self) -> Sky {
  claim @describes(result.bodies)

  Sky.of(@sky_bodies()) catch _ { panic("every change to a system is checked for loops") }
}

// Each of these bodies has the size and the orbits that were entered for it.
pub spec fn Catalog.describes(self, bodies: [sky.Body]) -> Bool {
  bodies.size == @bodies.size and every i, entered in @bodies {
    bodies[i].radius == entered.radius_km and @describes_course(entered, bodies[i].course)
  }
}

pub spec fn Catalog.describes_course(self, entered: Body, course: Course?) -> Bool {
  first = entered.orbit else return course is none
  course is some(found)
    and @describes_orbit(first, @system.epoch, found.first)
    and found.transfers.size == entered.transfers.size
    and every i, transfer in entered.transfers {
      @describes_orbit(transfer.orbit, transfer.at, found.transfers[i])
    }
}

pub spec fn Catalog.describes_orbit(
  self,
  entered: entry.Orbit,
  since: Moment,
  found: orbit.Orbit,
) -> Bool {
  found.parent < @bodies.size
    and @bodies[found.parent].id == entered.parent_id
    and found.radius == entered.radius_km
    and found.period == entered.period_seconds
    and found.angle == entered.angle_degrees
    and found.is_clockwise == entered.is_clockwise
    and found.since == since
}

fn Catalog.check_chains(self) {
  claim succeeds == every at: Moment { sky.hangs_together(@sky_bodies(), at) }

  _ = Sky.of(@sky_bodies()) catch Adrift { body, at } {
    id = @bodies[body].id.value
    when: error.Sentence = if at == sky.beginning_of_time { "from the start" } else { "at {at}" }
    fail error.conflict("Body {id} would be in a loop of parents {when}.", code: "loop")
  }
}

fn Catalog.sky_bodies(self) -> List<sky.Body> {
  claim @describes(result)

  @bodies.map(body => {
    first = body.orbit else return sky.Body { radius: body.radius_km }
    transfers = body.transfers.map(transfer => @sky_orbit(transfer.orbit, transfer.at))
    sky.Body {
      radius: body.radius_km,
      course: Course { first: @sky_orbit(first, @system.epoch), transfers },
    }
  })
}

fn Catalog.sky_orbit(self, entered: entry.Orbit, since: Moment) -> orbit.Orbit {
  orbit.Orbit {
    parent: @position(entered.parent_id) else panic("a foreign key keeps a parent in its system"),
    radius: entered.radius_km,
    period: entered.period_seconds,
    angle: entered.angle_degrees,
    since,
    is_clockwise: entered.is_clockwise,
  }
}

// ## Reading

data BodyRow is Row { id: Id<Bodies>, name: Text, kind: Kind, radius_km: Radius }

// A body's first orbit has no `starts_at`.
data OrbitRow is Row {
  system_id: Id<Systems>,
  body_id: Id<Bodies>,
  starts_at: Moment?,
  orbit: entry.Orbit,
}

// Call this in a snapshot, or with the system locked, so that the two tables agree.
pub fn load(reader: Presenter, edit tx: Tx, system_id: Id<Systems>) -> Catalog {
  claim if succeeds { result.system.id == system_id }

  System { id: _, name, epoch } = error.found(tx.find<System>(access.systems(reader), system_id))
  body_rows = tx.all<BodyRow>("""
    select * from {access.bodies(reader)} where system_id = {system_id}
    order by kind <> 'central', id
    """)

  // A `Course` needs its transfers in order of time.
  orbit_rows = tx.all<OrbitRow>("""
    select * from {access.orbits(reader)} where system_id = {system_id} order by starts_at
    """)

  Catalog.of(System { id: system_id, name, epoch }, body_rows, orbit_rows)
}

fn Catalog.of(take system: System, body_rows: [BodyRow], orbit_rows: [OrbitRow]) -> Catalog {
  claim result.system == old system and result.bodies.size == body_rows.size
  claim every i, found in body_rows { is_stored_as(result.bodies[i], found, orbit_rows) }

  var bodies = List<Body>(), positions = Map<Id<Bodies>, Size>()
  for found in body_rows {
    if positions.put(found.id, bodies.size) is not none { panic("an id is a primary key") }
    bodies.push(Body {
      id: found.id,
      name: found.name,
      kind: found.kind,
      radius_km: found.radius_km,
    })
  }

  for done, found in orbit_rows {
    invariant bodies.size == body_rows.size
    invariant every i, stored in body_rows { is_stored_as(bodies[i], stored, orbit_rows[..done]) }

    edit body = bodies[positions.get(found.body_id) else panic("a foreign key has it")]
    if found.starts_at is some(at) {
      body.transfers.push(Transfer { at, orbit: found.orbit })
    } else {
      body.orbit = found.orbit
    }
  }

  Catalog { system, bodies, positions }
}

// The body has what's in its row, and all of its own orbits and no others.
spec fn is_stored_as(body: Body, stored: BodyRow, orbit_rows: [OrbitRow]) -> Bool {
  body.id == stored.id
    and body.name == stored.name
    and body.kind == stored.kind
    and body.radius_km == stored.radius_km
    and body.orbit == first_orbit_in(orbit_rows, stored.id)
    and body.transfers == transfers_in(orbit_rows, stored.id)
}

spec fn first_orbit_in(rows: [OrbitRow], id: Id<Bodies>) -> entry.Orbit? {
  found = try rows.last()
  if found.body_id == id and found.starts_at is none { return found.orbit }
  first_orbit_in(rows[..rows.size - 1], id)
}

spec fn transfers_in(rows: [OrbitRow], id: Id<Bodies>) -> [Transfer] {
  found = rows.last() else return []
  earlier = transfers_in(rows[..rows.size - 1], id)
  if found.body_id == id and found.starts_at is some(at) {
    earlier + [Transfer { at, orbit: found.orbit }]
  } else {
    earlier
  }
}

// ## Writing

pub data NewCenter is Json { name: Name, radius_km: Radius }

// It's `pure` so that it can't keep the rows that it may write, for use after the check.
type Write = pure fn(edit Tx, Catalog) fails error.Error allowing marks.InTx

// Every write to a system's bodies or orbits is made in `write`, as the claims in main.stet say. It
// gets the system as it was, and this returns the system as it's then stored.
fn change(curator: Curator, edit tx: Tx, system_id: Id<Systems>, write: Write) -> Catalog {
  claim before run_write(_, _, _) { access.lock_system(id: system_id) returned _ }

  // After the write, the system is read back, and has no loop at any moment.
  claim if succeeds {
    after run_write(_, _, _) returned _ {
      last load(_, _, loaded) returned saved and loaded == system_id and identical(saved, result)
    }
  } except [write]

  claim if succeeds {
    every at: Moment { sky.hangs_together(result.sky_bodies(), at) }
  }

  // Otherwise the transaction can't commit, even if a caller catches the failure.
  claim if fails { Tx.doom called }

  {
    before = lock(curator.caller, edit tx, system_id)
    run_write(edit tx, before, write)
    after = load(curator.caller, edit tx, system_id)
    after.check_chains()
    after
  } catch e {
    fail tx.doom(e)
  }
}

// This gives the call a name, for the claims above.
fn run_write(edit tx: Tx, before: Catalog, write: Write) { write(edit tx, before) }

// This is for a system that was added in the same transaction.
pub fn add_center(curator: Curator, edit tx: Tx, system_id: Id<Systems>, new: NewCenter) {
  center = NewBody { name: new.name, kind: :central, radius_km: new.radius_km }
  _ = change(curator, edit tx, system_id, (same, before) => {
    _ = insert_body(curator, edit same, before.system.id, center)
  })
}

pub fn add_body(curator: Curator, edit tx: Tx, system_id: Id<Systems>, new: NewBody) -> Body {
  after = change(curator, edit tx, system_id, (same, before) => {
    if new.kind is :central {
      fail entry.invalid("kind", "a system has just one central body")
    }

    before.check_room_for(new, replacing: none)

    id = insert_body(curator, edit same, before.system.id, new)
    set_orbits(curator, edit same, before.system.id, id, new)
  })

  after.bodies.first_where(body => body.name == new.name) else panic("it was just added")
}

pub fn replace_body(
  curator: Curator,
  edit tx: Tx,
  system_id: Id<Systems>,
  id: Id<Bodies>,
  new: NewBody,
) -> Body {
  after = change(curator, edit tx, system_id, (same, before) => {
    if (before.body(id).kind is :central) != (new.kind is :central) {
      fail entry.invalid("kind", "a system keeps its one central body")
    }

    before.check_room_for(new, replacing: id)

    same.must_change("""
      update {access.bodies_to_edit(curator, before.system.id)}
      set name = {new.name}, kind = {new.kind}, radius_km = {new.radius_km} where id = {id}
      """)
    set_orbits(curator, edit same, before.system.id, id, new)
  })

  after.body(id)
}

pub fn delete_body(curator: Curator, edit tx: Tx, system_id: Id<Systems>, id: Id<Bodies>) {
  plan_afresh(edit tx)
  _ = change(curator, edit tx, system_id, (same, before) => {
    if before.body(id).kind is :central {
      fail error.conflict("The central body only goes with its system.", code: "in_use")
    }

    if before.bodies.first_where(body => body.ever_circles(id)) is some(child) {
      fail error.conflict("Body {child.id.value} circles it.", code: "in_use")
    }

    if show_naming(curator.caller, edit same, system_id, [id]) is some(show_id) {
      fail error.conflict("Show {show_id} has a cue that names it.", code: "in_use")
    }

    delete_orbits(curator, edit same, before.system.id, id)
    same.must_change(
      "delete from {access.bodies_to_edit(curator, before.system.id)} where id = {id}"
    )
  })
}

// Returns the bodies that went, in order of id.
pub fn delete_family(
  curator: Curator,
  edit tx: Tx,
  system_id: Id<Systems>,
  id: Id<Bodies>,
) -> List<Body> {
  // Nothing is written unless the family may go, in the system as it is once that's locked.
  claim before change(_, _, _, _) {
    last lock(_, _, locked) returned system
      and locked == system_id
      and last family.to_delete(asked, head) returned _
      and identical(asked, system)
      and head == id
  }

  plan_afresh(edit tx)
  members = family.to_delete(lock(curator.caller, edit tx, system_id), id)
  ids = members.map(body => body.id)

  if show_naming(curator.caller, edit tx, system_id, ids) is some(show_id) {
    fail error.conflict("Show {show_id} has a cue that names one of the family.", code: "in_use")
  }

  _ = change(curator, edit tx, system_id, (same, before) => {
    same.execute(
      "delete from {access.orbits_to_edit(curator, before.system.id)} where body_id = any({ids})"
    )
    same.execute(
      "delete from {access.bodies_to_edit(curator, before.system.id)} where id = any({ids})"
    )
  })

  members
}

// This needn't go through `change`, since it leaves no system to check.
pub fn delete_system(curator: Curator, edit tx: Tx, system_id: Id<Systems>) {
  plan_afresh(edit tx)
  access.lock_system(curator.caller, edit tx, system_id)
  if tx.one<Int>(
    "select id from {access.shows(curator.caller)} where system_id = {system_id} limit 1"
  ) is some(show_id) {
    fail error.conflict("Show {show_id} is set in it.", code: "in_use")
  }

  tx.execute("delete from {access.orbits_to_edit(curator, system_id)}")
  tx.execute("delete from {access.bodies_to_edit(curator, system_id)}")
  tx.must_change("delete from {access.systems_to_edit(curator)} where id = {system_id}")
}

// Call this before deleting bodies. Postgres may otherwise settle on a plan that suited earlier
// requests, such as a scan that met a cue at once, and then read every cue when there's none to
// find. That goes for its own checks of foreign keys too, which it makes for each body.
fn plan_afresh(edit tx: Tx) { tx.execute("set local plan_cache_mode = force_custom_plan") }

// Returns a show that has a cue from or to one of these bodies. Each `order by` keeps Postgres to
// that column's index, even where its statistics say that a scan would soon meet one.
fn show_naming(reader: Presenter, edit tx: Tx, system_id: Id<Systems>, ids: [Id<Bodies>]) -> Int? {
  cues = access.cues(reader).where("system_id = {system_id}")
  tx.one<Int>("select show_id from {cues} where from_id = any({ids}) order by from_id limit 1")
    else tx.one<Int>(
      "select show_id from {cues} where target_id = any({ids}) order by target_id limit 1"
    )
}

// Has a system's writers take turns, so that what one checks is still true when it commits.
pub fn lock(writer: Presenter, edit tx: Tx, system_id: Id<Systems>) -> Catalog {
  access.lock_system(writer, edit tx, system_id)
  load(writer, edit tx, system_id)
}

fn Catalog.check_room_for(self, new: NewBody, replacing: Id<Bodies>?) {
  new.validate()
  if new.orbit is some(first) { _ = @position_for("orbit.parent_id", first.parent_id) }
  for i, transfer in new.transfers {
    _ = @position_for("transfers[{i}].orbit.parent_id", transfer.orbit.parent_id)
  }

  others = @bodies.filter(body => body.id != replacing)
  if others.any(body => body.name == new.name) {
    fail error.conflict("Another body has that name.", code: "name_taken")
  }

  if others.size >= max_bodies {
    fail error.conflict("A system may have {max_bodies} bodies.", code: "quota")
  }

  if others.sum(body => body.transfers.size) + new.transfers.size > max_transfers {
    fail error.conflict("A system may have {max_transfers} transfers.", code: "quota")
  }
}

fn insert_body(curator: Curator, edit tx: Tx, system_id: Id<Systems>, new: NewBody) -> Id<Bodies> {
  row.required(tx.execute_one<Id<Bodies>>("""
    insert into {access.bodies_to_edit(curator, system_id)} (system_id, name, kind, radius_km)
    values ({system_id}, {new.name}, {new.kind}, {new.radius_km}) returning id
    """))
}

fn set_orbits(
  curator: Curator,
  edit tx: Tx,
  system_id: Id<Systems>,
  body_id: Id<Bodies>,
  new: NewBody,
) {
  var rows = new.transfers.map(transfer => {
    OrbitRow { system_id, body_id, starts_at: transfer.at, orbit: transfer.orbit }
  })

  if new.orbit is some(first) {
    rows.push(OrbitRow { system_id, body_id, starts_at: none, orbit: first })
  }

  delete_orbits(curator, edit tx, system_id, body_id)
  _ = tx.insert_all(access.orbits_to_edit(curator, system_id), rows)
}

fn delete_orbits(curator: Curator, edit tx: Tx, system_id: Id<Systems>, body_id: Id<Bodies>) {
  tx.execute("delete from {access.orbits_to_edit(curator, system_id)} where body_id = {body_id}")
}
