// What a system refuses of a change to one of its bodies, before anything is written. Loops are
// found afterward, in `changes.change`.
import error
import server/row_ids { Id }
import ./access { Bodies }
import ./catalog { Catalog }
import ./chains { center }
import ./entry { Body, NewBody }
import ./request/fields

// Quotas for one system. See `orbit.Radius` before raising the first.
const max_bodies = 1000
const max_transfers = 2000

// ## Adding and replacing

pub fn check_addition(system: Catalog, new: NewBody) {
  if new.kind is :central {
    fail fields.invalid("kind", "a system has just one central body")
  }

  check_body(system, new, others: system.bodies)
}

pub fn check_replacement(system: Catalog, id: Id<Bodies>, new: NewBody) {
  if (system.body(id).kind is :central) != (new.kind is :central) {
    fail fields.invalid("kind", "a system keeps its one central body")
  }

  check_body(system, new, others: system.bodies.filter(body => body.id != id))
}

// These are in the order of their refusals. `others` are the bodies that it would be beside.
fn check_body(system: Catalog, new: NewBody, others: [Body]) {
  new.check_form()
  check_parents(system, new)
  check_name(new, others)
  check_quotas(new, others)
}

fn check_parents(system: Catalog, new: NewBody) {
  if new.orbit is some(first) { _ = system.position_for("orbit.parent_id", first.parent_id) }
  for i, transfer in new.transfers {
    _ = system.position_for("transfers[{i}].orbit.parent_id", transfer.orbit.parent_id)
  }
}

fn check_name(new: NewBody, others: [Body]) {
  if others.any(body => body.name == new.name) {
    fail error.conflict("Another body has that name.", code: "name_taken")
  }
}

fn check_quotas(new: NewBody, others: [Body]) {
  if others.size >= max_bodies {
    fail error.conflict("A system may have {max_bodies} bodies.", code: "quota")
  }

  if others.sum(body => body.transfers.size) + new.transfers.size > max_transfers {
    fail error.conflict("A system may have {max_transfers} transfers.", code: "quota")
  }
}

// ## Deleting

// This is for a body that would go by itself, without its family.
pub fn check_deletion(system: Catalog, id: Id<Bodies>) {
  _ = position_to_delete(system, id)
  if system.bodies.first_where(body => body.ever_circles(id)) is some(child) {
    fail error.conflict("Body {child.id.value} circles it.", code: "in_use")
  }
}

// Fails with 404 if the body isn't in the system, and with 409 if it's the central one.
pub fn position_to_delete(system: Catalog, id: Id<Bodies>) -> Size {
  claim succeeds == (system.position(id) is some(found) and found != center)
  claim if succeeds { system.position(id) == result }

  position = error.found(system.position(id))
  if position == center {
    fail error.conflict("The central body only goes with its system.", code: "in_use")
  }

  position
}
