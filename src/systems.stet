// The routes for systems. Each is a sky of its own, around one central body.
import error
import json { Json }
import server/db { Page, Tx }
import server/http { Created }
import server/row_ids { Id }
import server/verbs { Verbs }
import ./access { Bearer, WritingCurator, ReadingPresenter, Systems }
import ./catalog { System }
import ./changes { NewCenter }
import ./entry { Body }
import ./request/fields { Name, Time }
import ./request/pages { PageQuery }
import ./request/queries

const list_route = "GET /systems"
pub const query_routes = [queries.reading<PageQuery>(list_route)]

pub fn add_routes(edit router: http.Router<Bearer>) {
  router.read(list_route, list_systems)
  router.change("POST /systems", create_system)
  router.query("GET /systems/:system_id", show_system)
  router.change("PUT /systems/:system_id", update_system)
  router.change("DELETE /systems/:system_id", changes.delete_system)
}

fn list_systems(reader: ReadingPresenter, query: PageQuery) -> Page<System> {
  systems = access.systems(reader)
  pages.read(query, wanted => db.page<System>(systems, "id", wanted))
}

data NewSystem is Json { name: Name, epoch: Time, central_body: NewCenter }
data WholeSystem is Json { id: Id<Systems>, name: Text, epoch: Moment, bodies: List<Body> }

fn create_system(curator: WritingCurator, edit tx: Tx, new: NewSystem) -> Created<WholeSystem> {
  system = tx.execute_one<System>("""
    insert into {access.systems_to_edit(curator)} (name, epoch) values ({new.name}, {new.epoch})
    on conflict (name) do nothing returning *
    """)
    else fail name_taken()

  changes.add_center(curator, edit tx, system.id, new.central_body)
  Created(show_system(curator.caller, edit tx, system.id))
}

fn show_system(reader: ReadingPresenter, edit tx: Tx, system_id: Id<Systems>) -> WholeSystem {
  found = catalog.load(reader, edit tx, system_id)
  WholeSystem {
    id: system_id,
    name: found.system.name,
    epoch: found.system.epoch,
    bodies: found.bodies,
  }
}

data SystemChange is Json { name: Name, epoch: Time }

// The epoch moves bodies along their first orbits. It has no bearing on who circles whom.
fn update_system(
  curator: WritingCurator,
  edit tx: Tx,
  system_id: Id<Systems>,
  new: SystemChange,
) -> System {
  systems = access.systems_to_edit(curator)
  before = error.found(tx.find_for_update<System>(systems, system_id))
  after = System { id: system_id, name: new.name, epoch: new.epoch }
  tx.savepoint(
    savepoint => savepoint.save(systems, before, after)
  ) catch error.Error { cause: :duplicate(_), .. } {
    fail name_taken()
  }

  after
}

fn name_taken() -> error.Error {
  error.conflict("Another system has that name.", code: "name_taken")
}
