// The routes for a system's bodies.
import json { Json }
import server/db { Tx }
import server/http { Created }
import server/row_ids { Id }
import server/verbs { Verbs }
import ./access { Bearer, Bodies, WritingCurator, ReadingPresenter, Systems }
import ./catalog
import ./changes
import ./entry { Body, NewBody }
import ./reports { Named }

pub fn add_routes(edit router: http.Router<Bearer>) {
  router.query("GET /systems/:system_id/bodies/:id", show_body)

  // One spacecraft may have all of a system's transfers. Checking the largest system for loops
  // takes about half of the default CPU limit, which leaves too little for a slow machine.
  router.with(http.Options { max_body: 1 << 20, cpu: 2s }, group => {
    group.change("POST /systems/:system_id/bodies", add_body)
    group.change("PUT /systems/:system_id/bodies/:id", changes.replace_body)
    group.change("DELETE /systems/:system_id/bodies/:id", changes.delete_body)
    group.change("DELETE /systems/:system_id/bodies/:id/family", delete_family)
  })
}

fn show_body(
  reader: ReadingPresenter,
  edit tx: Tx,
  system_id: Id<Systems>,
  id: Id<Bodies>,
) -> Body {
  catalog.load(reader, edit tx, system_id).body(id)
}

fn add_body(
  curator: WritingCurator,
  edit tx: Tx,
  system_id: Id<Systems>,
  new: NewBody,
) -> Created<Body> {
  Created(changes.add_body(curator, edit tx, system_id, new))
}

data DeletedFamily is Json { deleted: List<Named> }

// Otherwise every repeat would be refused for naming rows that are gone, and a curator who lost the
// first reply could never learn what went.
DeletedFamily is row_ids.Searchable { skip deleted }

fn delete_family(
  curator: WritingCurator,
  edit tx: Tx,
  system_id: Id<Systems>,
  id: Id<Bodies>,
) -> DeletedFamily {
  members = changes.delete_family(curator, edit tx, system_id, id)
  DeletedFamily { deleted: members.map(Named.of) }
}
