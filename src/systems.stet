// The routes for systems. Each is a sky of its own.
import error
import json { Json }
import sql { Row }
import server/db { Tx }
import server/http { Created }
import server/row_ids { Id }
import server/verbs { Verbs }
import ./access { Curator, Systems }

pub fn add_routes(edit router: http.Router<Text>) { router.change("POST /systems", add_system) }

type Name = Text where 1 <= it.char_count() <= 100

// A body's first orbit gives its angle at the system's epoch.
data NewSystem is Json { name: Name, epoch: Moment }
data SystemRow is Json, Row { id: Id<Systems>, name: Text, epoch: Moment }

fn add_system(curator: Curator, edit tx: Tx, new: NewSystem) -> Created<SystemRow> {
  added = tx.execute_one<SystemRow>("""
    insert into {access.systems_to_edit(curator)} (name, epoch) values ({new.name}, {new.epoch})
    on conflict (name) do nothing returning *
    """)
    else fail error.conflict("Another system has that name.", code: "name_taken")

  Created(added)
}
