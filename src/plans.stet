// Statements that steer Postgres's plans, so that a deletion doesn't read through every cue.
// test/rows_read.py checks them.
import server/db { Tx }
import server/row_ids { Id }
import ./access { Bodies, ReadingPresenter }
import ./catalog { Catalog }

// Call this before deleting bodies. Postgres may otherwise settle on a plan that suited earlier
// requests, such as a scan that met a cue at once, and then read every cue when there's none to
// find. That goes for its own checks of foreign keys too, which it makes for each body.
pub fn plan_afresh(edit tx: Tx) { tx.execute("set local plan_cache_mode = force_custom_plan") }

// Returns a show that has a cue from or to one of these bodies. Each `order by` keeps Postgres to
// that column's index, even where its statistics say that a scan would soon meet one.
pub fn show_naming(
  reader: ReadingPresenter,
  edit tx: Tx,
  system: Catalog,
  ids: [Id<Bodies>],
) -> Int? {
  cues = access.cues(reader).where("system_id = {system.id()}")
  tx.one<Int>("select show_id from {cues} where from_id = any({ids}) order by from_id limit 1")
    else tx.one<Int>(
      "select show_id from {cues} where target_id = any({ids}) order by target_id limit 1"
    )
}
