// The routes for shows. A show is a list of cues in one system.
import error
import json { Json }
import sql { Row }
import server/db { Page, Tx }
import server/http { Created }
import server/row
import server/row_ids { Id }
import server/verbs { Verbs }
import ./access { WritingPresenter, Bearer, Bodies, ReadingPresenter, Shows, Systems }
import ./catalog { Catalog, System }
import ./request/fields { Name, Time }
import ./request/pages { PageQuery }
import ./request/queries
import ./scene { MinSize }

const list_route = "GET /systems/:system_id/shows"
pub const query_routes = [queries.reading<PageQuery>(list_route)]

pub fn add_routes(edit router: http.Router<Bearer>) {
  router.query(list_route, list_shows)
  router.query("GET /shows/:id", load)
  router.change("DELETE /shows/:id", delete_show)
  router.with(http.Options { max_body: 256 << 10 }, group => {
    group.change("POST /systems/:system_id/shows", add_show)
    group.change("PUT /shows/:id", replace_show)
  })
}

const max_cues = 1000
const max_shows = 1000         // For each author in each system.
const max_held_seconds = 7200  // For all of a show's cues together.

type Hold = Int where 0 <= it <= max_held_seconds

// From this moment to the end of its hold, the audience looks from one body at another.
pub data Cue is Json, Row {
  at: Moment,
  from_id: Id<Bodies>,
  target_id: Id<Bodies>,
  hold_seconds: Hold = 0,
  min_size_degrees: MinSize? = none,  // Without one, it follows its show's.
}

// One that's too long is refused with the show's total, on `cues`.
type NewHold = Int where it >= 0, "can't be negative"

data NewCue is Json {
  at: Time,
  from_id: Id<Bodies>,
  target_id: Id<Bodies>,
  hold_seconds: NewHold = 0,
  min_size_degrees: MinSize? = none,
}

type NewCues = List<NewCue> where it.size <= max_cues

data NewShow is Json { title: Name, min_size_degrees: MinSize = scene.one_arcminute, cues: NewCues }

data Heading is Json, Row {
  id: Id<Shows>,
  system_id: Id<Systems>,
  author_id: Int,
  title: Text,
  min_size_degrees: MinSize,
}

pub data Show is Json {
  id: Id<Shows>,
  system_id: Id<Systems>,
  author_id: Int,
  title: Text,
  min_size_degrees: MinSize,
  cues: List<Cue>,
}

data CueRow is Row { show_id: Id<Shows>, system_id: Id<Systems>, number: Int, cue: Cue }

fn list_shows(
  reader: ReadingPresenter,
  edit tx: Tx,
  system_id: Id<Systems>,
  query: PageQuery,
) -> Page<Heading> {
  _ = error.found(tx.find<System>(access.systems(reader), system_id))
  shows = access.shows(reader).where("system_id = {system_id}")
  pages.read(query, wanted => tx.page<Heading>(shows, "id", wanted))
}

pub fn load(reader: ReadingPresenter, edit tx: Tx, id: Id<Shows>) -> Show {
  Heading { id: _, system_id, author_id, title, min_size_degrees } = find(reader, edit tx, id)
  cues = tx.all<Cue>("select * from {access.cues(reader)} where show_id = {id} order by number")
  Show { id, system_id, author_id, title, min_size_degrees, cues }
}

fn find(reader: ReadingPresenter, edit tx: Tx, id: Id<Shows>) -> Heading {
  error.found(tx.find<Heading>(access.shows(reader), id))
}

fn add_show(
  author: WritingPresenter,
  edit tx: Tx,
  system_id: Id<Systems>,
  new: NewShow,
) -> Created<Show> {
  validate(new.cues, catalog.lock(author.caller, edit tx, system_id))

  author_id = access.account_id(author)
  count = row.required(tx.one<Int>("""
    select count(*) from {access.shows(author.caller)}
    where system_id = {system_id} and author_id = {author_id}
    """))
  if count >= max_shows {
    fail error.conflict("You may have {max_shows} shows in a system.", code: "quota")
  }

  id = row.required(tx.execute_one<Id<Shows>>("""
    insert into {access.shows_to_edit(author)} (system_id, author_id, title, min_size_degrees)
    values ({system_id}, {author_id}, {new.title}, {new.min_size_degrees}) returning id
    """))
  insert_cues(author, edit tx, system_id, id, new.cues)
  Created(load(author.caller, edit tx, id))
}

fn replace_show(editor: WritingPresenter, edit tx: Tx, id: Id<Shows>, new: NewShow) -> Show {
  system_id = find_to_edit(editor, edit tx, id).system_id
  validate(new.cues, catalog.lock(editor.caller, edit tx, system_id))

  tx.must_change("""
    update {access.shows_to_edit(editor)}
    set title = {new.title}, min_size_degrees = {new.min_size_degrees} where id = {id}
    """)
  tx.execute("delete from {access.cues_to_edit(editor, id)}")
  insert_cues(editor, edit tx, system_id, id, new.cues)
  load(editor.caller, edit tx, id)
}

// Its cues go with it.
fn delete_show(editor: WritingPresenter, edit tx: Tx, id: Id<Shows>) {
  _ = find_to_edit(editor, edit tx, id)
  tx.must_change("delete from {access.shows_to_edit(editor)} where id = {id}")
}

// Everyone can see that a show exists, so another's gets 403 and not 404.
fn find_to_edit(editor: WritingPresenter, edit tx: Tx, id: Id<Shows>) -> Heading {
  if tx.find<Heading>(access.shows_to_edit(editor), id) is some(found) { return found }
  _ = find(editor.caller, edit tx, id)
  fail error.forbidden("Only its author or a curator may change a show.")
}

fn validate(cues: [NewCue], system: Catalog) {
  for i, cue in cues {
    eye = system.position_for("cues[{i}].from_id", cue.from_id)
    target = system.position_for("cues[{i}].target_id", cue.target_id)
    if target == eye {
      fail fields.invalid("cues[{i}].target_id", "is also the viewpoint")
    }

    if Time.of(cue.at + Duration.from_seconds(cue.hold_seconds)) is none {
      fail fields.invalid("cues[{i}].hold_seconds", "ends after the year 9999")
    }
  }

  if cues.sum(cue => cue.hold_seconds) > max_held_seconds {
    fail fields.invalid("cues", "may be held for {max_held_seconds} seconds in all")
  }
}

fn insert_cues(
  editor: WritingPresenter,
  edit tx: Tx,
  system_id: Id<Systems>,
  show_id: Id<Shows>,
  cues: [NewCue],
) {
  var rows = List<CueRow>()
  for number, new in cues {
    NewCue { at, from_id, target_id, hold_seconds, min_size_degrees } = new
    cue = Cue { at, from_id, target_id, hold_seconds, min_size_degrees }
    rows.push(CueRow { show_id, system_id, number, cue })
  }

  _ = tx.insert_all(access.cues_to_edit(editor, show_id), rows)
}
