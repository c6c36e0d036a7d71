// The route that checks a show. Nothing is saved, so a check always goes by the sky as it now is.
import json { Json }
import server/db
import server/http
import server/row_ids { Id }
import server/verbs { Verbs }
import ./access { Presenter, Shows }
import ./catalog { Catalog }
import ./scene { MinSize, Scene }
import ./shows { Cue }
import ./sky { Sky }
import ./views { Appearance, Named }

pub fn add_routes(edit router: http.Router<Text>) {
  router.read("GET /shows/:id/check", check_show)
}

data CueReport { at: Moment, from: Named, passes: Bool, target: Appearance }
data Report is Json { show_id: Id<Shows>, passes: Bool, cues: List<CueReport> }

fn check_show(reader: Presenter, request: http.Request, id: Id<Shows>) -> Report {
  (show, system) = db.snapshot(tx => {
    found = shows.load(reader, edit tx, id)
    system_id = found.system_id
    (found, catalog.load(reader, edit tx, system_id))
  })

  request.compute(() => {
    whole_sky = system.sky()
    cues = show.cues.map(cue => check_cue(system, whole_sky, cue, show.min_size_degrees))
    Report { show_id: id, passes: cues.all(cue => cue.passes), cues }
  })
}

fn check_cue(system: Catalog, whole_sky: Sky, cue: Cue, min_size: MinSize) -> CueReport {
  eye = system.position(cue.from_id) else panic("a foreign key keeps a viewpoint in its system")
  target = system.position(cue.target_id) else panic("a foreign key keeps a target in its system")
  sighting = Scene.of(whole_sky, cue.at).look(eye, target, min_size)
  CueReport {
    at: cue.at,
    from: views.named(system, eye),
    passes: sighting.is_visible(),
    target: views.appearance(system, target, sighting),
  }
}
