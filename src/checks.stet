// The route that checks a show. Nothing is saved, so a check always goes by the sky as it now is.
import json { Json }
import server/db
import server/http
import server/row_ids { Id }
import server/verbs { Verbs }
import ./access { Bearer, ReadingPresenter, Shows }
import ./catalog { Catalog }
import ./chart
import ./reports { Appearance, Named, StretchReport }
import ./scene { MinSize, Scene }
import ./shows { Cue, Show }
import ./sight
import ./sky { Sky }
import ./stretches { Gaze, Span }

pub fn add_routes(edit router: http.Router<Bearer>) {
  router.read("GET /shows/:id/check", check_show)
}

data CueReport {
  at: Moment,
  from: Named,
  passes: Bool,
  target: Appearance,
  stretches: List<StretchReport>,
}

data Report is Json { show_id: Id<Shows>, passes: Bool, cues: List<CueReport> }

fn check_show(reader: ReadingPresenter, request: http.Request, id: Id<Shows>) -> Report {
  // It's the report on the show that was asked for, in that show's own system.
  claim if succeeds {
    any report_on(_, _) returned report { identical(result, report) }
  }

  claim before report_on(show, system) {
    (last shows.load(id: id) returned found and identical(found, show))
      and last catalog.load(system_id: show.system_id) returned stored
      and identical(stored, system)
  }

  (show, system) = db.snapshot(tx => {
    found = shows.load(reader, edit tx, id)
    system_id = found.system_id
    (found, catalog.load(reader, edit tx, system_id))
  })

  request.compute(() => report_on(show, system))
}

fn report_on(show: Show, system: Catalog) -> Report {
  claim result.show_id == show.id and result.cues.size == show.cues.size
  claim result.passes == every checked in result.cues { checked.passes }
  claim every i, cue in show.cues {
    identical(result.cues[i], check_cue(system, chart.sky_of(system), cue, show.min_size_degrees))
  }

  // The brief's rule: a cue fails if a nearer body completely covers its target, at any second of
  // its hold and whatever its zoom. So does its show.
  claim every i, cue in show.cues {
    every second in 0..=cue.hold_seconds {
      if is_covered(
        cue,
        system,
        Scene.of(chart.sky_of(system), cue.at + Duration.from_seconds(second)),
      ) {
        not result.cues[i].passes and not result.passes
      }
    }
  }

  whole_sky = chart.sky_of(system)
  cues = show.cues.map(cue => check_cue(system, whole_sky, cue, show.min_size_degrees))
  Report { show_id: show.id, passes: cues.all(cue => cue.passes), cues }
}

spec fn is_covered(cue: Cue, system: Catalog, now: Scene) -> Bool {
  eye = system.position(cue.from_id) else return false
  target = system.position(cue.target_id) else return false
  now.globes.size == system.bodies.size and any other in 0..system.bodies.size {
    other != eye
      and other != target
      and sight.is_nearer(now.seen_from(eye, other), now.seen_from(eye, target))
      and sight.disc_covers(now.seen_from(eye, other), now.seen_from(eye, target))
  }
}

// Nothing is in the way of the cue's target, and it's large enough.
spec fn can_be_seen(cue: Cue, system: Catalog, now: Scene, min_size: MinSize) -> Bool {
  eye = system.position(cue.from_id) else return false
  target = system.position(cue.target_id) else return false
  now.globes.size == system.bodies.size
    and now.is_clear(eye, target)
    and not now.seen_from(eye, target).apparent_size() < F64(min_size.units) / 1e6
}

fn check_cue(system: Catalog, whole_sky: Sky, cue: Cue, show_min_size: MinSize) -> CueReport {
  proved require whole_sky.bodies.size == system.bodies.size

  // It reports on the cue's target, from the cue's viewpoint, at the cue's moment.
  spec now = Scene.of(whole_sky, cue.at)
  spec least = cue.min_size_degrees else show_min_size
  claim result.at == cue.at
  claim system.position(cue.from_id) is some(from)
    and system.position(cue.target_id) is some(to)
    and result.from.is_of(system, from)
    and result.target.is_of(system, to, now.look(from, to, least))

  // Its stretches are those of every second of its hold.
  spec hold = Span { start: cue.at, step: 1, last: cue.hold_seconds }
  claim system.position(cue.from_id) is some(from)
    and system.position(cue.target_id) is some(to)
    and {
      wanted = Gaze { eye: from, target: to, min_size: least }.follow(
        whole_sky,
        hold,
        hold.last + 1,
      ).stretches
      stretches.divides(wanted, cue.hold_seconds)
        and result.stretches.size == wanted.size
        and every i, stretch in wanted { result.stretches[i].is_of(system, hold, stretch) }
    }

  // It passes just when its target can be seen at all of them.
  claim result.passes == every second in 0..=cue.hold_seconds {
    can_be_seen(cue, system, Scene.of(whole_sky, cue.at + Duration.from_seconds(second)), least)
  }

  eye = system.position(cue.from_id) else panic("a foreign key keeps a viewpoint in its system")
  target = system.position(cue.target_id) else panic("a foreign key keeps a target in its system")
  gaze = Gaze { eye, target, min_size: cue.min_size_degrees else show_min_size }
  span = Span { start: cue.at, step: 1, last: cue.hold_seconds }
  watch = gaze.follow(whole_sky, span, limit: span.last + 1)
  CueReport {
    at: cue.at,
    from: Named.at(system, eye),
    passes: watch.stretches.all(stretch => stretch.verdict.is_visible()),
    target: Appearance.of(system, target, watch.opening),
    stretches: watch.stretches.map(stretch => StretchReport.of(system, span, stretch)),
  }
}

// A held cue passes just when a cue without a hold, and otherwise the same, would pass at every
// second of it.
pub proof fn hold_is_its_seconds(system: Catalog, whole_sky: Sky, cue: Cue, min_size: MinSize) {
  require whole_sky.bodies.size == system.bodies.size

  claim if check_cue(system, whole_sky, cue, min_size) returns held {
    if held.passes {
      every second in 0..=cue.hold_seconds {
        if check_cue(system, whole_sky, instant_of(cue, second), min_size) returns instant {
          instant.passes
        }
      }
    } else {
      any second in 0..=cue.hold_seconds {
        if check_cue(system, whole_sky, instant_of(cue, second), min_size) returns instant {
          not instant.passes
        }
      }
    }
  }
}

spec fn instant_of(cue: Cue, second: Int) -> Cue {
  Cue { ..cue, at: cue.at + Duration.from_seconds(second), hold_seconds: 0 }
}
