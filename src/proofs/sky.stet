part of sky

spec fn has_every_transfer(moments: [Moment], bodies: [Body]) -> Bool {
  every body in bodies {
    if body.course is some(course) {
      every transfer in course.transfers { moments.has(transfer.since) }
    }
  }
}

proof fn holds_between_turns(bodies: [Body], moments: [Moment], at: Moment) {
  require moments.has(beginning_of_time), has_every_transfer(moments, bodies)
  require every moment in moments { hangs_together(bodies, moment) }
  claim hangs_together(bodies, at)

  if moments.filter(moment => moment <= at).max() is some(turn) {
    prove every body in bodies { body.parent_at(at) == body.parent_at(turn) } by {
      if body.course is some(course) { orbit.same_until_next_transfer(course, turn, at) }
    }

    prove parents_at(bodies, at) == parents_at(bodies, turn)
  }
}
