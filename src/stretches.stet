// When a target can be seen, over a run of moments. Timelines and held cues both come from here.
import ./scene { MinSize, Scene, Sighting }
import ./sky { Sky, moment_limit_micros }

// In seconds.
pub type Step = Int where 1 <= it <= 1_000_000_000_000

// The moments that are judged. They're numbered from 0, which is `start`, up to and including
// `last`.
pub data Span { start: Moment, step: Step, last: Size }

// It has `start`, and every step after it that isn't past `end`.
pub fn Span.until(start: Moment, end: Moment, step: Step) -> Span {
  require start <= end

  claim result.start == start and result.step == step
  claim result.micros_at(result.last) <= end.micros() < result.micros_at(result.last + 1)

  Span { start, step, last: (end.micros() - start.micros()) / (step * 1_000_000) }
}

pub fn Span.moment(self, number: Size) -> Moment {
  claim result.micros() == min(@micros_at(number), moment_limit_micros)

  @start + Duration.from_seconds(number * @step)
}

pub spec fn Span.micros_at(self, number: Int) -> Int {
  @start.micros() + number * @step * 1_000_000
}

pub data Verdict { hidden_by: Size?, is_too_small: Bool }

fn Verdict.of(sighting: Sighting) -> Verdict {
  Verdict { hidden_by: sighting.hidden_by, is_too_small: sighting.is_too_small }
}

pub spec fn Verdict.is_of(self, sighting: Sighting) -> Bool {
  @hidden_by == sighting.hidden_by and @is_too_small == sighting.is_too_small
}

// A cue passes its check if this is true of each of its stretches.
pub fn Verdict.is_visible(self) -> Bool { @hidden_by is none and not @is_too_small }

// A longest run of a span's moments that have the same verdict, by their numbers.
pub data Stretch { first: Size, last: Size, verdict: Verdict }

pub spec fn Stretch.has(self, number: Int) -> Bool { @first <= number <= @last }

// The stretches run from 0 to `last`, each from where the one before ended. No two could be joined.
pub spec fn divides(stretches: [Stretch], last: Int) -> Bool {
  stretches.size > 0
    and stretches[0].first == 0
    and stretches[stretches.size - 1].last == last
    and (every stretch in stretches { stretch.first <= stretch.last })
    and every i in 1..stretches.size {
      stretches[i].first == stretches[i - 1].last + 1
        and stretches[i].verdict != stretches[i - 1].verdict
    }
}

// So each of those numbers is in exactly one of them.
pub proof fn each_is_in_one(stretches: [Stretch], last: Int) {
  require divides(stretches, last)

  claim every number in 0..=last {
    any stretch in stretches { stretch.has(number) }
  }

  claim every later in 0..stretches.size {
    every earlier in 0..later { stretches[earlier].last < stretches[later].first }
  }

  if stretches.size > 1 {
    each_is_in_one(stretches[..stretches.size - 1], stretches[stretches.size - 2].last)
  }
}

// Looking from one of the sky's bodies at another.
pub data Gaze { eye: Size, target: Size, min_size: MinSize }

pub fn Gaze.look(self, sky: Sky, at: Moment) -> Sighting {
  Scene.of(sky, at).look(@eye, @target, @min_size)
}

// How the target looks at a span's start, and the span's stretches in order.
pub data Watch { opening: Sighting, stretches: List<Stretch> }

// If there are more than `limit` stretches, it stops at the end of that many.
pub fn Gaze.follow(self, sky: Sky, span: Span, limit: Size) -> Watch {
  require limit > 0

  claim identical(result.opening, @look(sky, span.start))
  claim 0 < result.stretches.size <= limit
  spec final = result.stretches[result.stretches.size - 1]
  claim divides(result.stretches, final.last) and final.last <= span.last
  claim every stretch in result.stretches { stretch.last <= final.last }
  claim every stretch in result.stretches {
    every number in stretch.first..=stretch.last {
      stretch.verdict.is_of(@look(sky, span.moment(number)))
    }
  }

  // With a stretch to spare for each moment, there's no stopping early.
  claim if limit > span.last { final.last == span.last }
  claim every number in 0..=final.last {
    any stretch in result.stretches { stretch.has(number) }
  }

  // It only stops early at the limit, and where the verdict changes.
  claim if final.last < span.last {
    result.stretches.size == limit
      and not final.verdict.is_of(@look(sky, span.moment(final.last + 1)))
  }

  opening = @look(sky, span.start)
  var stretches: List<Stretch> = [Stretch { first: 0, last: 0, verdict: Verdict.of(opening) }]
  for number in 1..span.last + 1 {
    invariant divides(stretches, number - 1) and stretches.size <= min(limit, number)

    // Each moment so far has its stretch's verdict.
    invariant every stretch in stretches {
      every done in stretch.first..=stretch.last {
        stretch.verdict.is_of(@look(sky, span.moment(done)))
      }
    }

    verdict = Verdict.of(@look(sky, span.moment(number)))
    current = stretches.size - 1
    if verdict == stretches[current].verdict {
      stretches[current].last = number
    } else if stretches.size < limit {
      stretches.push(Stretch { first: number, last: number, verdict })
    } else {
      break
    }
  }

  proof each_is_in_one(stretches, stretches[stretches.size - 1].last)
  Watch { opening, stretches }
}
