// When a target can be seen, over a run of moments. Timelines and held cues both come from here.
import ./scene { MinSize, Scene, Sighting }
import ./sky { Sky }

// In seconds.
pub type Step = Int where 1 <= it <= 1_000_000_000_000

// The moments that are judged. They're numbered from 0, which is `start`, up to and including
// `last`.
pub data Span { start: Moment, step: Step, last: Size }

// It has `start`, and every step after it that isn't past `end`.
pub fn Span.until(start: Moment, end: Moment, step: Step) -> Span {
  require start <= end

  Span { start, step, last: (end.micros() - start.micros()) / (step * 1_000_000) }
}

pub fn Span.moment(self, number: Size) -> Moment { @start + Duration.from_seconds(number * @step) }

pub data Verdict { hidden_by: Size?, is_too_small: Bool }

fn Verdict.of(sighting: Sighting) -> Verdict {
  Verdict { hidden_by: sighting.hidden_by, is_too_small: sighting.is_too_small }
}

pub fn Verdict.is_visible(self) -> Bool { @hidden_by is none and not @is_too_small }

// A longest run of a span's moments that have the same verdict, by their numbers.
pub data Stretch { first: Size, last: Size, verdict: Verdict }

// Looking from one of the sky's bodies at another.
pub data Gaze { eye: Size, target: Size, min_size: MinSize }

pub fn Gaze.look(self, sky: Sky, at: Moment) -> Sighting {
  Scene.of(sky, at).look(@eye, @target, @min_size)
}

// How the target looks at a span's start, and the span's stretches in order.
pub data Watch { opening: Sighting, stretches: List<Stretch> }

// If there are more than `limit` stretches, it stops at the end of that many.
pub fn Gaze.follow(self, sky: Sky, span: Span, limit: Size) -> Watch {
  require limit > 0

  opening = @look(sky, span.start)
  var stretches = List<Stretch>()
  var current = Stretch { first: 0, last: 0, verdict: Verdict.of(opening) }
  for number in 1..span.last + 1 {
    verdict = Verdict.of(@look(sky, span.moment(number)))
    if verdict == current.verdict {
      current.last = number
    } else {
      if stretches.size + 1 == limit { break }
      stretches.push(current)
      current = Stretch { first: number, last: number, verdict }
    }
  }

  stretches.push(current)
  Watch { opening, stretches }
}
