import ./orbit { Angle, Course, Orbit, Period, Radius }
import ./sky { Body }

fn second(n: Int) -> Moment { Moment.from_seconds(n) }

fn planet(size: Radius, radius: Radius, period: Period, angle: Angle = 0) -> Body {
  first = Orbit { parent: 0, radius, period, angle, since: second(0) }
  Body { radius: size, course: Course { first } }
}

const still = 1_000_000_000_000

// Body 2 goes behind the sun, as seen from body 1, at every fourth second from the second. It's
// 2.3 degrees across at its nearest, and 1 degree at the seconds between.
fn quarters() -> Sky {
  Sky.of([Body { radius: 10 }, planet(1, 100, still), planet(1, 50, 4)])
}

fn stretch(
  first: Size,
  last: Size,
  hidden_by: Size? = none,
  is_too_small: Bool = false,
) -> Stretch {
  Stretch { first, last, verdict: Verdict { hidden_by, is_too_small } }
}

fn seconds(last: Size) -> Span { Span { start: second(0), step: 1, last } }

test "a span has each step that isn't past its end" {
  expect Span.until(second(5), second(5), 1).last == 0
  expect Span.until(second(-60), second(60), 60).last == 2
  expect Span.until(second(-60), second(60) - 1us, 60).last == 1
  expect Span.until(second(0), second(1), 1_000_000_000_000).last == 0
  expect Span.until(second(0) + 1us, second(200), 60).moment(3) == second(180) + 1us
}

test "a stretch ends when the target is hidden or uncovered, or becomes too small or large enough" {
  gaze = Gaze { eye: 1, target: 2, min_size: 0 }
  expect gaze.follow(quarters(), seconds(5), 9).stretches
    == [stretch(0, 1), stretch(2, 2, hidden_by: 0), stretch(3, 5)]
  expect Gaze { ..gaze, min_size: 2 }.follow(quarters(), seconds(2), 9).stretches
    == [stretch(0, 0), stretch(1, 1, none, true), stretch(2, 2, 0, true)]
}

test "a change of hider begins a new stretch" {
  sky = Sky.of([
    Body { radius: 1 },
    planet(1, 1000, still),
    planet(10, 100, 2),
    planet(10, 100, 2, angle: 180),
  ])
  expect Gaze { eye: 0, target: 1, min_size: 0 }.follow(sky, seconds(1), 9).stretches
    == [stretch(0, 0, hidden_by: 2), stretch(1, 1, hidden_by: 3)]
}

test "a limit leaves out later stretches, and never cuts one short" {
  gaze = Gaze { eye: 1, target: 2, min_size: 0 }
  all = gaze.follow(quarters(), seconds(13), 99).stretches
  expect all.size == 7
  limit = each(1..9)
  expect gaze.follow(quarters(), seconds(13), limit).stretches == all.first_items(limit)
}
