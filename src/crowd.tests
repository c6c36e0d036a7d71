fn globe(x: Int, y: Int, radius: Int) -> Globe { Globe { center: Point { x, y }, radius } }

fn guess(globes: [Globe], inner: Globe) -> Size? {
  Crowd.of(globes, origin: globes[0].center).guess_outer(inner)
}

test "the guess is the last globe that buries the other, which a twin doesn't" {
  inner = globe(100, 0, 5)
  (outer, aside, smaller) = (globe(110, 0, 50), globe(100, 90, 50), globe(100, 0, 1))
  expect guess([inner, outer, outer, aside, smaller, inner], inner) == 2
  expect guess([inner, aside, smaller, inner], inner) is none
}

type Scale = Int where 1 <= it <= 70_000_000_000_000
type Place = Int where -(1 << 60) <= it <= 1 << 60

// A wrong guess wouldn't change any answer, so only this and the timings would notice.
test "the guess tells a graze from the narrowest miss, at any size and place" (
  scale: Scale,
  x: Place,
  y: Place,
) {
  inner = globe(x, y, 1)
  for (across, up, room) in [(1, 0, 1), (-13, 0, 13), (0, 13, 13), (3, -4, 5), (-12, 5, 13)] {
    (outer_x, outer_y, radius) = (x + across * scale, y + up * scale, room * scale + 1)
    expect guess([inner, globe(outer_x, outer_y, radius)], inner) == 1
    expect guess([inner, globe(outer_x, outer_y, radius - 1)], inner) is none

    // This moves it at right angles to the line between their centers.
    aside = globe(outer_x - up, outer_y + across, radius)
    expect guess([inner, aside], inner) is none
  }
}
