test outward_order {
  [0]          => []
  [0, 0, 1]    => [1, 2]
  [0, 3, 1, 0] => [3, 1, 2]
}

expect outward_order([0, 1]) fails Stranded { body: 1 }
expect outward_order([0, 0, 3, 4, 3]) fails Stranded { body: 3 }

// With five bodies, a chain that's ever going to reach the center does so in five steps.
fn reaches_center(parents: [Size], start: Size) -> Bool {
  var body = start
  for _ in 0..5 { body = parents[body] }
  body == 0
}

test "of all the ways to link five bodies, just those with no loop are accepted" {
  for n in 0..625 {
    parents: List<Size> = [0, n % 5, n / 5 % 5, n / 25 % 5, n / 125]
    if [1, 2, 3, 4].all(body => reaches_center(parents, body)) {
      expect outward_order(parents).sorted() == [1, 2, 3, 4]
    } else {
      expect outward_order(parents) fails Stranded { .. }
    }
  }
}
