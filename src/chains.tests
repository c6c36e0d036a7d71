test outward_order {
  [0]          => []
  [0, 0, 1]    => [1, 2]
  [0, 3, 1, 0] => [3, 1, 2]
}

expect outward_order([0, 1]) fails Stranded { body: 1 }
expect outward_order([0, 0, 3, 4, 3]) fails Stranded { body: 3 }

// With five bodies, a chain that's ever going to reach the center does so in five steps.
fn reaches_center(parents: [Size], start: Size) -> Bool {
  var body = start
  for _ in 0..5 { body = parents[body] }
  body == 0
}

test "of all the ways to link five bodies, just those with no loop are accepted" {
  for n in 0..625 {
    parents: List<Size> = [0, n % 5, n / 5 % 5, n / 25 % 5, n / 125]
    if [1, 2, 3, 4].all(body => reaches_center(parents, body)) {
      expect outward_order(parents).sorted() == [1, 2, 3, 4]
    } else {
      expect outward_order(parents) fails Stranded { .. }
    }
  }
}

test family_of {
  [0, 0], 1          => [false, true]
  [0, 0, 1, 2, 0], 1 => [false, true, true, true, false]
  [0, 0, 1, 2, 0], 2 => [false, false, true, true, false]
  [0, 3, 0, 2], 2    => [false, true, true, true]
}

// With five bodies, a chain has no more than five links.
fn passes_through(parents: [Size], start: Size, head: Size) -> Bool {
  var chain: List<Size> = [start]
  for link in 0..5 { chain.push(parents[chain[link]]) }
  chain.has(head)
}

test "in every sky of five bodies, a family is the bodies whose chains pass through its head" {
  for n in 0..625 {
    parents: List<Size> = [0, n % 5, n / 5 % 5, n / 25 % 5, n / 125]
    if not [1, 2, 3, 4].all(body => reaches_center(parents, body)) { continue }
    for head in 1..5 {
      expect family_of(parents, head) == List.filled_by(5, i => passes_through(parents, i, head))
    }
  }
}
