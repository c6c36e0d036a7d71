part of sight

// A target isn't reported as covered while the line of sight to its middle is clear. That line
// heads toward the front globe, and passes within a radius of its center.
pub proof fn covering_blocks_the_middle(front: Globe, back: Globe) {
  require disc_covers(front, back)

  spec miss = exact_cross(front.center, back.center)
  claim exact_dot(front.center, back.center) > 0
  claim miss * miss <= front.radius * front.radius * exact_dot(back.center, back.center)

  // This turns the claim about the cross product into one about the dot product.
  lagrange(front.center, back.center)

  spec along = exact_dot(front.center, back.center)
  middle_is_blocked(
    along - front.radius * back.radius,
    exact_edge(front),
    exact_edge(back),
    front.radius,
    back.radius,
  )
}

// A total eclipse is never missed: a globe covers whatever is dead in line with it, and doesn't
// look larger.
pub proof fn alignment_covers(front: Globe, back: Globe) {
  require exact_edge(front) >= 0, looks_as_large(front, back)
  require exact_cross(front.center, back.center) == 0, exact_dot(front.center, back.center) > 0

  claim disc_covers(front, back)

  spec along = exact_dot(front.center, back.center)
  spec radii = front.radius * back.radius
  lagrange(front.center, back.center)
  prove exact_edge(back) >= 0
  prove along * along >= radii * radii
  root_is_monotone(radii, along)
  slack_identity(front, back)
}

// Look at any point of the globe with the nearer edge, that isn't in the other one too. The line of
// sight doesn't pass through the other on its way there, except where the two overlap.
pub proof fn nearer_edge_is_in_front(
  front: Globe,
  back: Globe,
  point: Point,
  part: Int,
  whole: Int,
) {
  require exact_edge(front) <= exact_edge(back), 0 <= part <= whole
  require clearance(front, point, 1, 1) <= 0, clearance(back, point, 1, 1) > 0

  claim if clearance(back, point, part, whole) <= 0 { clearance(front, point, part, whole) <= 0 }

  prove clearance(back, point, part, whole) - clearance(front, point, part, whole)
    == whole * (
      (whole - part) * (exact_edge(back) - exact_edge(front))
        + part * (clearance(back, point, 1, 1) - clearance(front, point, 1, 1))
    )
}

// It's positive if the place that's `part / whole` of the way to `point` is outside the globe.
pub spec fn clearance(globe: Globe, point: Point, part: Int, whole: Int) -> Int {
  x = part * point.x - whole * globe.center.x
  y = part * point.y - whole * globe.center.y
  x * x + y * y - whole * whole * globe.radius * globe.radius
}

proof fn covering_is_within_reach(front: Globe, back: Globe) {
  spec reach = front.radius * (back.center.x.abs() + back.center.y.abs())
  claim if disc_covers(front, back) { exact_cross(front.center, back.center).abs() <= reach }

  if disc_covers(front, back) {
    covering_blocks_the_middle(front, back)
    root_is_monotone(exact_cross(front.center, back.center).abs(), reach)
  }
}

// The same argument on plain numbers, where `front` and `back` are the radii.
proof fn middle_is_blocked(slack: Int, front_edge: Int, back_edge: Int, front: Int, back: Int) {
  require front > 0, back > 0, slack >= 0, front_edge >= 0
  require back * back * front_edge <= front * front * back_edge
  require slack * slack >= front_edge * back_edge

  claim (slack + front * back) * (slack + front * back) >= front_edge * (back_edge + back * back)

  prove slack * slack * (front * front) >= front_edge * back_edge * (front * front)

  root_is_monotone(front_edge * back, slack * front)
}

proof fn root_is_monotone(a: Int, b: Int) {
  require b >= 0, a * a <= b * b
  claim a <= b
}

proof fn lagrange(a: Point, b: Point) {
  claim exact_dot(a, b) * exact_dot(a, b) + exact_cross(a, b) * exact_cross(a, b)
    == exact_dot(a, a) * exact_dot(b, b)
}

proof fn slack_identity(front: Globe, back: Globe) {
  spec slack = exact_dot(front.center, back.center) - front.radius * back.radius
  spec miss = exact_cross(front.center, back.center)
  spec x = back.radius * front.center.x - front.radius * back.center.x
  spec y = back.radius * front.center.y - front.radius * back.center.y
  claim slack * slack + miss * miss == exact_edge(front) * exact_edge(back) + x * x + y * y
}
