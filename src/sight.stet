// How a body looks to an eye at the origin, and whether one body hides another. Hiding is decided
// in whole numbers, with no angles, so a graze isn't settled by how a sine was rounded.
import ./crowd { Crowd }
import ./orbit { Point }

part proofs/sight

// A sphere, in meters from the eye.
pub data Globe { center: Point, radius: Int }
  where 0 < radius <= 1 << 60 and center.is_within(1 << 61)

// From the eye to the globe's center, in meters.
pub fn Globe.distance(self) -> Int {
  claim is_length(result, @center.x, @center.y)

  squared = dot(@center, @center)
  var meters = F64(squared).sqrt().to_int(low: 0) else panic("a sky is under 2^63 meters wide")

  // A float is out by up to a few hundred meters across the widest sky.
  while square(meters) + meters < squared { meters += 1 }
  while meters > 0 and square(meters) - meters >= squared { meters -= 1 }

  meters
}

// True if `meters` is within half a meter of the length of the line from (0, 0) to (x, y).
pub spec fn is_length(meters: Int, x: Int, y: Int) -> Bool {
  (below, above) = (max(2 * meters - 1, 0), 2 * meters + 1)
  meters >= 0 and below * below <= 4 * (x * x + y * y) < above * above
}

// In degrees counterclockwise from the x axis. A globe that's centered on the eye has none.
pub fn Globe.direction(self) -> F64? {
  claim (result is none) == (@center.x == 0 and @center.y == 0)

  if @center == Point { x: 0, y: 0 } { return none }

  degrees = F64(@center.y).atan2(F64(@center.x)).to_degrees()

  // The remainder is for an angle so little below zero that the sum rounds to 360.
  if degrees < 0.0 { (degrees + 360.0).floor_mod(360.0) } else { degrees }
}

// The angle from edge to edge, in degrees. From inside, a globe fills the sky.
pub fn Globe.apparent_size(self) -> F64 {
  if @surrounds_eye() { return 360.0 }

  // Of the sizes that can tie with a least size, this is the one that the formula would round.
  if dot(@center, @center) == square(2 * @radius) { return 60.0 }

  2.0 * F64(@radius).atan2(F64(@edge_squared()).sqrt()).to_degrees()
}

pub fn Globe.hides(self, target: Globe) -> Bool {
  claim result == obscures(self, target)

  is_nearer_body = dot(@center, @center) < dot(target.center, target.center)
    or @edge_squared() < target.edge_squared()
  @surrounds_eye() or @encloses(target) or (is_nearer_body and @covers(target))
}

// A target is hidden by a nearer globe that covers it, or by one that it or the eye is buried in.
pub spec fn obscures(globe: Globe, target: Globe) -> Bool {
  (is_nearer(globe, target) and disc_covers(globe, target))
    or exact_edge(globe) < 0
    or is_buried_in(target, globe)
}

pub spec fn is_buried_in(inner: Globe, outer: Globe) -> Bool {
  (x, y) = (inner.center.x - outer.center.x, inner.center.y - outer.center.y)
  room = outer.radius - inner.radius
  room > 0 and x * x + y * y <= room * room
}

// Comparing centers isn't enough. From a low orbit, a craft just over the horizon is nearer than
// the planet's center, but it's beyond the planet's edge.
pub spec fn is_nearer(globe: Globe, other: Globe) -> Bool {
  exact_dot(globe.center, globe.center) < exact_dot(other.center, other.center)
    or exact_edge(globe) < exact_edge(other)
}

// Of some globes that overlap on the sky, returns the one in front. That's the one with the nearest
// edge (see `nearer_edge_is_in_front`), leaving out any that's buried in another.
pub fn foremost(globes: [Globe]) -> Globe? {
  claim terminates
  claim (result is none) == globes.is_empty()
  claim if result is some(front) { globes.has(front) and is_unburied(front, globes) }
  claim if result is some(front) {
    every other in globes {
      if is_unburied(other, globes) { exact_edge(front) <= exact_edge(other) }
    }
  }

  nearest_first = globes.sorted_by(globe => globe.edge_squared())
  crowd = Crowd.of(nearest_first, origin: (try nearest_first.first()).center)

  // There's one to find, since nothing can bury the largest.
  prove nearest_first.max_by(globe => globe.radius) is some(largest)
    and is_unburied(largest, nearest_first)

  nearest_first.first_where(globe => not globe.is_buried_among(nearest_first, crowd))
}

// The crowd's guess only saves time. If it's wrong, or there's none, every globe is tried exactly.
fn Globe.is_buried_among(self, globes: [Globe], crowd: Crowd) -> Bool {
  claim result == not is_unburied(self, globes)

  (crowd.guess_outer(self) is some(guess) and globes[guess].encloses(self))
    or globes.any(outer => outer.encloses(self))
}

pub spec fn is_unburied(globe: Globe, globes: [Globe]) -> Bool {
  every outer in globes { not is_buried_in(globe, outer) }
}

// True if the back disc is inside the front one, on the sky of an eye that's outside the front
// globe. With angular radii F and B, and the angle S between their centers, that's S + B <= F. Here
// it's sin B <= sin F and cos S >= cos(F - B), multiplied out.
pub spec fn disc_covers(front: Globe, back: Globe) -> Bool {
  slack = exact_dot(front.center, back.center) - front.radius * back.radius
  exact_edge(front) >= 0
    and looks_as_large(front, back)
    and slack >= 0
    and slack * slack >= exact_edge(front) * exact_edge(back)
}

pub spec fn looks_as_large(front: Globe, back: Globe) -> Bool {
  back.radius * back.radius * exact_edge(front) <= front.radius * front.radius * exact_edge(back)
}

pub spec fn exact_dot(a: Point, b: Point) -> Int { a.x * b.x + a.y * b.y }
pub spec fn exact_cross(a: Point, b: Point) -> Int { a.x * b.y - a.y * b.x }

pub spec fn exact_edge(globe: Globe) -> Int {
  exact_dot(globe.center, globe.center) - globe.radius * globe.radius
}

fn Globe.covers(self, back: Globe) -> Bool {
  claim result == disc_covers(self, back)

  slack = dot(@center, back.center) - i128(@radius) * back.radius
  if slack < 0 or @surrounds_eye() { return false }

  // Most pairs are far apart on the sky, and this spares them the big numbers.
  reach = i128(@radius) * (back.center.x.abs() + back.center.y.abs())
  if cross(@center, back.center).abs() > reach {
    proof covering_is_within_reach(self, back)
    return false
  }

  (front_edge, back_edge) = (@edge_squared(), back.edge_squared())
  is_product_at_most(square(back.radius), front_edge, square(@radius), back_edge)
    and is_product_at_most(front_edge, back_edge, slack, slack)
}

fn Globe.surrounds_eye(self) -> Bool { @edge_squared() < 0 }

fn Globe.encloses(self, other: Globe) -> Bool {
  apart = other.center.minus(@center)
  @radius > other.radius and dot(apart, apart) <= square(@radius - other.radius)
}

// The square of the distance to the globe's visible edge. It's negative from inside.
fn Globe.edge_squared(self) -> i128 { dot(@center, @center) - square(@radius) }

fn dot(a: Point, b: Point) -> i128 { i128(a.x) * b.x + i128(a.y) * b.y }
fn cross(a: Point, b: Point) -> i128 { i128(a.x) * b.y - i128(a.y) * b.x }
fn square(n: Int) -> i128 { i128(n) * n }

// In square meters.
type Area = i128 where -(1 << 124) <= it <= 1 << 124

fn is_product_at_most(a: Area, b: Area, c: Area, d: Area) -> Bool {
  claim result == (a * b <= c * d)

  product(a, b) <= product(c, d)
}

const base = 1 << 62

// Returns three digits, the highest first. A `big.Integer` allocates, which took a third of the
// slowest timeline.
fn product(a: Area, b: Area) -> (i128, Int, Int) {
  claim a * b == (result.0 * base + result.1) * base + result.2
  claim 0 <= result.1 < base and 0 <= result.2 < base

  ((a_high, a_low), (b_high, b_low)) = (digits(a), digits(b))
  (low_carry, low) = digits(i128(a_low) * b_low)
  middle = i128(a_high) * b_low + i128(a_low) * b_high + low_carry
  (i128(a_high) * b_high + (middle >> 62), Int(middle & (base - 1)), low)
}

fn digits(n: Area) -> (Int, Int) { (Int(n >> 62), Int(n & (base - 1))) }
