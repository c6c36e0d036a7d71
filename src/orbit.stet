// Circular orbits, and the course of a body from one to the next. All orbits lie in one plane.
import math { tau }

// Its `units` are meters, which is what the geometry counts in.
pub type Kilometers = Decimal(3)
pub type Degrees = Decimal(6)

// With a thousand of these end to end, the sums and squares in sight.stet still fit their types.
pub type Radius = Kilometers where 0.001 <= it <= 1_000_000_000_000

// In seconds. The longest is about 31,000 years, whose microseconds fit in an Int.
pub type Period = Int where 1 <= it <= 1_000_000_000_000

// Counterclockwise from the x axis.
pub type Angle = Degrees where 0 <= it < 360

// In whole meters, so that sums and differences are exact however long a chain is.
pub data Point { x: Int, y: Int }

pub fn Point.plus(self, other: Point) -> Point { Point { x: @x + other.x, y: @y + other.y } }
pub fn Point.minus(self, other: Point) -> Point { Point { x: @x - other.x, y: @y - other.y } }

pub fn Point.is_within(self, reach: Int) -> Bool {
  require reach >= 0

  -reach <= @x <= reach and -reach <= @y <= reach
}

pub data Orbit {
  parent: Size,  // The parent's position in its system's list of bodies.
  radius: Radius,
  period: Period,
  angle: Angle,  // Where the body is at `since`.
  since: Moment,
  is_clockwise: Bool = false,
}

// Returns where the body is, measured from its parent.
pub fn Orbit.offset_at(self, at: Moment) -> Point {
  // Whole turns are dropped exactly, so a date far from `since` is as accurate as a near one.
  period_micros = @period * 1_000_000
  into_turn = (at.micros() - @since.micros()).floor_mod(period_micros)
  turned = F64(into_turn) / F64(period_micros)

  start = F64(@angle.units) / 360e6
  radians = tau * if @is_clockwise { start - turned } else { start + turned }
  meters = F64(@radius.units)
  Point { x: nearest(meters * radians.cos()), y: nearest(meters * radians.sin()) }
}

// Like `offset_at`, for a parent whose radius is `ground` meters. If rounding would sink the body
// into a parent that its orbit is clear of, it's lifted back out, which takes a meter.
pub fn Orbit.offset_above(self, ground: Int, at: Moment) -> Point {
  claim if @radius.units >= ground { is_outside(result, ground) }

  // Nothing else is moved.
  spec rounded = @offset_at(at)
  claim if @radius.units < ground or is_outside(rounded, ground) { result == rounded }

  var offset = @offset_at(at)
  if @radius.units < ground { return offset }
  while offset.is_nearer_than(ground) { offset = offset.one_further_out() }

  offset
}

spec fn is_outside(offset: Point, ground: Int) -> Bool {
  offset.x * offset.x + offset.y * offset.y >= ground * ground
}

fn Point.is_nearer_than(self, meters: Int) -> Bool {
  i128(@x) * @x + i128(@y) * @y < i128(meters) * meters
}

fn Point.one_further_out(self) -> Point {
  if @x.abs() > @y.abs() { return Point { x: @x + @x.sign(), y: @y } }
  Point { x: @x, y: if @y < 0 { @y - 1 } else { @y + 1 } }
}

fn nearest(meters: F64) -> Int {
  meters.round().to_int() else panic("an offset is no longer than its orbit's radius")
}

// A body follows `first` from the beginning of time, and each transfer from that one's `since`.
pub data Course { first: Orbit, transfers: List<Orbit> = [] }
  where every i in 1..transfers.size { transfers[i - 1].since <= transfers[i].since }

pub fn Course.orbit_at(self, at: Moment) -> Orbit {
  // It's the latest transfer that has begun, or the first orbit if none has.
  claim if @transfers.all(transfer => at < transfer.since) {
    result == @first
  } else {
    @transfers.has(result) and result.since <= at
  }

  claim every transfer in @transfers {
    if transfer.since <= at { transfer.since <= result.since }
  }

  // A timeline asks this millions of times, of a craft that may have thousands of transfers.
  begun = @transfers.partition_point(transfer => transfer.since <= at)
  if begun == 0 { @first } else { @transfers[begun - 1] }
}

pub proof fn same_until_next_transfer(course: Course, from: Moment, until: Moment) {
  require every transfer in course.transfers {
    (transfer.since <= from) == (transfer.since <= until)
  }

  claim course.orbit_at(from) == course.orbit_at(until)
}

// True if each of its parents is one of the first `count` bodies.
pub fn Course.stays_among(self, count: Size) -> Bool {
  @first.parent < count and @transfers.all(transfer => transfer.parent < count)
}
