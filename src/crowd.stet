// A fast search for a globe that another is buried in. A timeline can make billions of these tries,
// so they're made on floats, several at a time. `sight.foremost` checks each answer in whole
// numbers, so a slip here can only cost time.
import ./orbit { Point }
import ./sight { Globe }

// How far each globe reaches to the left and the right of the origin, and how far up its center is.
// The globes are in reverse order.
pub type Crowd { origin: Point, lefts: List<F64>, rights: List<F64>, ups: List<F64> }

// A float only has every whole meter up to nine times the largest radius. That's enough with the
// nearest hider as the origin, since the search for the one in front ends within four of it.
pub fn Crowd.of(globes: [Globe], origin: Point) -> Crowd {
  last = globes.size - 1
  Crowd {
    origin,
    lefts: List.filled_by(globes.size, i => left(globes[last - i], origin)),
    rights: List.filled_by(globes.size, i => right(globes[last - i], origin)),
    ups: List.filled_by(globes.size, i => up(globes[last - i], origin)),
  }
}

fn left(globe: Globe, origin: Point) -> F64 { F64(globe.radius - (globe.center.x - origin.x)) }
fn right(globe: Globe, origin: Point) -> F64 { F64(globe.radius + (globe.center.x - origin.x)) }
fn up(globe: Globe, origin: Point) -> F64 { F64(globe.center.y - origin.y) }

// Returns the position of the last globe that `inner` is buried in.
//
// With the nearest edges first, the buried globes that come before the one in front are each in an
// unburied one, which doesn't. So from the far end, n globes take at most about n * n / 4 tries.
pub simd fn Crowd.guess_outer(self, inner: Globe) -> Size? {
  count = @ups.size
  (lefts, rights, ups) = (@lefts[..count], @rights[..count], @ups[..count])
  (inner_left, inner_right, inner_up) =
    (left(inner, @origin), right(inner, @origin), up(inner, @origin))
  for i in 0..count {
    if has_room(lefts[i] - inner_left, rights[i] - inner_right, ups[i] - inner_up) {
      return count - 1 - i
    }
  }

  none
}

// One globe is in another if there's room on both sides, and left * right >= up * up. Taking the
// rounded square from both products makes that exact, so no number of grazes can mislead it.
inline fn has_room(left: F64, right: F64, up: F64) -> Bool {
  rounded = up * up
  (left + right > 0.0) & (left.mul_add(right, -rounded) >= up.mul_add(up, -rounded))
}
