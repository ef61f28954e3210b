// A frozen tuna as a rigid body: its shape, and how it answers to a push and to friction.
part body_laws

import vectors { vec2 }
import ./dock { Rect, Vector }
import ./steps { step_seconds }

pub const min_kilos = 80
pub const max_kilos = 240

pub type Kilos = Int where min_kilos <= it <= max_kilos

pub data Body {
  kilos: Kilos,
  middle: Vector,
  heading: F64 = 0.0,                 // where the nose points, in radians clockwise from east
  velocity: Vector = vec2(0.0, 0.0),  // in paces a second
  spin: F64 = 0.0,                    // in radians a second
}

// A cross section of a tuna. Both numbers are fractions of its length.
data Rib { along: F64, half_width: F64 }

// From the tips of the tail fin to the nose. The skin runs straight from each rib to the next.
const ribs = [
  Rib { along: -0.5, half_width: 0.17 },
  Rib { along: -0.33, half_width: 0.06 },
  Rib { along: -0.12, half_width: 0.16 },
  Rib { along: 0.1, half_width: 0.2 },
  Rib { along: 0.32, half_width: 0.16 },
  Rib { along: 0.5, half_width: 0.04 },
]

// The one rib at which the skin bends inward.
const waist = 1

// The weight that's behind the pole, with the porter's boots dug in.
const pole_kilos = 250.0

pub fn Body.length(self) -> F64 { 7.5 + F64(@kilos) / 80.0 }

// No part of the fish is farther than this from its middle. The tips of the tail come closest.
pub fn Body.reach(self) -> F64 { 0.53 * @length() }

fn Body.forward(self) -> Vector { vec2(@heading.cos(), @heading.sin()) }

// `along` runs from -0.5 at the end of the tail to 0.5 at the nose.
pub fn Body.spine(self, along: F64) -> Vector { @middle + @forward() * (along * @length()) }

// The corners of the fish's shape, in order around it. The `perpendicular` of the way from each to
// the next points out of the fish.
pub fn Body.outline(self) -> List<Vector> { @outline_over(ribs) }

// The outlines of the tail fin and the trunk, which meet at the waist. Each is convex.
pub fn Body.parts(self) -> [List<Vector>; 2] {
  [@outline_over(ribs[..waist + 1]), @outline_over(ribs[waist..])]
}

fn Body.outline_over(self, span: [Rib]) -> List<Vector> {
  across = @forward().perpendicular() * @length()
  span.map(rib => @spine(rib.along) + across * rib.half_width)
    + span.reversed().map(rib => @spine(rib.along) - across * rib.half_width)
}

// Returns the place on the fish that covers `point`, if any, in fractions of its length. Its x is
// along the spine, and its y is across it.
pub fn Body.place_over(self, point: Vector) -> Vector? {
  offset = (point - @middle) / @length()
  place = vec2(offset.dot(@forward()), @forward().cross(offset))
  for index in 1..ribs.size {
    (behind, ahead) = (ribs[index - 1], ribs[index])
    share = (place.x - behind.along) / (ahead.along - behind.along)
    half_width = behind.half_width + (ahead.half_width - behind.half_width) * share
    if 0.0 <= share <= 1.0 and place.y.abs() <= half_width { return place }
  }

  none
}

// Whether a place that `place_over` gives is behind the waist.
pub fn is_on_tail_fin(place: Vector) -> Bool { place.x < ribs[waist].along }

pub fn Body.is_inside(self, area: Rect) -> Bool { @outline().all(corner => area.has(corner)) }

pub fn Body.is_at_rest(self) -> Bool { @velocity.x == 0.0 and @velocity.y == 0.0 and @spin == 0.0 }

fn Body.inertia(self) -> F64 { F64(@kilos) * @length() * @length() / 16.0 }

pub fn Body.velocity_at(self, point: Vector) -> Vector {
  @velocity + (point - @middle).perpendicular() * @spin
}

// The speed that `point` gains along the unit vector `direction` for each unit of impulse. It's
// greater toward the ends, which swing away.
pub fn Body.mobility(self, point: Vector, direction: Vector) -> F64 {
  lever = (point - @middle).cross(direction)
  1.0 / F64(@kilos) + lever * lever / @inertia()
}

pub fn Body.apply_impulse(edit self, point: Vector, impulse: Vector) {
  @velocity += impulse / F64(@kilos)
  @spin += (point - @middle).cross(impulse) / @inertia()
}

// Strikes `point` with a pole that moves at `speed` along the unit vector `direction`. The pole
// can't catch a fish that's already leaving faster, so pushes don't add up without limit.
pub fn Body.push(edit self, point: Vector, direction: Vector, speed: F64) {
  closing_speed = speed - @velocity_at(point).dot(direction)
  if closing_speed <= 0.0 { return }
  impulse = closing_speed / (1.0 / pole_kilos + @mobility(point, direction))
  @apply_impulse(point, direction * impulse)
}

pub fn Body.after_push(self, point: Vector, direction: Vector, speed: F64) -> Body {
  var moved = copy self
  moved.push(point, direction, speed)
  moved
}

// Moves on by `seconds`, on a floor that takes `friction` off the speed in each second.
pub fn Body.slide(edit self, friction: F64, seconds: F64) {
  @middle += @velocity * seconds
  @heading += @spin * seconds

  loss = friction * seconds
  @velocity = @velocity * fraction_left(@velocity.length(), loss)
  @spin *= fraction_left(@spin.abs(), loss * 4.0 / @length())
}

pub fn Body.after_slide(self, friction: F64, seconds: F64) -> Body {
  var moved = copy self
  moved.slide(friction, seconds)
  moved
}

// Friction brings a fish to a dead stop, and never turns it back.
fn fraction_left(speed: F64, loss: F64) -> F64 {
  if speed <= loss { 0.0 } else { (speed - loss) / speed }
}

// Where the fish would stop on an even floor with nothing in its way.
pub fn Body.coasted(self, friction: F64) -> Body {
  require friction > 0.0

  var moved = copy self
  while not moved.is_at_rest() { moved.slide(friction, step_seconds) }
  moved
}
