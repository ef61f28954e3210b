// Fish bounce off curbs, carts and each other.
import vectors { vec2 }
import ./body { Body }
import ./dock { Bay, Rect, Vector }

// The share of the closing speed that comes back after a knock.
const bounciness = 0.3

// A fish is set this far clear of what it hit. Otherwise rounding could leave one that's stopped
// by a cart just over the line of its bay.
const clearance = 0.01

// The curbs are deep, so that the nearest way out of one is always back onto the floor. The carts
// of bays 1 to 3 are behind the north curb.
const solids = [
  Rect(-100.0, -100.0, 200.0, dock.floor.top),
  Rect(-100.0, -100.0, dock.floor.left, 200.0),
  Bay.four.cart,
  Bay.five.cart,
]

// `normal` is the way that the fish has to move, by `depth`, to be clear.
data Contact { point: Vector, normal: Vector, depth: F64 }

// Returns the speed of the hardest knock, which is 0 if there was none.
pub fn bounce_off_solids(edit fish: Body) -> F64 {
  var hardest = 0.0
  for solid in solids {
    // A fish that wraps around the corner of a cart is caught on two sides.
    for _ in 0..2 {
      contacts = fish.outline().filter_map(corner => way_out(solid, corner))
      deepest = contacts.max_by(contact => contact.depth) else break
      hardest = max(hardest, bounce(edit fish, deepest))
    }
  }

  hardest
}

fn bounce(edit fish: Body, contact: Contact) -> F64 {
  Contact { point, normal, depth } = contact
  closing_speed = max(-fish.velocity_at(point).dot(normal), 0.0)
  impulse = (1.0 + bounciness) * closing_speed / fish.mobility(point, normal)
  fish.apply_impulse(point, normal * impulse)
  fish.middle += normal * (depth + clearance)
  closing_speed
}

// Returns the speed of the knock, which is 0 if there was none.
pub fn bounce_apart(edit a: Body, edit b: Body) -> F64 {
  Contact { point, normal, depth } = contact_between(a, b) else return 0.0
  closing_speed = max((b.velocity_at(point) - a.velocity_at(point)).dot(normal), 0.0)
  mobility = a.mobility(point, normal) + b.mobility(point, normal)
  impulse = normal * ((1.0 + bounciness) * closing_speed / mobility)
  a.apply_impulse(point, impulse)
  b.apply_impulse(point, -impulse)

  separation = normal * ((depth + clearance) / 2.0)
  a.middle += separation
  b.middle -= separation
  closing_speed
}

pub fn are_touching(a: Body, b: Body) -> Bool { contact_between(a, b) is not none }

fn way_out(solid: Rect, point: Vector) -> Contact? {
  if not solid.has(point) { return none }
  sides = [
    Contact { point, normal: vec2(-1.0, 0.0), depth: point.x - solid.left },
    Contact { point, normal: vec2(1.0, 0.0), depth: solid.right - point.x },
    Contact { point, normal: vec2(0.0, -1.0), depth: point.y - solid.top },
    Contact { point, normal: vec2(0.0, 1.0), depth: solid.bottom - point.y },
  ]
  sides.min_by(side => side.depth)
}

// The deepest overlap of two fish, as it's felt by `a`.
fn contact_between(a: Body, b: Body) -> Contact? {
  if (a.middle - b.middle).length() > a.length() + b.length() { return none }

  others = b.discs()
  var contacts = List<Contact>()
  for disc in a.discs() {
    for other in others {
      gap = disc.center - other.center
      depth = disc.radius + other.radius - gap.length()
      if depth <= 0.0 { continue }

      // Discs with the same center can part in any direction.
      normal = gap.normalize() else vec2(0.0, 1.0)
      contacts.push(Contact { point: other.center + normal * other.radius, normal, depth })
    }
  }

  contacts.max_by(contact => contact.depth)
}
