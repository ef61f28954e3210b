// Fish bounce off curbs, carts and each other.
part first_touch

import vectors { vec2 }
import ./body { Body }
import ./dock { Bay, Rect, Vector }
import ./side { Side }

// The share of the closing speed that comes back after a knock.
const bounciness = 0.3

// A fish is set this far clear of what it hit. Otherwise rounding could leave one that's stopped
// by a cart just over the line of its bay.
const clearance = 0.01

// At the corner of a cart, freeing one part of a fish can leave others caught. The hardest shots
// that we've found take three bounces.
const max_bounces = 8

// `bay` is that of a cart, and none for a curb.
data Solid { area: Rect, bay: Bay? = none }

// Each solid goes on far beyond the scene, so that the nearest way out is never through its back.
// The curbs end at the water, and the carts of bays 1 to 3 are behind the north one.
const solids = [
  Solid { area: Rect(-100.0, -100.0, dock.quay.right, dock.floor.top) },
  Solid { area: Rect(-100.0, -100.0, dock.floor.left, dock.quay.bottom) },
  Solid { area: Rect { ..Bay.four.cart, bottom: 200.0 }, bay: :four },
  Solid { area: Rect { ..Bay.five.cart, bottom: 200.0 }, bay: :five },
]

const solid_velocity: Vector = vec2(0.0, 0.0)

// Only the open bays still have their carts.
fn Solid.is_in_reach(self, fish: Body, open_bays: [Bay]) -> Bool {
  if @bay is some(bay) and not open_bays.has(bay) { return false }
  (@area.nearest(fish.middle) - fish.middle).length() <= fish.reach()
}

// `normal` is the way that the fish has to move, by `depth`, to be clear.
data Contact { point: Vector, normal: Vector, depth: F64 }

// The move that takes a corner of something else back out through a side.
fn Contact.through(side: Side, corner: Vector) -> Contact {
  Contact { point: side.nearest(corner), normal: side.outward(), depth: -side.gap_to(corner) }
}

// The same contact, as it's felt by the other of the two.
fn Contact.reversed(self) -> Contact { Contact { ..self, normal: -@normal } }

// How fast two things close here, which is negative if they're parting. Both velocities are those
// at the point of contact, and `ours` is that of the one that `normal` would move clear.
fn Contact.closing_speed(self, ours: Vector, theirs: Vector) -> F64 { (theirs - ours).dot(@normal) }

pub fn bounce_off_solids(edit fish: Body, open_bays: [Bay]) {
  claim fish.kilos == old fish.kilos

  for solid in solids {
    if not solid.is_in_reach(fish, open_bays) { continue }
    for _ in 0..max_bounces {
      contact = contact_with(solid.area, fish.outline()) else break
      bounce(edit fish, contact)
    }
  }
}

fn bounce(edit fish: Body, contact: Contact) {
  Contact { point, normal, depth } = contact
  closing_speed = max(contact.closing_speed(fish.velocity_at(point), solid_velocity), 0.0)
  impulse = (1.0 + bounciness) * closing_speed / fish.mobility(point, normal)
  fish.apply_impulse(point, normal * impulse)
  fish.middle += normal * (depth + clearance)
}

pub fn bounce_apart(edit a: Body, edit b: Body) {
  claim a.kilos == old a.kilos and b.kilos == old b.kilos

  contact = contact_between(a, b) else return
  Contact { point, normal, depth } = contact
  closing_speed = max(contact.closing_speed(a.velocity_at(point), b.velocity_at(point)), 0.0)
  mobility = a.mobility(point, normal) + b.mobility(point, normal)
  impulse = normal * ((1.0 + bounciness) * closing_speed / mobility)
  a.apply_impulse(point, impulse)
  b.apply_impulse(point, -impulse)

  separation = normal * ((depth + clearance) / 2.0)
  a.middle += separation
  b.middle -= separation
}

pub fn are_touching(a: Body, b: Body) -> Bool { contact_between(a, b) is not none }

// The contact of the side of a fish that's deepest in the solid.
fn contact_with(solid: Rect, outline: [Vector]) -> Contact? {
  var contacts = List<Contact>()
  for index in 0..outline.size {
    if way_out(solid, Side(outline, index)) is some(contact) { contacts.push(contact) }
  }

  contacts.max_by(contact => contact.depth)
}

// The shortest move that takes a side of a fish out of a solid: through one of the solid's walls,
// or back off a corner that has dug in between the side's ends.
fn way_out(solid: Rect, side: Side) -> Contact? {
  Side { from, to, .. } = side
  (west, east) = if from.x <= to.x { (from, to) } else { (to, from) }
  (north, south) = if from.y <= to.y { (from, to) } else { (to, from) }
  walls = [
    Contact { point: east, normal: vec2(-1.0, 0.0), depth: east.x - solid.left },
    Contact { point: west, normal: vec2(1.0, 0.0), depth: solid.right - west.x },
    Contact { point: south, normal: vec2(0.0, -1.0), depth: south.y - solid.top },
    Contact { point: north, normal: vec2(0.0, 1.0), depth: solid.bottom - north.y },
  ]
  by_wall = try walls.min_by(wall => wall.depth)
  if by_wall.depth < 0.0 { return none }

  by_corner = try way_off_corner(solid, side)
  if by_corner.depth < by_wall.depth { by_corner } else { by_wall }
}

// Returns none if the side's line misses the solid.
fn way_off_corner(solid: Rect, side: Side) -> Contact? {
  corners = solid.corners()
  deepest = try side.deepest(corners)
  if side.gap_to(deepest) > 0.0 or corners.all(corner => side.gap_to(corner) < 0.0) { return none }
  Contact.through(side, deepest).reversed()
}

// The deepest overlap of two fish, as it's felt by `a`.
fn contact_between(a: Body, b: Body) -> Contact? {
  if (a.middle - b.middle).length() > a.reach() + b.reach() { return none }

  others = b.parts()
  contacts = a.parts().flat_map(shape => others.filter_map(other => overlap(shape, other)))
  contacts.max_by(contact => contact.depth)
}

// The shortest move that takes one convex shape clear of another.
fn overlap(shape: [Vector], other: [Vector]) -> Contact? {
  ours = try way_through_skin(shape, other)
  theirs = try way_through_skin(other, shape)
  if ours.depth <= theirs.depth { ours } else { theirs.reversed() }
}

// The shortest move that takes all the corners out through one side of a convex skin. It's none if
// they're all outside one already.
fn way_through_skin(corners: [Vector], skin: [Vector]) -> Contact? {
  var ways = List<Contact>()
  ways.reserve(skin.size)
  for index in 0..skin.size {
    side = Side(skin, index)
    deepest = try side.deepest(corners)
    if side.gap_to(deepest) >= 0.0 { return none }
    ways.push(Contact.through(side, deepest))
  }

  ways.min_by(way => way.depth)
}
