// Fish bounce off curbs, carts and each other.
part first_touch

import vectors { vec2 }
import ./body { Body }
import ./dock { Bay, Rect, Vector }

// The share of the closing speed that comes back after a knock.
const bounciness = 0.3

// A fish is set this far clear of what it hit. Otherwise rounding could leave one that's stopped
// by a cart just over the line of its bay.
const clearance = 0.01

// At the corner of a cart, freeing one part of a fish can leave others caught. The hardest shots
// that we've found take three bounces.
const max_bounces = 8

// `bay` is that of a cart, and none for a curb.
data Solid { area: Rect, bay: Bay? = none }

// Each solid goes on far beyond the scene, so that the nearest way out is never through its back.
// The curbs end at the water, and the carts of bays 1 to 3 are behind the north one.
const solids = [
  Solid { area: Rect(-100.0, -100.0, dock.quay.right, dock.floor.top) },
  Solid { area: Rect(-100.0, -100.0, dock.floor.left, dock.quay.bottom) },
  Solid { area: Rect { ..Bay.four.cart, bottom: 200.0 }, bay: :four },
  Solid { area: Rect { ..Bay.five.cart, bottom: 200.0 }, bay: :five },
]

// Only the open bays still have their carts.
fn Solid.is_in_reach(self, fish: Body, open_bays: [Bay]) -> Bool {
  if @bay is some(bay) and not open_bays.has(bay) { return false }
  (@area.nearest(fish.middle) - fish.middle).length() <= fish.reach()
}

// `normal` is the way that the fish has to move, by `depth`, to be clear.
data Contact { point: Vector, normal: Vector, depth: F64 }

pub fn bounce_off_solids(edit fish: Body, open_bays: [Bay]) {
  claim fish.kilos == old fish.kilos

  for solid in solids {
    if not solid.is_in_reach(fish, open_bays) { continue }
    for _ in 0..max_bounces {
      contact = contact_with(solid.area, fish.outline()) else break
      bounce(edit fish, contact)
    }
  }
}

fn bounce(edit fish: Body, contact: Contact) {
  Contact { point, normal, depth } = contact
  closing_speed = max(-fish.velocity_at(point).dot(normal), 0.0)
  impulse = (1.0 + bounciness) * closing_speed / fish.mobility(point, normal)
  fish.apply_impulse(point, normal * impulse)
  fish.middle += normal * (depth + clearance)
}

pub fn bounce_apart(edit a: Body, edit b: Body) {
  claim a.kilos == old a.kilos and b.kilos == old b.kilos

  Contact { point, normal, depth } = contact_between(a, b) else return
  closing_speed = max((b.velocity_at(point) - a.velocity_at(point)).dot(normal), 0.0)
  mobility = a.mobility(point, normal) + b.mobility(point, normal)
  impulse = normal * ((1.0 + bounciness) * closing_speed / mobility)
  a.apply_impulse(point, impulse)
  b.apply_impulse(point, -impulse)

  separation = normal * ((depth + clearance) / 2.0)
  a.middle += separation
  b.middle -= separation
}

pub fn are_touching(a: Body, b: Body) -> Bool { contact_between(a, b) is not none }

// The contact of the straight stretch of skin that's deepest in the solid.
fn contact_with(solid: Rect, outline: [Vector]) -> Contact? {
  var contacts = List<Contact>()
  for index, from in outline {
    to = outline[(index + 1) % outline.size]
    if way_out(solid, from, to) is some(contact) { contacts.push(contact) }
  }

  contacts.max_by(contact => contact.depth)
}

// The shortest move that takes a stretch of skin out of a solid: through one of the solid's sides,
// or back off a corner that has dug in between the stretch's ends.
fn way_out(solid: Rect, from: Vector, to: Vector) -> Contact? {
  (west, east) = if from.x <= to.x { (from, to) } else { (to, from) }
  (north, south) = if from.y <= to.y { (from, to) } else { (to, from) }
  sides = [
    Contact { point: east, normal: vec2(-1.0, 0.0), depth: east.x - solid.left },
    Contact { point: west, normal: vec2(1.0, 0.0), depth: solid.right - west.x },
    Contact { point: south, normal: vec2(0.0, -1.0), depth: south.y - solid.top },
    Contact { point: north, normal: vec2(0.0, 1.0), depth: solid.bottom - north.y },
  ]
  by_side = try sides.min_by(side => side.depth)
  if by_side.depth < 0.0 { return none }

  by_corner = try way_off_corner(solid, from, to)
  if by_corner.depth < by_side.depth { by_corner } else { by_side }
}

// Returns none if the whole solid is on one side of the line through `from` and `to`.
fn way_off_corner(solid: Rect, from: Vector, to: Vector) -> Contact? {
  stretch = to - from
  normal = -stretch.perpendicular() / stretch.length()
  corners = solid.corners()
  deepest = try corners.max_by(corner => corner.dot(normal))
  depth = (deepest - from).dot(normal)
  if depth < 0.0 or corners.all(corner => (corner - from).dot(normal) > 0.0) { return none }
  Contact { point: nearest_between(from, to, deepest), normal, depth }
}

// The deepest overlap of two fish, as it's felt by `a`.
fn contact_between(a: Body, b: Body) -> Contact? {
  if (a.middle - b.middle).length() > a.reach() + b.reach() { return none }

  others = b.parts()
  contacts = a.parts().flat_map(shape => others.filter_map(other => overlap(shape, other)))
  contacts.max_by(contact => contact.depth)
}

// The shortest move that takes one convex shape clear of another.
fn overlap(shape: [Vector], other: [Vector]) -> Contact? {
  ours = try way_through_skin(shape, other)
  theirs = try way_through_skin(other, shape)
  if ours.depth <= theirs.depth { ours } else { Contact { ..theirs, normal: -theirs.normal } }
}

// The shortest move that takes all the corners out through one stretch of a convex skin. It's none
// if they're all outside one already.
fn way_through_skin(corners: [Vector], skin: [Vector]) -> Contact? {
  var ways = List<Contact>()
  for index, from in skin {
    to = skin[(index + 1) % skin.size]
    normal = (to - from).perpendicular() / (to - from).length()
    deepest = try corners.min_by(corner => corner.dot(normal))
    depth = (from - deepest).dot(normal)
    if depth <= 0.0 { return none }
    ways.push(Contact { point: nearest_between(from, to, deepest), normal, depth })
  }

  ways.min_by(way => way.depth)
}

fn nearest_between(from: Vector, to: Vector, point: Vector) -> Vector {
  share = (point - from).dot(to - from) / (to - from).length_squared()
  from.mix(to, share.clamp(0.0, 1.0))
}
