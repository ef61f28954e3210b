// Sets up random knocks: a fish that will touch something at any time in the next step. It goes by
// the shapes that are drawn and how they move, and shares nothing with the code that bounces fish.
import math { tau }
import random { Rng }
import vectors { vec2 }
import ./body { Body }
import ./dock { Bay, Rect, Vector }
import ./overlaps { curbs }

// The carts of bays 1 to 3 are flush with the north curb, and the others run off the picture.
pub const solids: List<Rect> = [
  curbs[0],
  curbs[1],
  Rect { ..Bay.four.cart, bottom: 50.0 },
  Rect { ..Bay.five.cart, bottom: 50.0 },
]

// How deep a touch is.
const hair = 1e-9

type Side = (Vector, Vector)

pub type Motion = still | sliding | spinning | both

// `speed` is how fast the two points that touch will be closing on each other.
pub data Knock { fish: List<Body>, speed: F64 }

// `away` is the way that the fish would have to move to be clear.
data Touch { fish: Body, point: Vector, away: Vector }

pub fn on_solid(edit rng: Rng, solid: Rect, motion: Motion) -> Knock {
  loop {
    Touch { fish, point, away } = touch(edit rng, solid.corners().reversed()) else continue
    if not has_room(fish, away) { continue }
    moving = [set_moving(edit rng, fish, motion)]
    if about_to_land(edit rng, moving, point, away) is some(knock) { return knock }
  }
}

pub fn between_fish(edit rng: Rng, motion: Motion, other_motion: Motion) -> Knock {
  loop {
    other = any_fish(edit rng)
    Touch { fish, point, away } = touch(edit rng, other.outline()) else continue
    if not (has_room(fish, away) and has_room(other, -away)) { continue }
    if other.place_over(fish.middle) is not none { continue }  // One is wholly inside the other.
    moving = [set_moving(edit rng, fish, motion), set_moving(edit rng, other, other_motion)]
    if about_to_land(edit rng, moving, point, away) is some(knock) { return knock }
  }
}

fn up_to(edit rng: Rng, limit: F64) -> F64 { (rng.float() * 2.0 - 1.0) * limit }

fn any_fish(edit rng: Rng) -> Body {
  middle = vec2(5.0 + rng.float() * 69.0, 6.0 + rng.float() * 32.0)
  Body { kilos: rng.between(body.min_kilos, body.max_kilos), middle, heading: rng.float() * tau }
}

fn set_moving(edit rng: Rng, take fish: Body, motion: Motion) -> Body {
  if motion is :sliding | :both {
    fish.velocity = vec2(up_to(edit rng, 30.0), up_to(edit rng, 30.0))
  }

  if motion is :spinning | :both { fish.spin = up_to(edit rng, 8.0) }
  fish
}

fn moved(fish: Body, offset: Vector) -> Body { Body { ..fish, middle: fish.middle + offset } }

// Lays a corner of a fish against a side of `shape`, or a side of the fish against a corner of it.
// It's none if they'd then overlap somewhere else.
fn touch(edit rng: Rng, shape: [Vector]) -> Touch? {
  fish = any_fish(edit rng)
  skin = fish.outline()
  (on_fish, point, away) = if rng.chance(0.5) {
    (on_shape, outward) = place_on_a_side(edit rng, shape)
    (skin[rng.below(skin.size)], on_shape, outward)
  } else {
    (on_skin, outward) = place_on_a_side(edit rng, skin)
    (on_skin, shape[rng.below(shape.size)], -outward)
  }

  placed = moved(fish, point - on_fish - away * hair)
  if not backs_clear(placed, away, shape) { return none }
  Touch { fish: placed, point, away }
}

// A bounce sets a fish back a little, and it mustn't get a second knock there or on the way.
fn backs_clear(fish: Body, away: Vector, shape: [Vector]) -> Bool {
  not [2.0 * hair, 0.02].any(gap => sides_cross(moved(fish, away * gap).outline(), shape))
}

fn has_room(fish: Body, away: Vector) -> Bool {
  dock.quay.has(fish.middle) and solids.all(solid => backs_clear(fish, away, solid.corners()))
}

// Half of all places are close to a corner. Also returns the way out of the shape from there.
fn place_on_a_side(edit rng: Rng, shape: [Vector]) -> (Vector, Vector) {
  (from, to) = sides(shape)[rng.below(shape.size)]
  from_end = 0.0001 + rng.float() * if rng.chance(0.5) { 0.5 } else { 0.2 / (to - from).length() }
  share = if rng.chance(0.5) { from_end } else { 1.0 - from_end }
  (from.mix(to, share), (to - from).perpendicular().normalize_or_zero())
}

fn sides(shape: [Vector]) -> List<Side> {
  List.filled_by(shape.size, index => (shape[index], shape[(index + 1) % shape.size]))
}

fn sides_cross(shape: [Vector], other: [Vector]) -> Bool { any_cross(sides(shape), sides(other)) }

fn any_cross(ours: [Side], others: [Side]) -> Bool {
  ours.any(side => others.any(rival => straddles(side, rival) and straddles(rival, side)))
}

fn straddles(side: Side, line: Side) -> Bool {
  along = line.1 - line.0
  (along.cross(side.0 - line.0) > 0.0) != (along.cross(side.1 - line.0) > 0.0)
}

// Scales the motion so that half of all knocks are near the speed that bruises, and then winds it
// back by all or part of a step. It's none if that leaves a fish off the floor, if the touch is
// hardly a knock, or if there'd be another in the same step.
fn about_to_land(edit rng: Rng, touching: [Body], point: Vector, away: Vector) -> Knock? {
  speed = closing_speed(touching, point, away)
  if speed < 5.0 { return none }
  wanted = if rng.chance(0.5) { 10.0 + up_to(edit rng, 1.0) } else { 1.0 + rng.float() * 39.0 }
  lead = if rng.chance(0.2) { 0.01 } else { 0.0001 + rng.float() * 0.0099 }
  fish = touching.map(one => {
    (velocity, spin) = (one.velocity * (wanted / speed), one.spin * (wanted / speed))
    Body { ..moved(one, velocity * -lead), heading: one.heading - spin * lead, velocity, spin }
  })

  if not fish.all(one => dock.floor.has(one.middle)) { return none }
  if not is_the_only_knock(fish, lead) { return none }
  Knock { fish, speed: wanted }
}

// Whether just one thing is hit in the step, after `lead` seconds, and is still touched at its end.
fn is_the_only_knock(fish: [Body], lead: F64) -> Bool {
  landed = meetings(fish, lead)
  if meetings(fish, 0.0).size > 0 or landed.size != 1 or meetings(fish, 0.01) != landed {
    return false
  }

  // Two fish that have sunk into each other need room to be set clear. A gentle knock sinks in by
  // up to ten paces a second.
  [a, b] = fish else return true
  room = 10.0 * (0.01 - lead)
  Rect(-room, -room, room, room).corners().all(offset => {
    meetings([moved(a, offset), moved(b, -offset)], 0.01).all(meeting => landed.has(meeting))
  })
}

// The pairs of things that touch after this long. The solids are numbered first, and then the fin
// and the trunk of each fish.
fn meetings(fish: [Body], seconds: F64) -> List<(Int, Int)> {
  var things = solids.map(solid => sides(solid.corners())), pairs = List<(Int, Int)>()
  for one in fish {
    parts = fin_and_trunk(one.after_slide(0.0, seconds))
    for index, skin in parts {
      for number, thing in things {
        if any_cross(skin, thing) { pairs.push((things.size + index, number)) }
      }
    }

    things.extend(parts)
  }

  pairs
}

// The outline starts and ends at the tips of the fin.
fn fin_and_trunk(fish: Body) -> [List<Side>; 2] {
  skin = sides(fish.outline())
  [skin[..1] + skin[skin.size - 2..], copy skin[1..skin.size - 2]]
}

fn closing_speed(touching: [Body], point: Vector, away: Vector) -> F64 {
  other = touching.get(1).map(fish => seen_velocity(fish, point)) else vec2(0.0, 0.0)
  (other - seen_velocity(touching[0], point)).dot(away)
}

// Watches where a point of the fish goes in an instant.
fn seen_velocity(fish: Body, point: Vector) -> Vector {
  instant = 1e-8
  later = fish.after_slide(0.0, instant)
  turn = later.heading - fish.heading
  (later.middle + (point - fish.middle).rotate(vec2(turn.cos(), turn.sin())) - point) / instant
}
