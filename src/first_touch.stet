// How hard a knock is: the speed at which two things close as they first touch. A bounce can't tell
// us that. By then the fish has sunk in, and near a corner its shortest way out needn't be the way
// that it came in.
part of collisions

// The corners of a spinning fish follow curves. At any speed and spin seen in play, one that
// crosses a line and comes back within this small a slice of a step crosses it far too slowly to
// bruise.
const slices = 8

// In paces. No corner moves anywhere near this far in a slice.
const slice_reach = 0.5

// This finds the time of a touch to well within `rounding`.
const halvings = 40

// In paces. It keeps a touch from being lost if it's exactly flat on, or corner to corner, or just
// as a move starts or ends.
const rounding = 1e-9

// A fish moves as it slides through a step, and as a bounce sets it clear of what it hit.
pub type MoveKind = slide | bounce

pub data Move { from: Body, to: Body, kind: MoveKind }

// The fish when this share of the move is done. Friction slows it only at the end of a slide, but a
// bounce changes its motion at the start.
fn Move.at(self, share: F64) -> Body {
  var fish = if @kind is :slide { @from } else { @to }
  fish.middle = @from.middle.mix(@to.middle, share)
  fish.heading = @from.heading + (@to.heading - @from.heading) * share
  fish
}

// One of the two things in a knock.
type Collider = fish(Move) | solid(Rect)

fn Collider.outline(self, share: F64) -> List<Vector> {
  match self {
    :fish(move) => move.at(share).outline()
    :solid(area) => area.corners().reversed()
  }
}

fn Collider.velocity(self, share: F64, point: Vector) -> Vector {
  match self {
    :fish(move) => move.at(share).velocity_at(point)
    :solid(_) => solid_velocity
  }
}

// The speed of the hardest knock on the curbs and carts that a move ends in, or 0 if there's none.
pub fn knock_on_solids(move: Move, open_bays: [Bay]) -> F64 {
  var hardest = 0.0
  for solid in solids {
    if not solid.is_in_reach(move.to, open_bays) { continue }
    if contact_with(solid.area, move.to.outline()) is none { continue }
    at_start = contact_with(solid.area, move.from.outline())
    hardest = max(hardest, knock_speed(:fish(move), :solid(solid.area), at_start))
  }

  hardest
}

// The same for two fish that move at once.
pub fn knock_between(a: Move, b: Move) -> F64 {
  if not are_touching(a.to, b.to) { return 0.0 }
  knock_speed(:fish(a), :fish(b), contact_between(a.from, b.from))
}

// The fastest that two things close, over every way that they can meet: a corner of either lands on
// the other, or they already touch as the move starts. That last carries a knock through a pile.
fn knock_speed(a: Collider, b: Collider, at_start: Contact?) -> F64 {
  pressed = at_start.map(contact => speed_at(contact, a, b, 0.0)) else 0.0
  max(pressed, max(fastest_corner_landing(a, b), fastest_corner_landing(b, a)))
}

// How fast `a` and `b` close at a contact, when this share of the move is done.
fn speed_at(contact: Contact, a: Collider, b: Collider, share: F64) -> F64 {
  contact.closing_speed(a.velocity(share, contact.point), b.velocity(share, contact.point))
}

// The fastest that any corner of `a` lands on a side of `b`. There can be several in one move, as
// when a flank brushes a curb just before the tail slaps it.
fn fastest_corner_landing(a: Collider, b: Collider) -> F64 {
  var hardest = 0.0, corners = a.outline(0.0), skin = b.outline(0.0)
  for slice in 0..slices {
    (start, end) = (F64(slice) / F64(slices), F64(slice + 1) / F64(slices))
    corners_before = replace(edit corners, a.outline(end))
    skin_before = replace(edit skin, b.outline(end))
    for side in 0..skin.size {
      (before, after) = (Side(skin_before, side), Side(skin, side))
      for corner in 0..corners.size {
        is_crossing = before.gap_to(corners_before[corner]) > -rounding
          and after.gap_to(corners[corner]) < rounding
        if not is_crossing or after.distance_to(corners[corner]) > slice_reach { continue }
        share = first_time(start, end, at => {
          Side(b.outline(at), side).gap_to(a.outline(at)[corner]) <= 0.0
        })

        touch = touch_on(Side(b.outline(share), side), a.outline(share), corner) else continue
        hardest = max(hardest, speed_at(touch, a, b, share))
      }
    }
  }

  hardest
}

// When `has_happened` turns true, between `start` and `end`.
fn first_time(start: F64, end: F64, has_happened: fn(F64) -> Bool) -> F64 {
  var early = start, late = end
  for _ in 0..halvings {
    middle = (early + late) / 2.0
    if has_happened(middle) { late = middle } else { early = middle }
  }

  late
}

// The touch of a corner that has just reached a side's line. There's none if it's beyond the side's
// ends, or if it's only following the skin beside it in, since that touched first.
fn touch_on(side: Side, outline: [Vector], corner: Size) -> Contact? {
  point = outline[corner]
  if side.distance_to(point) > rounding { return none }
  for beside in [corner - 1, corner + 1] {
    if side.gap_to(outline[beside.floor_mod(outline.size)]) < -rounding { return none }
  }

  Contact { point, normal: side.outward(), depth: 0.0 }
}
