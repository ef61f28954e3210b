// The ice that fish leave on the floor, as a number of coats on each square pace.
import vectors { vec2 }
import ./dock { Vector }

// The speed that a fish loses in a second, by the coats beneath it.
const friction_by_coats = [14.0, 10.8, 8.6, 7.0, 5.7, 4.7, 3.8, 3.1, 2.6]

pub const dry_friction = friction_by_coats[0]
pub const max_coats = 8

// A fish rests on its belly, which is a round patch under its middle.
const belly_radius = 2.4

pub type Coats = Int where 0 <= it <= max_coats

pub type Glaze { coats: List<Coats> } where coats.size == dock.width * dock.height

pub fn Glaze.new() -> Glaze { Glaze { coats: List.filled(dock.width * dock.height, 0) } }

// There's no glaze outside the scene.
pub fn Glaze.coats_at(self, point: Vector) -> Coats {
  if square_at(point) is some(square) { @coats[square] } else { 0 }
}

// The average friction under the belly of a fish whose middle is here.
pub fn Glaze.friction_under(self, middle: Vector) -> F64 {
  patch = belly(middle)
  patch.sum(point => friction_by_coats[@coats_at(point)]) / F64(patch.size)
}

// Adds a coat to each square that a belly uncovers in a short move. Since a square is glazed only
// as the fish leaves it, a trail speeds up later slides and not the one that lays it.
pub fn Glaze.add_trail(edit self, from: Vector, to: Vector) {
  for point in belly(from) {
    if not is_under_belly(point, to) and square_at(point) is some(square) {
      @coats[square] = min(@coats[square] + 1, max_coats)
    }
  }
}

fn square_at(point: Vector) -> Size? {
  column = try point.x.floor().to_int(0, dock.width - 1)
  row = try point.y.floor().to_int(0, dock.height - 1)
  row * dock.width + column
}

fn is_under_belly(point: Vector, middle: Vector) -> Bool {
  (point - middle).length_squared() <= belly_radius * belly_radius
}

// The centers of the squares under a belly.
fn belly(middle: Vector) -> List<Vector> {
  nearest = middle.map(coordinate => coordinate.floor()) + 0.5
  var centers = List<Vector>()
  for down in -2..=2 {
    for across in -2..=2 {
      center = nearest + vec2(F64(across), F64(down))
      if is_under_belly(center, middle) { centers.push(center) }
    }
  }

  centers
}
