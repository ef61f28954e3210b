// The ice that fish leave on the floor, as a number of coats on each square pace.
part glaze_laws

import vectors { vec2 }
import ./dock { Vector }

// The speed that a fish loses in a second, by the coats beneath it. It's in tenths of a pace a
// second, so that a sum of these is exact.
const friction_tenths = [140, 108, 86, 70, 57, 47, 38, 31, 26]

pub const dry_friction = F64(friction_tenths[0]) / 10.0
pub const max_coats = 8

// A fish rests on its belly, which is a round patch under its middle.
const belly_radius = 2.4

pub type Coats = Int where 0 <= it <= max_coats

// For each square, how many times a belly has passed over it. The count goes on past `max_coats`,
// so that a slide's own passes can be taken off it exactly.
pub type Glaze { passes: List<Size> } where passes.size == dock.width * dock.height

// The passes that one slide has made so far, by square. They don't speed up that slide, even if it
// rebounds over them.
pub type Trail { passes: Map<Size, Size> }

pub const no_trail = Trail { passes: Map() }

pub fn Glaze.new() -> Glaze { Glaze { passes: List.filled(dock.width * dock.height, 0) } }

// There's no glaze outside the scene.
pub fn Glaze.coats_at(self, point: Vector, without: Trail = no_trail) -> Coats {
  square = square_at(point) else return 0
  (@passes[square] - (without.passes.get(square) else 0)).clamp(0, max_coats)
}

pub spec fn is_nowhere_thinner(after: Glaze, before: Glaze) -> Bool {
  every point: Vector { after.coats_at(point) >= before.coats_at(point) }
}

// Each square that a belly has uncovered has another coat. `to` is none if the fish has left the
// floor.
pub spec fn is_glazed_behind(after: Glaze, before: Glaze, from: Vector, to: Vector?) -> Bool {
  every point in belly(from) {
    if not (to is some(middle) and is_under_belly(point, middle)) and square_at(point) is not none {
      after.coats_at(point) >= min(before.coats_at(point) + 1, 8)
    }
  }
}

// The average friction under the belly of a fish whose middle is here.
pub fn Glaze.friction_under(self, middle: Vector, without: Trail = no_trail) -> F64 {
  patch = belly(middle)
  F64(patch.sum(point => friction_tenths[@coats_at(point, without)])) / F64(10 * patch.size)
}

// Adds a coat to each square that a belly uncovers in a short move, and notes it in `trail`.
pub fn Glaze.add_trail(edit self, from: Vector, to: Vector?, edit trail: Trail) {
  claim is_nowhere_thinner(self, old self)
  claim is_glazed_behind(self, old self, from, to)

  // The slide that lays it can't feel it.
  claim every point: Vector {
    @coats_at(point, without: trail) == (old self).coats_at(point, without: old trail)
  }

  for point in belly(from) {
    if not (to is some(middle) and is_under_belly(point, middle))
        and square_at(point) is some(square) {
      @passes[square] += 1
      trail.passes.get_or_insert(square, 0) += 1
    }
  }
}

fn square_at(point: Vector) -> Size? {
  column = try point.x.floor().to_int(0, dock.width - 1)
  row = try point.y.floor().to_int(0, dock.height - 1)
  row * dock.width + column
}

fn is_under_belly(point: Vector, middle: Vector) -> Bool {
  (point - middle).length_squared() <= belly_radius * belly_radius
}

// The centers of the squares under a belly.
fn belly(middle: Vector) -> List<Vector> {
  claim result.size <= 25
  claim if dock.floor.has(middle) { result.size > 0 }
  claim lists_belly_up_to(result, middle, -2, 3)

  corner = middle.map(coordinate => coordinate.floor())
  var centers = List<Vector>()
  prove if dock.floor.has(middle) { is_under_belly(center_near(middle, 0, 0), middle) } by {
    spec offset = center_near(middle, 0, 0) - middle
    prove offset.x.abs() <= 1.0 and offset.y.abs() <= 1.0
  }

  for down in -2..3 {
    invariant centers.size <= 5 * (down + 2)

    for across in -2..3 {
      invariant lists_belly_up_to(centers, middle, across, down)

      center = corner + vec2(F64(across), F64(down)) + 0.5
      prove identical(center, center_near(middle, across, down))
      if is_under_belly(center, middle) { centers.push(center) }
    }
  }

  centers
}
