// How glaze decides friction, and how trails join up. body_laws.stet says what friction does to a
// fish.
part of glaze

// Only the glaze beneath a fish matters, and more of it never means more friction.
pub proof fn thicker_glaze_never_drags(thick: Glaze, thin: Glaze, middle: Vector, trail: Trail) {
  require dock.floor.has(middle)
  require every point in belly(middle) {
    thick.coats_at(point, trail) >= thin.coats_at(point, trail)
  }

  claim thick.friction_under(middle, trail) <= thin.friction_under(middle, trail)

  spec patch = belly(middle)
  spec less = patch.sum(point => friction_tenths[thick.coats_at(point, trail)])
  spec more = patch.sum(point => friction_tenths[thin.coats_at(point, trail)])

  dividing_keeps_order(less, more, 10 * patch.size)
}

// The laws in body_laws.stet ask for a friction in this range.
pub proof fn friction_is_ordinary(floor: Glaze, middle: Vector, trail: Trail) {
  require dock.floor.has(middle)

  claim 1.0 <= floor.friction_under(middle, trail) <= 20.0

  spec patch = belly(middle)
  spec total = patch.sum(point => friction_tenths[floor.coats_at(point, trail)])
  prove 20 * patch.size <= total <= 150 * patch.size
}

proof fn dividing_keeps_order(less: Int, more: Int, divisor: Int) {
  require 0 <= less <= more <= 3500, 1 <= divisor <= 250

  claim F64(less) / F64(divisor) <= F64(more) / F64(divisor)
}

// A belly reaches no more than two squares from the one with its middle.
type Offset = Int where -2 <= it <= 2

spec fn center_past(coordinate: F64, squares: Offset) -> F64 {
  coordinate.floor() + F64(squares) + 0.5
}

// The center of the square that's so many across and down from the one with `middle`.
spec fn center_near(middle: Vector, across: Offset, down: Offset) -> Vector {
  vec2(center_past(middle.x, across), center_past(middle.y, down))
}

spec fn is_belly_center(point: Vector, middle: Vector) -> Bool {
  is_under_belly(point, middle) and any down in -2..3 {
    any across in -2..3 { identical(point, center_near(middle, across, down)) }
  }
}

// The list has only centers under the belly, and all of those that come before this square in
// reading order.
spec fn lists_belly_up_to(centers: [Vector], middle: Vector, across: Int, down: Int) -> Bool {
  (every point in centers { is_belly_center(point, middle) }) and every y in -2..3 {
    every x in -2..3 {
      center = center_near(middle, x, y)
      if (y < down or (y == down and x < across)) and is_under_belly(center, middle) {
        any point in centers { identical(point, center) }
      }
    }
  }
}

// A belly that moves and is then lifted glazes all that it started on. What the move doesn't
// uncover, the lift does.
pub proof fn move_and_lift_glaze_all(
  first: Glaze,
  moved: Glaze,
  lifted: Glaze,
  from: Vector,
  to: Vector,
) {
  require from == to or is_glazed_behind(moved, first, from, to), is_nowhere_thinner(moved, first)
  require is_glazed_behind(lifted, moved, to, none), is_nowhere_thinner(lifted, moved)

  claim is_glazed_behind(lifted, first, from, none)

  prove if from == to {
    every point in belly(from) { is_under_belly(point, to) }
  }

  prove every point in belly(from) {
    if square_at(point) is not none and is_under_belly(point, to) {
      lifted.coats_at(point) >= min(moved.coats_at(point) + 1, 8)
    }
  } by {
    bellies_share_centers(point, from, to)
    prove any other in belly(to) { identical(other, point) }
  }
}

proof fn bellies_share_centers(point: Vector, from: Vector, to: Vector) {
  require is_belly_center(point, from), square_at(point) is not none, is_under_belly(point, to)

  claim is_belly_center(point, to)

  prove (point.x - to.x).abs() <= 2.45 and (point.y - to.y).abs() <= 2.45

  centers_line_up(point.x, from.x, to.x)
  centers_line_up(point.y, from.y, to.y)
}

// A center is the same float from wherever it's counted.
proof fn centers_line_up(center: F64, from: F64, to: F64) {
  require any offset in -2..3 { identical(center, center_past(from, offset)) }
  require 0.0 <= center <= 80.0, (center - to).abs() <= 2.45

  claim any offset in -2..3 { identical(center, center_past(to, offset)) }

  prove -5.0 <= from <= 85.0 and -5.0 <= to <= 85.0

  if [-2, -1, 0, 1, 2].first_where(n => identical(center, center_past(from, n))) is some(offset) {
    spec square = whole_paces(from) + offset
    whole_paces_add_exactly(from, whole_paces(from), offset)
    belly_spans_two_squares(to, whole_paces(to), square)
    whole_paces_add_exactly(to, whole_paces(to), square - whole_paces(to))
  }
}

spec fn whole_paces(coordinate: F64) -> Int {
  require -5.0 <= coordinate <= 85.0

  claim -5 <= result <= 85 and F64(result) == coordinate.floor()

  coordinate.floor().to_int() else 0
}

proof fn whole_paces_add_exactly(coordinate: F64, whole: Int, offset: Offset) {
  require -5 <= whole <= 85, coordinate.floor() == F64(whole)

  claim identical(center_past(coordinate, offset), F64(whole + offset) + 0.5)

  prove F64(whole) + F64(offset) == F64(whole + offset)
  prove coordinate.floor() + F64(offset) == F64(whole + offset)
}

proof fn belly_spans_two_squares(coordinate: F64, whole: Int, square: Int) {
  require -5 <= whole <= 85, coordinate.floor() == F64(whole)
  require -7 <= square <= 87, (F64(square) + 0.5 - coordinate).abs() <= 2.45

  claim -2 <= square - whole <= 2
}
