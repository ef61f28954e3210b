// How glaze decides friction. body_laws.stet says what friction then does to a fish.
part of glaze

// Only the glaze beneath a fish matters, and more of it never means more friction.
pub proof fn thicker_glaze_never_drags(thick: Glaze, thin: Glaze, middle: Vector, trail: Trail) {
  require dock.floor.has(middle)
  require every point in belly(middle) {
    thick.coats_at(point, trail) >= thin.coats_at(point, trail)
  }

  claim thick.friction_under(middle, trail) <= thin.friction_under(middle, trail)

  spec patch = belly(middle)
  spec less = patch.sum(point => friction_tenths[thick.coats_at(point, trail)])
  spec more = patch.sum(point => friction_tenths[thin.coats_at(point, trail)])

  dividing_keeps_order(less, more, 10 * patch.size)
}

// The laws in body_laws.stet ask for a friction in this range.
pub proof fn friction_is_ordinary(floor: Glaze, middle: Vector, trail: Trail) {
  require dock.floor.has(middle)

  claim 1.0 <= floor.friction_under(middle, trail) <= 20.0

  spec patch = belly(middle)
  spec total = patch.sum(point => friction_tenths[floor.coats_at(point, trail)])
  prove 20 * patch.size <= total <= 150 * patch.size
}

proof fn dividing_keeps_order(less: Int, more: Int, divisor: Int) {
  require 0 <= less <= more <= 3500, 1 <= divisor <= 250

  claim F64(less) / F64(divisor) <= F64(more) / F64(divisor)
}
