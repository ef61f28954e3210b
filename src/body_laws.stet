// The spec's rule that weight, the point of the push and the floor decide slide and spin, as claims
// about one push and one step. The limits keep the floats finite, and are well beyond any in play.
part of body

spec fn is_within(vector: Vector, limit: F64) -> Bool {
  vector.x.abs() <= limit and vector.y.abs() <= limit
}

spec fn is_ordinary(fish: Body) -> Bool {
  is_within(fish.middle, 1000.0) and is_within(fish.velocity, 1000.0) and fish.spin.abs() <= 1000.0
}

spec fn is_ordinary_push(direction: Vector, speed: F64) -> Bool {
  is_within(direction, 2.0) and 1.0 <= speed <= 100.0
}

spec fn is_no_faster(fish: Body, other: Body) -> Bool {
  fish.velocity.x.abs() <= other.velocity.x.abs()
    and fish.velocity.y.abs() <= other.velocity.y.abs()
}

pub proof fn push_at_the_middle_adds_no_spin(fish: Body, direction: Vector, speed: F64) {
  require is_ordinary(fish), is_ordinary_push(direction, speed)

  claim fish.after_push(fish.middle, direction, speed).spin == fish.spin
}

// The pole's momentum is shared between it and the fish.
spec fn shared_speed(kilos: Kilos, pole_speed: F64) -> F64 {
  pole_speed * pole_kilos / (pole_kilos + F64(kilos))
}

pub proof fn weight_decides_the_speed(fish: Body, direction: Vector, speed: F64) {
  require is_ordinary(fish), fish.is_at_rest(), is_ordinary_push(direction, speed)

  spec expected = direction * shared_speed(fish.kilos, speed)
  claim is_within(fish.after_push(fish.middle, direction, speed).velocity - expected, 1e-9)
}

pub proof fn heavier_fish_starts_slower(light: Body, heavy: Body, direction: Vector, speed: F64) {
  require is_ordinary(light), light.is_at_rest(), is_ordinary(heavy), heavy.is_at_rest()
  require light.kilos < heavy.kilos, is_ordinary_push(direction, speed)

  spec fast = light.after_push(light.middle, direction, speed).velocity
  spec slow = heavy.after_push(heavy.middle, direction, speed).velocity
  claim if direction.x.abs() >= 0.01 { slow.x.abs() < fast.x.abs() }
  claim if direction.y.abs() >= 0.01 { slow.y.abs() < fast.y.abs() }

  weight_decides_the_speed(light, direction, speed)
  weight_decides_the_speed(heavy, direction, speed)
  spec high = shared_speed(light.kilos, speed)
  spec low = shared_speed(heavy.kilos, speed)
  gap_outlasts_rounding(direction.x, low, high, slow.x, fast.x)
  gap_outlasts_rounding(direction.y, low, high, slow.y, fast.y)
}

proof fn gap_outlasts_rounding(x: F64, low: F64, high: F64, slow: F64, fast: F64) {
  require x.abs() <= 2.0, 0.0 <= low <= high - 0.0005 <= 100.0
  require (slow - x * low).abs() <= 1e-9, (fast - x * high).abs() <= 1e-9

  claim if x.abs() >= 0.01 { slow.abs() < fast.abs() }
}

// `lever` is how far the line of the push misses the middle, and on which side.
pub proof fn push_off_center_spins(fish: Body, point: Vector, direction: Vector, speed: F64) {
  require is_ordinary(fish), fish.is_at_rest(), is_ordinary_push(direction, speed)
  require is_within(point - fish.middle, 6.0)

  spec lever = (point - fish.middle).cross(direction)
  claim if lever >= 0.01 { fish.after_push(point, direction, speed).spin > 0.0 }
  claim if lever <= -0.01 { fish.after_push(point, direction, speed).spin < 0.0 }
}

pub proof fn slicker_floor_never_slows(fish: Body, slick: F64, rough: F64) {
  require is_ordinary(fish), 1.0 <= slick <= rough <= 20.0

  spec on_slick = fish.after_slide(slick, 0.01)
  spec on_rough = fish.after_slide(rough, 0.01)
  claim is_no_faster(on_rough, on_slick)
  claim on_rough.spin.abs() - 1e-9 <= on_slick.spin.abs()

  less_loss_leaves_more(fish.velocity, slick * 0.01, rough * 0.01)
}

pub proof fn no_floor_speeds_a_fish_up(fish: Body, friction: F64) {
  require is_ordinary(fish), 1.0 <= friction <= 20.0

  claim is_no_faster(fish.after_slide(friction, 0.01), fish)
  claim fish.after_slide(friction, 0.01).spin.abs() <= fish.spin.abs()

  less_loss_leaves_more(fish.velocity, friction * 0.01, friction * 0.01)
}

proof fn less_loss_leaves_more(velocity: Vector, less: F64, more: F64) {
  require is_within(velocity, 1000.0), 0.001 <= less <= more <= 1.0

  spec high = fraction_left(velocity.length(), less)
  spec low = fraction_left(velocity.length(), more)
  claim (velocity.x * low).abs() <= (velocity.x * high).abs() <= velocity.x.abs()
  claim (velocity.y * low).abs() <= (velocity.y * high).abs() <= velocity.y.abs()

  scaling_keeps_order(velocity.x, low, high)
  scaling_keeps_order(velocity.y, low, high)
}

proof fn scaling_keeps_order(x: F64, low: F64, high: F64) {
  require x.abs() <= 1000.0, 0.0 <= low <= high <= 1.0

  claim (x * low).abs() <= (x * high).abs() <= x.abs()

  if x >= 0.0 {
    prove 0.0 <= x * low
    prove x * low <= x * high
    prove x * high <= x * 1.0
  } else {
    prove x * low <= 0.0
    prove x * high <= x * low
    prove x * 1.0 <= x * high
  }
}
