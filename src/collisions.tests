import random
import ./body { Kilos }
import ./overlaps { gap_between, is_clear_of_solids }

type Degrees = Int where 0 <= it < 360
type Speed = Int where 1 <= it <= 50

fn radians(angle: Degrees) -> F64 { F64(angle).to_radians() }

fn unit(angle: Degrees) -> Vector { vec2(radians(angle).cos(), radians(angle).sin()) }

fn momentum(fish: Body) -> Vector { fish.velocity * F64(fish.kilos) }

fn energy(fish: Body) -> F64 {
  swing = fish.spin * fish.length() / 4.0
  F64(fish.kilos) * (fish.velocity.length_squared() + swing * swing) / 2.0
}

// The slide that brought a fish to where it is.
fn arrival(fish: Body) -> Move {
  Move { from: fish.after_slide(0.0, -0.05), to: fish, kind: :slide }
}

// Returns the speed of the knock.
fn knock_and_bounce(edit fish: Body, open_bays: [Bay]) -> F64 {
  speed = knock_on_solids(arrival(fish), open_bays)
  bounce_off_solids(edit fish, open_bays)
  speed
}

test "a fish that hits the curb nose first comes back, and the knock has its speed" {
  var fish = Body {
    kilos: 200,
    middle: vec2(9.9, 20.0),
    heading: radians(180),
    velocity: vec2(-20.0, 0.0),
  }

  expect knock_and_bounce(edit fish, Bay.all) == 20.0
  expect 5.0 < fish.velocity.x <= 6.0 and fish.is_inside(dock.floor)
}

test "a fish in the open isn't disturbed" {
  start = Body { kilos: 200, middle: vec2(40.0, 20.0), velocity: vec2(9.0, 0.0) }
  var fish = copy start, neighbor = Body { kilos: 200, middle: vec2(40.0, 24.1) }
  expect knock_and_bounce(edit fish, Bay.all) == 0.0
    and knock_between(arrival(fish), arrival(neighbor)) == 0.0
  bounce_apart(edit fish, edit neighbor)
  expect fish == start
}

test "a tail that swings over the water, past the end of a curb, hits nothing" {
  start = each(
    Body { kilos: 200, middle: vec2(73.9, 9.0), heading: radians(140), spin: -4.0 },
    Body { kilos: 200, middle: vec2(8.0, 37.9), heading: radians(310), spin: 4.0 },
  )

  var fish = copy start
  expect knock_and_bounce(edit fish, Bay.all) == 0.0 and fish == start
}

// Shoots a fish over thick glaze, from near a bay or else from the corner of the curbs.
fn check_shot(kilos: Kilos, heading: Degrees, course: Degrees, speed: Speed, bay: Bay?) {
  middle = if bay is some(near) {
    near.area.center().mix(dock.floor.center(), 0.3)
  } else {
    vec2(12.0, 12.0)
  }

  velocity = unit(course) * F64(speed)
  check_slide(Body { kilos, middle, heading: radians(heading), velocity })
}

fn check_slide(take fish: Body) {
  while not fish.is_at_rest() and not dock.is_past_edge(fish.middle) {
    before = energy(fish)
    fish.slide(2.6, 0.01)
    bounce_off_solids(edit fish, Bay.all)
    expect energy(fish) <= before
    expect is_clear_of_solids(fish)
  }
}

test "no shot gets through a curb or a cart, or gains energy from one" (
  kilos: Kilos,
  heading: Degrees,
  course: Degrees,
  speed: Speed,
  bay: Bay?,
) {
  check_shot(kilos, heading, course, speed, bay)
}

test "a fish that catches the corner of a cart is freed from both sides" {
  check_shot(80, 1, 18, 16, :five)
}

test "the corner of a cart stops a flank, between two corners of the outline" {
  // The fish lies across the cart's northwest corner, at (35, 38), and is sliding onto it.
  var fish = Body {
    kilos: 240,
    middle: vec2(35.0, 38.0) + unit(315) * 3.0 - unit(45) * 0.6,
    heading: radians(315),
    velocity: unit(45) * 12.0,
  }

  expect not fish.outline().any(corner => Bay.five.cart.has(corner))
  expect not is_clear_of_solids(fish)
  expect 10.0 < knock_and_bounce(edit fish, Bay.all) <= 12.0
  expect is_clear_of_solids(fish)
}

test "a fish that's caught in three places at once is freed" {
  var fish = each(
    Body { kilos: 118, middle: vec2(34.07, 37.353), heading: 4.7514 },
    Body { kilos: 108, middle: vec2(43.758, 36.917), heading: 0.0312 },
    Body { kilos: 134, middle: vec2(57.816, 37.133), heading: 4.7459 },
  )

  bounce_off_solids(edit fish, Bay.all)
  expect is_clear_of_solids(fish)
}

test "a fish that's pressed deep into a cart is freed, and never through the cart's back" {
  for x in 31..=47 {
    for heading in 0..360 by 10 {
      var fish = Body { kilos: 240, middle: vec2(F64(x), 36.0), heading: radians(heading) }
      bounce_off_solids(edit fish, Bay.all)
      expect is_clear_of_solids(fish) and dock.floor.has(fish.middle)
    }
  }
}

test "no fish that's flung spinning at the corner of a cart gets any of its skin in" (seed: u64) {
  var rng = random.new(seed)
  for x in [35.0, 43.0, 59.0, 67.0] {
    course = unit(rng.between(45, 135))
    check_slide(Body {
      kilos: rng.between(body.min_kilos, body.max_kilos),
      middle: vec2(x + rng.float() * 8.0 - 4.0, 38.0) - course * 8.5,
      heading: radians(rng.below(360)),
      velocity: course * F64(rng.between(7, 60)),
      spin: rng.float() * 24.0 - 12.0,
    })
  }
}

test "nor does one that's flung spinning past the end of a curb" (seed: u64) {
  var rng = random.new(seed)
  for (middle, least_course) in [(vec2(68.0, 12.0), 290), (vec2(11.0, 32.0), 100)] {
    check_slide(Body {
      kilos: rng.between(body.min_kilos, body.max_kilos),
      middle,
      heading: radians(rng.below(360)),
      velocity: unit(least_course + rng.below(60)) * F64(rng.between(7, 60)),
      spin: rng.float() * 24.0 - 12.0,
    })
  }
}

test "two fish keep their momentum, lose energy and part" (
  kilos: Kilos,
  other_kilos: Kilos,
  heading: Degrees,
  other_heading: Degrees,
  speed: Speed,
) {
  velocity = vec2(F64(speed), 0.0)
  start = Body { kilos, middle: vec2(0.0, 0.0), heading: radians(heading), velocity }
  var a = copy start
  var b = Body { kilos: other_kilos, middle: vec2(11.0, 0.0), heading: radians(other_heading) }
  while b.is_at_rest() {
    a.slide(0.0, 0.01)
    expect a.middle.x < b.middle.x
    bounce_apart(edit a, edit b)
  }

  expect (momentum(a) + momentum(b) - momentum(start)).length() < 1e-6
  expect energy(a) + energy(b) < energy(start)

  for _ in 0..500 {
    a.slide(14.0, 0.01)
    b.slide(14.0, 0.01)
    bounce_apart(edit a, edit b)
  }

  expect not are_touching(a, b)
}

test "two fish meet when their drawn skins do, and no sooner" (
  kilos: Kilos,
  other_kilos: Kilos,
  seed: u64,
) {
  var rng = random.new(seed)
  middle = vec2(-11.2, rng.float() * 16.0 - 8.0)
  var a = Body { kilos, middle, heading: radians(rng.below(360)), velocity: vec2(5.0, 0.0) }
  var b = Body { kilos: other_kilos, middle: vec2(0.0, 0.0), heading: radians(rng.below(360)) }
  while a.middle.x < 11.2 and b.middle == vec2(0.0, 0.0) {
    a.slide(0.0, 0.01)
    gap = gap_between(a, b)
    bounce_apart(edit a, edit b)
    expect if b.middle == vec2(0.0, 0.0) { gap >= 0.0 } else { gap <= 0.05 }  // one step's travel
  }
}

test "a cart knocks a fish only while its bay is open, and the curb behind one always does" {
  open_bays = Bay.all.filter(_ => each(false, true))
  for bay in Bay.all {
    (y, speed) = if bay is :four | :five { (36.5, 20.0) } else { (7.5, -20.0) }
    start = Body { kilos: 160, middle: vec2(bay.cart.center().x, y), velocity: vec2(0.0, speed) }
    var fish = copy start
    knock = knock_and_bounce(edit fish, open_bays)
    if bay is :four | :five and not open_bays.has(bay) {
      expect knock == 0.0 and fish == start
    } else {
      expect knock == 20.0 and is_clear_of_solids(fish)
    }
  }
}
