import math { pi }
import ./dock { Bay }

const south: Vector = vec2(0.0, 1.0)

// Pushes an east-facing fish from the north, and lets it stop.
fn pushed(kilos: Kilos, along: F64, friction: F64 = 14.0) -> Body {
  var fish = Body { kilos, middle: vec2(0.0, 0.0) }
  fish.push(fish.spine(along), south, 27.0)
  fish.coasted(friction)
}

test "a push at the middle slides a fish straight, as far as the textbook says" (kilos: Kilos) {
  fish = pushed(kilos, 0.0)
  speed = 27.0 * 250.0 / (250.0 + F64(kilos))
  expect fish.heading == 0.0 and fish.middle.x == 0.0
  expect (fish.middle.y - speed * speed / 28.0).abs() < 0.15
}

test "a push at the tail swings the tail away, and hardly slides the fish" (kilos: Kilos) {
  fish = pushed(kilos, -0.4)
  expect fish.heading < -1.0
  expect 0.0 < fish.middle.y < pushed(kilos, 0.0).middle.y / 5.0
}

test "a heavier fish slides and spins less" {
  kilos = each(min_kilos..max_kilos)
  expect pushed(kilos + 1, 0.0).middle.y < pushed(kilos, 0.0).middle.y
  expect pushed(kilos + 1, -0.4).heading.abs() < pushed(kilos, -0.4).heading.abs()
}

test "a slicker floor gives more slide and more spin" (kilos: Kilos) {
  expect pushed(kilos, 0.0, 7.0).middle.y > pushed(kilos, 0.0).middle.y * 1.9
  expect pushed(kilos, -0.4, 7.0).heading.abs() > pushed(kilos, -0.4).heading.abs() * 1.9
}

test "the pole doesn't drag back a fish that outruns it" {
  var fish = Body { kilos: 100, middle: vec2(0.0, 0.0), velocity: south * 20.0 }
  fish.push(fish.middle, south, 7.0)
  expect fish.velocity == south * 20.0
}

test "a fish that only spins isn't at rest" {
  expect not Body { kilos: 100, middle: vec2(0.0, 0.0), spin: 0.1 }.is_at_rest()
}

test "a nose, a tail or a flank over the line isn't inside" {
  // This fish is 10 paces long and 4 wide.
  fish = Body { kilos: 200, middle: vec2(0.0, 0.0) }
  expect fish.is_inside(Rect(-5.0, -2.0, 5.0, 2.0))
  expect not fish.is_inside(Rect(-4.9, -2.0, 5.0, 2.0))
  expect not fish.is_inside(Rect(-5.0, -1.9, 5.0, 2.0))
  expect not fish.is_inside(Rect(-5.0, -2.0, 4.9, 2.0))
  expect not fish.is_inside(Rect(-5.0, -2.0, 5.0, 1.9))
}

test "every fish fits every bay one way, and not the other" (kilos: Kilos, bay: Bay) {
  level = Body { kilos, middle: bay.area.center() }
  expect level.is_inside(bay.area) != Body { ..level, heading: pi / 2.0 }.is_inside(bay.area)
}

test "a fish covers all that's within its outline, and nothing beyond" (kilos: Kilos, turn: u8) {
  fish = Body { kilos, middle: vec2(30.0, 20.0), heading: F64(turn) }
  for corner in fish.outline() {
    on_spine = fish.middle + fish.forward() * (corner - fish.middle).dot(fish.forward())
    expect fish.place_over(fish.middle.mix(on_spine.mix(corner, 0.99), 0.999)) is not none
    expect fish.place_over(on_spine.mix(corner, 1.01)) is none
  }

  expect fish.place_over(fish.spine(0.51)) is none and fish.place_over(fish.spine(-0.51)) is none
}
