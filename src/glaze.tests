import ./dock { Rect }

// Glazes each square in `area`, as if so many more fish had passed over it. It's for the tests of
// any module.
pub fn coat(edit floor: Glaze, area: Rect, passes: Size) {
  for square, edit count in floor.passes {
    center = vec2(F64(square % dock.width), F64(square / dock.width)) + 0.5
    if area.has(center) { count += passes }
  }
}

// Drags a belly east from x = 10 to x = 40 along y = 20, and returns the least friction that it
// met.
fn drag_east(edit glaze: Glaze, steps: Int = 100) -> F64 {
  var least = dry_friction, trail = copy no_trail
  for step in 0..steps {
    from = vec2(10.0 + 30.0 * F64(step) / F64(steps), 20.0)
    least = min(least, glaze.friction_under(from))
    glaze.add_trail(from, vec2(10.0 + 30.0 * F64(step + 1) / F64(steps), 20.0), edit trail)
  }

  least
}

test "a slide leaves one coat along its path at any speed, and none beside it" {
  var glaze = Glaze.new()
  _ = drag_east(edit glaze, each(50, 3000))
  for x in 10..37 {
    across = [17.5, 18.5, 19.5, 20.5, 21.5, 22.5].map(y => glaze.coats_at(vec2(F64(x), y)))
    expect across == [0, 1, 1, 1, 1, 0]
  }
}

test "a fish isn't sped up by the trail that it's laying" {
  var glaze = Glaze.new()
  expect drag_east(edit glaze) == dry_friction
}

test "a slide feels the coats that others lay on its trail meanwhile, and only those" {
  others = each(0..=9)
  var glaze = Glaze.new(), trail = copy no_trail
  glaze.add_trail(vec2(25.0, 20.0), vec2(25.0, 30.0), edit trail)
  for _ in 0..others { _ = drag_east(edit glaze) }
  expect glaze.coats_at(vec2(25.0, 20.0)) == min(others + 1, 8)
  expect glaze.coats_at(vec2(25.0, 20.0), without: trail) == min(others, 8)
}

test "a lane gets quicker with each fish, until it has eight coats" {
  var glaze = Glaze.new(), before = dry_friction
  for fish in 1..=11 {
    _ = drag_east(edit glaze)
    after = glaze.friction_under(vec2(25.0, 20.0))
    expect if fish <= 8 { after < before } else { after == before }
    before = after
  }
}

test "a fish that's half on a lane gets part of its speed" {
  var glaze = Glaze.new()
  _ = drag_east(edit glaze)
  on_lane = glaze.friction_under(vec2(25.0, 20.0))
  expect on_lane < glaze.friction_under(vec2(25.0, 22.0)) < dry_friction
}

test "a trail off the side of the scene doesn't come back on the other side" {
  var glaze = Glaze.new(), trail = copy no_trail
  glaze.add_trail(vec2(79.5, 20.0), vec2(79.5, 30.0), edit trail)
  expect glaze.coats_at(vec2(79.5, 20.5)) == 1
  expect glaze.coats_at(vec2(0.5, 21.5)) == 0
}

test "a lane that the tests coat is just what so many fish would leave" {
  passes = each(0, 1, 9)
  var dragged = Glaze.new(), coated = Glaze.new()
  for _ in 0..passes { _ = drag_east(edit dragged, 30) }
  coat(edit coated, Rect(8.0, 18.0, 38.0, 22.0), passes)
  expect coated == dragged
}
