import ./overlaps { gap_between }

fn places_on_dock(lots: [Tuna]) -> List<Vector> {
  lots.filter(fish => fish.status is :on_dock).map(fish => fish.body.middle)
}

fn with_marks_filled(seed: u64) -> List<Tuna> {
  var lots = sell_catch(seed)
  for _ in 0..10 { bring_out_next(edit lots, none) }
  lots
}

test "there are forty fish, eight for each buyer" (seed: u64, bay: Bay) {
  lots = sell_catch(seed)
  expect lots.size == 40 and lots.count(fish => fish.bay == bay) == 8
}

test "the seed decides the catch" {
  expect sell_catch(1) == sell_catch(1)
  expect sell_catch(1) != sell_catch(2)
}

test "fish come out until each mark has one" (seed: u64) {
  expect places_on_dock(with_marks_filled(seed)) == marks
}

test "a mark is filled again only once its fish is well clear" {
  var lots = with_marks_filled(1)
  lots[1].body.middle.x = 29.0
  bring_out_next(edit lots, none)
  expect lots[3].status is :waiting

  lots[1].body.middle.x = 31.0
  bring_out_next(edit lots, none)
  expect lots[3].status is :on_dock and lots[3].body.middle == marks[1]
}

test "no fish is set down on the nose of another" {
  var lots = with_marks_filled(1)
  lots[0].status = :sunk
  lots[1].body = Body { kilos: 240, middle: vec2(16.0, 18.0), heading: -1.57 }
  bring_out_next(edit lots, none)
  expect lots[3].status is :waiting
}

test "no fish is set down in the way of one that's sliding or spinning" (seed: u64) {
  var rng = random.new(seed), lots = sell_catch(seed)
  var moving = Body {
    kilos: rng.between(body.min_kilos, body.max_kilos),
    middle: vec2(11.0 + rng.float() * 30.0, 12.0 + rng.float() * 20.0),
    heading: F64(rng.below(360)).to_radians(),
    velocity: vec2(F64(rng.between(-3, 3)), F64(rng.between(-3, 3))) * 8.0,
    spin: F64(rng.between(-8, 8)),
  }

  lots[0] = Tuna { ..lots[0], body: moving, status: :on_dock }
  for _ in marks { bring_out_next(edit lots, none) }
  newcomers = lots[1..].filter(fish => fish.status is :on_dock)

  // It's followed over the thickest glaze, and off the curbs. A cart could send it anywhere.
  while not moving.is_at_rest() and not dock.is_past_edge(moving.middle) {
    expect newcomers.all(fish => gap_between(moving, fish.body) >= 0.0)
    moving.slide(2.6, 0.01)
    is_by_a_cart = moving.middle.x > 29.0 and moving.middle.y > 32.0
    velocity = moving.velocity
    collisions.bounce_off_solids(edit moving, Bay.all)
    if moving.velocity != velocity and is_by_a_cart { break }
  }
}

test "a fish that's on its way east doesn't hold up the next" {
  var lots = with_marks_filled(1)
  lots[1].body = Body { ..lots[1].body, middle: vec2(31.0, 22.0), velocity: vec2(9.0, 0.0) }
  bring_out_next(edit lots, none)
  expect lots[3].status is :on_dock
}

test "a called fish waits for room, as any other does" (seed: u64, call: Bay) {
  var lots = with_marks_filled(seed)
  lots[1].body.middle.x = 29.0
  bring_out_next(edit lots, call)
  expect places_on_dock(lots).size == 3

  lots[1].body.middle.x = 31.0
  bring_out_next(edit lots, call)
  expect lots[3..].filter(fish => fish.status is :on_dock).map(fish => fish.bay) == [call]
}

test "the call goes up through just the buyers with fish in the hall, and back to any" {
  in_hall = Bay.all.filter(_ => each(false, true))
  var lots = sell_catch(1), call: Bay? = none
  for edit fish in lots {
    if not in_hall.has(fish.bay) { fish.status = :on_dock }
  }

  for bay in in_hall {
    call = next_call(lots, call)
    expect call == bay
  }

  expect next_call(lots, call) is none
}
