fn places_on_dock(lots: [Tuna]) -> List<Vector> {
  lots.filter(fish => fish.status is :on_dock).map(fish => fish.body.middle)
}

fn with_marks_filled(seed: u64) -> List<Tuna> {
  var lots = sell_catch(seed)
  for _ in 0..10 { bring_out_next(edit lots) }
  lots
}

test "there are forty fish, eight for each buyer" (seed: u64, bay: Bay) {
  lots = sell_catch(seed)
  expect lots.size == 40 and lots.count(fish => fish.bay == bay) == 8
}

test "the seed decides the catch" {
  expect sell_catch(1) == sell_catch(1)
  expect sell_catch(1) != sell_catch(2)
}

test "fish come out until each mark has one" (seed: u64) {
  expect places_on_dock(with_marks_filled(seed)) == marks
}

test "a mark is filled again only once its fish is well clear" {
  var lots = with_marks_filled(1)
  lots[1].body.middle.x = 29.0
  bring_out_next(edit lots)
  expect lots[3].status is :waiting

  lots[1].body.middle.x = 31.0
  bring_out_next(edit lots)
  expect lots[3].status is :on_dock and lots[3].body.middle == marks[1]
}

test "no fish is set down on the nose of another" {
  var lots = with_marks_filled(1)
  lots[0].status = :sunk
  lots[1].body = Body { kilos: 240, middle: vec2(16.0, 18.0), heading: -1.57 }
  bring_out_next(edit lots)
  expect lots[3].status is :waiting
}
