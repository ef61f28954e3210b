import vectors { vec2 }
import ./body { Body }

test "every side of a fish, the last one too, faces out of it" (kilos: body.Kilos, turn: u8) {
  fish = Body { kilos, middle: vec2(30.0, 20.0), heading: F64(turn) }
  outline = fish.outline()
  for index in 0..outline.size {
    side = Side(outline, index)
    halfway = side.from.mix(side.to, 0.5)
    (outside, inside) = (halfway + side.outward() * 0.01, halfway - side.outward() * 0.01)
    expect fish.place_over(outside) is none and side.gap_to(outside) > 0.0
    expect fish.place_over(inside) is not none and side.gap_to(inside) < 0.0
    expect side.deepest([outside, inside, halfway]) == inside
  }
}

test "a gap is measured from a side's line, and a distance from the side itself" {
  side = Side([vec2(0.0, 0.0), vec2(10.0, 0.0)], 0)
  expect side.gap_to(vec2(14.0, 3.0)) == 3.0 and side.distance_to(vec2(14.0, 3.0)) == 5.0
  expect side.nearest(vec2(5.0, 3.0)) == vec2(5.0, 0.0)
}
