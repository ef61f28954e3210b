fn opening() -> Shift {
  var morning = Shift.new(1)
  for _ in 0..3 { morning.step() }
  morning
}

// The scene in glyphs, at one column to a pace.
fn drawn(morning: Shift, player: Porter = Porter.new()) -> Text {
  var canvas = Picture.new(80, 21, :street)
  paint(edit canvas, morning, player)
  canvas.to_frame(false).text()
}

fn glyph_at(screen: Str, x: Int, y: Int) -> Char { screen.lines()[y / 2].char_list()[x] }

test "every cart and every fish on the dock shows its number" {
  morning = opening()
  screen = drawn(morning)
  expect Bay.all.all(bay => screen.contains("No.{bay.number}"))
  for lot, y in [13, 22, 31] {
    expect "{glyph_at(screen, 16, y)}" == "{morning.lots[lot].bay.number}"
  }
}

test "the porter holds the pole to the nearest fish" {
  screen = drawn(opening())
  expect glyph_at(screen, 8, 22) == '@' and glyph_at(screen, 13, 22) == 'x'
}

test "a fish's trail can be seen" {
  // The porter stands back, so that the guide doesn't cover the trail.
  var morning = opening(), player = Porter.new()
  for direction in [porter.Direction.west, :north, :west, :south, :west] { player.steer(direction) }
  expect glyph_at(drawn(morning, player), 23, 22) != '.'
  morning.push(shift.Push {
    lot: 1,
    point: vec2(16.0, 22.0),
    direction: vec2(1.0, 0.0),
    speed: 27.0,
  })

  for _ in 0..300 { morning.step() }
  expect glyph_at(drawn(morning, player), 23, 22) == '.'
}

test "on dry concrete, the fish stops on its ghost" {
  var morning = opening(), player = Porter.new()
  player.strength = each(5..=9)
  before = drawn(morning, player)
  morning.push(player.line_up(morning.lots) else panic("the porter starts at a fish"))
  for _ in 0..300 { morning.step() }

  x = morning.lots[1].body.middle.x.to_int_clamped()
  expect [x - 2, x, x + 2].all(column => glyph_at(before, column, 22) == '░')
  expect [x - 6, x + 6].all(column => glyph_at(before, column, 22) != '░')
}
