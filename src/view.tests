// A game on a screen with no terminal.
type Sitting { game: App, session: ui.Session }

fn Sitting.new(size: (Int, Int) = (80, 24)) -> Sitting {
  var sitting = Sitting { game: App.new(1), session: ui.Session.new(size) }
  _ = sitting.screen()
  sitting
}

fn Sitting.screen(edit self) -> Text {
  @session
    .render((edit provider) => with ui.View = edit provider { show(edit @game, false) })
    .text()
}

fn Sitting.press(edit self, keys: Str) {
  @session.send_keys(keys)
  _ = @screen()
}

fn Sitting.wait(edit self, beats: Int) {
  for _ in 0..beats {
    @session.advance(app.beat_time)
    _ = @screen()
  }
}

// The first three fish are out, and the pole is on one of 83 kg for bay 4.
fn at_work() -> Sitting {
  var sitting = Sitting.new()
  sitting.wait(1)
  sitting
}

test "the screen has the clock, the tally and the fish in reach" {
  var sitting = at_work()
  sitting.wait(25)
  lines = sitting.screen().lines().map(line => "{line.trim()}")
  expect lines[0] == "Trucks leave in 11:59   Delivered 0   Bruised 0   Harbor 0   To go 40"
  expect lines[22] == "Strength 5 ■■■■■···· at the middle   83 kg for bay 4"
}

test "the arrows and WASD both move the porter" {
  var sitting = at_work()
  sitting.press(each("wawdwds", "WAWDWDS", "\x1b[A\x1b[D\x1b[A\x1b[C\x1b[A\x1b[C\x1b[B"))
  expect sitting.game.porter.position.x == 9.0 and sitting.game.porter.position.y == 20.0
}

test "Space shoves the fish, as hard as the last digit says" {
  var gentle = at_work(), hard = at_work()
  gentle.press("1 ")
  hard.press("9 ")
  expect 0.0 < gentle.game.shift.lots[1].body.velocity.x < hard.game.shift.lots[1].body.velocity.x
  expect hard.game.shift.lots[1].body.spin == 0.0
}

test "after Tab, Space spins the fish" {
  var sitting = at_work()
  sitting.press("w\t ")
  expect sitting.screen().contains("at the tail") and sitting.game.shift.lots[1].body.spin < 0.0
}

test "a splash is announced and tallied, and then the keys are shown again" {
  var sitting = at_work()
  sitting.press("wawdwawd9 ")  // This goes between the carts of bays 4 and 5.
  sitting.wait(40)
  expect sitting.screen().contains("Splash! Buyer 4's") and sitting.screen().contains("Harbor 1")
  sitting.wait(50)
  expect sitting.screen().contains("arrows run") and sitting.screen().contains("To go 39")
}
