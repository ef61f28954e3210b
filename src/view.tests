import vectors { vec2 }
import ./app { Interruption }
import ./pay
import ./players
import ./dock { Vector }

// A game on a screen with no terminal.
type Sitting { game: App, session: ui.Session, has_color: Bool = false }

fn Sitting.new(seed: u64 = 1) -> Sitting {
  var sitting = Sitting { game: App.new(seed), session: ui.Session.new((80, 24)) }
  _ = sitting.screen()
  sitting
}

fn Sitting.frame(edit self) -> Frame {
  @session.render((edit provider) => with ui.View = edit provider { show(edit @game, @has_color) })
}

fn Sitting.screen(edit self) -> Text { @frame().text() }

fn Sitting.press(edit self, keys: Str) {
  @session.send_keys(keys)
  _ = @screen()
}

fn Sitting.wait(edit self, beats: Int) {
  for _ in 0..beats {
    @session.advance(app.beat_time)
    _ = @screen()
  }
}

// Unlike `wait`, this can end between two beats.
fn Sitting.wait_ms(edit self, milliseconds: Int) {
  for done in 0..milliseconds by 10 {
    @session.advance(Duration.from_ms(min(milliseconds - done, 10)))
    _ = @screen()
  }
}

// The taps are too slow to start a run.
fn Sitting.tap(edit self, keys: Str) {
  for key in keys.chars {
    @press("{key}")
    @wait(5)
  }
}

// This lets go in the middle of a run.
fn Sitting.hold(edit self, key: Str) {
  for _ in 0..4 {
    @press(key)
    @wait(1)
  }
}

// On the morning of seed 1, this steps four paces north, and shoves the 83 kg fish for bay 4
// between the carts of bays 4 and 5. The steps zigzag so as not to start a run.
fn Sitting.shoot_at_the_harbor(edit self) { @press("wawdwawd9 ") }

fn Sitting.sink_first_fish(edit self) {
  @shoot_at_the_harbor()
  @wait(40)
}

// Keeps the game waiting, and comes back to it. `keys` are pressed as the wait starts.
fn Sitting.sit_out(edit self, interruption: Interruption, milliseconds: Int, keys: Str = "") {
  match interruption {
    :pause => {
      @press("p")
      @press(keys)
      expect @screen().contains("Paused")
      @wait_ms(milliseconds)
      @press(each("p", "\r"))
    }
    :small_window => {
      @session.resize(each((79, 24), (60, 20)))
      @press(keys)
      expect @screen().contains("Enlarge")
      @wait_ms(milliseconds)
      @session.resize((80, 24))
    }

    // A program that's held up gets no keys, and sees only that its clock has jumped.
    :stall => @session.advance(300ms + Duration.from_ms(milliseconds))
  }
}

// Unlike `wait`, this draws no screens, so it can cover minutes.
fn Sitting.skip(edit self, seconds: Int, beats: Int = 0) {
  players.wait(edit @game, seconds * 25 + beats)
}

fn Sitting.line(edit self, row: Size) -> Text { "{@screen().lines()[row].trim()}" }

fn Sitting.stance(self) -> (Vector, Int, porter.Aim) {
  (@game.porter.position, @game.porter.strength, @game.porter.aim)
}

// The lines that have text in the dialog's box, with one space between words.
fn Sitting.dialog(edit self) -> List<Text> {
  @screen().lines().filter_map(line => {
    parts = line.split_text("│").list()
    if parts.size == 3 and not parts[1].is_blank() {
      parts[1].words().list().join(" ")
    } else {
      none
    }
  })
}

// Buyers 5, 1, 4, 2 and 3 are due out in that order. The first three fish are for bays 5, 3 and 4,
// and the second weighs 160 kg.
const five_due_first: u64 = 131_938

// The first three fish are out. With seed 1, the pole is on one of 83 kg for bay 4.
fn at_work(seed: u64 = 1) -> Sitting {
  var sitting = Sitting.new(seed)
  sitting.press("\r")
  sitting.wait(1)
  sitting
}

test "the screen has the clock, the tally and the fish in reach" {
  var sitting = at_work()
  sitting.wait(25)
  lines = sitting.screen().lines().map(line => "{line.trim()}")
  first = players.order_due(1)[0]
  expect lines[0]
    == "Truck {first} in 3:59   Delivered 0  Bruised 0  Harbor 0  Left behind 0  To go 40"
  expect lines[1].starts_with("Pay 0      Call any ")
  expect lines[22] == "Strength 5 ■■■■■···· at the middle   83 kg for bay 4"
}

test "the README's first push works on any morning" (seed: u64) {
  var sitting = at_work(seed)
  fish = copy sitting.game.shift.lots[1]
  expect sitting.game.shift.lots.count(lot => lot.status is :on_dock) == 3
  expect sitting.line(22).ends_with(" {fish.body.kilos} kg for bay {fish.bay.number}")
  before = sitting.screen()
  sitting.press(" ")
  sitting.skip(2)

  stopped = copy sitting.game.shift.lots[1].body
  expect stopped.is_at_rest() and stopped.middle.x > 20.0 and stopped.middle.y == 22.0
  shoulder = stopped.spine(0.15)  // A heavy fish still hid the middle of its gray shape.
  (column, row) = (shoulder.x.to_int_clamped(), 1 + shoulder.y.to_int_clamped() / 2)
  expect before.lines()[row].char_list()[column] == '░'
  expect sitting.game.shift.glaze.coats_at(fish.body.middle) == 1
  expect sitting.line(22).ends_with("No fish at the end of your pole.")

  sitting.press("q")
  expect sitting.game.phase is :paused and not sitting.session.has_quit()
  sitting.press("q")
  expect sitting.session.has_quit()
}

test "each heading shows its own count, on the top line and in the final tally" {
  var sitting = at_work()
  sitting.game = players.mixed_morning()
  lots = copy sitting.game.shift.lots
  delivered = lots.count(fish => fish.status is :delivered)
  bruised = lots.count(fish => fish.is_bruised)
  sunk = lots.count(fish => fish.status is :sunk)
  left = 40 - delivered - sunk
  expect lots.any(fish => fish.is_bruised and fish.status is :sunk)
  expect sitting.screen()
    .lines()[0]
    .trim()
    .ends_with(
      " Delivered {delivered}  Bruised {bruised}  Harbor {sunk}  Left behind 0  To go {left}"
    )

  sitting.press("pt")
  words = sitting.screen().words().list().join(" ")
  expect words.contains(" Correct deliveries {delivered} ")
  expect words.contains(" Bruised fish {bruised} ")
  expect words.contains(" Shot into the harbor {sunk} ")
  expect words.contains(" Left behind {left} ")
}

test "the arrows and WASD both move the porter" {
  var sitting = at_work()
  sitting.press(each("wawdwds", "WAWDWDS", "\x1b[A\x1b[D\x1b[A\x1b[C\x1b[A\x1b[C\x1b[B"))
  expect sitting.game.porter.position.x == 9.0 and sitting.game.porter.position.y == 20.0
}

test "two quick taps are two paces, wherever they fall between beats" {
  var sitting = at_work()
  sitting.wait_ms(each(0, 25, 39))
  sitting.press("d")
  sitting.wait_ms(each(60, 100, 130, 200))
  sitting.press("d")
  sitting.wait(25)
  expect sitting.game.porter.position == vec2(10.0, 22.0)
}

test "another direction starts the count of taps afresh" {
  var sitting = at_work()
  for key in ["d", "d", "s", "d", "d"] {
    sitting.press(key)
    sitting.wait_ms(100)
  }

  sitting.wait(25)
  expect sitting.game.porter.position == vec2(12.0, 23.0)
}

test "a key that's held for a second runs 25 paces or more, and stops within three" {
  var sitting = at_work()
  sitting.press("d")
  sitting.wait_ms(400)
  for repeat in 0..30 {
    if repeat > 0 {
      sitting.wait_ms(if repeat % 3 == 0 { 34 } else { 33 })
    }

    sitting.press("d")
  }

  let_go_at = sitting.game.porter.position.x
  sitting.wait(25)
  end = sitting.game.porter.position.x
  expect end >= 8.0 + 25.0 and end <= let_go_at + 3.0
}

test "a tap just after a pause, or a spell in a small window, is one pace" {
  var sitting = at_work()
  taps = each(1, 2)
  sitting.press("d".repeat(taps))
  sitting.sit_out(each(:pause, :small_window), 1000)
  sitting.press("d")
  sitting.wait(25)
  expect sitting.game.porter.position == vec2(8.0 + F64(taps + 1), 22.0)
}

test "a pause, or a spell in a small window, ends a run" {
  var sitting = at_work()
  sitting.hold("d")
  stopped_at = copy sitting.game.porter.position
  sitting.sit_out(each(:pause, :small_window), 1000)
  sitting.wait(25)
  expect sitting.game.porter.position == stopped_at
  sitting.tap("d")
  expect sitting.game.porter.position == stopped_at + vec2(1.0, 0.0)
}

type Count = Int where 0 <= it <= 6
type Milliseconds = Int where 0 <= it <= 150

test "however the game has waited, I stand still until I press a direction, which is one pace" (
  interruption: Interruption,
  direction: Direction,
  presses: Count,
  gap: Milliseconds,
  length: Milliseconds,
) {
  var sitting = at_work()
  players.go_to(edit sitting.game, vec2(40.0, 22.0))
  key = ["w", "s", "a", "d"][Int(direction)]
  for _ in 0..presses {
    sitting.press(key)
    sitting.wait_ms(gap)
  }

  stopped_at = copy sitting.game.porter.position
  sitting.sit_out(interruption, length, keys: each("", key))  // It may still be held.
  _ = sitting.screen()
  sitting.wait(each(0, 5))
  expect sitting.game.porter.position == stopped_at
  sitting.tap(key)
  expect sitting.game.porter.position == dock.quay.nearest(stopped_at + direction.pace)
}

test "Ctrl-Z ends a run, though no time seems to pass while it has the game suspended" {
  var sitting = at_work()
  sitting.hold("d")
  stopped_at = copy sitting.game.porter.position
  sitting.press("\x1a")
  sitting.wait(5)
  expect sitting.game.porter.position == stopped_at and sitting.game.phase is :working
}

test "a gap between beats ends a run at a quarter of a second, and no sooner" {
  (gap, paces) = each((249ms, 2.0), (250ms, 0.0))
  var sitting = at_work()
  sitting.hold("d")
  let_go_at = copy sitting.game.porter.position
  sitting.session.advance(gap)
  _ = sitting.screen()
  sitting.wait(5)
  expect sitting.game.porter.position == let_go_at + vec2(paces, 0.0)
}

test "a run can start before the first beat after a long pause" {
  var sitting = at_work()
  sitting.press("p")
  sitting.wait(25)
  sitting.press("\r")
  sitting.press("ddd")
  sitting.wait(5)
  expect sitting.game.porter.position == vec2(13.0, 22.0)
}

test "a run goes on while the window changes size, if it stays large enough" {
  var sitting = at_work()
  sitting.hold("d")
  let_go_at = copy sitting.game.porter.position
  sitting.session.resize((100, 30))
  sitting.wait(5)
  expect sitting.game.porter.position == let_go_at + vec2(2.0, 0.0)
}

test "Space shoves the fish, as hard as the last digit says" {
  var gentle = at_work(), hard = at_work()
  gentle.press("1 ")
  hard.press("9 ")
  expect 0.0 < gentle.game.shift.lots[1].body.velocity.x < hard.game.shift.lots[1].body.velocity.x
  expect hard.game.shift.lots[1].body.spin == 0.0
}

test "the pole reaches ten paces, and from any farther Space moves nothing" {
  var sitting = at_work()
  sitting.tap("aa")
  expect sitting.line(22).ends_with("83 kg for bay 4")
  sitting.tap("a")
  expect sitting.line(22).ends_with("No fish at the end of your pole.")
  held = copy sitting.game.shift.lots
  sitting.tap(" ")
  expect sitting.game.shift.lots == held
}

test "the line under the dock says that a fish is moving, until it stops" {
  var sitting = at_work()
  sitting.press("1 ")
  sitting.wait(1)
  expect sitting.line(22).ends_with("83 kg for bay 4, moving")
  sitting.wait(25)
  expect sitting.line(22).ends_with("83 kg for bay 4")
}

test "a shove that delivers one morning's fish leaves another's not all the way in" {
  seed: u64 = each(12, 7)
  var sitting = at_work(seed)
  sitting.tap("s".repeat(8))
  sitting.press("7 ")
  sitting.wait(75)
  sitting.tap("d".repeat(20))
  if seed == 12 {
    expect sitting.line(22).ends_with("140 kg for bay 5, not all the way in")
    expect sitting.line(0).contains(" Delivered 0 ")
  } else {
    expect sitting.line(0).contains(" Delivered 1 ") and sitting.line(1).starts_with("Pay 108 ")
  }
}

test "after Tab, Space spins the fish" {
  var sitting = at_work()
  sitting.press("w\t ")
  expect sitting.screen().contains("at the tail") and sitting.game.shift.lots[1].body.spin < 0.0
}

test "a fish that's shot into the corner of a cart is bruised" {
  var sitting = at_work(167)
  sitting.tap("ssssss")
  expect sitting.game.porter.position == vec2(8.0, 28.0) and sitting.line(22).contains("107 kg")
  sitting.press(each("7 ", "8 ", "9 "))
  sitting.skip(5)
  expect sitting.line(0).contains(" Bruised 1 ")
}

test "a fish that clips another bruises both if it's fast, and neither if it's slow" {
  var sitting = at_work(37)
  sitting.tap("d".repeat(5) + "w".repeat(11))
  expect sitting.game.porter.position == vec2(13.0, 11.0) and sitting.line(22).contains("96 kg")
  strength = each(5..=9)
  sitting.press("{strength} ")
  while sitting.game.shift.lots[1].place() == vec2(16.0, 22.0) { sitting.wait(1) }
  expect sitting.game.shift.lots[1].body.kilos == 114
  expect sitting.game.shift.lots[..2].all(fish => fish.is_bruised == (strength >= 7))
  expect sitting.line(0).contains(if strength >= 7 { " Bruised 2 " } else { " Bruised 0 " })
}

test "a splash is announced and tallied, and then the keys are shown again" {
  var sitting = at_work()
  sitting.sink_first_fish()
  expect sitting.screen().contains("Splash! Buyer 4's") and sitting.screen().contains("Harbor 1")
  expect sitting.line(1).contains("Pay -83 ")
  sitting.wait(50)
  expect sitting.screen().contains("arrows run") and sitting.screen().contains("To go 39")
}

test "a splash leaves a ring for 14 beats, and its news stays longer" {
  var sitting = at_work()
  sitting.tap("wwww")
  sitting.press("9 ")
  while not sitting.line(23).starts_with("Splash!") {
    expect not sitting.screen().contains("*") and sitting.game.phase is :working
    sitting.wait(1)
  }

  for _ in 0..14 {
    expect sitting.screen().contains("*")
    sitting.wait(1)
  }

  expect not sitting.screen().contains("*") and sitting.line(23).starts_with("Splash!")
}

test "a full truck's tip is news for two seconds, beside the delivery that filled it" {
  var sitting = at_work(five_due_first)
  while not sitting.game.shift.truck(:five).has_left {
    players.deliver_most_urgent(edit sitting.game)
  }

  tip = sitting.game.shift.truck(:five).steps_left / 100 * 2
  for _ in 0..50 {
    expect sitting.line(23)
      == "Truck 5 leaves, and tips {tip}.  Delivered! Buyer 5 hauls it aboard."
    sitting.wait(1)
  }

  expect sitting.line(23) == key_help
}

test "the news names all the trucks that are sent off" {
  var sitting = at_work()
  sitting.press("pt")
  expect sitting.line(23)
    == "Trucks gone! 1: 8 behind, 2: 8 behind, 3: 8 behind, 4: 8 behind, 5: 8 behind"
}

test "the clock waits for the player to read the briefing" {
  var sitting = Sitting.new()
  sitting.wait(30)
  expect sitting.screen().contains("Tuna on the Dock") and sitting.screen().contains(" in 4:00")
  expect sitting.screen().contains("enter start")
}

test "the briefing shows whole at 80 by 24, and explains the bays, the timetable, C, G and the pay" {
  var sitting = Sitting.new()
  screen = sitting.screen()
  words = sitting.dialog().join(" ")
  expect screen.contains("Tuna on the Dock") and not screen.contains("…")
  expect words.starts_with("The auction is over") and words.ends_with("enter start · q quit")
  expect words.contains("fits a bay only lengthwise, so fish for bays 1 and 2 need a spin.")
  expect words.contains("The trucks leave after 4, 6, 8, 10 and 12 minutes")
  expect words.contains("c call the next buyer")
  expect words.contains("g gaff the last fish that fell in, 3 times a morning")
  expect words.contains("unless you gaff it before its truck goes.")
    and words.contains("gaffs bruise.")
  expect screen.contains("╭") and screen.contains("╯")
  expect words.contains("pays a coin a kilo")
    and words.contains("for each whole second that it's early.")
}

test "a pause holds the clock and a moving fish" {
  var sitting = at_work()
  sitting.press(each(" p", " q", " ?"))
  held = copy sitting.game.shift
  sitting.press(" ")
  sitting.wait(10)
  expect sitting.game.shift == held and not sitting.session.has_quit()

  sitting.press(each("\r", "p"))
  sitting.wait(1)
  expect sitting.game.shift.lots[1].body.middle.x > held.lots[1].body.middle.x
}

test "Esc pauses and resumes, and neither a pause nor the last morning changes my stance" {
  var sitting = at_work()
  start = (vec2(8.0, 22.0), 5, porter.Aim.middle)
  sitting.session.send_event(:key(:escape, :plain))
  sitting.press("9\td")
  expect sitting.game.phase is :paused
  sitting.session.send_event(:key(:escape, :plain))
  sitting.wait(1)
  expect sitting.game.phase is :working and sitting.stance() == start

  sitting.press("9\td")
  expect sitting.stance() == (vec2(9.0, 22.0), 9, :tail)
  sitting.press("pt\r")
  expect sitting.game.phase is :working and sitting.stance() == start
}

test "C calls each buyer in turn, and then any" {
  var sitting = at_work()
  key = each("c", "C")
  for call in ["any", "1", "2", "3", "4", "5", "any"] {
    expect sitting.screen().lines()[1].contains(" Call {call} ")
    sitting.press(key)
  }
}

test "the pause lists C, which does nothing there" {
  var sitting = at_work()
  sitting.press("cpc")
  expect sitting.game.shift.call == :one
  expect sitting.screen().contains("c             call the next buyer, so only their fish come out")
}

test "G lifts the charge, and the buyer and the gaffs left are news for two seconds" {
  var sitting = at_work()
  sitting.sink_first_fish()
  sitting.press(each("g", "G"))
  expect sitting.line(0).ends_with(" Bruised 1  Harbor 0  Left behind 0  To go 40")
  expect sitting.line(1).contains("Pay 0 ")
  for _ in 0..50 {
    expect sitting.line(23) == "Gaffed buyer 4's tuna! 2 gaffs left."
    sitting.wait(1)
  }

  expect sitting.line(23) == key_help
  players.deliver(edit sitting.game, 0)  // This clears a mark for it.
  earned = sitting.game.shift.pay()
  players.deliver(edit sitting.game, 1)
  expect sitting.line(1).contains("Pay {earned + 41} ")
}

test "each morning has three gaffs, however many the last one used" {
  var sitting = at_work()
  for presses in [4, 1, 4] {
    for _ in 0..4 { players.sink_one(edit sitting.game) }
    endings = [
      "! 2 gaffs left.",
      "! 1 gaff left.",
      "! 0 gaffs left.",
      "No gaff is left this morning.",
    ]
    for ending in endings[..presses] {
      sitting.press("g")
      expect sitting.line(23).ends_with(ending)
    }

    expect sitting.line(0).contains(" Harbor {4 - min(presses, 3)} ")
    sitting.press("pt\r")
    sitting.wait(1)
  }
}

test "the gaffs that are left show beside the pay and the call, at work and in a pause" {
  var sitting = at_work()
  expect sitting.line(1).starts_with("Pay 0      Call any   Gaffs 3 ")
  sitting.press("g")
  expect sitting.line(1).contains(" Gaffs 3 ")
  for _ in 0..4 { players.sink_one(edit sitting.game) }
  sitting.press("g")
  expect sitting.line(1).contains(" Gaffs 2 ")
  sitting.skip(5)
  for (keys, left) in [("", 2), ("p", 2), ("\rg", 1), ("g", 0), ("g", 0), ("pt\r", 3)] {
    sitting.press(keys)
    expect sitting.line(1).contains(" Gaffs {left} ")
  }
}

type Deed = sink | gaff | call | pause_or_resume | next_morning

test "whatever I do, the screen has the true number of gaffs, which hides nothing" (
  deeds: [Deed; 12],
  has_color: Bool,
) {
  var sitting = Sitting { ..at_work(), has_color }, brought_back = 0
  for deed in deeds {
    in_harbor = sitting.game.shift.tally().sunk
    match deed {
      :sink => if sitting.game.phase is :working { players.sink_one(edit sitting.game) }
      :gaff => {
        sitting.press("g")
        brought_back += in_harbor - sitting.game.shift.tally().sunk
      }
      :call => sitting.press("c")
      :pause_or_resume => sitting.press("p")
      :next_morning => if sitting.game.phase is :paused {
        sitting.press("t\r")
        sitting.wait(1)
        brought_back = 0
      }
    }

    (screen, morning) = (sitting.screen(), sitting.game.shift)
    call = morning.call.map(bay => "{bay.number}") else "any"
    board = screen.lines()[1].words().list()[..6].join(" ")
    expect board == "Pay {morning.pay()} Call {call} Gaffs {3 - brought_back}"
    expect screen.lines()[0].contains(" To go {morning.tally().to_go}")
    for bay in morning.open_bays() {
      expect screen.contains("No.{bay.number} {morning.truck(bay).clock().pad_start(5)}")
    }
  }
}

test "G uses no gaff if the harbor is empty, and does nothing in a pause" {
  var sitting = at_work()
  sitting.press("g")
  expect sitting.line(23) == "There's no fish to gaff."
  sitting.sink_first_fish()
  sitting.press("p")
  held = copy sitting.game
  sitting.press("g")
  expect sitting.game == held
  sitting.press("\rg")
  expect sitting.line(23) == "Gaffed buyer 4's tuna! 2 gaffs left."
}

test "G does nothing in the briefing or the final tally" {
  var sitting = Sitting.new()
  if each(false, true) {
    sitting = at_work()
    players.sink_one(edit sitting.game)
    sitting.press("pt")
  }

  held = copy sitting.game
  sitting.press("g")
  expect sitting.game == held
}

test "the news says so if G is too late for a fish's truck" {
  var sitting = at_work(five_due_first)
  players.sink_one(edit sitting.game)
  sitting.skip(8 * 60)
  held = copy sitting.game.shift
  sitting.press("g")
  expect sitting.game.shift == held
  expect sitting.line(23) == "Truck 4 leaves 7 fish behind.  No fish to gaff: its truck has left."
}

test "the pause lists G, and leaves every cart's time in view" {
  var sitting = at_work(five_due_first)
  sitting.session.resize(each((80, 24), (80, 25), (81, 99), (237, 24), (237, 61)))
  sitting.press("p")
  expect sitting.dialog().has("g gaff the last fish that fell in, 3 times a morning")
  for sign in ["No.1  6:00", "No.2 10:00", "No.3 12:00", "No.4  8:00", "No.5  4:00"] {
    expect sitting.screen().contains(sign)
  }
}

test "a second q quits" {
  var sitting = at_work()
  sitting.press(each("qq", "QQ"))
  expect sitting.session.has_quit()
}

test "one q quits from the briefing and from the final tally" {
  var sitting = Sitting.new()
  sitting.press(each("", "\rpt"))
  expect not sitting.session.has_quit()
  sitting.press(each("q", "Q"))
  expect sitting.session.has_quit()
}

test "the trucks can be sent off early, and the next morning starts afresh" {
  var sitting = at_work()
  sitting.sink_first_fish()
  sitting.press("cpt")
  for line in [
    "Correct deliveries    0",
    "Bruised fish          0",
    "Shot into the harbor  1",
    "Left behind          39",
  ] {
    expect sitting.screen().contains(line)
  }

  sitting.press("\r")
  expect sitting.game.phase is :working and sitting.game.shift == Shift.new(2)
}

test "the final tally shows whole, with a row for each buyer, the pay and the best so far" {
  var sitting = at_work(five_due_first)
  players.deliver(edit sitting.game, 1)
  while sitting.game.shift.truck(:five).seconds_left() > 180 { sitting.game.beat() }
  sitting.press("pt")
  expect sitting.dialog() == [
    "Correct deliveries 1",
    "Bruised fish 0",
    "Shot into the harbor 0",
    "Left behind 39",
    "Buyer Delivered Bruised Harbor Left behind Tip Pay",
    "1 0 0 0 8 0 0",
    "2 0 0 0 8 0 0",
    "3 1 0 0 7 0 160",
    "4 0 0 0 8 0 0",
    "5 0 0 0 8 0 0",
    "Total pay 160",
    "Best morning 160",
    "There'll be gaps on the menu tonight.",
    "enter another morning · q quit",
  ]

  sitting.press("\rpt")
  expect sitting.dialog()[10..12] == ["Total pay 0", "Best morning 160"]
}

test "the best can be below zero, until a morning beats it, however that ends" {
  var sitting = at_work()
  sitting.sink_first_fish()
  sitting.press("pt")
  expect sitting.dialog()[10..12] == ["Total pay -83", "Best morning -83"]

  sitting.press("\r")
  if each(true, false) { sitting.press("pt") } else { sitting.skip(12 * 60) }
  expect sitting.dialog()[10..12] == ["Total pay 0", "Best morning 0"]
}

test "each buyer's row has that buyer's own counts, tip and pay" {
  var sitting = at_work(), total = 0
  sitting.game = players.mixed_morning()
  while sitting.game.shift.open_bays().size > 1 { players.deliver_most_urgent(edit sitting.game) }
  sitting.press("pt")
  for bay in dock.Bay.all {
    lots = sitting.game.shift.lots.filter(fish => fish.bay == bay)
    delivered = lots.count(fish => fish.status is :delivered)
    bruised = lots.count(fish => fish.is_bruised)
    sunk = lots.count(fish => fish.status is :sunk)
    tip = if delivered == 8 { sitting.game.shift.truck(bay).steps_left / 100 * 2 } else { 0 }
    earned = tip + lots.sum(fish => pay.for_fish(fish))
    expect sitting.dialog()[4 + bay.number]
      == "{bay.number} {delivered} {bruised} {sunk} {8 - delivered - sunk} {tip} {earned}"
    total += earned
  }

  expect sitting.dialog().has("Total pay {total}")
  expect dock.Bay.all.any(bay => sitting.game.shift.account(bay).tip > 0)
}

test "once the trucks are sent off, a fish that was bound for the harbor changes nothing" {
  var sitting = at_work()
  sitting.shoot_at_the_harbor()
  sitting.press("pt")
  (held, shown) = (copy sitting.game.shift, sitting.screen())
  sitting.press(each("", " ", "p", "t"))
  sitting.wait(60)
  expect sitting.game.shift == held and sitting.screen() == shown
}

test "the main clock counts down to each truck in turn, and the last leaves after twelve minutes" {
  expect players.order_due(five_due_first) == [5, 1, 4, 2, 3]
  var sitting = at_work(five_due_first)
  nothing_done = "Delivered 0  Bruised 0  Harbor 0"
  sitting.skip(4 * 60, beats: -2)
  expect sitting.line(0) == "Truck 5 in 0:01   {nothing_done}  Left behind 0  To go 40"
  sitting.wait(1)
  expect sitting.line(0) == "Truck 1 in 2:00   {nothing_done}  Left behind 8  To go 32"
  expect sitting.line(23) == "Truck 5 leaves 8 fish behind."
    and not sitting.screen().contains("No.5")
  sitting.skip(8 * 60, beats: -1)
  expect sitting.line(0) == "Truck 3 in 0:01   {nothing_done}  Left behind 32  To go 8"
  expect sitting.game.phase is :working
  sitting.wait(1)
  expect sitting.line(0) == "Trucks all gone  {nothing_done}  Left behind 40  To go 0"
  expect sitting.screen().contains("The trucks have left")
}

test "the main clock's time is red for its truck's last minute" {
  var sitting = Sitting { ..at_work(), has_color: true }
  for (beats, truck, time, color) in [
    (4498, 2, "1:01", tui.Color.usual),
    (1, 2, "1:00", :red),
    (1499, 2, "0:01", :red),
    (1, 5, "2:00", :usual),
  ] {
    sitting.skip(0, beats)
    expect sitting.line(0).starts_with("Truck {truck} in {time} ")
    expect sitting.frame().runs()[0].first_where(run => run.text.contains(time))?.style.color
      == color
  }
}

test "a fish is in the wrong bay only while that bay is there" {
  var sitting = at_work(five_due_first)
  whim = players.Whim { fish: 2, east: -6, south: -1, aim: :middle, strength: 9 }
  players.act_on(edit sitting.game, whim)
  players.wait_for_calm(edit sitting.game)
  players.go_to(edit sitting.game, vec2(35.0, 34.0))
  expect sitting.line(22).ends_with("230 kg for bay 4, in the wrong bay")
  sitting.skip(4 * 60)
  expect sitting.line(22).ends_with("230 kg for bay 4")
}

test "the game waits while the window is too small" {
  var sitting = at_work()
  held = copy sitting.game.shift
  sitting.session.resize(each((79, 24), (80, 23)))
  expect sitting.screen().contains("Enlarge")
  sitting.wait(10)
  expect sitting.game.shift == held

  sitting.session.resize(each((80, 24), (81, 99), (237, 61)))
  expect sitting.screen().contains("No.4")
  sitting.wait(1)
  expect sitting.game.shift.truck(:one).steps_left < held.truck(:one).steps_left
}

test "q quits in a window of any size" {
  var sitting = at_work()
  sitting.session.resize((each(0, 1, 80), each(0, 1, 3, 4)))
  sitting.wait(1)
  sitting.press("q")
  expect sitting.session.has_quit()
}
