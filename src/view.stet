// What the screen shows, and what each key does.
import bytes { encode_to, try_decode }
import extra/term_ui as ui
import extra/tui { Frame, Key, Run, Style }
import ./app { App }
import ./dialogs
import ./news { Event }
import ./picture { Picture }
import ./porter { Direction, Porter, max_strength }
import ./scene
import ./shift { Shift }

const min_columns = 80
const min_rows = 24

// The clock turns red with this many seconds left.
const hurry_seconds = 60

// If this long goes by with no beat, the game has been held up.
const stall_time = 250ms

const key_help = "arrows run · space push · tab aim · 1-9 strength · c call · p pause or quit"

const muted = Style { dim: true }
const strong = Style { bold: true }

table keys_for(direction: Direction) -> [Key; 3] {
  :north => [:up, :char('w'), :char('W')]
  :south => [:down, :char('s'), :char('S')]
  :west  => [:left, :char('a'), :char('A')]
  :east  => [:right, :char('d'), :char('D')]
}

// This runs again after every key or timer, so the state changes only inside a handler.
pub fn show(edit game: App, has_color: Bool) {
  ui.with_size((columns, rows) => {
    has_room = columns >= min_columns and rows >= min_rows
    if has_room { show_game(edit game, has_color) } else { ask_for_room() }

    // This comes last, so that the keys of play don't each cost it a pass of the view.
    keep_time(edit game, has_room)
  })
}

// Gives the game its beats, and tells it of each interruption that the player didn't ask for.
fn keep_time(edit game: App, has_room: Bool) {
  if ui.has_changed("room", "{has_room}") and not has_room { game.interrupt(:small_window) }
  if has_room and game.phase is :working {
    on_beat(gap => {
      if gap >= stall_time { game.interrupt(:stall) }
      game.beat()
    })

    // The library stops its clock while Ctrl-Z has the game suspended, so that leaves no gap.
    ui.on_event(event => {
      if event is :key(:char('z'), :ctrl) { game.interrupt(:stall) }
      false  // The key goes on to suspend the game.
    })
  }
}

// Calls `handler` at each beat, with the time since the last. The timer and that time both start
// afresh after a frame that leaves this call out.
fn on_beat(handler: fn(Duration)) {
  now = ui.elapsed()
  ui.with_state("beat", "last", now, try_decode<Duration>, encode_to<Duration>, (edit last) => {
    if ui.every("beat", app.beat_time) { handler(now - replace(edit last, now)) }
  })
}

fn ask_for_room() {
  ui.text("Enlarge the window to {min_columns} columns and {min_rows} rows, or press q to quit.")
  if dialogs.is_any_pressed("qQ") { ui.quit() }
}

fn show_game(edit game: App, has_color: Bool) {
  tally_line(game.shift)
  ui.canvas((edit frame) => {
    draw_dock(edit frame, game, has_color)
    draw_board(edit frame, game.shift)
  })

  pole_line(game)
  news_line(game.recent)

  match game.phase {
    :briefing => dialogs.briefing(edit game)
    :working => play(edit game)
    :paused => dialogs.pause(edit game)
    :finished => dialogs.final_tally(edit game)
  }
}

fn play(edit game: App) {
  if ui.is_pressed(:char(' ')) { game.push() }
  if ui.is_pressed(:tab) { game.porter.switch_aim() }
  if dialogs.is_any_pressed("cC") { game.call_next() }
  if dialogs.is_any_pressed("gG") { game.gaff() }

  // Q is next to W, A and 1, so it only pauses, and a second press quits.
  if dialogs.is_any_pressed("pPqQ?") or ui.is_pressed(:escape) { game.interrupt(:pause) }

  for direction in Direction.all {
    for key in keys_for(direction) {
      if ui.is_pressed(key) { game.porter.steer(direction) }
    }
  }

  for index, digit in "123456789".char_list() {
    if ui.is_pressed(:char(digit)) { game.porter.strength = index + 1 }
  }
}

fn draw_dock(edit frame: Frame, game: App, has_color: Bool) {
  var canvas = Picture.new(frame.columns, frame.rows, :water)
  scene.paint(edit canvas, game.shift, game.porter)
  for event in game.recent { scene.paint_ripple(edit canvas, event) }
  drawn = canvas.to_frame(has_color)
  frame.put_frame((frame.columns - drawn.columns) / 2, (frame.rows - drawn.rows) / 2, drawn)
}

// There's no row to spare at 80 by 24, so this goes over the street, north of the dock.
fn draw_board(edit frame: Frame, morning: Shift) {
  call = morning.call.map(bay => "{bay.number}") else "any"
  board =
    " Pay {morning.pay()}".pad_end(12) + "Call {call.pad_end(3)}   Gaffs {morning.gaffs_left} "
  frame.put((frame.columns - board.size) / 2, 0, board, strong)
}

fn centered_line(runs: [Run]) {
  ui.canvas(height: :fixed(1), (edit frame) => {
    frame.put_row((frame.columns - tui.row_width(runs)) / 2, 0, runs)
  })
}

fn tally_line(morning: Shift) {
  tally = morning.tally()
  centered_line(
    main_clock(morning) + [
      Run { text: "Delivered {tally.delivered}  ", style: Style { color: :green } },
      Run { text: "Bruised {tally.bruised}  ", style: Style { color: :magenta } },
      Run { text: "Harbor {tally.sunk}  ", style: Style { color: :cyan } },
      Run { text: "Left behind {tally.left_behind}  " },
      Run { text: "To go {tally.to_go}" },
    ]
  )
}

fn main_clock(morning: Shift) -> List<Run> {
  bay = morning.next_due() else return [Run { text: "Trucks all gone  " }]
  truck = morning.truck(bay)
  is_near = truck.seconds_left() <= hurry_seconds
  style = Style { bold: true, color: if is_near { :red } else { :usual } }
  [Run { text: "Truck {bay.number} in " }, Run { text: truck.clock().pad_end(7), style }]
}

fn pole_line(game: App) {
  strength = game.porter.strength
  centered_line([
    Run { text: "Strength {strength} " },
    Run { text: "■".repeat(strength), style: Style { color: :yellow } },
    Run { text: "·".repeat(max_strength - strength), style: muted },
    Run { text: " at the " },
    Run { text: game.porter.aim.name.pad_end(9), style: strong },
    Run { text: target_text(game.shift, game.porter).pad_end(41) },
  ])
}

fn target_text(morning: Shift, player: Porter) -> Text {
  push = player.line_up(morning.lots) else return "No fish at the end of your pole."
  fish = morning.lots[push.lot]
  remark = match morning.open_bays().first_where(bay => bay.area.has(fish.body.middle)) {
    _ if not fish.body.is_at_rest() => ", moving"
    some(bay) if bay == fish.bay => ", not all the way in"
    some(_) => ", in the wrong bay"
    none => ""
  }

  "{fish.body.kilos} kg for bay {fish.bay.number}{remark}"
}

fn news_line(recent: [Event]) {
  if news.summary(recent, min_columns) is some(summary) {
    ui.label(summary, style: strong, align: :center)
  } else {
    ui.label(key_help, style: muted, align: :center)
  }
}
