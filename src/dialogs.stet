// The boxes that cover the dock before work, during a pause and at the end.
import extra/term_ui as ui
import extra/tui { Style }
import ./app { App }
import ./auction { catch_size }
import ./dock { Bay }
import ./shift { Account, Shift, Tally }

const goal = "The auction is over, and forty frozen tuna have to reach their buyers. "
  + "A fish counts when all of it comes to rest in the bay with its number. "
  + "It fits a bay only lengthwise, so fish for bays 1 and 2 need a spin."

const advice = "The gray shape shows where a push would end on dry, open concrete. But each fish "
  + "glazes the floor, and ice carries the next one farther. Hard knocks and gaffs bruise."

const terms = "The trucks leave after 4, 6, 8, 10 and 12 minutes, as their carts show, or once "
  + "all eight of their fish are delivered or sunk. Late fish are left behind. "
  + "A delivery pays a coin a kilo, or half if it's bruised, and a fish in the harbor costs a coin "
  + "a kilo, unless you gaff it before its truck goes. "
  + "A full truck tips two coins for each whole second that it's early."

const controls = [
  ("arrows, wasd", "tap to step, hold to run"),
  ("space", "push the nearest fish, straight away from you"),
  ("tab", "aim at its middle to slide, or its tail to spin"),
  ("1 to 9", "choose how hard to push"),
  ("c", "call the next buyer, so only their fish come out"),
  ("g", "gaff the last fish that fell in, 3 times a morning"),
]

// Each column is as wide as its heading.
const account_headings = [
  "Buyer", "Delivered", "Bruised", "Harbor", "Left behind", "  Tip", "  Pay",
]

pub fn is_any_pressed(keys: Str) -> Bool { keys.chars.any(key => ui.is_pressed(:char(key))) }

pub fn briefing(edit game: App) {
  ui.dialog("briefing", "Tuna on the Dock", width: :fixed(80), gap: 1, () => {
    ui.text("{goal} {advice}")
    ui.text(terms)
    list_controls()
    choices("enter start · q quit", edit game)
  })
}

pub fn pause(edit game: App) {
  ui.dialog("pause", "Paused", width: :fixed(68), gap: 1, () => {
    list_controls()
    choices("enter back to work · t send the trucks off now · q quit", edit game)
    if is_any_pressed("pP") or ui.is_pressed(:escape) { game.start_work() }
    if is_any_pressed("tT") { game.send_trucks_off() }
  })
}

pub fn final_tally(edit game: App) {
  tally = game.shift.tally()
  ui.dialog("tally", "The trucks have left", width: :fixed(68), gap: 1, () => {
    ui.column(() => {
      tally_row("Correct deliveries", tally.delivered)
      tally_row("Bruised fish", tally.bruised)
      tally_row("Shot into the harbor", tally.sunk)
      tally_row("Left behind", tally.left_behind)
    })

    list_accounts(game.shift)
    ui.column(() => {
      pay_row("Total pay", game.shift.pay())
      if game.best_pay is some(best) { pay_row("Best morning", best) }
    })

    ui.text(verdict(tally))
    choices("enter another morning · q quit", edit game)
  })
}

fn tally_row(title: Str, count: Size) { ui.label(title.pad_end(20) + "{count}".pad_start(3)) }

fn pay_row(title: Str, coins: Int) { ui.label(title.pad_end(17) + "{coins}".pad_start(6)) }

fn list_accounts(morning: Shift) {
  ui.column(() => {
    ui.label(account_headings.join("  "), style: Style { bold: true })
    for bay in Bay.all {
      Account { delivered, bruised, sunk, left_behind, tip, pay } = morning.account(bay)
      var cells = List<Text>()
      for column, number in [bay.number, delivered, bruised, sunk, left_behind, tip, pay] {
        cells.push("{number}".pad_start(account_headings[column].size))
      }

      ui.label(cells.join("  "))
    }
  })
}

fn verdict(tally: Tally) -> Str {
  if tally.delivered == catch_size {
    return if tally.bruised == 0 {
      "Flawless. The auctioneer bows to you."
    } else {
      "Every cart is full, if a little tender."
    }
  }

  if tally.sunk > tally.delivered { return "The seals hope you're on again tomorrow." }
  if tally.delivered >= catch_size * 3 / 4 { return "A good morning's work." }
  "There'll be gaps on the menu tonight."
}

fn list_controls() {
  ui.column(() => {
    for (keys, effect) in controls { ui.label(keys.pad_end(14) + effect) }
  })
}

// In every dialog, Enter goes to work and q quits.
fn choices(help: Str, edit game: App) {
  ui.label(help, style: Style { bold: true }, align: :center)
  if ui.is_pressed(:enter) { game.start_work() }
  if is_any_pressed("qQ") { ui.quit() }
}

test "only forty unbruised deliveries are flawless" {
  perfect = Tally { delivered: 40, bruised: 0, sunk: 0, left_behind: 0, to_go: 0 }
  expect verdict(perfect).starts_with("Flawless")
  expect not verdict(Tally { ..perfect, bruised: 1 }).starts_with("Flawless")
  expect not verdict(Tally { ..perfect, delivered: 39, sunk: 1 }).starts_with("Flawless")
}

test "the verdict goes by how many fish were delivered, and how many went into the harbor" {
  (delivered, bruised, words) = each(
    (40, 1, "Every cart is full, if a little tender."),
    (30, 0, "A good morning's work."),
    (29, 0, "There'll be gaps on the menu tonight."),
    (20, 0, "There'll be gaps on the menu tonight."),
    (19, 0, "The seals hope you're on again tomorrow."),
  )

  expect verdict(Tally { delivered, bruised, sunk: 40 - delivered, left_behind: 0, to_go: 0 })
    == words
}
