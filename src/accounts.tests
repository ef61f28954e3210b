import math { pi }
import random
import vectors { vec2 }
import ./tuna { lying }

// ## The tally

test "a fish that stops in its bay counts once, however long we wait" {
  var morning = shift_with([lying(:three, 44.0, 10.0)])
  shove(edit morning, 0, east, 39.0)
  wait(edit morning, each(0, 1000))
  expect morning.tally() == Tally { delivered: 1, bruised: 0, sunk: 0, left_behind: 0, to_go: 39 }
}

test "a delivered fish is out of the way of the next" {
  var morning = shift_with([lying(:three, 64.0, 10.0), lying(:three, 44.0, 10.0)])
  shove(edit morning, 1, east, 39.0)
  expect morning.tally() == Tally { delivered: 2, bruised: 0, sunk: 0, left_behind: 0, to_go: 38 }
}

test "a fish that stops in another buyer's bay stays there, uncounted" {
  var morning = shift_with([lying(:four, 44.0, 10.0)])
  shove(edit morning, 0, east, 39.0)
  expect morning.lots[0].body.is_inside(Bay.three.area)
  expect morning.tally() == Tally { delivered: 0, bruised: 0, sunk: 0, left_behind: 0, to_go: 40 }
}

test "one fish can knock another into its bay" {
  var morning = shift_with([lying(:one, 49.0, 10.0), lying(:three, 60.0, 10.0)])
  shove(edit morning, 0, east, 19.0)
  expect morning.lots[1].status is :delivered
}

test "a bruised fish that falls into the harbor is listed under both headings" {
  var morning = shift_with([Tuna { ..lying(:one, 65.0, 22.0), is_bruised: true }])
  shove(edit morning, 0, east, 40.0)
  expect morning.tally() == Tally { delivered: 0, bruised: 1, sunk: 1, left_behind: 0, to_go: 39 }
}

// ## Pay

test "a delivery earns a coin a kilo, or half if it's bruised, and the harbor costs a coin a kilo" {
  var morning = timed_shift(0)
  for lot, (kilos, is_bruised, x, total) in [
    (161, false, 64.0, 161),
    (161, true, 64.0, 241),
    (240, true, 75.0, 1),
    (100, false, 75.0, -99),
  ] {
    morning.lots[16 + lot] = Tuna { ..lying(:three, x, 10.0, kilos: kilos), is_bruised }
    morning.step()
    expect morning.pay() == total
  }
}

test "a tip is for whole seconds, and a bruise doesn't spoil it" {
  (steps_early, tip) = each((99, 0), (100, 2), (199, 2), (200, 4))
  var morning = with_seven_delivered(23_999 - steps_early)
  morning.lots[39].is_bruised = true
  morning.step()
  expect morning.account(:five)
    == Account { delivered: 8, bruised: 1, sunk: 0, left_behind: 0, tip, pay: 1200 + tip }
}

// ## Whole mornings, against a model

// A plain model of the timetable, the gaff and the pay, which keeps a purse and one clock for the
// morning.
type Ledger {
  now: Int = 0,
  purse: Int = 0,
  due: List<Int>,
  aboard: [Int; 5] = [0; 5],
  lost: [Int; 5] = [0; 5],
  harbor: List<(Int, Tuna)> = [],  // each fish with its lot, in the order that they fell in
  gaffs_used: Int = 0,
}

fn Ledger.record(edit self, lot: Int, fish: Tuna, is_delivered: Bool) {
  (buyer, kilos) = (fish.bay.number - 1, fish.body.kilos)
  if is_delivered {
    @aboard[buyer] += 1
    @purse += if fish.is_bruised { kilos / 2 } else { kilos }
    if @aboard[buyer] == 8 { @purse += (@due[buyer] - @now) / 100 * 2 }
  } else {
    @lost[buyer] += 1
    @purse -= kilos
    @harbor.push((lot, fish))
  }
}

// Returns the lots that go back into the hall.
fn Ledger.gaff(edit self) -> List<Int> {
  if @gaffs_used == 3 { return [] }
  last = @harbor.find_last_where(((_, fish)) => @is_open(fish.bay)) else return []
  (lot, fish) = @harbor.remove(last)
  @gaffs_used += 1
  @lost[fish.bay.number - 1] -= 1
  @purse += fish.body.kilos
  [lot]
}

fn Ledger.missing(self, bay: Bay) -> Int { 8 - @aboard[bay.number - 1] - @lost[bay.number - 1] }

fn Ledger.is_open(self, bay: Bay) -> Bool { @now < @due[bay.number - 1] and @missing(bay) > 0 }

test "whenever fish are delivered, lost or gaffed, the trucks and the pay match a ledger" (
  seed: u64,
) {
  var rng = random.new(seed), morning = Shift.new(seed)
  for edit truck in morning.trucks { truck.steps_left /= 100 }
  var ledger = Ledger { due: morning.trucks.map(truck => truck.steps_left) }
  while not morning.is_over() {
    if rng.chance(0.02) {
      sunk = List.filled_by(40, lot => lot).filter(lot => morning.lots[lot].status is :sunk)
      _ = morning.gaff()
      expect sunk.filter(lot => morning.lots[lot].status is :waiting) == ledger.gaff()
    }

    ledger.now += 1
    for lot, edit fish in morning.lots {
      if not fish.is_to_go() or not rng.chance(0.007) { continue }
      is_delivered = rng.chance(0.9)
      fish.body.middle = if is_delivered { fish.bay.area.center() } else { vec2(75.0, 22.0) }
      fish.body.heading = if fish.bay is :one | :two { pi / 2.0 } else { 0.0 }
      fish = Tuna { ..fish, status: :on_dock, is_bruised: rng.chance(0.3) }
      fish.settle()  // Two may land in the same place in one step.
      if not is_delivered { morning.fell_at[lot] = ledger.now }
      ledger.record(lot, fish, is_delivered)
    }

    morning.step()
    expect morning.pay() == ledger.purse
    expect morning.open_bays() == Bay.all.filter(bay => ledger.is_open(bay))
    expect morning.tally().left_behind
      == Bay.all.sum(bay => if ledger.is_open(bay) { 0 } else { ledger.missing(bay) })
  }
}
