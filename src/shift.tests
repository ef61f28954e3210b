// The setups that the tests of all of the shift's parts share, and then the tests of the call.
import vectors { vec2 }
import ./body { Body }
import ./porter { Aim, Porter, Strength }
import ./tuna { lying }

const east: Vector = vec2(1.0, 0.0)
const north: Vector = vec2(0.0, -1.0)

// ## Mornings to start from

// A new shift whose first lots are already out on the dock.
fn shift_with(placed: [Tuna]) -> Shift {
  var morning = Shift.new(1)
  for lot, fish in placed { morning.lots[lot] = fish }
  morning
}

// A shift in which every fish has gone into the harbor, so that no more come out.
fn cleared_dock() -> Shift {
  var morning = Shift.new(1)
  morning.lots = List.filled(40, Tuna { ..lying(:one, 75.0, 22.0), status: :sunk })
  morning
}

// Buyers 5, 1, 4, 2 and 3 are due out in that order, and every fish weighs 160 kg. The clocks have
// run for `steps`, but all the fish are still in the hall. Lots 0 to 7 are buyer 1's, and so on.
fn timed_shift(steps: Size) -> Shift {
  var morning = Shift.new(1)
  for index, minutes in [6, 10, 12, 8, 4] {
    morning.trucks[index].steps_left = minutes * 6000 - steps
  }

  for lot, edit fish in morning.lots {
    fish = Tuna { ..lying(Bay.all[lot / 8], 16.0, 13.0), status: :waiting }
  }

  morning
}

// Buyer 5's eighth fish, which is lot 39, lies in its bay and has yet to be counted.
pub fn with_seven_delivered(steps: Size) -> Shift {
  var morning = timed_shift(steps)
  morning.lots[39] = lying(:five, 39.0, 34.0)
  for lot in 32..39 {
    morning.lots[lot] = Tuna { ..morning.lots[39], status: :delivered }
  }

  morning
}

// ## Things to do to one

fn wait(edit morning: Shift, steps: Int) {
  for _ in 0..steps { morning.step() }
}

fn strike(edit morning: Shift, lot: Size, direction: Vector, speed: F64) {
  morning.push(Push { lot, point: morning.lots[lot].body.middle, direction, speed })
}

fn shove(edit morning: Shift, lot: Size, direction: Vector, speed: F64) {
  strike(edit morning, lot, direction, speed)
  wait(edit morning, 600)
}

// Pushes the first fish due south, as hard as the porter would, and waits for it to stop.
fn push_south(edit morning: Shift, aim: Aim, strength: Strength) {
  var player = Porter.new()
  player.strength = strength
  pole = player.line_up([lying(:one, 16.0, 22.0)]) else panic("the fish is in reach")
  point = morning.lots[0].body.spine(aim.along)
  morning.push(Push { lot: 0, point, direction: -north, speed: pole.speed })
  wait(edit morning, 600)
}

// Sets a fish sliding and spinning at the east edge, so that it falls in during the next step.
fn teeter(edit morning: Shift, lot: Size, y: F64 = 22.0) {
  edit fish = morning.lots[lot]
  fish.body = Body { ..fish.body, middle: vec2(73.95, y), velocity: east * 10.0, spin: 3.0 }
  fish.status = :on_dock
}

pub fn sink(edit morning: Shift, lot: Size) {
  teeter(edit morning, lot)
  morning.step()
}

// Tips the fish on the middle mark into the harbor, and returns the lots that come out in its
// place.
fn clear_a_mark(edit morning: Shift) -> List<Int> {
  for edit fish in morning.lots {
    if fish.place() == auction.marks[1] { fish.body.middle.x = 75.0 }
  }

  waiting = List.filled_by(40, lot => lot).filter(lot => morning.lots[lot].status is :waiting)
  wait(edit morning, 10)
  waiting.filter(lot => morning.lots[lot].status is :on_dock)
}

fn calls_after(edit morning: Shift, presses: Size) -> List<Bay?> {
  List.filled_by(presses, _ => {
    morning.call_next()
    morning.call
  })
}

// Where a lone fish stops if it lays no glaze at all.
fn stop_with_no_trail(take fish: Body, floor: Glaze) -> Body {
  while not fish.is_at_rest() and not dock.is_past_edge(fish.middle) {
    fish.slide(floor.friction_under(fish.middle), 0.01)
    collisions.bounce_off_solids(edit fish, Bay.all)
  }

  fish
}

// ## The call

test "a called buyer's fish come out in the auction's order, and the rest keep their places" {
  var morning = shift_with([])
  for index, bay in [Bay.two, :four, :two, :five, :four] { morning.lots[3 + index].bay = bay }
  wait(edit morning, 3)
  expect calls_after(edit morning, 4) == [:one, :two, :three, :four]
  expect clear_a_mark(edit morning) == [4]
  expect clear_a_mark(edit morning) == [7]
  expect calls_after(edit morning, 2) == [:five, none]
  expect clear_a_mark(edit morning) == [3]
}

test "the call returns to any as the buyer's last fish comes out" {
  var morning = shift_with([])
  wait(edit morning, 3)
  morning.call_next()
  for _ in 0..morning.lots[3..].count(fish => fish.bay is :one) {
    expect morning.call == :one
    expect clear_a_mark(edit morning).map(lot => morning.lots[lot].bay) == [:one]
  }

  expect morning.call is none and clear_a_mark(edit morning).size == 1
}
