import math { pi }
import ./body { Body }
import ./tuna { lying }

// The fish has to be for bay 3, 4 or 5, which it fits without a spin.
fn deliver(edit morning: Shift, lot: Size) {
  edit fish = morning.lots[lot]
  fish.body.middle = fish.bay.area.center()
  fish.status = :on_dock
  morning.step()
}

// A new shift whose first lots are for buyer 3, and have these weights.
fn shift_weighing(weights: [body.Kilos]) -> Shift {
  shift_with(weights.map(kilos => Tuna {
    bay: :three,
    body: Body { kilos, middle: auction.marks[0] },
  }))
}

// ## Which fish is gaffed

test "three gaffs bring back the last three to fall in, and a fourth changes nothing" {
  var morning = shift_weighing([100, 120, 200, 140])
  for lot in 0..4 { sink(edit morning, lot) }
  expect morning.pay() == -560
  for (gaffs_left, total) in [(2, -420), (1, -220), (0, -100)] {
    expect morning.gaff() == :gaffed(:three, gaffs_left, has_passed_over: false)
    expect morning.pay() == total
  }

  before = copy morning
  expect morning.gaff() is :no_gaff_left and morning == before
  expect morning.pay() == -100 and morning.tally().sunk == 1
}

test "the gaff takes the last to fall in, by a hundredth, or else the later in the auction" {
  (first_x, gaffed, total) = each((73.95, 1, -200), (73.85, 0, -100))
  var morning = shift_weighing([200, 100])
  teeter(edit morning, 0, y: 16.0)
  teeter(edit morning, 1, y: 28.0)
  morning.lots[0].body.middle.x = first_x
  wait(edit morning, 2)
  expect morning.pay() == -300
  _ = morning.gaff()
  expect morning.lots[gaffed].status is :waiting and morning.pay() == total
}

test "the gaff passes over a fish whose truck has left" {
  var morning = timed_shift(23_998)
  sink(edit morning, 0)
  sink(edit morning, 39)
  closed = morning.account(:five)
  expect morning.gaff() == :gaffed(:one, gaffs_left: 2, has_passed_over: true)
  expect morning.account(:five) == closed
  expect morning.gaff() is :trucks_gone and morning.gaffs_left == 2 and morning.pay() == -160
}

test "a truck leaves as its last fish falls in, so that one can't be gaffed" {
  var morning = with_seven_delivered(0)
  sink(edit morning, 39)
  before = copy morning
  expect morning.gaff() is :trucks_gone and morning == before
}

test "the gaff reports that it passed over a truck's last fish, if it took an earlier one" {
  (lots, has_passed_over) = each(([0, 39], true), ([39, 0], false))
  var morning = with_seven_delivered(0)
  morning.lots[0].body.kilos = 100
  morning.lots[39].status = :waiting
  for lot in lots { sink(edit morning, lot) }
  expect morning.pay() == 860 and morning.open_bays() == [:one, :two, :three, :four]
  expect morning.account(:five).tip == 0 and morning.account(:five).left_behind == 0
  expect morning.gaff() == :gaffed(:one, gaffs_left: 2, has_passed_over: has_passed_over)
  expect morning.pay() == 960
}

// A fish falls in during a step of its own, or during the same one as the next fish.
data Fall { bay: Bay, is_with_next: Bool }

test "in any harbor, the gaff reports that it passed over a fish just if a later one is there" (
  falls: [Fall; 6],
  has_left: [Bool; 5],
) {
  var morning = timed_shift(0), harbor = List<(Int, Int)>()  // each fish's step and lot
  for index, fall in falls {
    lot = 8 * Int(fall.bay) + index
    morning.lots[lot] = lying(fall.bay, 80.0 + 12.0 * F64(index), 22.0)
    harbor.push((morning.steps_done, lot))
    if not fall.is_with_next { morning.step() }
  }

  morning.step()
  for bay in Bay.all {
    if has_left[Int(bay)] { morning.send_off(bay) }
  }

  harbor.sort()
  for gaffs_left in [2, 1, 0] {
    gaffing = morning.gaff()
    taken = harbor.find_where(((_, lot)) => morning.lots[lot].status is :waiting) else {
      expect gaffing is :trucks_gone
      return
    }

    bay = morning.lots[harbor.remove(taken).1].bay
    expect gaffing == :gaffed(bay, gaffs_left, has_passed_over: taken < harbor.size)
  }
}

// ## What becomes of it

test "a gaffed fish is to go again, with its charge lifted, and earns half" {
  var morning = shift_weighing([161])
  sink(edit morning, 0)
  expect morning.pay() == -161
  expect morning.tally() == Tally { delivered: 0, bruised: 0, sunk: 1, left_behind: 0, to_go: 39 }
  expect morning.gaff() == :gaffed(:three, gaffs_left: 2, has_passed_over: false)
  expect morning.pay() == 0
  expect morning.tally() == Tally { delivered: 0, bruised: 1, sunk: 0, left_behind: 0, to_go: 40 }
  deliver(edit morning, 0)
  expect morning.pay() == 80
}

test "a fish can fall in and be gaffed again, and is still just one bruised fish" {
  var morning = shift_weighing([161])
  sink(edit morning, 0)
  _ = morning.gaff()
  sink(edit morning, 0)
  expect morning.pay() == -161 and morning.tally().sunk == 1 and morning.tally().bruised == 1
  expect morning.gaff() == :gaffed(:three, gaffs_left: 1, has_passed_over: false)
  expect morning.pay() == 0 and morning.tally().bruised == 1
}

test "a gaffed fish waits for room and for the call, and then comes out first, bruised and at rest" {
  var morning = shift_with([lying(:two, 60.0, 22.0, pi / 2.0)])
  sink(edit morning, 0)
  wait(edit morning, 3)
  expect morning.lots.filter_map(fish => fish.place()) == auction.marks
  _ = calls_after(edit morning, 4)
  expect morning.gaff() == :gaffed(:two, gaffs_left: 2, has_passed_over: false)
  expect morning.call == :four
  expect clear_a_mark(edit morning).map(lot => morning.lots[lot].bay) == [:four]
  expect calls_after(edit morning, 2) == [:five, none]
  expect clear_a_mark(edit morning) == [0]
  expect morning.lots[0] == Tuna { ..lying(:two, 16.0, 22.0), is_bruised: true }
}

test "a gaffed fish counts toward its truck's tip" {
  var morning = timed_shift(0)
  sink(edit morning, 32)
  _ = morning.gaff()
  for lot in 32..39 { deliver(edit morning, lot) }
  wait(edit morning, 14_949 - morning.steps_done)
  deliver(edit morning, 39)
  expect morning.truck(:five) == Truck { steps_left: 9050, has_left: true }
  expect morning.account(:five).tip == 180 and morning.pay() == 1380
}

test "a fish that's gaffed in its truck's last hundredth is left behind, with no charge" {
  var morning = timed_shift(23_998)
  sink(edit morning, 39)
  expect morning.gaff() == :gaffed(:five, gaffs_left: 2, has_passed_over: false)
  morning.step()
  expect morning.account(:five)
    == Account { delivered: 0, bruised: 1, sunk: 0, left_behind: 8, tip: 0, pay: 0 }
}

test "a gaffed fish that's knocked as it comes out is sped by its old trail" {
  var morning = cleared_dock()
  morning.lots[0] = lying(:one, 16.0, 13.0)
  morning.lots[1] = lying(:one, 50.0, 25.0)  // This one keeps the truck here.
  shove(edit morning, 0, east, 80.0)
  expect morning.gaff() == :gaffed(:one, gaffs_left: 2, has_passed_over: false)
  morning.step()
  morning.lots[0].body.velocity = east * 15.0
  expected = stop_with_no_trail(morning.lots[0].body, morning.glaze)
  wait(edit morning, 600)
  expect morning.lots[0].body == expected
}
