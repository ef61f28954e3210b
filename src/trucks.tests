import vectors { vec2 }
import ./body { Body }
import ./tuna { lying }

// ## When a truck leaves

test "if I do nothing, each truck leaves its eight behind at its time, to the hundredth" {
  var morning = timed_shift(0)
  wait(edit morning, 12_000)
  for gone, bay in [Bay.five, :one, :four, :two, :three] {
    expect morning.next_due() == bay and morning.truck(bay).seconds_left() == 120
    wait(edit morning, 11_999)
    expect morning.tally().left_behind == 8 * gone and morning.tally().to_go == 40 - 8 * gone
    expect not morning.is_over()
    morning.step()
    expect morning.truck(bay).has_left
    expect morning.tally().left_behind == 8 * gone + 8 and morning.tally().to_go == 32 - 8 * gone
    expect morning.lots.all(fish => fish.bay != bay or fish.status is :left_behind)
  }

  expect morning.is_over() and morning.pay() == 0
}

test "a truck leaves as its eighth fish is delivered or falls in, and nothing happens at its time" {
  var morning = with_seven_delivered(14_949)
  (x, tip, total) = each((39.0, 180, 1460), (75.0, 0, 960))
  morning.lots[39].body.middle.x = x
  morning.step()
  expect morning.truck(:five) == Truck { steps_left: 9050, has_left: true }
  expect morning.account(:five).tip == tip and morning.pay() == total

  before = copy morning
  wait(edit morning, 10_000)
  expect morning.truck(:five) == before.truck(:five) and morning.tally() == before.tally()
  expect morning.pay() == total
}

// ## Which fish are in time

test "a fish that's still sliding when its truck leaves is too late" {
  var morning = shift_with([lying(:three, 44.0, 10.0)])
  morning.trucks[Int(Bay.three)].steps_left = 160
  shove(edit morning, 0, east, 39.0)
  expect morning.lots[0].body.is_inside(Bay.three.area)
  expect morning.truck(:three).has_left and morning.tally().delivered == 0
}

test "a fish that stops in its truck's last hundredth counts, and one that needs another doesn't" {
  // Dry concrete takes 0.14 off its speed in each step.
  (speed, status, total) =
    each((0.1, tuna.Status.delivered, 1280), (0.2, tuna.Status.left_behind, 1120))
  var morning = with_seven_delivered(23_999)
  morning.lots[39].body.velocity = east * speed
  wait(edit morning, each(1, 100))
  expect morning.truck(:five).has_left and morning.lots[39].status == status
  expect morning.account(:five).tip == 0 and morning.pay() == total
}

test "a fish that falls in during its truck's last hundredth is in the harbor" {
  var morning = with_seven_delivered(23_999)
  morning.lots[39].body = Body { kilos: 160, middle: vec2(73.95, 22.0), velocity: east * 10.0 }
  morning.step()
  expect morning.truck(:five).has_left and morning.lots[39].status is :sunk and morning.pay() == 960
}

test "a fish that's at rest in its bay counts, even if the trucks are sent off before the next step" {
  var morning = with_seven_delivered(6000)
  morning.send_trucks_off()
  expect morning.tally() == Tally { delivered: 8, bruised: 0, sunk: 0, left_behind: 32, to_go: 0 }
}

// ## What goes with a truck

test "a fish that's hauled off keeps its bruise, and glazes just what a delivered one would" {
  var hauled = timed_shift(23_999), delivered = timed_shift(0)
  hauled.lots[39] = Tuna { ..lying(:five, 64.0, 10.0), is_bruised: true }
  delivered.lots[16] = lying(:three, 64.0, 10.0)
  if each(true, false) { hauled.step() } else { hauled.send_trucks_off() }
  delivered.step()
  expect hauled.lots[39].status is :left_behind and hauled.tally().bruised == 1
  expect hauled.glaze == delivered.glaze and hauled.glaze.coats_at(vec2(64.0, 10.0)) == 1
}

test "a moving fish that's hauled off leaves one coat, as far as it had got" {
  var morning = timed_shift(23_999)
  morning.lots[39] = lying(:five, 50.0, 22.5)
  morning.lots[39].body.velocity = east * 50.0
  wait(edit morning, 100)
  expect List.filled_by(7, x => morning.glaze.coats_at(vec2(F64(47 + x), 22.5)))
    == [0, 1, 1, 1, 1, 1, 0]
}

test "a truck takes its buyer out of the call" {
  var morning = timed_shift(23_998)
  _ = calls_after(edit morning, 5)
  morning.step()
  expect morning.call == :five
  morning.step()
  expect morning.call is none
  expect calls_after(edit morning, 5) == [:one, :two, :three, :four, none]
}

test "a push that cart 5 would stop with a bruise goes into the harbor once its truck has left" {
  has_left = each(false, true)
  var morning = timed_shift(if has_left { 23_999 } else { 0 })
  morning.lots[0] = lying(:three, 39.0, 26.0)
  morning.step()
  push_south(edit morning, :middle, 8)
  expect morning.lots[0].status == if has_left { :sunk } else { :on_dock }
  expect morning.lots[0].is_bruised != has_left
  expect morning.pay() == if has_left { -160 } else { 0 }
}
