import math { pi }
import vectors { vec2 }
import ./body { Body }
import ./dock { Bay }

const east: Vector = vec2(1.0, 0.0)
const north: Vector = vec2(0.0, -1.0)

fn lying(bay: Bay, x: F64, y: F64, heading: F64 = 0.0) -> Tuna {
  Tuna { bay, body: Body { kilos: 160, middle: vec2(x, y), heading }, status: :on_dock }
}

// A new shift whose first lots are already out on the dock.
fn shift_with(placed: [Tuna]) -> Shift {
  var morning = Shift.new(1)
  for lot, fish in placed { morning.lots[lot] = fish }
  morning
}

fn wait(edit morning: Shift, steps: Int) {
  for _ in 0..steps { morning.step() }
}

fn shove(edit morning: Shift, lot: Size, direction: Vector, speed: F64) {
  morning.push(Push { lot, point: morning.lots[lot].body.middle, direction, speed })
  wait(edit morning, 600)
}

test "a fish that stops in its bay counts once, however long we wait" {
  var morning = shift_with([lying(:three, 44.0, 10.0)])
  shove(edit morning, 0, east, 39.0)
  wait(edit morning, each(0, 1000))
  expect morning.tally() == Tally { delivered: 1, bruised: 0, sunk: 0, to_go: 39 }
}

test "a delivered fish is out of the way of the next" {
  var morning = shift_with([lying(:three, 64.0, 10.0), lying(:three, 44.0, 10.0)])
  shove(edit morning, 1, east, 39.0)
  expect morning.tally() == Tally { delivered: 2, bruised: 0, sunk: 0, to_go: 38 }
}

test "a fish that stops in another buyer's bay stays there, uncounted" {
  var morning = shift_with([lying(:four, 44.0, 10.0)])
  shove(edit morning, 0, east, 39.0)
  expect morning.lots[0].body.is_inside(Bay.three.area)
  expect morning.tally() == Tally { delivered: 0, bruised: 0, sunk: 0, to_go: 40 }
}

test "on a glazed lane, the same shove shoots through the bay and into the harbor" {
  var morning = shift_with([lying(:three, 44.0, 10.0)])
  for _ in 0..3 {
    for x in 40..70 {
      morning.glaze.add_trail(vec2(F64(x), 10.0), vec2(F64(x + 1), 10.0))
    }
  }

  shove(edit morning, 0, east, 39.0)
  expect morning.tally() == Tally { delivered: 0, bruised: 0, sunk: 1, to_go: 39 }
}

test "a fish goes farther on the trail of an earlier one" {
  var dry = shift_with([lying(:one, 32.0, 25.0)])
  shove(edit dry, 0, east, 40.0)

  var glazed = shift_with([lying(:one, 32.0, 25.0), lying(:one, 43.0, 25.0)])
  shove(edit glazed, 1, east, 60.0)
  shove(edit glazed, 0, east, 40.0)
  expect glazed.lots[0].body.middle.x > dry.lots[0].body.middle.x + 3.5
}

test "a cart stops a slow fish unharmed, and bruises a fast one, which still counts" {
  (speed, bruised) = each((30.0, 0), (36.0, 1))
  var morning = shift_with([lying(:two, 47.0, 22.0, pi / 2.0)])
  shove(edit morning, 0, north, speed)
  expect morning.tally() == Tally { delivered: 1, bruised, sunk: 0, to_go: 39 }
}

test "a hard crash bruises both fish" {
  var morning = shift_with([lying(:one, 35.0, 25.0), lying(:one, 47.0, 25.0)])
  shove(edit morning, 0, east, 40.0)
  expect morning.lots[0].is_bruised and morning.lots[1].is_bruised and morning.tally().bruised == 2
}

test "a bruised fish that falls into the harbor is listed under both headings" {
  var morning = shift_with([Tuna { ..lying(:one, 65.0, 22.0), is_bruised: true }])
  shove(edit morning, 0, east, 40.0)
  expect morning.tally() == Tally { delivered: 0, bruised: 1, sunk: 1, to_go: 39 }
}

test "one fish can knock another into its bay" {
  var morning = shift_with([lying(:one, 49.0, 10.0), lying(:three, 60.0, 10.0)])
  shove(edit morning, 0, east, 19.0)
  expect morning.lots[1].status is :delivered
}

test "a fish that's still sliding when the trucks leave is too late" {
  var morning = shift_with([lying(:three, 44.0, 10.0)])
  morning.steps_left = 160
  shove(edit morning, 0, east, 39.0)
  expect morning.lots[0].body.is_inside(Bay.three.area)
  expect morning.is_over() and morning.tally().delivered == 0
}
