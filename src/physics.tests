import math { pi }
import random { Rng }
import vectors { vec2 }
import ./body { Body }
import ./dock { Rect }
import ./knocks { Knock, Motion }
import ./porter { Porter, Strength }
import ./tuna { lying }

// ## Slides and trails

// A fish of 80 kg that faces the north curb, on a lane that earlier fish have glazed.
fn facing_the_curb(earlier_fish: Int) -> Shift {
  var morning = shift_with([lying(:five, 40.0, 30.0, -pi / 2.0, kilos: 80)])
  glaze.coat(edit morning.glaze, Rect(38.0, 4.0, 42.0, 36.0), earlier_fish)
  morning
}

// Has the porter push the fish of `lot` from the west, and returns its body once it has stopped.
// It's the only fish left, and lies in the open on a floor with this many coats.
fn outcome(fish: Tuna, player: Porter, coats: Int, lot: Size = 0) -> Body {
  var morning = cleared_dock()
  morning.lots[lot] = fish
  glaze.coat(edit morning.glaze, dock.floor, coats)
  morning.push(player.line_up(morning.lots) else panic("the fish is in reach"))
  while morning.lots[lot].status is :on_dock and not morning.lots[lot].body.is_at_rest() {
    morning.step()
  }

  morning.lots[lot].body
}

test "weight, the point of the push and glaze decide a whole slide, and nothing else does" (
  kilos: body.Kilos,
  strength: Strength,
  tilt: i8,
) {
  fish = lying(:one, 15.0, 22.0, pi / 2.0 + F64(tilt) / 256.0, kilos)
  var player = Porter.new()
  player.strength = strength
  slid = outcome(fish, player, 0)
  expect slid.heading == fish.body.heading and slid.middle.y == 22.0 and slid.middle.x > 15.0
  expect outcome(fish, player, 8).middle.x > slid.middle.x
  expect outcome(Tuna { ..fish, bay: :four, is_bruised: true }, player, 0, lot: 39) == slid

  var heaviest = copy fish
  heaviest.body.kilos = 240
  expect kilos == 240 or outcome(heaviest, player, 0).middle.x < slid.middle.x

  player.switch_aim()
  expect outcome(fish, player, 8).heading > outcome(fish, player, 0).heading > fish.body.heading
}

test "on a glazed lane, the same shove shoots through the bay and into the harbor" {
  var morning = shift_with([lying(:three, 44.0, 10.0)])
  glaze.coat(edit morning.glaze, Rect(38.0, 8.0, 68.0, 12.0), 3)
  shove(edit morning, 0, east, 39.0)
  expect morning.tally() == Tally { delivered: 0, bruised: 0, sunk: 1, left_behind: 0, to_go: 39 }
}

test "a fish goes farther on the trail of an earlier one" {
  var dry = shift_with([lying(:one, 32.0, 25.0)])
  shove(edit dry, 0, east, 40.0)

  var glazed = shift_with([lying(:one, 32.0, 25.0), lying(:one, 43.0, 25.0)])
  shove(edit glazed, 1, east, 60.0)
  shove(edit glazed, 0, east, 40.0)
  expect glazed.lots[0].body.middle.x > dry.lots[0].body.middle.x + 3.5
}

test "a lane is glazed to its very end, whether that's the harbor or a bay" {
  (speed, status, last_column) =
    each((60.0, tuna.Status.sunk, 73), (39.0, tuna.Status.delivered, 64))
  var morning = shift_with([lying(:three, 44.0, 10.0)])
  shove(edit morning, 0, east, speed)
  expect morning.lots[0].status == status
  for x in 44..=last_column { expect morning.glaze.coats_at(vec2(F64(x), 10.0)) == 1 }
}

test "a fish that's knocked away by another leaves no holes in its trail" {
  var morning = shift_with([
    lying(:one, 40.0 + F64(each(0..4)) / 10.0, 25.0, kilos: 80),
    lying(:one, 52.8, 25.0),
  ])
  strike(edit morning, 0, east, 47.0)
  while morning.lots[1].body.middle.x < 55.0 { morning.step() }
  expect [50.5, 51.5, 52.5].map(x => morning.glaze.coats_at(vec2(x, 25.5))) == [1, 1, 1]
}

test "a fish that rebounds over its own trail stops where it would with no trail" {
  var morning = facing_the_curb(each(0, 1, 7, 8, 9))
  strike(edit morning, 0, north, 47.0)
  expected = stop_with_no_trail(morning.lots[0].body, morning.glaze)
  wait(edit morning, 600)
  expect morning.lots[0].body == expected and expected.middle.y > 11.0
}

test "a fish's trail speeds its next push, whether or not it had stopped" {
  var morning = facing_the_curb(0)
  strike(edit morning, 0, north, 28.0)
  wait(edit morning, each(120, 600))
  strike(edit morning, 0, -north, 22.0)
  expected = stop_with_no_trail(morning.lots[0].body, morning.glaze)
  on_dry = stop_with_no_trail(morning.lots[0].body, Glaze.new())
  wait(edit morning, 600)
  expect morning.lots[0].body == expected and expected.middle.y > on_dry.middle.y + 1.0
}

test "a fish that has stopped, and is knocked back along its trail, is sped by it" {
  var morning = facing_the_curb(0)
  shove(edit morning, 0, north, 28.0)
  morning.lots[0].body.velocity = -north * 15.0
  expected = stop_with_no_trail(morning.lots[0].body, morning.glaze)
  wait(edit morning, 600)
  expect morning.lots[0].body == expected
}

test "a pole that can't catch a rebounding fish changes nothing" {
  var morning = facing_the_curb(0)
  strike(edit morning, 0, north, 47.0)
  wait(edit morning, 70)
  before = copy morning
  strike(edit morning, 0, -north, 4.0)
  expect morning == before
}

// ## Knocks and bruises

// Lets the knock land at any time of the morning, on fish of any lot and bay, bruised or not.
fn check_knock(edit rng: Rng, knock: Knock) {
  // The speed is measured, so it can't judge a knock that's right on the limit.
  if (knock.speed - 10.0).abs() < 0.001 { return }

  var morning = cleared_dock(), lots = List.filled_by(40, lot => lot)
  for edit truck in morning.trucks { truck.steps_left = rng.between(1, truck.steps_left) }
  rng.shuffle(edit lots)
  for index, placed in knock.fish {
    (bay, is_bruised) = (Bay.all[rng.below(5)], rng.chance(0.2))
    morning.lots[lots[index]] = Tuna { bay, body: placed, status: :on_dock, is_bruised }
  }

  before = copy morning.lots
  morning.step()
  for lot in lots[..knock.fish.size] {
    expect morning.lots[lot].is_bruised == (before[lot].is_bruised or knock.speed > 10.0)
  }
}

// Shoots a fish past one that lies the opposite way, `offset` paces to the side.
fn shot_past(degrees: F64, offset: F64) -> Shift {
  heading = degrees.to_radians()
  var morning =
    shift_with([lying(:one, 35.0, 22.0, heading), lying(:one, 45.0, 22.0 + offset, heading + pi)])
  shove(edit morning, 0, east, 47.0)
  morning
}

test "a cart stops a slow fish unharmed, and bruises a fast one, which still counts" {
  (speed, bruised) = each((30.0, 0), (36.0, 1))
  var morning = shift_with([lying(:two, 47.0, 22.0, pi / 2.0)])
  shove(edit morning, 0, north, speed)
  expect morning.tally() == Tally { delivered: 1, bruised, sunk: 0, left_behind: 0, to_go: 39 }
}

test "each cart on the south side stops a slow fish unharmed, and bruises a fast one" {
  (strength, bruised) = each((6, 0), (8, 1))
  var morning = shift_with([each(lying(:five, 39.0, 26.0), lying(:four, 63.0, 26.0))])
  push_south(edit morning, :middle, strength)
  expect morning.tally() == Tally { delivered: 1, bruised, sunk: 0, left_behind: 0, to_go: 39 }
}

test "anywhere on a curb or a cart, a hard knock bruises and a gentle one doesn't" (seed: u64) {
  set_time_limit(120s)
  var rng = random.new(seed)
  for solid in knocks.solids {
    for motion in [Motion.sliding, :spinning, :both] {
      for _ in 0..20 {
        check_knock(edit rng, knocks.on_solid(edit rng, solid, motion))
      }
    }
  }
}

test "a fish that hits both curbs at once is bruised if either knock is hard" {
  (to_west, to_north) = (each(7.0, 20.0), each(7.0, 20.0))
  var fish = lying(:one, 5.0 + 4.75, 6.0 + 1.9, pi)  // Its nose and its flank just touch them.
  fish.body.velocity = vec2(-to_west, -to_north)
  var morning = shift_with([fish])
  morning.step()
  expect morning.lots[0].is_bruised == (max(to_west, to_north) > 10.0)
}

test "a tail that slaps a curb just after the flank has brushed it is bruised" {
  // The flank is a hair from the north curb and closes at 4. The tail closes at 15.
  var fish = lying(:one, 40.0, 8.0, 0.04)
  fish.body.middle.y += 6.001 - fish.body.outline()[8].y
  fish.body = Body { ..fish.body, velocity: north * 6.0, spin: 2.0 }
  var morning = shift_with([fish])
  morning.step()
  expect morning.lots[0].is_bruised
}

test "a knock that's exactly flat on bruises only above ten, whenever in a step it lands" {
  (speed, gap) = (each(9.9, 10.0, 10.01), each(0.0, 0.001, 0.05, 0.098))
  var fish = lying(:one, 5.0 + 4.75 + gap, 22.0)  // Its tail faces the west curb.
  fish.body.velocity = -east * speed
  var morning =
    shift_with([fish, lying(:one, 40.0 - gap, 22.0), lying(:one, 49.5, 22.0, each(0.0, pi))])
  morning.lots[1].body.velocity = east * speed
  morning.step()
  expect morning.lots[..3].all(one => one.is_bruised == (speed > 10.0))
}

test "a hard crash bruises both fish" {
  var morning = shift_with([lying(:one, 35.0, 25.0), lying(:one, 47.0, 25.0)])
  shove(edit morning, 0, east, 40.0)
  expect morning.lots[0].is_bruised and morning.lots[1].is_bruised and morning.tally().bruised == 2
}

test "a tail that's swung into another fish bruises both if it's fast, and neither if it's slow" {
  (strength, is_hard) = each((3, false), (6, true))
  var morning = shift_with([lying(:one, 45.0, 22.0), lying(:one, 41.0, 27.0)])
  push_south(edit morning, :tail, strength)
  expect morning.lots[1].body.middle != vec2(41.0, 27.0)
  expect morning.lots[0].is_bruised == is_hard and morning.lots[1].is_bruised == is_hard
}

test "a spinning fish that clips a resting one partway through a step bruises both" {
  var morning = shift_with([
    lying(:one, 50.0, 24.0, 3.805, kilos: 196),
    lying(:one, 43.68, 15.55, 4.067, kilos: 178),
  ])
  edit spinner = morning.lots[1].body
  spinner = Body { ..spinner, velocity: vec2(5.17, 15.68), spin: -4.93 }
  wait(edit morning, 3)
  expect morning.tally().bruised == 0
  morning.step()
  expect morning.lots[0].is_bruised and morning.lots[1].is_bruised
}

test "wherever two fish meet, a hard knock bruises both and a gentle one neither" (seed: u64) {
  set_time_limit(120s)
  var rng = random.new(seed)
  for motion in [Motion.sliding, :spinning, :both] {
    for other_motion in Motion.all {
      for _ in 0..20 {
        check_knock(edit rng, knocks.between_fish(edit rng, motion, other_motion))
      }
    }
  }
}

test "two fish whose heads just miss each other aren't bruised" {
  morning = shot_past(34.0, 6.05)  // Each head reaches 2.97 paces to the side.
  expect morning.tally().bruised == 0 and morning.lots[1].body.middle.x == 45.0
}

test "two fish whose tail fins cross knock each other" {
  morning = shot_past(-35.0, 6.9)  // Each fin reaches 4.05 paces to the side.
  expect morning.tally().bruised == 2 and morning.lots[1].body.middle.x > 45.0
}

test "a knock carries on to a fish that's touching or all but touching, and bruises if it's hard" {
  (speed, gap) = (each(12.0, 30.0), each(-0.01, 0.0, 0.01, 0.1))
  (first, last) = each((0, 2), (2, 0))
  var morning = cleared_dock()
  morning.lots[first] = lying(:one, 30.49, 22.0)
  morning.lots[1] = lying(:one, 40.0, 22.0)
  morning.lots[last] = lying(:one, 49.5 + gap, 22.0)
  morning.lots[first].body.velocity = east * speed  // The middle fish leaves at 65% of this.
  wait(edit morning, 5)
  expect morning.lots[first].is_bruised and morning.lots[1].is_bruised
  expect not morning.lots[last].body.is_at_rest()
    and morning.lots[last].is_bruised == (speed == 30.0)
}

test "a fish that rebounds gently from a curb can knock the one behind it hard" {
  (speed, bruised) = each((7.0, 0), (9.0, 2))  // They then close at about 125% of this.
  var morning =
    shift_with([lying(:one, 9.76, 22.0, pi), lying(:one, 19.26 + each(0.01, 0.2), 22.0, pi)])
  for lot in 0..2 { morning.lots[lot].body.velocity = -east * speed }
  wait(edit morning, 5)
  expect morning.tally().bruised == bruised
}
