// Whole mornings, played with only the moves that a player has.
import random
import ./overlaps { gap_between, is_clear_of_solids }
import ./players { Whim, act_on, can_reach, play_carefully, started, wait }
import ./dock { Bay }

test "a careful player can deliver all forty with minutes to spare" {
  set_time_limit(120s)
  seed = u64(each(1..=8))
  var game = started(seed)
  play_carefully(edit game)
  expect game.shift.tally().delivered == 40
  for bay in Bay.all {
    (due, to_spare) =
      (Shift.new(seed).truck(bay).seconds_left(), game.shift.truck(bay).seconds_left())
    expect to_spare > 60 and due - to_spare < 8 * 60
  }
}

// The first seed that draws each of the 120 timetables.
fn seeds_of_all_timetables() -> List<u64> {
  var seeds = Map<List<Int>, u64>(), seed: u64 = 0
  while seeds.size < 120 {
    _ = seeds.get_or_insert(players.order_due(seed), seed)
    seed += 1
  }

  seeds.values()
}

test "on every timetable, a careful player can fill each truck a minute early" {
  set_time_limit(300s)
  var game = started(each(seeds_of_all_timetables()))
  play_carefully(edit game)
  expect game.shift.tally().delivered == 40
  expect Bay.all.all(bay => game.shift.truck(bay).seconds_left() > 60)
}

test "the same moves on the same catch always do the same thing" {
  var first = started(9), second = started(9)
  play_carefully(edit first)
  play_carefully(edit second)
  expect first.shift == second.shift
}

test "a fish that's spun off its mark doesn't have the next one set down in its sweep" {
  var game = started(1)
  act_on(edit game, Whim { fish: 2, east: -2, south: -4, aim: :tail, strength: 9 })
  wait(edit game, 5 * beats_per_second)
  expect game.shift.tally().bruised == 0

  // It stops with one end over the mark, so the next comes out once it has been shoved on.
  expect game.shift.lots[2].body.outline().any(corner => corner.y < 32.0)
  act_on(edit game, Whim { fish: 2, east: -4, south: 1, aim: :middle, strength: 9 })
  wait(edit game, 5 * beats_per_second)
  expect game.shift.lots[3].status is :on_dock and not game.shift.lots[3].is_bruised
}

// A push, and then a wait that may be too short for anything to stop.
data Turn { whim: Whim, beats: u8 }

fn check_wild_play(seed: u64, turns: [Turn]) {
  var game = started(seed)
  for Turn { whim, beats } in turns {
    act_on(edit game, whim)
    for _ in 0..=beats % 32 {
      game.beat()
      for fish in game.shift.lots.filter(lot => lot.status is :on_dock) {
        expect dock.floor.has(fish.body.middle) and fish.body.velocity.length() < 60.0
        expect is_clear_of_solids(fish.body, game.shift.open_bays())
      }
    }
  }

  wait(edit game, 30 * beats_per_second)
  expect game.shift.lots.all(fish => fish.status is not :on_dock or fish.body.is_at_rest())

  resting = game.shift.lots.filter(fish => fish.status is :on_dock)
  for index, fish in resting {
    expect resting[..index].all(other => gap_between(fish.body, other.body) >= 0.0)
  }

  // However they've piled up, the porter can get the pole to each one.
  for lot, fish in game.shift.lots {
    if fish.status is :on_dock { expect can_reach(game, lot) }
  }
}

test "in wild play, fish stay out of the curbs and carts, and come to rest apart" (
  seed: u64,
  turns: [Turn; 20],
) {
  check_wild_play(seed, turns)
}

test "the same holds for a long, hard morning that crowds the dock" {
  set_time_limit(120s)
  seed = u64(each(1..=4))
  var rng = random.new(seed)
  check_wild_play(seed, List.filled_by(150, _ => Turn {
    whim: Whim {
      fish: u8(rng.below(256)),
      east: rng.between(-6, 3),
      south: rng.between(-3, 6),
      aim: if rng.chance(0.2) { :tail } else { :middle },
      strength: rng.between(5, 9),
    },
    beats: u8(rng.below(16)),
  }))
}
