// Scripted players for tests. They have only the moves that a person has.
import vectors { vec2 }
import ./app { App }
import ./auction
import ./body { Body }
import ./dock { Bay, Vector }
import ./porter { Aim, Direction, Strength }
import ./timetable

pub fn wait(edit game: App, beats: Int) {
  for _ in 0..beats { game.beat() }
}

pub fn wait_for_calm(edit game: App) {
  while game.phase is :working
      and game.shift.lots.any(fish => fish.status is :on_dock and not fish.body.is_at_rest()) {
    game.beat()
  }
}

// Holds each key until the spot is near, and then taps.
pub fn go_to(edit game: App, spot: Vector) {
  for direction in Direction.all {
    while game.phase is :working {
      paces = (spot - game.porter.position).dot(direction.pace)
      if paces <= 0.0 { break }
      game.porter.steer(direction)
      wait(edit game, if paces > 4.0 { 1 } else { 4 })
    }
  }
}

fn is_nearest(game: App, lot: Size, aim: Aim, spot: Vector) -> Bool {
  distance = (game.shift.lots[lot].body.spine(aim.along) - spot).length()
  game.shift.lots.count(
    fish => fish.status is :on_dock and (fish.body.spine(aim.along) - spot).length() <= distance
  ) == 1
}

// The place to stand from which a push goes most nearly along `direction`.
fn best_spot(game: App, lot: Size, aim: Aim, direction: Vector) -> Vector {
  point = game.shift.lots[lot].body.spine(aim.along)
  var spots = List<Vector>()
  for x in 4..=75 {
    for y in 5..=39 {
      spot = vec2(F64(x), F64(y))
      if 0.5 < (point - spot).length() < 9.0 and is_nearest(game, lot, aim, spot) {
        spots.push(spot)
      }
    }
  }

  spots.max_by(spot => (point - spot).normalize_or_zero().dot(direction))
    else panic("the pole can't reach a fish")
}

pub fn can_reach(game: App, lot: Size) -> Bool {
  var trial = copy game
  go_to(edit trial, best_spot(game, lot, game.porter.aim, vec2(1.0, 0.0)))
  trial.porter.line_up(trial.shift.lots)?.lot == lot
}

// Judges where a push would end by looking at the glaze, without allowing for collisions.
fn judge_push(game: App, strength: Strength) -> Body {
  var player = copy game.porter
  player.strength = strength
  push = player.line_up(game.shift.lots) else panic("the porter isn't at a fish")
  var fish = copy game.shift.lots[push.lot].body
  fish.push(push.point, push.direction, push.speed)
  while not fish.is_at_rest() {
    fish.slide(game.shift.glaze.friction_under(fish.middle), 0.03)
  }

  fish
}

// Unlike `judge_push`, this allows for whatever is in the way.
fn would_sink_a_fish(game: App) -> Bool {
  var trial = copy game
  trial.push()
  wait_for_calm(edit trial)
  trial.shift.tally().sunk > game.shift.tally().sunk
}

// From 0 for a fish that lies along its bay to 1 for one that lies across it.
fn skew(fish: Body, bay: Bay) -> F64 {
  if bay is :one | :two { fish.heading.cos().abs() } else { fish.heading.sin().abs() }
}

// Spins the fish if it's askew, and otherwise shoves it toward the middle of its bay. If even the
// gentlest such push would sink a fish, it shoves this one away from the water instead.
fn work_on(edit game: App, lot: Size) {
  fish = copy game.shift.lots[lot]
  to_bay = fish.bay.area.center() - fish.body.middle
  across = (fish.body.spine(0.5) - fish.body.middle).perpendicular()
  (aim, direction) = if skew(fish.body, fish.bay) > 0.4 {
    (Aim.tail, if across.dot(to_bay) > 0.0 { across } else { -across })
  } else {
    (Aim.middle, to_bay)
  }

  line_up(edit game, lot, aim, direction)
  if would_sink_a_fish(game) {
    line_up(edit game, lot, :middle, dock.floor.center() - fish.body.middle)
  }

  game.push()
  wait_for_calm(edit game)
}

fn line_up(edit game: App, lot: Size, aim: Aim, direction: Vector) {
  fish = copy game.shift.lots[lot]
  if game.porter.aim != aim { game.porter.switch_aim() }
  go_to(edit game, best_spot(game, lot, aim, direction))
  if game.shift.lots[lot].status is not :on_dock { return }

  strengths: [Strength; 9] = [1, 2, 3, 4, 5, 6, 7, 8, 9]
  game.porter.strength = strengths.min_by(strength => {
    end = judge_push(game, strength)
    if aim is :tail {
      skew(end, fish.bay) + 0.1 * F64(strength)
    } else {
      (fish.bay.area.center() - end.middle).length()
    }
  }) else panic("there are nine strengths")

  while game.porter.strength > 1 and would_sink_a_fish(game) { game.porter.strength -= 1 }
}

// The buyers' numbers, in the order that their trucks are due out.
pub fn order_due(seed: u64) -> List<Int> {
  trucks = timetable.draw(seed)
  [1, 2, 3, 4, 5].sorted_by(number => trucks[number - 1].steps_left)
}

pub fn started(seed: u64) -> App {
  var game = App.new(seed)
  game.start_work()
  game.beat()
  game
}

fn work_on_first(edit game: App) {
  if game.shift.lots.find_where(fish => fish.status is :on_dock) is some(lot) {
    work_on(edit game, lot)
  }

  game.beat()
}

// Calls the buyer whose truck is due first, of those with fish in the hall.
fn call_most_urgent(edit game: App) {
  in_hall = Bay.all.filter(bay => auction.has_fish_in_hall(game.shift.lots, bay))
  wanted = in_hall.min_by(bay => game.shift.truck(bay).steps_left) else return
  while game.shift.call != wanted { game.call_next() }
}

pub fn deliver(edit game: App, lot: Size) {
  while game.shift.lots[lot].status is :on_dock { work_on(edit game, lot) }
}

pub fn deliver_most_urgent(edit game: App) {
  call_most_urgent(edit game)
  on_dock = List.filled_by(40, lot => lot).filter(lot => game.shift.lots[lot].status is :on_dock)
  if on_dock.min_by(lot => game.shift.truck(game.shift.lots[lot].bay).steps_left) is some(lot) {
    deliver(edit game, lot)
  } else {
    game.beat()
  }
}

pub fn play_carefully(edit game: App) {
  while game.phase is :working { deliver_most_urgent(edit game) }
}

pub type Offset = Int where -6 <= it <= 6

// A push at some fish from near it.
pub data Whim { fish: u8, east: Offset, south: Offset, aim: Aim, strength: Strength }

pub fn act_on(edit game: App, whim: Whim) {
  on_dock = game.shift.lots.filter(fish => fish.status is :on_dock)
  if on_dock.is_empty() { return }
  near = on_dock[whim.fish % on_dock.size].body.middle + vec2(F64(whim.east), F64(whim.south))
  go_to(edit game, near.map(paces => paces.round()).max(vec2(4.0, 5.0)).min(vec2(75.0, 39.0)))
  if game.porter.aim != whim.aim { game.porter.switch_aim() }
  game.porter.strength = whim.strength
  game.push()
}

// Shoves the southernmost fish at the water until one more is in the harbor.
pub fn sink_one(edit game: App) {
  sunk = game.shift.tally().sunk
  game.porter.strength = 9
  while game.shift.tally().sunk == sunk {
    lot = game.shift.lots.find_max_by(fish => fish.place()?.y else 0.0)
      else panic("there are forty")
    go_to(edit game, best_spot(game, lot, :middle, vec2(0.0, 1.0)))
    game.push()
    wait_for_calm(edit game)
    game.beat()
  }
}

// A few careful deliveries, and then reckless shoves until no two headings of the tally have the
// same count, so that one that's shown in the place of another is noticed.
pub fn mixed_morning() -> App {
  var game = started(1)
  while game.shift.tally().delivered < 7 { work_on_first(edit game) }
  for fish in 0..100 {
    whim = Whim { fish: u8(fish), east: -4, south: -1, aim: :middle, strength: 9 }
    act_on(edit game, whim)
    wait_for_calm(edit game)
    tally = game.shift.tally()
    counts = Set.of([tally.delivered, tally.bruised, tally.sunk, tally.to_go])
    if counts.size == 4 and counts.all(count => count > 1) { return game }
  }

  panic("the counts never came apart")
}
