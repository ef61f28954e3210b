// The player: where they stand, how they run, and how they hold the pole.
part porter_laws

import vectors { vec2 }
import ./dock { Rect, Vector }
import ./shift { Push }
import ./tuna { Tuna }

pub table Direction | pace: Vector {
  north             | vec2(0.0, -1.0)
  south             | vec2(0.0, 1.0)
  west              | vec2(-1.0, 0.0)
  east              | vec2(1.0, 0.0)
}

// `along` is a place on the fish's spine, as a fraction of its length.
pub table Aim | along: F64 {
  middle      | 0.0
  tail        | -0.4
}

pub const max_strength = 9

pub type Strength = Int where 1 <= it <= max_strength

const pole_length = 10.0

// By strength. The weakest has to nudge the lightest fish into a bay on the thickest glaze.
const pole_speeds = [4.0, 8.0, 12.0, 17.0, 22.0, 28.0, 34.0, 40.0, 47.0]

// The porter can stand on the rim around the floor, and so can get behind any fish.
const footing = dock.quay

// A press is quick if it comes within this many beats of the last.
const repeat_beats = 3

// A terminal doesn't report that a key is held, so this many quick presses in a row are taken for
// that.
const presses_to_run = 3

pub type Porter {
  pub readonly position: Vector = vec2(8.0, 22.0),
  pub readonly aim: Aim = :middle,
  pub strength: Strength = 5,
  facing: Direction = :east,
  beats_since_key: Size = repeat_beats + 1,
  presses_in_a_row: Size = 0,
}
  // The porter can't fall in.
  claim 4.0 <= @position.x <= 75.0 and 5.0 <= @position.y <= 39.0

pub fn Porter.new() -> Porter { Porter {} }

// A tap takes one pace, for lining up. A held key runs, at a speed that doesn't depend on how fast
// the keyboard repeats.
pub fn Porter.steer(edit self, direction: Direction) {
  is_repeat = direction == @facing and @beats_since_key <= repeat_beats
  @presses_in_a_row = if is_repeat { @presses_in_a_row + 1 } else { 1 }
  @facing = direction
  @beats_since_key = 0
  if not @is_running() { @take_pace() }
}

fn Porter.is_running(self) -> Bool { @presses_in_a_row >= presses_to_run }

// Ends a run, and forgets any presses toward one.
pub fn Porter.halt(edit self) { @presses_in_a_row = 0 }

pub spec fn Porter.is_halted(self) -> Bool { @presses_in_a_row == 0 }

pub fn Porter.beat(edit self) {
  @beats_since_key += 1
  if @is_running() and @beats_since_key <= repeat_beats { @take_pace() }
}

fn Porter.take_pace(edit self) {
  next = @position + @facing.pace
  if footing.has(next) { @position = next }
}

pub fn Porter.switch_aim(edit self) {
  @aim = if @aim is :middle { :tail } else { :middle }
}

// The push that the porter would give now: on the nearest middle or tail, as they aim, and straight
// away from them. There's none if that's out of reach, or they're standing on the very spot.
pub fn Porter.line_up(self, lots: [Tuna]) -> Push? {
  claim if result is some(push) { push.lot < lots.size and lots[push.lot].status is :on_dock }

  lot = try @nearest(lots)
  point = lots[lot].body.spine(@aim.along)
  pole = point - @position
  if pole.length() > pole_length { return none }
  Push { lot, point, direction: try pole.normalize(), speed: pole_speeds[@strength - 1] }
}

fn Porter.nearest(self, lots: [Tuna]) -> Size? {
  claim if result is some(lot) { lot < lots.size and lots[lot].status is :on_dock }

  var nearest: Size? = none, least = F64.infinity()
  for lot, fish in lots {
    distance = (fish.body.spine(@aim.along) - @position).length()
    if fish.status is :on_dock and distance < least { (nearest, least) = (lot, distance) }
  }

  nearest
}
