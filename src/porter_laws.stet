// What a player can rely on when they line up a push.
part of porter

// A press, and the number of beats that go by after it.
pub data Tap { direction: Direction, beats: Size }

// From standing, neither of two presses moves the porter more than a pace, however they're timed.
pub fn two_taps_never_run(standing: Porter, first: Tap, second: Tap) -> Bool {
  require standing.beats_since_key >= 4

  claim result

  var player = copy standing
  goes_a_pace_at_most(edit player, first) and goes_a_pace_at_most(edit player, second)
}

fn goes_a_pace_at_most(edit player: Porter, tap: Tap) -> Bool {
  start = copy player.position
  player.steer(tap.direction)
  for _ in 0..tap.beats { player.beat() }
  player.position == start or player.position == start + tap.direction.pace
}
