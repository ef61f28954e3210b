import random
import ./body { Body }
import ./collisions
import ./glaze
import ./tuna { Status, lying }

fn hold(edit player: Porter, direction: Direction, beats: Int, beats_per_repeat: Int = 1) {
  for beat in 0..beats {
    if beat % beats_per_repeat == 0 { player.steer(direction) }
    player.beat()
  }
}

test "each tap takes one pace" {
  var player = Porter.new()
  hold(edit player, :east, 20, beats_per_repeat: 4)
  player.steer(:south)
  player.steer(:west)
  expect player.position == vec2(12.0, 23.0)
}

test "a held key runs a pace a beat on any keyboard, and stops soon after it's let go" {
  var player = Porter.new()

  // The run starts at the third press, which comes later on a slower keyboard.
  (beats_per_repeat, end) = each((1, 40.0), (2, 37.0), (3, 34.0))
  hold(edit player, :east, 30, beats_per_repeat)
  for _ in 0..50 { player.beat() }
  expect player.position.x == end
}

data Press { direction: Direction, beat: Int }

// Whether the latest three presses were quick ones of one direction.
fn is_held(presses: [Press]) -> Bool {
  [first, second, third] = presses.last_items(3) else return false
  first.direction == second.direction == third.direction
    and second.beat - first.beat <= 3
    and third.beat - second.beat <= 3
}

type Gap = Int where 0 <= it <= 5  // in beats
type Gaps = List<Gap> where 1 <= it.size <= 5

// Presses of one direction, each with the gap that follows it.
data Burst { direction: Direction, gaps: Gaps }

test "each press is one pace until the third quick one in a row, which runs a pace a beat" (
  bursts: [Burst; 6],
) {
  var player = Porter { position: vec2(40.0, 22.0) }, presses = List<Press>(), now = 0
  var expected = copy player.position
  for Burst { direction, gaps } in bursts {
    for gap in gaps {
      presses.push(Press { direction, beat: now })
      player.steer(direction)
      if not is_held(presses) { expected = dock.quay.nearest(expected + direction.pace) }
      expect player.position == expected

      for beats in 1..=gap {
        now += 1
        player.beat()
        if is_held(presses) and beats <= 3 {
          expected = dock.quay.nearest(expected + direction.pace)
        }

        expect player.position == expected
      }
    }
  }
}

test "the porter stops on the rim, a pace beyond any fish" {
  (direction, end) = each(
    (Direction.north, (8.0, 5.0)),
    (Direction.south, (8.0, 39.0)),
    (Direction.west, (4.0, 22.0)),
    (Direction.east, (75.0, 22.0)),
  )
  var player = Porter.new()
  hold(edit player, direction, 100)
  expect (player.position.x, player.position.y) == end
}

test "the pole goes to the nearest fish that's on the dock, and pushes it away" {
  elsewhere = Tuna { ..lying(:one, 9.0, 22.0), status: each(:waiting, :delivered, :sunk) }
  lots = [elsewhere, lying(:one, 16.0, 22.0), lying(:one, 8.0, 17.0)]
  expect Porter.new().line_up(lots)
    == Push { lot: 2, point: vec2(8.0, 17.0), direction: vec2(0.0, -1.0), speed: 22.0 }
}

test "the aim switches to the tail and back" {
  lots = [lying(:one, 16.0, 22.0, kilos: 200)]  // It's 10 paces long.
  var player = Porter.new()
  player.switch_aim()
  expect player.line_up(lots)?.point == vec2(12.0, 22.0)
  player.switch_aim()
  expect player.line_up(lots)?.point == vec2(16.0, 22.0)
}

test "a porter who stands beside a tail spins that fish, and not one whose middle is nearer" {
  // The first fish's tail is two paces off. The second's is farther, or out of reach.
  (x, y) = each((28.0, 17.5), (23.95, 22.0))
  lots = [lying(:one, 36.0, 23.0, kilos: 200), lying(:one, x, y, kilos: 200)]
  player = Porter { position: vec2(30.0, 22.0), aim: :tail }
  expect player.line_up(lots)?.point == vec2(32.0, 23.0)
}

test "in any crowd, the pole goes to the nearest middle or tail that it can reach" (
  aim: Aim,
  seed: u64,
) {
  var rng = random.new(seed)
  player = Porter { position: vec2(30.0, 22.0), aim }
  lots = List.filled_by(4, _ => {
    (x, y) = (18.0 + rng.float() * 24.0, 10.0 + rng.float() * 24.0)
    lying(:one, x, y, F64(rng.below(360)).to_radians(), kilos: 200)
  })

  push = player.line_up(lots)
  for fish in lots {
    distance = (fish.body.spine(aim.along) - player.position).length()
    if distance <= 10.0 {
      expect push is some(chosen) and (chosen.point - player.position).length() <= distance
    }
  }
}

test "there's no push with no fish, one out of reach, or one underfoot" {
  expect Porter.new().line_up([]) is none
  expect Porter.new().line_up([lying(:one, 18.0, 22.0)]) is not none
  expect Porter.new().line_up([lying(:one, 18.1, 22.0)]) is none
  expect Porter.new().line_up([lying(:one, 8.0, 22.0)]) is none
}

test "a fish on the very corner of the dock can be pushed back in" {
  var player = Porter.new()
  hold(edit player, :east, 100)
  hold(edit player, :south, 100)
  expect player.line_up([lying(:one, 74.0, 38.0)]) is some(push)
    and push.direction.x < 0.0
    and push.direction.y < 0.0
}

// Tries a hard push from each place that the porter can stand, on dry concrete.
fn can_be_pushed_into_the_open(fish: Tuna) -> Bool {
  for x in 4..=75 {
    for y in 5..=39 {
      player = Porter { position: vec2(F64(x), F64(y)), strength: 8 }
      push = player.line_up([fish]) else continue
      var moved = fish.body.after_push(push.point, push.direction, push.speed)
      while not moved.is_at_rest() and not dock.is_past_edge(moved.middle) {
        moved.slide(glaze.dry_friction, 0.01)
        collisions.bounce_off_solids(edit moved, dock.Bay.all)
      }

      if moved.is_inside(Rect(6.0, 7.0, 73.0, 37.0)) { return true }
    }
  }

  false
}

test "a fish that's wedged against the curbs or a cart, or on the brink, can be got out" {
  (x, y) = each(
    (5.0, 6.0),
    (74.0, 6.0),
    (5.0, 38.0),
    (74.0, 38.0),
    (33.0, 6.0),
    (39.0, 36.0),
    (33.0, 37.0),
    (45.0, 37.0),
    (57.0, 37.0),
    (69.0, 37.0),
  )

  // A fish that's put in the very end of a curb would be set free over the water. So it's laid
  // against that curb farther back, and then moved along it.
  back = if (x, y) == (74.0, 6.0) {
    vec2(20.0, 0.0)
  } else if (x, y) == (5.0, 38.0) {
    vec2(0.0, 20.0)
  } else {
    vec2(0.0, 0.0)
  }

  (kilos, heading) = (each(body.min_kilos, body.max_kilos), F64(each(0..12) * 30).to_radians())
  var fish = lying(:one, x - back.x, y - back.y, heading, kilos)
  collisions.bounce_off_solids(edit fish.body, dock.Bay.all)
  fish.body.middle += back
  expect can_be_pushed_into_the_open(fish)
}

test "the weakest push is a small nudge, even for the lightest fish on the thickest glaze" {
  var player = Porter.new(), ice = glaze.Glaze.new()
  var fish = lying(:one, 16.0, 22.0, kilos: body.min_kilos)
  player.strength = 1
  glaze.coat(edit ice, dock.floor, glaze.max_coats)

  push = player.line_up([fish]) else panic("the fish is in reach")
  fish.body.push(push.point, push.direction, push.speed)
  expect fish.body.coasted(ice.friction_under(fish.body.middle)).middle.x < 18.0
}
