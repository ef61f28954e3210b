// What a step does to the fish on the dock: they slide, bounce, bruise and glaze the floor. body,
// glaze and collisions have the physics of one fish or two, and this applies it to them all.
part of shift

fn move_fish(edit lots: [Tuna], trails: [Trail], floor: Glaze, open_bays: [Bay]) {
  require trails.size == lots.size

  claim every lot in 0..lots.size { is_only_jostled((old lots)[lot], lots[lot]) }

  slide_all(edit lots, trails, floor, open_bays)
  bounce_off_each_other(edit lots, open_bays)

  // The curbs come last, since one fish can press another into them.
  bounce_off_curbs_and_carts(edit lots, open_bays)
}

fn slide_all(edit lots: [Tuna], trails: [Trail], floor: Glaze, open_bays: [Bay]) {
  require trails.size == lots.size

  claim every lot in 0..lots.size { is_only_jostled((old lots)[lot], lots[lot]) }

  before = copy lots
  for lot, edit fish in lots { slide(edit fish, trails[lot], floor) }
  judge_knocks(before, edit lots, :slide, open_bays)
}

fn slide(edit fish: Tuna, trail: Trail, floor: Glaze) {
  claim is_only_jostled(old fish, fish)

  // Nothing but the fish's body and the glaze beneath it decides how it moves on.
  claim if fish.status is :on_dock and not (old fish).body.is_at_rest() {
    friction = floor.friction_under(old fish.body.middle, without: trail)
    identical(fish.body, (old fish).body.after_slide(friction, 0.01))
  }

  if fish.status is not :on_dock or fish.body.is_at_rest() { return }
  fish.body.slide(floor.friction_under(fish.body.middle, without: trail), step_seconds)
}

fn bounce_off_each_other(edit lots: [Tuna], open_bays: [Bay]) {
  claim every lot in 0..lots.size { is_only_jostled((old lots)[lot], lots[lot]) }

  for second in 0..lots.size {
    if lots[second].status is not :on_dock { continue }
    for first in 0..second {
      if lots[first].status is not :on_dock { continue }
      if not collisions.are_touching(lots[first].body, lots[second].body) { continue }
      before = copy lots
      lots.edit_two(first, second, (a, b) => collisions.bounce_apart(edit a.body, edit b.body))
      judge_knocks(before, edit lots, :bounce, open_bays)
    }
  }
}

fn bounce_off_curbs_and_carts(edit lots: [Tuna], open_bays: [Bay]) {
  claim every lot in 0..lots.size { is_only_jostled((old lots)[lot], lots[lot]) }

  before = copy lots
  for edit fish in lots {
    if fish.status is :on_dock { collisions.bounce_off_solids(edit fish.body, open_bays) }
  }

  judge_knocks(before, edit lots, :bounce, open_bays)
}

// Bruises the fish that were knocked hard on their way from where they were `before`. This has to
// follow every move, since even a bounce off one thing can knock a fish into the next.
fn judge_knocks(before: [Tuna], edit lots: [Tuna], kind: MoveKind, open_bays: [Bay]) {
  require before.size == lots.size

  claim every lot in 0..lots.size { is_only_jostled((old lots)[lot], lots[lot]) }

  for lot in 0..lots.size {
    if lots[lot].status is not :on_dock or lots[lot].body == before[lot].body { continue }
    move = Move { from: before[lot].body, to: lots[lot].body, kind }
    lots[lot].take_knock(collisions.knock_on_solids(move, open_bays))
    for other in 0..lots.size {
      if other == lot or lots[other].status is not :on_dock { continue }

      // A pile has many knocks to trace, but most are between fish that are bruised already.
      if lots[lot].is_bruised and lots[other].is_bruised { continue }
      speed = collisions.knock_between(move, Move {
        from: before[other].body,
        to: lots[other].body,
        kind,
      })

      lots[lot].take_knock(speed)
      lots[other].take_knock(speed)
    }
  }
}

fn lay_trails(before: [Tuna], after: [Tuna], edit trails: [Trail], edit floor: Glaze) {
  require before.size == after.size, trails.size == after.size

  claim glaze.is_nowhere_thinner(floor, old floor)
  claim every lot, fish in after { has_laid_trail(before[lot], fish, old floor, floor) }

  for lot, fish in after {
    invariant glaze.is_nowhere_thinner(floor, old floor)
    invariant every done in 0..lot { has_laid_trail(before[done], after[done], old floor, floor) }

    start = before[lot].place() else continue
    if fish.place() != start { floor.add_trail(start, fish.place(), edit trails[lot]) }
    if fish.body.is_at_rest() { trails[lot] = no_trail }
  }
}
