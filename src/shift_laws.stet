// The terms in which a shift's claims are written, and the lemmas that prove them. The rules of pay
// are in pay.stet. None of this is built into the game.
part of shift

// ## What any change to a shift keeps

// No fish changes its number or its weight, loses a bruise or goes from the dock back into the
// hall, and one that's delivered or left behind stays as it is.
pub spec fn is_fair_change(before: [Tuna], after: [Tuna]) -> Bool {
  after.size == before.size and every lot in 0..before.size {
    after[lot].bay == before[lot].bay
      and after[lot].body.kilos == before[lot].body.kilos
      and (after[lot].status is not :waiting or before[lot].status is :waiting | :sunk)
      and (after[lot].is_bruised or not before[lot].is_bruised)
      and if before[lot].status is :delivered | :left_behind { identical(after[lot], before[lot]) }
  }
}

// Once a truck has left, nothing happens to it or to any of its buyer's fish.
pub spec fn stays_gone(before: Shift, after: Shift, bay: Bay) -> Bool {
  if before.truck(bay).has_left {
    after.truck(bay) == before.truck(bay) and every lot, fish in before.lots {
      if fish.bay == bay { identical(after.lots[lot], fish) }
    }
  }
}

// Each fish in the harbor stays as it is, and no gaff is used or given back.
pub spec fn gaffs_nothing(before: Shift, after: Shift) -> Bool {
  after.gaffs_left == before.gaffs_left and every lot, fish in before.lots {
    if fish.status is :sunk { identical(after.lots[lot], fish) }
  }
}

// Fish that have just fallen in share a time later than any before, and the rest keep theirs.
spec fn times_each_fall(before: Shift, after: Shift) -> Bool {
  every lot, fish in after.lots {
    has_just_fallen = fish.status is :sunk and before.lots[lot].status is not :sunk
    after.fell_at[lot] == if has_just_fallen { before.steps_done + 1 } else { before.fell_at[lot] }
  }
}

// Every change to a shift is a fair one, so nothing is ever taken off the tally, except that a gaff
// takes a fish out of the harbor.
pub proof fn tally_never_drops(before: Shift, after: Shift) {
  require is_fair_change(before.lots, after.lots)

  claim after.tally().delivered >= before.tally().delivered
  claim after.tally().bruised >= before.tally().bruised
  claim if gaffs_nothing(before, after) { after.tally().sunk >= before.tally().sunk }
  claim after.tally().left_behind >= before.tally().left_behind
}

// Every change to a shift meets these conditions, so an account is closed once its truck has left.
pub proof fn account_stays_closed(before: Shift, after: Shift, bay: Bay) {
  require is_fair_change(before.lots, after.lots), stays_gone(before, after, bay)

  claim if before.truck(bay).has_left { after.account(bay) == before.account(bay) }
}

// ## A step

// All that the physics may do is move and bruise a fish that's on the dock.
spec fn is_only_jostled(before: Tuna, after: Tuna) -> Bool {
  after.bay == before.bay
    and after.body.kilos == before.body.kilos
    and after.status == before.status
    and (after.is_bruised or not before.is_bruised)
    and (before.status is :on_dock or identical(after, before))
}

// No fish is left behind from the dock if it's at rest in its own bay, or has fallen in.
spec fn counts_arrival(before: Tuna, after: Tuna) -> Bool {
  if before.status is :on_dock {
    if rests_in_its_bay(after) {
      after.status is :delivered
    } else {
      (after.status is :sunk) == has_passed_the_edge(after)
    }
  }
}

// The fish is just as it was, or is no longer to go and is under the right heading.
spec fn stays_or_is_counted(before: Tuna, after: Tuna) -> Bool {
  identical(after, before) or (not after.is_to_go() and counts_arrival(before, after))
}

spec fn keeps_its_time(before: Shift, after: Shift, bay: Bay) -> Bool {
  truck = after.truck(bay)
  is_done = every fish in after.lots { fish.bay != bay or fish.status is :delivered | :sunk }
  if not before.truck(bay).has_left {
    truck.steps_left == before.truck(bay).steps_left - 1
      and truck.has_left == (truck.steps_left == 0 or is_done)
  }
}

spec fn has_laid_trail(before: Tuna, after: Tuna, old_floor: Glaze, floor: Glaze) -> Bool {
  if before.place() is some(start) and after.place() != start {
    glaze.is_glazed_behind(floor, old_floor, start, after.place())
  }
}

// Each fish stays where it is, or is lifted off the floor and leaves a coat of glaze.
spec fn only_hauls_off(before: Shift, after: Shift) -> Bool {
  glaze.is_nowhere_thinner(after.glaze, before.glaze) and every lot, fish in after.lots {
    identical(fish, before.lots[lot])
      or (fish.place() is none
        and has_laid_trail(before.lots[lot], fish, before.glaze, after.glaze))
  }
}

// A fish can move and be hauled off in the same step.
proof fn trails_join_up(first: Shift, moved: Shift, hauled: Shift) {
  require every lot, fish in moved.lots {
    has_laid_trail(first.lots[lot], fish, first.glaze, moved.glaze)
  }

  require glaze.is_nowhere_thinner(moved.glaze, first.glaze), only_hauls_off(moved, hauled)

  claim every lot, fish in hauled.lots {
    has_laid_trail(first.lots[lot], fish, first.glaze, hauled.glaze)
  } by {
    if first.lots[lot].place() is some(from)
        and moved.lots[lot].place() is some(to)
        and fish.place() is none {
      glaze.move_and_lift_glaze_all(first.glaze, moved.glaze, hauled.glaze, from, to)
    }
  }
}

// ## The gaff

spec fn can_be_got_back(morning: Shift, fish: Tuna) -> Bool {
  fish.status is :sunk and not morning.truck(fish.bay).has_left
}

spec fn fell_in_after(morning: Shift, lot: Size, other: Size) -> Bool {
  (time, other_time) = (morning.fell_at[lot], morning.fell_at[other])
  time > other_time or (time == other_time and lot > other)
}

spec fn is_last_to_get_back(morning: Shift, lot: Size) -> Bool {
  lot < catch_size
    and can_be_got_back(morning, morning.lots[lot])
    and every other, fish in morning.lots {
      if other != lot and can_be_got_back(morning, fish) { fell_in_after(morning, lot, other) }
    }
}

spec fn has_later_in_harbor(morning: Shift, lot: Size) -> Bool {
  any other, fish in morning.lots { fish.status is :sunk and fell_in_after(morning, other, lot) }
}
