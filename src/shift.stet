// The morning's work: forty fish, the floor that they glaze, and the trucks that wait for them.
part accounts, gaff, physics, shift_laws, trucks

import ./auction { catch_size }
import ./collisions { Move, MoveKind }
import ./dock { Bay, Vector }
import ./glaze { Glaze, Trail, no_trail }
import ./pay
import ./steps { step_seconds }
import ./timetable { Truck }
import ./tuna { Tuna, has_passed_the_edge, rests_in_its_bay }

// Each fish keeps its place in `lots` for the whole shift, and that index is its lot.
pub type Shift {
  pub readonly lots: List<Tuna>,
  pub readonly glaze: Glaze,
  pub readonly call: Bay? = none,  // none is "any"
  pub readonly gaffs_left: Size = gaffs_per_morning,
  steps_done: Size = 0,
  trucks: [Truck; 5],   // by bay
  trails: List<Trail>,  // by lot, of the slide that's under way
  fell_at: List<Size>,  // by lot, the step in which it last fell in
}
  claim @lots.size == catch_size and @trails.size == catch_size and @fell_at.size == catch_size
  claim every step in @fell_at { step <= @steps_done }

  // Only a whole fish at rest in its own bay is ever counted as delivered.
  claim every fish in @lots {
    if fish.status is :delivered { rests_in_its_bay(fish) }
  }

  // A fish is in the harbor only if its middle passed the edge, and then it can't be on the dock.
  claim every fish in @lots {
    if has_passed_the_edge(fish) { fish.status is not :on_dock } else { fish.status is not :sunk }
  }

  // A fish is left behind only once its truck has left, and then it can't be still to go.
  claim every fish in @lots {
    if @trucks[Int(fish.bay)].has_left {
      not fish.is_to_go()
    } else {
      fish.status is not :left_behind
    }
  }

  // The call never holds up the hall for a buyer who has no fish there.
  claim if @call is some(bay) {
    @lots.any(fish => fish.bay == bay and fish.status is :waiting)
  }

  claim every method { is_fair_change(old @lots, @lots) }
  claim every method except [gaff] { gaffs_nothing(old self, self) }
  claim every method { times_each_fall(old self, self) }

  // Glaze is never lost.
  claim every method { glaze.is_nowhere_thinner(@glaze, old @glaze) }

  claim every method {
    every bay: Bay { stays_gone(old self, self, bay) }
  }

// The pole meets the fish of `lot` at `point`, moving along the unit vector `direction`.
pub data Push { lot: Size, point: Vector, direction: Vector, speed: F64 }

pub fn Shift.new(seed: u64) -> Shift {
  claim result.pay() == 0 and result.call is none and result.gaffs_left == 3

  Shift {
    lots: auction.sell_catch(seed),
    glaze: Glaze.new(),
    trucks: timetable.draw(seed),
    trails: List.filled(catch_size, no_trail),
    fell_at: List.filled(catch_size, 0),
  }
}

pub fn Shift.call_next(edit self) { @call = auction.next_call(@lots, @call) }

pub fn Shift.push(edit self, push: Push) {
  require push.lot < @lots.size and @lots[push.lot].status is :on_dock

  // A push does the same thing to the same body, whatever its number and the rest of the morning.
  claim identical(
    @lots[push.lot].body,
    (old @lots)[push.lot].body.after_push(push.point, push.direction, push.speed),
  )

  // The pole touches just one fish, and never bruises it.
  claim every lot, fish in @lots {
    identical(fish, Tuna { ..(old @lots)[lot], body: fish.body })
      and (lot == push.lot or identical(fish.body, (old @lots)[lot].body))
  }

  before = @lots[push.lot].body
  @lots[push.lot].body.push(push.point, push.direction, push.speed)

  // A push that catches the fish starts a new slide.
  if @lots[push.lot].body != before { @trails[push.lot] = no_trail }
}

// The fish move first, so one that arrives in a truck's last step counts.
pub fn Shift.step(edit self) {
  // A fish that has come to rest in its bay in time is never left uncounted.
  claim every fish in @lots { not (fish.status is :on_dock and rests_in_its_bay(fish)) }
  claim every lot, fish in @lots { counts_arrival((old @lots)[lot], fish) }

  // A truck leaves just when its time is up, or all its fish are delivered or in the harbor.
  claim every bay: Bay { keeps_its_time(old self, self, bay) }

  // A fish's hardest knock on the curbs and carts is judged, wherever it happens.
  claim after collisions.knock_on_solids(_, _) returned speed { Tuna.take_knock(_, speed) called }

  // A fish glazes the floor that it uncovers, whether it slides, is knocked, sinks, is delivered or
  // is hauled off.
  claim every lot, fish in @lots { has_laid_trail((old @lots)[lot], fish, old @glaze, @glaze) }

  @step_dock()
  spec moved = self
  @run_clocks()
  proof trails_join_up(old self, moved, self)
}

// All of a step but the trucks' clocks. Its stages take fields and not the whole shift, whose
// claims hold again only once the last is done.
fn Shift.step_dock(edit self) {
  claim every lot, fish in @lots { counts_arrival((old @lots)[lot], fish) }
  claim every fish in @lots { not (fish.status is :on_dock and rests_in_its_bay(fish)) }
  claim every lot, fish in @lots { has_laid_trail((old @lots)[lot], fish, old @glaze, @glaze) }

  before = copy @lots
  open_bays = @open_bays()
  @steps_done += 1
  auction.bring_out_next(edit @lots, @call)
  move_fish(edit @lots, @trails, @glaze, open_bays)
  for edit fish in @lots { fish.settle() }
  time_falls(before, @lots, edit @fell_at, now: @steps_done)
  lay_trails(before, @lots, edit @trails, edit @glaze)
  @call = auction.standing_call(@lots, @call)
}
