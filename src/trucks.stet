// The trucks' clocks, and what happens as a truck leaves. timetable.stet says when each is due.
part of shift

pub fn Shift.truck(self, bay: Bay) -> Truck { @trucks[Int(bay)] }

// The bays whose trucks haven't left.
pub fn Shift.open_bays(self) -> List<Bay> { Bay.all.filter(bay => not @truck(bay).has_left) }

pub fn Shift.next_due(self) -> Bay? { @open_bays().min_by(bay => @truck(bay).steps_left) }

pub fn Shift.is_over(self) -> Bool { @trucks.all(truck => truck.has_left) }

pub fn Shift.send_trucks_off(edit self) {
  claim @is_over() and only_hauls_off(old self, self)
  claim every lot, fish in @lots { counts_arrival((old @lots)[lot], fish) }

  for bay in Bay.all {
    invariant every lot, fish in @lots {
      fish.status is :on_dock or counts_arrival((old @lots)[lot], fish)
    }

    @send_off(bay)
  }
}

fn Shift.run_clocks(edit self) {
  claim every bay: Bay { keeps_its_time(old self, self, bay) }
  claim only_hauls_off(old self, self)
  claim every lot, fish in @lots { stays_or_is_counted((old @lots)[lot], fish) }

  for index, bay in Bay.all {
    invariant every other: Bay {
      if Int(other) < index {
        keeps_its_time(old self, self, other)
      } else {
        @truck(other) == (old self).truck(other)
      }
    }

    @run_clock(bay)
  }
}

fn Shift.run_clock(edit self, bay: Bay) {
  claim keeps_its_time(old self, self, bay)
  claim only_hauls_off(old self, self)
  claim every other: Bay { other == bay or @truck(other) == (old self).truck(other) }
  claim every lot, fish in @lots {
    identical(fish, (old @lots)[lot])
      or (fish.bay == bay and not fish.is_to_go() and counts_arrival((old @lots)[lot], fish))
  }

  if @truck(bay).has_left { return }
  @trucks[Int(bay)].steps_left -= 1
  is_awaiting_fish = @lots.any(fish => fish.bay == bay and fish.is_to_go())
  if @truck(bay).steps_left == 0 or not is_awaiting_fish { @send_off(bay) }
}

fn Shift.send_off(edit self, bay: Bay) {
  // Only this buyer's fish are hauled off, and just as they are.
  claim every lot, fish in @lots {
    identical(fish, Tuna { ..(old @lots)[lot], status: fish.status })
      and if fish.bay == bay {
        counts_arrival((old @lots)[lot], fish)
      } else {
        fish.status == (old @lots)[lot].status
      }
  }

  // A fish that's hauled off leaves a coat of glaze where it lay.
  claim every lot, fish in @lots { has_laid_trail((old @lots)[lot], fish, old @glaze, @glaze) }

  before = copy @lots
  for edit fish in @lots {
    if fish.bay != bay { continue }
    fish.settle()  // The pole may have stopped it dead in its bay since the last step.
    if fish.is_to_go() { fish.status = :left_behind }
  }

  lay_trails(before, @lots, edit @trails, edit @glaze)
  @trucks[Int(bay)].has_left = true
  if @call == bay { @call = none }
}
