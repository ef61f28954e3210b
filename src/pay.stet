// What the porter earns, in coins. It's worked out afresh from the fish and the trucks, and never
// added up as the morning goes, so nothing can be paid twice.
import ./auction { fish_per_buyer }
import ./dock { Bay }
import ./shift { Shift }
import ./steps { steps_per_second }
import ./timetable { Truck }
import ./tuna { Tuna }

const tip_per_second = 2

// The rules of pay, for claims. They share nothing with the code below.
pub spec fn fish_by_the_rules(fish: Tuna) -> Int {
  kilos = fish.body.kilos
  match (fish.status, fish.is_bruised) {
    (:delivered, false) => kilos
    (:delivered, true) => kilos.floor_div(2)
    (:sunk, _) => -kilos
    else => 0
  }
}

pub spec fn tip_by_the_rules(morning: Shift, bay: Bay) -> Int {
  truck = morning.truck(bay)
  aboard = morning.lots.count(fish => fish.bay == bay and fish.status is :delivered)
  if truck.has_left and aboard == 8 { 2 * truck.steps_left.floor_div(100) } else { 0 }
}

pub fn for_fish(fish: Tuna) -> Int {
  claim result == fish_by_the_rules(fish)

  match fish.status {
    :delivered => if fish.is_bruised { fish.body.kilos / 2 } else { fish.body.kilos }
    :sunk => -fish.body.kilos
    :waiting | :on_dock | :left_behind => 0
  }
}

pub fn tip(truck: Truck, delivered: Size) -> Int {
  if not truck.has_left or delivered != fish_per_buyer { return 0 }
  tip_per_second * (truck.steps_left / steps_per_second)
}
