// What the porter earns, in coins. It's worked out afresh from the fish and the trucks, and never
// added up as the morning goes, so nothing can be paid twice.
import ./auction { fish_per_buyer }
import ./shift { steps_per_second }
import ./timetable { Truck }
import ./tuna { Tuna }

const tip_per_second = 2

pub fn for_fish(fish: Tuna) -> Int {
  match fish.status {
    :delivered => if fish.is_bruised { fish.body.kilos / 2 } else { fish.body.kilos }
    :sunk => -fish.body.kilos
    :waiting | :on_dock | :left_behind => 0
  }
}

pub fn tip(truck: Truck, delivered: Size) -> Int {
  if not truck.has_left or delivered != fish_per_buyer { return 0 }
  tip_per_second * (truck.steps_left / steps_per_second)
}
