// One fish of the catch, and the rules for what becomes of it.
import ./body { Body }
import ./dock { Bay, Vector }

// A knock at more than this many paces a second leaves a bruise.
const bruising_speed = 10.0

pub type Status = waiting | on_dock | delivered | sunk | left_behind

// `bay` is the one whose number the fish carries.
pub data Tuna { bay: Bay, body: Body, status: Status = :waiting, is_bruised: Bool = false }

// The rule for a delivery, in the spec's words: the whole fish is at rest in its own bay.
pub spec fn rests_in_its_bay(fish: Tuna) -> Bool {
  area = fish.bay.area
  fish.body.velocity.x == 0.0
    and fish.body.velocity.y == 0.0
    and fish.body.spin == 0.0
    and every corner in fish.body.outline() {
      area.left <= corner.x <= area.right and area.top <= corner.y <= area.bottom
    }
}

// The floor is open to the harbor on its east and south sides.
pub spec fn has_passed_the_edge(fish: Tuna) -> Bool {
  fish.body.middle.x > dock.floor.right or fish.body.middle.y > dock.floor.bottom
}

// Where its middle is, for as long as it's on the dock.
pub fn Tuna.place(self) -> Vector? {
  if @status is :on_dock { @body.middle } else { none }
}

pub fn Tuna.is_to_go(self) -> Bool { @status is :waiting | :on_dock }

// Decides whether a fish on the dock has been delivered, or has tipped into the harbor.
pub fn Tuna.settle(edit self) {
  claim identical(self, Tuna { ..old self, status: @status })
  claim if old @status is :on_dock {
    (@status is :delivered) == rests_in_its_bay(self)
      and (@status is :sunk) == (has_passed_the_edge(self) and not rests_in_its_bay(self))
      and @status is not :waiting | :left_behind
  } else {
    @status == old @status
  }

  if @status is not :on_dock { return }
  if @body.is_at_rest() and @body.is_inside(@bay.area) {
    @status = :delivered
  } else if dock.is_past_edge(@body.middle) {
    @status = :sunk
  }
}

pub fn Tuna.take_knock(edit self, speed: F64) {
  claim @is_bruised == (old @is_bruised or speed > 10.0)

  if speed > bruising_speed { @is_bruised = true }
}
