// What has just happened to a fish, for the player to be told.
import ./dock { Bay, Vector }
import ./tuna { Tuna }

pub type Kind = delivered | bruised | sunk

// `age` is in beats.
pub data Event { kind: Kind, bay: Bay, place: Vector, age: Size = 0 }

// Compares the same lots at two moments.
pub fn between(before: [Tuna], after: [Tuna]) -> List<Event> {
  require before.size == after.size

  var events = List<Event>()
  for lot, fish in after {
    if change(before[lot], fish) is some(kind) {
      events.push(Event { kind, bay: fish.bay, place: fish.body.middle })
    }
  }

  events
}

fn change(before: Tuna, after: Tuna) -> Kind? {
  match (before.status, after.status) {
    (:on_dock, :delivered) => :delivered
    (:on_dock, :sunk) => :sunk
    _ if after.is_bruised and not before.is_bruised => :bruised
    else => none
  }
}

pub fn Event.headline(self) -> Text {
  match @kind {
    :delivered => "Delivered! Buyer {@bay.number} hauls it aboard."
    :bruised => "Thud! Buyer {@bay.number}'s tuna is bruised."
    :sunk => "Splash! Buyer {@bay.number}'s tuna goes back to sea."
  }
}
