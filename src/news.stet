// What has just happened to a fish or a truck, or with the gaff, for the player to be told.
import ./dock { Bay }
import ./shift { Account, Gaffing, Shift }
import ./tuna { Tuna }

pub type Kind =
  | delivered(Tuna)
  | bruised(Tuna)
  | sunk(Tuna)
  | gaff(Gaffing)
  | truck_left(Bay, Account)

// `age` is in beats.
pub data Event { kind: Kind, age: Size = 0 }

// Compares the same lots at two moments.
pub fn between(before: [Tuna], after: [Tuna]) -> List<Event> {
  require before.size == after.size

  var events = List<Event>()
  for lot, fish in after {
    if change(before[lot], fish) is some(kind) { events.push(Event { kind }) }
  }

  events
}

fn change(before: Tuna, after: Tuna) -> Kind? {
  match (before.status, after.status) {
    (:on_dock, :delivered) => :delivered(after)
    (:on_dock, :sunk) => :sunk(after)
    _ if after.is_bruised and not before.is_bruised => :bruised(after)
    else => none
  }
}

pub fn departures(were_open: [Bay], morning: Shift) -> List<Event> {
  were_open
    .filter(bay => morning.truck(bay).has_left)
    .map(bay => { Event { kind: :truck_left(bay, morning.account(bay)) } })
}

// Names every truck that has just left, and then gives the latest other news if there's room.
pub fn summary(recent: [Event], columns: Size) -> Text? {
  of_fish =
    recent.last_where(event => event.kind is not :truck_left(_, _)).map(event => event.headline())
  of_trucks = truck_news(recent) else return of_fish
  if of_fish is some(latest) and of_trucks.size + 2 + latest.size <= columns {
    return "{of_trucks}  {latest}"
  }

  of_trucks
}

// All five can leave together, and this is brief enough that they still fit on a line.
fn truck_news(recent: [Event]) -> Text? {
  gone = recent.filter(event => event.kind is :truck_left(_, _))
  if gone.size <= 1 { return gone.first().map(event => event.headline()) }
  notes = gone.filter_map(event => {
    if event.kind is :truck_left(bay, account) { "{bay.number}: {outcome(account)}" } else { none }
  })

  "Trucks gone! " + notes.join(", ")
}

fn outcome(account: Account) -> Text {
  if account.left_behind > 0 { return "{account.left_behind} behind" }
  if account.tip > 0 { "tip {account.tip}" } else { "no tip" }
}

fn Event.headline(self) -> Text {
  match @kind {
    :delivered(fish) => "Delivered! Buyer {fish.bay.number} hauls it aboard."
    :bruised(fish) => "Thud! Buyer {fish.bay.number}'s tuna is bruised."
    :sunk(fish) => "Splash! Buyer {fish.bay.number}'s tuna goes back to sea."
    :gaff(:gaffed(bay, gaffs_left, has_passed_over)) => {
      taken = if has_passed_over {
        "Skipped a fish, gaffed buyer {bay.number}'s!"
      } else {
        "Gaffed buyer {bay.number}'s tuna!"
      }

      "{taken} {gaffs_left.with_noun("gaff", "gaffs")} left."
    }
    :gaff(:no_gaff_left) => "No gaff is left this morning."
    :gaff(:harbor_empty) => "There's no fish to gaff."
    :gaff(:trucks_gone) => "No fish to gaff: its truck has left."
    :truck_left(bay, account) if account.left_behind > 0 =>
      "Truck {bay.number} leaves {account.left_behind} fish behind."
    :truck_left(bay, account) if account.tip > 0 =>
      "Truck {bay.number} leaves, and tips {account.tip}."
    :truck_left(bay, _) => "Truck {bay.number} leaves, with no tip."
  }
}
